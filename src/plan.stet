// Puts together the proposal for a machine. The promises about it are proved here, and only the one
// about swaps depends on how well the search does.
import ./current_mix { keep_or_replace, margin_changes_no_swap, overlooks_no_swap }
import ./history { Period, counts_toward_idle }
import ./machine { Machine, Mix }
import ./margin { extra_customers }
import ./payout { Pile, Rule }
import ./replay { Extras, better_of, extra_refusal_count, idle_cash, refusal_count }
import ./search
import ./stock { Stock }
import ./swaps { is_swap_to_minimums }

// `extras` is the margin that was planned for, if any, and `without_margin` is the mix that would
// be proposed if there were none.
pub data Proposal { mix: Mix, extras: Extras?, without_margin: Mix, effort: search.Effort }

spec fn serves_better(
  load: [Pile],
  other: [Pile],
  rule: Rule,
  periods: [Period],
  extras: Extras?,
  counted: [Bool],
) -> Bool {
  spared = refusal_count(other, rule, periods) - refusal_count(load, rule, periods)
  extras_spared = extra_refusal_count(other, rule, periods, extras)
    - extra_refusal_count(load, rule, periods, extras)
  saved = idle_cash(other, rule, periods, counted) - idle_cash(load, rule, periods, counted)
  spared > 0 or (spared == 0 and (extras_spared > 0 or (extras_spared == 0 and saved > 0)))
}

// The machine's minimums have to be possible.
pub fn propose(machine: Machine, periods: [Period]) -> Proposal {
  claim machine.allows(result.mix)
  claim if machine.current is some(now) and machine.allows(now) {
    refusal_count(Stock(result.mix).piles, machine.payout, periods)
      <= refusal_count(Stock(now).piles, machine.payout, periods)
  }

  // Any new mix meets every minimum, and so does the one that it would load with no margin.
  claim machine.meets_minimums(result.mix) or machine.current == result.mix
  claim machine.meets_minimums(result.without_margin) or machine.current == result.without_margin

  // A current mix that falls short is only kept if every swap that would make it up refuses more.
  claim every other: Mix {
    if Stock(other) returns swapped {
      if not machine.meets_minimums(result.mix)
          and is_swap_to_minimums(machine, result.mix, other) {
        refusal_count(swapped.piles, machine.payout, periods)
          > refusal_count(Stock(result.mix).piles, machine.payout, periods)
      }
    }
  }

  // It plans for the machine's own margin, and no other.
  claim if machine.margin is some(percent) {
    result.extras == extra_customers(machine, periods, percent)
  } else {
    result.extras is none
  }

  // A margin never costs a past customer.
  claim refusal_count(Stock(result.mix).piles, machine.payout, periods)
    <= refusal_count(Stock(result.without_margin).piles, machine.payout, periods)

  // A valid current mix that meets the minimums is only replaced by one that refuses fewer past
  // customers, or as many and fewer extra ones, or as many of both with less idle cash. This
  // doesn't rely on `score` or `beats`.
  claim if machine.current is some(now)
      and machine.allows(now)
      and machine.meets_minimums(now)
      and result.mix != now {
    serves_better(
      Stock(result.mix).piles,
      Stock(now).piles,
      machine.payout,
      periods,
      result.extras,
      counts_toward_idle(periods, machine.refill_days),
    )
  }

  first = search_without_margin(machine, periods)
  without_margin = keep_or_replace(first.mix, machine, periods)
  margin = machine.margin
    else return Proposal { mix: without_margin, extras: none, without_margin, effort: first.effort }

  extras = extra_customers(machine, periods, margin)
  second = search.best_order_with_extras(machine, periods, extras, first)
  found = better_of(first.mix, second.mix, machine, periods, extras)
  mix = keep_or_replace(found, machine, periods, extras)

  // A short mix that's kept now was kept without the margin too, where its swaps were tried.
  prove machine.meets_minimums(mix) or mix == without_margin
  Proposal { mix, extras, without_margin, effort: second.effort }
}

// What a proposal gives as the mix without a margin is just what a run without one proposes.
pub proof fn mix_without_margin_is_the_plain_one(machine: Machine, periods: [Period]) {
  claim if propose(machine, periods) returns proposal {
    if propose(Machine { ..machine, margin: none }, periods) returns plain {
      proposal.without_margin == plain.mix
    }
  }
}

// Searches just as it would if the machine had no margin.
fn search_without_margin(machine: Machine, periods: [Period]) -> search.Outcome {
  claim machine.allows(result.mix) and machine.meets_minimums(result.mix)
  claim overlooks_no_swap(machine, periods, result.mix)

  plain = Machine { ..machine, margin: none }
  outcome = search.best_order(plain, periods)
  proof margin_changes_no_swap(machine, plain, periods, outcome.mix)
  outcome
}
