// Puts together the proposal for a machine. The promises about it are proved here, and only the one
// about swaps depends on how well the search does.
import ./current_mix { keep_or_replace, overlooks_no_swap }
import ./history { Period, Withdrawal, counts_toward_idle }
import ./machine { Machine, Mix }
import ./margin { extra_customers }
import ./payout { Pile, Rule }
import ./replay { better_of, extra_refusal_count, idle_cash, mix_refuses, refusal_count }
import ./search
import ./stock { Stock }
import ./swaps { is_swap_to_minimums }

// `without_margin` is the mix that would be proposed if the machine had no margin.
pub data Proposal { mix: Mix, without_margin: Mix, effort: search.Effort }

spec fn serves_better(
  load: [Pile],
  other: [Pile],
  rule: Rule,
  periods: [Period],
  extras: [List<Withdrawal>],
  counted: [Bool],
) -> Bool {
  spared = refusal_count(other, rule, periods) - refusal_count(load, rule, periods)
  extras_spared = extra_refusal_count(other, rule, periods, extras)
    - extra_refusal_count(load, rule, periods, extras)
  saved = idle_cash(other, rule, periods, counted) - idle_cash(load, rule, periods, counted)
  spared > 0 or (spared == 0 and (extras_spared > 0 or (extras_spared == 0 and saved > 0)))
}

// The machine's minimums have to be possible.
pub fn propose(machine: Machine, periods: [Period]) -> Proposal {
  claim machine.allows(result.mix)
  claim if machine.current is some(now) and machine.allows(now) {
    refusal_count(Stock(result.mix).piles, machine.payout, periods)
      <= refusal_count(Stock(now).piles, machine.payout, periods)
  }

  // Any new mix meets every minimum, and so does the one that it would load with no margin.
  claim machine.meets_minimums(result.mix) or machine.current == result.mix
  claim machine.meets_minimums(result.without_margin) or machine.current == result.without_margin

  // A current mix that falls short is only kept if every swap that would make it up refuses more.
  claim every other: Mix {
    if Stock(other) returns swapped {
      if not machine.meets_minimums(result.mix)
          and is_swap_to_minimums(machine, result.mix, other) {
        refusal_count(swapped.piles, machine.payout, periods)
          > refusal_count(Stock(result.mix).piles, machine.payout, periods)
      }
    }
  }

  // A margin never costs a past customer.
  claim refusal_count(Stock(result.mix).piles, machine.payout, periods)
    <= refusal_count(Stock(result.without_margin).piles, machine.payout, periods)

  // A valid current mix that meets the minimums is only replaced by one that refuses fewer past
  // customers, or as many and fewer extra ones, or as many of both with less idle cash. This
  // doesn't rely on `score` or `beats`.
  claim if machine.current is some(now)
      and machine.allows(now)
      and machine.meets_minimums(now)
      and result.mix != now {
    serves_better(
      Stock(result.mix).piles,
      Stock(now).piles,
      machine.payout,
      periods,
      if machine.margin is some(percent) { extra_customers(machine, periods, percent) } else { [] },
      counts_toward_idle(periods, machine.refill_days),
    )
  }

  first = search_without_margin(machine, periods)
  without_margin = keep_or_replace(first.mix, machine, periods)
  margin = machine.margin
    else return Proposal { mix: without_margin, without_margin, effort: first.effort }

  extras = extra_customers(machine, periods, margin)
  second = search.best_order_with_extras(machine, periods, extras, first)
  found = better_of(first.mix, second.mix, machine, periods, extras)
  Proposal {
    mix: keep_or_replace(found, machine, periods, extras),
    without_margin,
    effort: second.effort,
  }
}

// What a proposal gives as the mix without a margin is just what a run without one proposes.
pub proof fn mix_without_margin_is_the_plain_one(machine: Machine, periods: [Period]) {
  claim if propose(machine, periods) returns proposal {
    if propose(Machine { ..machine, margin: none }, periods) returns plain {
      proposal.without_margin == plain.mix
    }
  }
}

// Searches just as it would if the machine had no margin.
fn search_without_margin(machine: Machine, periods: [Period]) -> search.Outcome {
  claim machine.allows(result.mix) and machine.meets_minimums(result.mix)
  claim mix_refuses(machine, result.mix, periods, result.refused)
  claim overlooks_no_swap(machine, periods, result.refused)

  search.best_order(Machine { ..machine, margin: none }, periods)
}
