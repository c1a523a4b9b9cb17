// Chooses between what the search found and the current mix. The promises about a proposal are
// proved here, and hold however good or bad the search is.
import ./history { Period, Withdrawal, counts_toward_idle }
import ./machine { Machine, Mix }
import ./margin { extra_customers }
import ./packing
import ./payout { Pile, Rule }
import ./replay { extra_refusal_count, idle_cash, refusal_count, score }
import ./search
import ./stock { Stock }
import ./swaps { is_swap_to_minimums }

// `without_margin` is the mix that would be proposed if the machine had no margin.
pub data Proposal { mix: Mix, without_margin: Mix, effort: search.Effort }

spec fn serves_better(
  load: [Pile],
  other: [Pile],
  rule: Rule,
  periods: [Period],
  extras: [List<Withdrawal>],
  counted: [Bool],
) -> Bool {
  spared = refusal_count(other, rule, periods) - refusal_count(load, rule, periods)
  extras_spared = extra_refusal_count(other, rule, periods, extras)
    - extra_refusal_count(load, rule, periods, extras)
  saved = idle_cash(other, rule, periods, counted) - idle_cash(load, rule, periods, counted)
  spared > 0 or (spared == 0 and (extras_spared > 0 or (extras_spared == 0 and saved > 0)))
}

// The machine's minimums have to be possible.
pub fn propose(machine: Machine, periods: [Period]) -> Proposal {
  claim machine.allows(result.mix)
  claim if machine.current is some(now) and machine.allows(now) {
    refusal_count(Stock(result.mix).piles, machine.payout, periods)
      <= refusal_count(Stock(now).piles, machine.payout, periods)
  }

  // Any new mix meets every minimum, and so does the one that it would load with no margin.
  claim machine.meets_minimums(result.mix) or machine.current == result.mix
  claim machine.meets_minimums(result.without_margin) or machine.current == result.without_margin

  // A current mix that falls short is only kept if every swap that would make it up refuses more.
  claim every other: Mix {
    if Stock(other) returns swapped {
      if not machine.meets_minimums(result.mix)
          and is_swap_to_minimums(machine, result.mix, other) {
        refusal_count(swapped.piles, machine.payout, periods)
          > refusal_count(Stock(result.mix).piles, machine.payout, periods)
      }
    }
  }

  // A margin never costs a past customer.
  claim refusal_count(Stock(result.mix).piles, machine.payout, periods)
    <= refusal_count(Stock(result.without_margin).piles, machine.payout, periods)

  // A valid current mix that meets the minimums is only replaced by one that refuses fewer past
  // customers, or as many and fewer extra ones, or as many of both with less idle cash. This
  // doesn't rely on `score` or `beats`.
  claim if machine.current is some(now)
      and machine.allows(now)
      and machine.meets_minimums(now)
      and result.mix != now {
    serves_better(
      Stock(result.mix).piles,
      Stock(now).piles,
      machine.payout,
      periods,
      if machine.margin is some(percent) { extra_customers(machine, periods, percent) } else { [] },
      counts_toward_idle(periods, machine.refill_days),
    )
  }

  // The mix without a margin is chosen just as it would be if the machine had none.
  plain = Machine { ..machine, margin: none }
  outcome = search.best_order(plain, periods)
  without_margin = better_of_current_and(packed(plain, outcome), plain, periods, extras: [])

  // Dropping the margin leaves the minimums and the swaps as they are.
  proof margin_changes_no_minimum(machine, plain, without_margin)

  // So this only falls short if it's the current mix.
  prove machine.meets_minimums(without_margin) or machine.current == without_margin
  margin = machine.margin
    else return Proposal { mix: without_margin, without_margin, effort: outcome.effort }

  extras = extra_customers(machine, periods, margin)
  second = search.best_order_with_extras(machine, periods, extras, outcome)
  var found = packed(machine, second)

  // If the mix without a margin falls short, it's the current one, which is weighed below.
  if machine.shortfalls(without_margin).is_empty() {
    found = better_of(without_margin, found, machine, periods, extras)
  }

  // So only the current mix can fall short.
  prove machine.meets_minimums(found)
  mix = better_of_current_and(found, machine, periods, extras)

  // And if it does, it was kept without the margin too, where the swaps were tried.
  prove machine.meets_minimums(mix) or mix == without_margin
  Proposal { mix, without_margin, effort: second.effort }
}

// What a proposal gives as the mix without a margin is just what a run without one proposes.
pub proof fn mix_without_margin_is_the_plain_one(machine: Machine, periods: [Period]) {
  claim if propose(machine, periods) returns proposal {
    if propose(Machine { ..machine, margin: none }, periods) returns plain {
      proposal.without_margin == plain.mix
    }
  }
}

fn packed(machine: Machine, outcome: search.Outcome) -> Mix {
  claim machine.meets_minimums(result)
  claim machine.allows(result) and packing.has_order(machine, result, outcome.order)

  packing.pack(machine, outcome.order) else panic("the search only tries orders that fit")
}

// A tie goes to the current mix, so that nothing is changed for no gain.
fn better_of_current_and(
  found: Mix,
  machine: Machine,
  periods: [Period],
  extras: [List<Withdrawal>],
) -> Mix {
  // A current mix that falls short is only kept if what was found refuses more past customers.
  claim if result != found and not machine.meets_minimums(result) {
    refusal_count(Stock(result).piles, machine.payout, periods)
      < refusal_count(Stock(found).piles, machine.payout, periods)
  }

  // So every swap refuses more too, if what was found is as good as they are.
  claim every other: Mix {
    if Stock(other) returns swapped {
      if result != found
          and not machine.meets_minimums(result)
          and search.rivals_swaps(machine, found, periods)
          and is_swap_to_minimums(machine, result, other) {
        refusal_count(swapped.piles, machine.payout, periods)
          > refusal_count(Stock(result).piles, machine.payout, periods)
      }
    }
  }

  current = machine.current else return found
  if machine.fault(current) is not none { return found }
  if machine.shortfalls(current).is_empty() {
    return better_of(current, found, machine, periods, extras)
  }

  // A mix that falls short is still valid, so what replaces it mustn't refuse more past customers.
  costs_customers =
    score(machine, found, periods).refused > score(machine, current, periods).refused
  if costs_customers { current } else { found }
}

// A tie goes to `kept`.
fn better_of(
  kept: Mix,
  rival: Mix,
  machine: Machine,
  periods: [Period],
  extras: [List<Withdrawal>],
) -> Mix {
  is_better = score(machine, rival, periods, extras).beats(score(machine, kept, periods, extras))
  if is_better { rival } else { kept }
}

proof fn margin_changes_no_minimum(machine: Machine, plain: Machine, mix: Mix) {
  require plain == Machine { ..machine, margin: none }
  claim machine.meets_minimums(mix) == plain.meets_minimums(mix)
  claim machine.allows(mix) == plain.allows(mix)
  claim every other: Mix {
    if is_swap_to_minimums(machine, mix, other) { is_swap_to_minimums(plain, mix, other) }
  }
}
