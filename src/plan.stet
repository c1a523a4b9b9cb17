// Chooses between what the search found and the current mix. The promises about a proposal are
// proved here, and hold however good or bad the search is.
import ./history { Period, counts_toward_idle }
import ./machine { Machine, Mix }
import ./packing
import ./payout { Pile, Rule }
import ./replay { idle_cash, refusal_count, score }
import ./search
import ./stock { Stock }

pub data Proposal { mix: Mix, effort: search.Effort }

spec fn serves_better(
  load: [Pile],
  other: [Pile],
  rule: Rule,
  periods: [Period],
  counted: [Bool],
) -> Bool {
  spared = refusal_count(other, rule, periods) - refusal_count(load, rule, periods)
  spared > 0
    or (spared == 0
      and idle_cash(load, rule, periods, counted) < idle_cash(other, rule, periods, counted))
}

pub fn propose(machine: Machine, periods: [Period]) -> Proposal {
  claim machine.allows(result.mix)
  claim if machine.current is some(now) and machine.allows(now) {
    score(machine, result.mix, periods).refused <= score(machine, now, periods).refused
  }

  // A valid current mix is only replaced by one that refuses fewer customers, or as many with less
  // idle cash. This doesn't rely on `score` or `beats`.
  claim if machine.current is some(now) and machine.allows(now) and result.mix != now {
    serves_better(
      Stock(result.mix).piles,
      Stock(now).piles,
      machine.payout,
      periods,
      counts_toward_idle(periods, machine.refill_days),
    )
  }

  outcome = search.best_order(machine, periods)
  found = packing.pack(machine, outcome.order) else panic("the search only tries orders that fit")
  Proposal { mix: better_of_current_and(found, machine, periods), effort: outcome.effort }
}

// A tie goes to the current mix, so that nothing is changed for no gain.
fn better_of_current_and(found: Mix, machine: Machine, periods: [Period]) -> Mix {
  current = machine.current else return found
  if machine.fault(current) is not none { return found }
  is_better = score(machine, found, periods).beats(score(machine, current, periods))
  if is_better { found } else { current }
}
