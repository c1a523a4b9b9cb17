// Chooses between what the search found and the current mix. The promises about a proposal are
// proved here, and hold however good or bad the search is.
import ./history { Period }
import ./machine { Machine, Mix }
import ./packing
import ./replay { score }
import ./search

pub data Proposal { mix: Mix, effort: search.Effort }

pub fn propose(machine: Machine, periods: [Period]) -> Proposal {
  claim machine.allows(result.mix)
  claim if machine.current is some(now) and machine.allows(now) {
    score(result.mix, machine.payout, periods).refused
      <= score(now, machine.payout, periods).refused
  }

  outcome = search.best_order(machine, periods)
  found = packing.pack(machine, outcome.order) else panic("the search only tries orders that fit")
  Proposal { mix: better_of_current_and(found, machine, periods), effort: outcome.effort }
}

// A tie goes to the current mix, so that nothing is changed for no gain.
fn better_of_current_and(found: Mix, machine: Machine, periods: [Period]) -> Mix {
  current = machine.current else return found
  if machine.fault(current) is not none { return found }
  is_better = score(found, machine.payout, periods).beats(score(current, machine.payout, periods))
  if is_better { found } else { current }
}
