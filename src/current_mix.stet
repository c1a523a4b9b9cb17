// When a machine's current mix is kept, and when it gives way to one that the search found.
import ./history { Period, Withdrawal }
import ./machine { Machine, Mix }
import ./replay { better_of, refusal_count, refuses_at_least, score }
import ./stock { Stock }
import ./swaps { is_swap_to_minimums }

// `found` is a valid mix that meets the minimums. A current mix that meets them too wins a tie, so
// that nothing is changed for no gain.
pub fn keep_or_replace(
  found: Mix,
  machine: Machine,
  periods: [Period],
  extras: [List<Withdrawal>] = [],
) -> Mix {
  // A current mix that falls short is only kept if what was found refuses more past customers.
  claim if result != found and not machine.meets_minimums(result) {
    refusal_count(Stock(result).piles, machine.payout, periods)
      < refusal_count(Stock(found).piles, machine.payout, periods)
  }

  // So every swap refuses more too, if the search overlooked none.
  claim every other: Mix {
    if Stock(other) returns swapped {
      if result != found
          and not machine.meets_minimums(result)
          and overlooks_no_swap(
            machine,
            periods,
            refusal_count(Stock(found).piles, machine.payout, periods),
          )
          and is_swap_to_minimums(machine, result, other) {
        refusal_count(swapped.piles, machine.payout, periods)
          > refusal_count(Stock(result).piles, machine.payout, periods)
      }
    }
  }

  current = machine.valid_current() else return found
  if machine.shortfalls(current).is_empty() {
    return better_of(current, found, machine, periods, extras)
  }

  kept_though_short(machine, periods, score(machine, found, periods).refused) else found
}

// Returns the current mix if it falls short of a minimum, and yet has to be kept over a mix that
// refuses this many past withdrawals. A short mix is still valid, so what replaces it mustn't
// refuse more. Before that happens, the search tries every swap that would meet the minimums.
pub fn kept_though_short(machine: Machine, periods: [Period], found_refuses: Int) -> Mix? {
  current = try machine.valid_current()
  if machine.shortfalls(current).is_empty() { return none }
  if score(machine, current, periods).refused < found_refuses { current } else { none }
}

// Whether a search may stop at a mix that refuses this many past withdrawals. Either that's few
// enough to replace a short current mix, or no swap of the current mix refuses fewer.
pub spec fn overlooks_no_swap(machine: Machine, periods: [Period], found_refuses: Int) -> Bool {
  now = machine.current else return true
  every other: Mix {
    if machine.allows(now) and is_swap_to_minimums(machine, now, other) {
      refuses_at_least(machine, now, periods, found_refuses)
        or refuses_at_least(machine, other, periods, found_refuses)
    }
  }
}
