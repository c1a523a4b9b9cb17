// When a machine's current mix is kept, and when it gives way to one that the search found.
import ./history { Period }
import ./machine { Fill, Machine, Mix }
import ./replay { Extras, better_of, mix_refuses, refusal_count, refuses_at_least, score }
import ./stock { Stock }
import ./swaps { is_swap_to_minimums }

// `found` is a valid mix that meets the minimums. A current mix that meets them too wins a tie, so
// that nothing is changed for no gain.
pub fn keep_or_replace(
  found: Mix,
  machine: Machine,
  periods: [Period],
  extras: Extras? = none,
) -> Mix {
  claim result == found or (machine.current == result and machine.allows(result))

  // Neither choice costs a past customer.
  claim refusal_count(Stock(result).piles, machine.payout, periods)
    <= refusal_count(Stock(found).piles, machine.payout, periods)
  claim if machine.current is some(now) and machine.allows(now) {
    refusal_count(Stock(result).piles, machine.payout, periods)
      <= refusal_count(Stock(now).piles, machine.payout, periods)
  }

  // A current mix that falls short is only kept if what was found refuses more past customers.
  claim if result != found and not machine.meets_minimums(result) {
    refusal_count(Stock(result).piles, machine.payout, periods)
      < refusal_count(Stock(found).piles, machine.payout, periods)
  }

  // So every swap refuses more too, if the search overlooked none.
  claim every other: Mix {
    if Stock(other) returns swapped {
      if result != found
          and not machine.meets_minimums(result)
          and overlooks_no_swap(machine, periods, found)
          and is_swap_to_minimums(machine, result, other) {
        refusal_count(swapped.piles, machine.payout, periods)
          > refusal_count(Stock(result).piles, machine.payout, periods)
      }
    }
  }

  current = machine.valid_current() else return found
  if machine.shortfalls(current).is_empty() {
    return better_of(current, found, machine, periods, extras)
  }

  kept_though_short(machine, periods, score(machine, found, periods).refused) else found
}

// Returns the current mix if it falls short of a minimum, and yet has to be kept over a mix that
// refuses this many past withdrawals. A short mix is still valid, so what replaces it mustn't
// refuse more. Before that happens, the search tries every swap that would meet the minimums.
pub fn kept_though_short(machine: Machine, periods: [Period], found_refuses: Int) -> Mix? {
  current = try machine.valid_current()
  if machine.shortfalls(current).is_empty() { return none }
  if score(machine, current, periods).refused < found_refuses { current } else { none }
}

// Whether a search may stop at `found`, without passing over a swap that would have to replace a
// short current mix.
pub spec fn overlooks_no_swap(machine: Machine, periods: [Period], found: [Fill]) -> Bool {
  opaque
  any refused: Int {
    mix_refuses(machine, found, periods, refused)
      and current_or_swaps_refuse_at_least(machine, periods, refused)
  }
}

// Whether a valid current mix refuses at least this many past withdrawals, or else each of its
// swaps does.
pub spec fn current_or_swaps_refuse_at_least(
  machine: Machine,
  periods: [Period],
  count: Int,
) -> Bool {
  now = machine.current else return true
  every other: Mix {
    if machine.allows(now) and is_swap_to_minimums(machine, now, other) {
      refuses_at_least(machine, now, periods, count)
        or refuses_at_least(machine, other, periods, count)
    }
  }
}

pub proof fn margin_changes_no_swap(
  machine: Machine,
  plain: Machine,
  periods: [Period],
  found: Mix,
) {
  require plain == Machine { ..machine, margin: none }, overlooks_no_swap(plain, periods, found)
  claim overlooks_no_swap(machine, periods, found)

  prove every count: Int {
    if current_or_swaps_refuse_at_least(plain, periods, count) {
      current_or_swaps_refuse_at_least(machine, periods, count)
    }
  }
}
