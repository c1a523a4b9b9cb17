// The ways to make up a note that a mix is short of, by swapping bundles of one other note for the
// same money.
part swaps_lemmas

import ./machine { Denomination, Fill, Machine, Mix, count_of, notes_of }
import ./packing { Order, beyond_minimums, fits, has_order, notes_are_whole_bundles }

// Whether `after` is valid and meets the minimums, by swapping some of the denomination at `given`
// in `before` for the same money in the one at `gained`, which `before` is short of.
spec fn is_swap_between(
  machine: Machine,
  before: [Fill],
  after: [Fill],
  given: Int,
  gained: Int,
) -> Bool {
  from = machine.denominations.get(given) else return false
  to = machine.denominations.get(gained) else return false
  machine.allows(after)
    and machine.meets_minimums(after)
    and notes_of(before, to.note) < (to.at_least else 0)
    and (notes_of(after, to.note) - notes_of(before, to.note)) * to.note
      == (notes_of(before, from.note) - notes_of(after, from.note)) * from.note
    and every kind, supplied in machine.denominations {
      kind == given
        or kind == gained
        or notes_of(after, supplied.note) == notes_of(before, supplied.note)
    }
}

// Whether one swap, of any note for the same money in another, turns the short mix `before` into a
// valid mix `after` that meets the minimums.
pub spec fn is_swap_to_minimums(machine: Machine, before: [Fill], after: [Fill]) -> Bool {
  opaque
  any given in 0..machine.denominations.size {
    any gained in 0..machine.denominations.size {
      is_swap_between(machine, before, after, given, gained)
    }
  }
}

// Every swap of a valid mix that fits the machine and meets the minimums.
pub fn swaps_from(machine: Machine, mix: [Fill]) -> List<Order> {
  proved require machine.allows(mix)
  claim every other: Mix {
    if is_swap_to_minimums(machine, mix, other) {
      any order in result { has_order(machine, other, order) }
    }
  }

  gained = machine.denominations.find_where(supplied => {
    count_of(mix, supplied.note) < supplied.minimum()
  }) else return []

  var orders = List<Order>()
  for given in 0..machine.denominations.size {
    invariant every other: Mix {
      every earlier in 0..given {
        if is_swap_between(machine, mix, other, earlier, gained) {
          any order in orders { has_order(machine, other, order) }
        }
      }
    }

    orders.append(swaps_between(machine, mix, given, gained))
  }

  orders
}

// Those that give up some of one denomination. The smallest comes first, so that it wins a tie.
fn swaps_between(machine: Machine, mix: [Fill], given: Size, gained: Size) -> List<Order> {
  proved require machine.allows(mix)
  claim every other: Mix {
    if is_swap_between(machine, mix, other, given, gained) {
      any order in result { has_order(machine, other, order) }
    }
  }

  from = machine.denominations[given]
  to = machine.denominations[gained]
  before = beyond_minimums(machine, mix)
  prove every other: Mix {
    if is_swap_between(machine, mix, other, given, gained) {
      0 <= spare_bundles(other, from) < before[given]
    }
  } by {
    if is_swap_between(machine, mix, other, given, gained) {
      swap_gives_bundles(machine, mix, other, given, gained)
    }
  }

  var orders = List<Order>()
  for kept in reverse 0..before[given] {
    invariant every other: Mix {
      if is_swap_between(machine, mix, other, given, gained)
          and spare_bundles(other, from) >= kept {
        any order in orders { has_order(machine, other, order) }
      }
    }

    money = (before[given] - kept) * from.bundle_value()
    var after = copy before
    after[given] = kept
    after[gained] += money / to.bundle_value()
    prove every other: Mix {
      if is_swap_between(machine, mix, other, given, gained)
          and spare_bundles(other, from) == kept {
        money % to.bundle_value() == 0 and has_order(machine, other, after)
      }
    } by {
      if is_swap_between(machine, mix, other, given, gained)
          and spare_bundles(other, from) == kept {
        swap_gives_bundles(machine, mix, other, given, gained)
        prove every kind, supplied in machine.denominations {
          after[kind] == spare_bundles(other, supplied)
        }
      }
    }

    if money % to.bundle_value() != 0 { continue }
    if fitting_order(machine, after) is some(order) { orders.push(order) }
  }

  orders
}

// Returns none if these bundles fall short of a minimum, or don't fit.
fn fitting_order(machine: Machine, bundles: [Int]) -> Order? {
  claim every other: Mix {
    if machine.allows(other)
        and machine.meets_minimums(other)
        and has_order(machine, other, bundles) {
      result is some(order) and has_order(machine, other, order)
    }
  }

  if bundles.any(count => count < 0) { return none }
  order = bundles.map(count => Size(count))
  if fits(machine, order) { order } else { none }
}
