// Packs bundles into cassettes. A replay depends only on how many of each note there are, so the
// search chooses an order, and this module finds a cassette for each bundle.
part packing_lemmas

import ./cash { PositiveCount }
import ./machine { Denomination, Fill, Machine, Mix, notes_of, total_value }

// The number of bundles of each of a machine's denominations, beyond the fewest that meet its
// minimum. So no order falls short.
pub type Order = List<Size>

// Whether these cassettes hold just this many bundles of every denomination.
spec fn has_bundles(machine: Machine, fills: [Fill], bundles: [Size]) -> Bool {
  bundles.size == machine.denominations.size and every kind, supplied in machine.denominations {
    notes_of(fills, supplied.note) == bundles[kind] * supplied.bundle
  }
}

// Whether they hold just the bundles that the minimums take, and those that were ordered.
pub spec fn has_order(machine: Machine, fills: [Fill], order: [Size]) -> Bool {
  order.size == machine.denominations.size and every kind, supplied in machine.denominations {
    notes_of(fills, supplied.note) == (supplied.fewest_bundles() + order[kind]) * supplied.bundle
  }
}

// Whether they hold at least that many.
spec fn covers_order(machine: Machine, fills: [Fill], order: [Size]) -> Bool {
  order.size == machine.denominations.size and every kind, supplied in machine.denominations {
    notes_of(fills, supplied.note) >= (supplied.fewest_bundles() + order[kind]) * supplied.bundle
  }
}

// The order with nothing beyond the minimums.
pub fn smallest_order(machine: Machine) -> Order { List.filled(machine.denominations.size, 0) }

pub fn can_meet_minimums(machine: Machine) -> Bool {
  // Minimums are called impossible just when no valid mix meets them.
  claim every mix: Mix {
    if machine.allows(mix) and machine.meets_minimums(mix) { result }
  }

  claim if result {
    any mix: Mix { machine.allows(mix) and machine.meets_minimums(mix) }
  }

  order = smallest_order(machine)
  prove every mix: Mix {
    if machine.allows(mix) and machine.meets_minimums(mix) { covers_order(machine, mix, order) }
  } by {
    minimums_take_whole_bundles(machine, mix, order)
  }

  fits(machine, order)
}

// Returns none if the order is over the insured limit, or no arrangement holds it.
pub fn pack(machine: Machine, order: Order) -> Mix? {
  require order.size == machine.denominations.size
  claim if result is some(packed) { machine.allows(packed) and machine.meets_minimums(packed) }
  claim if result is some(packed) { has_order(machine, packed, order) }

  // An order is only turned down if no valid mix holds it, even among other bundles.
  claim every other: Mix {
    if machine.allows(other) and covers_order(machine, other, order) { result is not none }
  }

  var left = copy order
  for kind, supplied in machine.denominations { left[kind] += supplied.fewest_bundles() }

  var mix =
    List.filled(machine.capacities.size, Fill { note: machine.denominations[0].note, count: 0 })
  if not fill_from(machine, 0, edit left, edit mix) { return none }
  prove every other: Mix {
    if machine.allows(other) and covers_order(machine, other, order) { machine.allows(mix) }
  } by {
    value_goes_by_notes(machine, other)
    value_goes_by_notes(machine, mix)
    more_notes_are_worth_more(machine.denominations, mix, other)
  }

  if total_value(mix) <= machine.insured_limit { mix } else { none }
}

pub fn fits(machine: Machine, order: Order) -> Bool { pack(machine, order) is not none }

// Tries each note in this cassette, with as many bundles as fit, and the rest in the later ones.
fn fill_from(machine: Machine, cassette: Size, edit left: [Size], edit mix: [Fill]) -> Bool {
  proved require machine.holds(mix), cassette <= mix.size, left.size == machine.denominations.size
  claim machine.holds(mix), mix[..cassette] == (old mix)[..cassette]
  claim if result { has_bundles(machine, mix[cassette..], old left) } else { left == old left }
  claim every other: Mix {
    if has_room(machine, machine.capacities[cassette..], other, old left) { result }
  }

  if cassette == mix.size { return left.all(bundles => bundles == 0) }
  if needs_more_than(machine, machine.capacities[cassette..], left) { return false }

  first = first_choice(machine, cassette)
  for turn in 0..left.size {
    invariant left == old left, mix[..cassette] == (old mix)[..cassette]
    invariant every other: Mix {
      if has_room(machine, machine.capacities[cassette..], other, left) {
        turn <= winning_turn(machine, other[0], left, first)
      }
    }

    kind = (first + turn) % left.size
    supplied = machine.denominations[kind]
    bundles = min(left[kind], machine.capacities[cassette] / supplied.bundle)

    // Only the first choice may leave the cassette empty, so that's tried at most once.
    if bundles == 0 and turn > 0 { continue }
    mix[cassette] = Fill { note: supplied.note, count: bundles * supplied.bundle }
    left[kind] -= bundles
    prove every other: Mix {
      if has_room(machine, machine.capacities[cassette..], other, old left)
          and turn == winning_turn(machine, other[0], old left, first) {
        has_room(machine, machine.capacities[cassette + 1..], other[1..], left)
      }
    } by {
      rest_has_room(machine, machine.capacities[cassette..], other, old left, left, kind)
    }

    if fill_from(machine, cassette + 1, edit left, edit mix) { return true }
    left[kind] += bundles
  }

  false
}

// A cassette has to be adjusted to take another note, so the one that it holds now is tried first.
fn first_choice(machine: Machine, cassette: Size) -> Size {
  current = machine.current else return 0
  machine.denominations.find_where(supplied => supplied.note == current[cassette].note) else 0
}

// Whether these cassettes would be too few even if they were all as large as the largest.
fn needs_more_than(machine: Machine, capacities: [PositiveCount], left: [Size]) -> Bool {
  claim every other: Mix {
    if has_room(machine, capacities, other, left) { not result }
  }

  largest = capacities.max() else panic("there's a cassette left")
  var needed = 0
  for kind, bundles in left {
    invariant every other: Mix {
      if has_room(machine, capacities, other, left) {
        needed <= cassettes_with(other, machine.denominations[..kind])
      }
    }

    prove every other: Mix {
      if has_room(machine, capacities, other, left) {
        is_enough(other, machine.denominations, kind, bundles, largest)
      }
    } by {
      kind_has_its_cassettes(machine, capacities, other, left, kind, largest)
    }

    if bundles == 0 { continue }
    per_cassette = largest / machine.denominations[kind].bundle
    if per_cassette == 0 { return true }
    needed += bundles.ceil_div(per_cassette)
  }

  needed > capacities.size
}
