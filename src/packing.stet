// Packs bundles into cassettes. A replay depends only on how many of each note there are, so the
// search chooses an order, and this module finds a cassette for each bundle.
part packing_lemmas

import ./cash { PositiveCount }
import ./machine { Denomination, Fill, Machine, Mix, count_of, notes_of, total_value }

// The number of bundles of each of a machine's denominations, beyond the fewest that meet its
// minimum. So no order falls short. Every other module counts bundles this way.
pub type Order = List<Size>

// Whether these cassettes hold just the bundles that the minimums take, and the order's.
pub spec fn has_order(machine: Machine, fills: [Fill], order: [Int]) -> Bool {
  order.size == machine.denominations.size and every kind, supplied in machine.denominations {
    notes_of(fills, supplied.note) == (supplied.fewest_bundles() + order[kind]) * supplied.bundle
  }
}

// Whether they hold at least that many.
spec fn covers_order(machine: Machine, fills: [Fill], order: [Size]) -> Bool {
  order.size == machine.denominations.size and every kind, supplied in machine.denominations {
    notes_of(fills, supplied.note) >= (supplied.fewest_bundles() + order[kind]) * supplied.bundle
  }
}

// The order with nothing beyond the minimums.
pub fn smallest_order(machine: Machine) -> Order { List.filled(machine.denominations.size, 0) }

// Counts a mix's whole bundles as an order does, but goes below 0 for a note that it's short of.
pub fn beyond_minimums(machine: Machine, mix: [Fill]) -> List<Int> {
  machine.denominations.map(
    supplied => count_of(mix, supplied.note) / supplied.bundle - supplied.fewest_bundles()
  )
}

pub fn can_meet_minimums(machine: Machine) -> Bool {
  // Minimums are called impossible just when no valid mix meets them.
  claim every mix: Mix {
    if machine.allows(mix) and machine.meets_minimums(mix) { result }
  }

  claim if result {
    any mix: Mix { machine.allows(mix) and machine.meets_minimums(mix) }
  }

  order = smallest_order(machine)
  prove every mix: Mix {
    if machine.allows(mix) and machine.meets_minimums(mix) { covers_order(machine, mix, order) }
  } by {
    minimums_take_whole_bundles(machine, mix, order)
  }

  fits(machine, order)
}

// Returns none if the order is over the insured limit, or no arrangement holds it.
pub fn pack(machine: Machine, order: Order) -> Mix? {
  require order.size == machine.denominations.size
  claim if result is some(packed) { machine.allows(packed) and machine.meets_minimums(packed) }
  claim if result is some(packed) { has_order(machine, packed, order) }

  // An order is only turned down if no valid mix holds it, even among other bundles.
  claim every other: Mix {
    if machine.allows(other) and covers_order(machine, other, order) { result is not none }
  }

  var left = Unpacked(machine, order)
  var mix =
    List.filled(machine.capacities.size, Fill { note: machine.denominations[0].note, count: 0 })
  if not fill_from(machine, 0, edit left, edit mix) { return none }
  prove every other: Mix {
    if machine.allows(other) and covers_order(machine, other, order) { machine.allows(mix) }
  } by {
    value_goes_by_notes(machine, other)
    value_goes_by_notes(machine, mix)
    more_notes_are_worth_more(machine.denominations, mix, other)
  }

  if total_value(mix) <= machine.insured_limit { mix } else { none }
}

pub fn fits(machine: Machine, order: Order) -> Bool { pack(machine, order) is not none }

// The bundles of each denomination that have no cassette yet. These include the minimums.
data Unpacked { bundles: List<Size> }

fn Unpacked.new(machine: Machine, order: Order) -> Unpacked {
  var bundles = copy order
  for kind, supplied in machine.denominations { bundles[kind] += supplied.fewest_bundles() }
  Unpacked { bundles }
}

// Whether these cassettes hold just the bundles in `left`.
spec fn has_bundles(machine: Machine, fills: [Fill], left: Unpacked) -> Bool {
  left.bundles.size == machine.denominations.size
    and every kind, supplied in machine.denominations {
      notes_of(fills, supplied.note) == left.bundles[kind] * supplied.bundle
    }
}

// Tries each note in this cassette, with as many bundles as fit, and the rest in the later ones.
fn fill_from(machine: Machine, cassette: Size, edit left: Unpacked, edit mix: [Fill]) -> Bool {
  proved require machine.holds(mix),
    cassette <= mix.size,
    left.bundles.size == machine.denominations.size
  claim machine.holds(mix), mix[..cassette] == (old mix)[..cassette]
  claim if result { has_bundles(machine, mix[cassette..], old left) } else { left == old left }
  claim every other: Mix {
    if has_room(machine, machine.capacities[cassette..], other, old left) { result }
  }

  if cassette == mix.size { return left.bundles.all(bundles => bundles == 0) }
  if needs_more_than(machine, machine.capacities[cassette..], left) { return false }

  first = first_choice(machine, cassette)
  for turn in 0..left.bundles.size {
    invariant left == old left, mix[..cassette] == (old mix)[..cassette]
    invariant every other: Mix {
      if has_room(machine, machine.capacities[cassette..], other, left) {
        turn <= winning_turn(machine, other[0], left, first)
      }
    }

    kind = (first + turn) % left.bundles.size
    supplied = machine.denominations[kind]
    bundles = min(left.bundles[kind], machine.capacities[cassette] / supplied.bundle)

    // Only the first choice may leave the cassette empty, so that's tried at most once.
    if bundles == 0 and turn > 0 { continue }
    mix[cassette] = Fill { note: supplied.note, count: bundles * supplied.bundle }
    left.bundles[kind] -= bundles
    prove every other: Mix {
      if has_room(machine, machine.capacities[cassette..], other, old left)
          and turn == winning_turn(machine, other[0], old left, first) {
        has_room(machine, machine.capacities[cassette + 1..], other[1..], left)
      }
    } by {
      rest_has_room(machine, machine.capacities[cassette..], other, old left, left, kind)
    }

    if fill_from(machine, cassette + 1, edit left, edit mix) { return true }
    left.bundles[kind] += bundles
  }

  false
}

// A cassette has to be adjusted to take another note, so the one that it holds now is tried first.
fn first_choice(machine: Machine, cassette: Size) -> Size {
  current = machine.current else return 0
  machine.denominations.find_where(supplied => supplied.note == current[cassette].note) else 0
}

// Whether these cassettes would be too few even if they were all as large as the largest.
fn needs_more_than(machine: Machine, capacities: [PositiveCount], left: Unpacked) -> Bool {
  claim every other: Mix {
    if has_room(machine, capacities, other, left) { not result }
  }

  largest = capacities.max() else panic("there's a cassette left")
  var needed = 0
  for kind, bundles in left.bundles {
    invariant every other: Mix {
      if has_room(machine, capacities, other, left) {
        needed <= cassettes_with(other, machine.denominations[..kind])
      }
    }

    prove every other: Mix {
      if has_room(machine, capacities, other, left) {
        is_enough(other, machine.denominations, kind, bundles, largest)
      }
    } by {
      kind_has_its_cassettes(machine, capacities, other, left, kind, largest)
    }

    if bundles == 0 { continue }
    per_cassette = largest / machine.denominations[kind].bundle
    if per_cassette == 0 { return true }
    needed += bundles.ceil_div(per_cassette)
  }

  needed > capacities.size
}
