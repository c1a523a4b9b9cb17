// Why `pack` turns down no order that some valid mix holds.
part of packing

// Whether `fills` are whole bundles that fit these cassettes, with at least those in `left`.
spec fn has_room(
  machine: Machine,
  capacities: [PositiveCount],
  fills: [Fill],
  left: Unpacked,
) -> Bool {
  fills.size == capacities.size
    and left.bundles.size == machine.denominations.size
    and (every i in 0..fills.size {
      fills[i].count <= capacities[i] and machine.is_whole_bundles(fills[i])
    })
    and every kind, supplied in machine.denominations {
      left.bundles[kind] * supplied.bundle <= notes_of(fills, supplied.note)
    }
}

// No cassette holds more of a note than the whole bundles that fit the largest one.
proof fn cassettes_limit_notes(fills: [Fill], supplied: Denomination, largest: Size) {
  require every fill in fills {
    fill.count <= largest and (fill.note != supplied.note or fill.count % supplied.bundle == 0)
  }

  claim notes_of(fills, supplied.note)
    <= fills.count(fill => fill.note == supplied.note) * (largest / supplied.bundle)
      * supplied.bundle

  if fills.size > 0 { cassettes_limit_notes(fills[1..], supplied, largest) }
}

spec fn cassettes_with(fills: [Fill], kinds: [Denomination]) -> Int {
  fills.count(fill => kinds.any(supplied => supplied.note == fill.note))
}

proof fn one_more_kind(fills: [Fill], kinds: [Denomination], kind: Size) {
  require kind < kinds.size, every earlier in kinds[..kind] { earlier.note != kinds[kind].note }
  claim cassettes_with(fills, kinds[..kind + 1])
    == cassettes_with(fills, kinds[..kind]) + fills.count(fill => fill.note == kinds[kind].note)

  if fills.size > 0 { one_more_kind(fills[1..], kinds, kind) }
}

// So two mixes that hold the same order are worth the same.
proof fn value_goes_by_notes(machine: Machine, fills: [Fill]) {
  require every fill in fills { machine.is_whole_bundles(fill) }
  claim fills.sum(fill => fill.note * fill.count)
    == machine.denominations.sum(supplied => supplied.note * notes_of(fills, supplied.note))

  if fills.size > 0 {
    value_goes_by_notes(machine, fills[1..])
    value_of_first_fill(machine.denominations, fills)
    prove fills[0].count == 0
      or machine.denominations.count(supplied => supplied.note == fills[0].note) == 1
  }
}

proof fn more_notes_are_worth_more(kinds: [Denomination], fewer: [Fill], more: [Fill]) {
  require every supplied in kinds {
    notes_of(fewer, supplied.note) <= notes_of(more, supplied.note)
  }

  claim kinds.sum(supplied => supplied.note * notes_of(fewer, supplied.note))
    <= kinds.sum(supplied => supplied.note * notes_of(more, supplied.note))

  if kinds.size > 0 { more_notes_are_worth_more(kinds[1..], fewer, more) }
}

proof fn value_of_first_fill(kinds: [Denomination], fills: [Fill]) {
  require fills.size > 0
  claim kinds.sum(supplied => supplied.note * notes_of(fills, supplied.note))
    == kinds.sum(supplied => supplied.note * notes_of(fills[1..], supplied.note))
      + kinds.count(supplied => supplied.note == fills[0].note) * fills[0].note * fills[0].count

  if kinds.size > 0 { value_of_first_fill(kinds[1..], fills) }
}

// Whether this kind adds enough cassettes for its bundles to those of the earlier kinds.
spec fn is_enough(
  fills: [Fill],
  kinds: [Denomination],
  kind: Size,
  bundles: Size,
  largest: Size,
) -> Bool {
  require kind < kinds.size

  added = cassettes_with(fills, kinds[..kind + 1]) - cassettes_with(fills, kinds[..kind])
  per_cassette = largest / kinds[kind].bundle
  added >= 0 and (bundles == 0 or (per_cassette > 0 and bundles.ceil_div(per_cassette) <= added))
}

proof fn kind_has_its_cassettes(
  machine: Machine,
  capacities: [PositiveCount],
  fills: [Fill],
  left: Unpacked,
  kind: Size,
  largest: Size,
) {
  require has_room(machine, capacities, fills, left), kind < left.bundles.size
  require every capacity in capacities { capacity <= largest }
  claim is_enough(fills, machine.denominations, kind, left.bundles[kind], largest)

  cassettes_limit_notes(fills, machine.denominations[kind], largest)
  one_more_kind(fills, machine.denominations, kind)
}

// Which of the denominations this fill is, if any of that one are still to be packed.
spec fn wanted_kind(machine: Machine, fill: Fill, left: Unpacked) -> Int? {
  claim if result is some(kind) and machine.is_whole_bundles(fill) {
    0 <= kind < machine.denominations.size and fill.count >= machine.denominations[kind].bundle
  }

  kind = try machine.denominations.find_where(supplied => supplied.note == fill.note)
  if fill.count > 0 and (left.bundles.get(kind) else 0) > 0 { kind } else { none }
}

// The turn on which `fill_from` tries this fill's note. If that isn't wanted, any turn will do.
spec fn winning_turn(machine: Machine, fill: Fill, left: Unpacked, first: Size) -> Int {
  require first < left.bundles.size, left.bundles.size == machine.denominations.size
  claim 0 <= result < left.bundles.size
  claim if wanted_kind(machine, fill, left) is some(kind) {
    (first + result) % left.bundles.size == kind
  } else {
    result == 0
  }

  kind = wanted_kind(machine, fill, left) else return 0
  if kind >= first { kind - first } else { kind + left.bundles.size - first }
}

// Once the first cassette has all that fits of its note, the later ones have room for the rest.
proof fn rest_has_room(
  machine: Machine,
  capacities: [PositiveCount],
  fills: [Fill],
  before: Unpacked,
  after: Unpacked,
  kind: Size,
) {
  require has_room(machine, capacities, fills, before), fills.size > 0, kind < before.bundles.size
  require (wanted_kind(machine, fills[0], before) else kind) == kind
  require after.bundles.size == before.bundles.size,
    every i in 0..after.bundles.size { after.bundles[i] <= before.bundles[i] }
  require after.bundles[kind]
    == max(before.bundles[kind] - capacities[0] / machine.denominations[kind].bundle, 0)
  claim has_room(machine, capacities[1..], fills[1..], after)

  prove every i, supplied in machine.denominations {
    after.bundles[i] * supplied.bundle <= notes_of(fills[1..], supplied.note)
  } by {
    rest_has_note(fills, supplied, capacities[0], before.bundles[i], after.bundles[i])
  }
}

proof fn rest_has_note(
  fills: [Fill],
  supplied: Denomination,
  capacity: Size,
  before: Size,
  after: Size,
) {
  require fills.size > 0, fills[0].count <= capacity, after <= before
  require before * supplied.bundle <= notes_of(fills, supplied.note)
  require if fills[0].note == supplied.note and fills[0].count > 0 and before > 0 {
    fills[0].count % supplied.bundle == 0 and after == max(before - capacity / supplied.bundle, 0)
  }

  claim after * supplied.bundle <= notes_of(fills[1..], supplied.note)
}

// A valid mix can't meet a minimum with part of a bundle, so rounding up rules no mix out.
proof fn minimums_take_whole_bundles(machine: Machine, mix: [Fill], smallest: [Size]) {
  require machine.holds(mix), machine.meets_minimums(mix)
  require smallest.size == machine.denominations.size, every bundles in smallest { bundles == 0 }
  claim covers_order(machine, mix, smallest)

  prove every supplied in machine.denominations {
    notes_of(mix, supplied.note) >= supplied.fewest_bundles() * supplied.bundle
  } by {
    notes_are_whole_bundles(mix, supplied)
  }
}

pub proof fn notes_are_whole_bundles(fills: [Fill], supplied: Denomination) {
  require every fill in fills {
    fill.note != supplied.note or fill.count % supplied.bundle == 0
  }

  claim notes_of(fills, supplied.note) % supplied.bundle == 0

  if fills.size > 0 { notes_are_whole_bundles(fills[1..], supplied) }
}

pub proof fn one_order_has_the_same_notes(machine: Machine, a: [Fill], b: [Fill], order: [Size]) {
  require machine.holds(a), machine.holds(b)
  require has_order(machine, a, order), has_order(machine, b, order)
  claim every note: Int { notes_of(a, note) == notes_of(b, note) }
}
