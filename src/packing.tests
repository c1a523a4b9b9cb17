import ./machine { Denomination }
import ./model { model_candidates, model_count }
import ./samples { MachineSample, Minimums, mix_of, small_machine, with_minimums }

test "a large order goes in the large cassette" {
  expect pack(small_machine([50, 20]), [2, 0, 5]) == mix_of([(50, 50), (10, 20)])
}

test "a note may take several cassettes, but a cassette takes one note" {
  expect pack(small_machine([35, 35]), [0, 5, 0]) == mix_of([(20, 30), (20, 20)])
  expect pack(small_machine([35, 35]), [0, 7, 0]) is none
  expect pack(small_machine([35, 35]), [1, 1, 1]) is none
}

test "cassettes keep the notes that they hold now" {
  current = mix_of([(50, 30), (10, 30), (20, 30)])
  machine = Machine { ..small_machine([30, 30, 30]), current }
  expect pack(machine, [0, 2, 1]) == mix_of([(50, 10), (10, 0), (20, 20)])
}

test "an order comes on top of the minimums, which are rounded up to whole bundles" {
  machine = with_minimums(small_machine([30, 30]), [0, 0, each(21, 30)])
  expect pack(machine, [0, 0, 0]) == mix_of([(10, 0), (50, 30)])
  expect pack(machine, [0, 0, 1]) == mix_of([(50, 30), (50, 10)])
  expect pack(machine, [1, 0, 1]) is none
}

test "minimums are impossible just when the model finds no valid mix that meets them" (
  sample: MachineSample,
  minimums: Minimums,
) {
  machine = sample.machine_with(minimums)
  expect can_meet_minimums(machine) == not model_candidates(machine).is_empty()
}

type Capacity = Int where 1 <= it <= 45
type Bundles = Int where 0 <= it <= 5
type Kind = Int where 0 <= it <= 3
type BundleSize = Int where 5 <= it <= 20

test "an order is packed in full whenever some arrangement holds it" (
  capacities: [Capacity; 3],
  sizes: [BundleSize; 3],
  bundles: [Bundles; 3],
  held_now: [Kind; 3]?,
) {
  var machine = small_machine(capacities.map(capacity => Int(capacity)), insured_limit: 2000)
  machine.denominations =
    List.filled_by(3, i => Denomination { note: [10, 20, 50][i], bundle: sizes[i] })

  // What a cassette holds now changes the order of the search. Hundreds aren't supplied.
  machine.current = held_now.map(kinds => mix_of(kinds.map(kind => ([10, 20, 50, 100][kind], 1))))
  counts = List.filled_by(3, kind => bundles[kind] * sizes[kind])

  var has_room = false
  for arrangement in 0..27 {
    var room = [0; 3]
    for cassette, kind in [arrangement % 3, arrangement / 3 % 3, arrangement / 9] {
      room[kind] += capacities[cassette] / sizes[kind]
    }

    if [0, 1, 2].all(kind => bundles[kind] <= room[kind]) { has_room = true }
  }

  packed = pack(machine, bundles.map(count => Size(count)))
  is_insured = 10 * counts[0] + 20 * counts[1] + 50 * counts[2] <= 2000
  expect (packed is not none) == (has_room and is_insured)
  if packed is some(mix) {
    expect [10, 20, 50].map(note => model_count(mix, note)) == counts
  }
}
