import ./model { model_candidates, model_count, model_is_valid, model_shortfalls }
import ./packing { pack }
import ./samples { MachineSample, Minimums, mix_of, small_machine, with_minimums }

fn counts(mix: [Fill]) -> List<Int> { [10, 20, 50].map(note => model_count(mix, note)) }

fn swapped_counts(machine: Machine, mix: [Fill]) -> List<List<Int>> {
  swaps_from(machine, mix).map(order => counts(pack(machine, order) else panic("it fits"))).sorted()
}

test "a swap is for just the same money, in whole bundles, and keeps the given note's minimum" {
  machine = with_minimums(small_machine([200, 200, 200]), [0, 10, 1])
  expect swapped_counts(machine, mix_of([(10, 60), (20, 150), (50, 0)]))
    == [[10, 150, 10], [60, 50, 40], [60, 100, 20]]
}

test "the swaps are the mixes that meet the minimums with the same money, and two notes changed" (
  sample: MachineSample,
  minimums: Minimums,
) {
  machine = sample.machine_with(minimums)
  current = machine.current else return
  if not model_is_valid(machine, current) or model_shortfalls(machine, current).is_empty() {
    return
  }

  now = counts(current)
  expected = model_candidates(machine)
    .filter(mix => mix.sum(fill => fill.value()) == current.sum(fill => fill.value()))
    .map(counts)
    .filter(after => [0, 1, 2].count(kind => after[kind] != now[kind]) == 2)
  expect swapped_counts(machine, current) == Set.of(expected).keys().sorted()
}
