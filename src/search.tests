import random
import ./machine { Denomination, Margin }
import ./margin { extra_customers }
import ./model { model_best_rank, model_candidates, model_count, model_rank, model_shortfalls }
import ./packing { can_meet_minimums }
import ./payout
import ./samples {
  Demand, MachineSample, Minimums, mix_of, periods_of, periods_of_tens, small_machine,
  with_minimums,
}

fn score_of(machine: Machine, periods: [Period], order: Order, extras: Extras? = none) -> Score {
  mix = pack(machine, order) else panic("the order fits")
  replay.score(machine, mix, periods, extras)
}

fn busy_periods(seed: Int) -> List<Period> {
  amounts = [10, 20, 20, 30, 40, 50, 50, 60, 60, 80, 100, 100, 150, 200, 300]
  var rng = random.new(u64(seed)), periods = List.filled(3, List<Int>())
  for edit period in periods {
    for _ in 0..40 + rng.below(20) { period.push(amounts[rng.below(amounts.size)]) }
  }

  periods_of(periods)
}

// A local search can miss the best mix, so this guards its quality on fixed cases.
test "the local search finds the best score on busy machines" {
  machine = small_machine([120, 100, 80], each(3500, 5000, 20_000), each(payout.Method.all))
  periods = busy_periods(each(1..5))
  local = best_order(machine, periods, budget: 0)
  exhaustive = best_order(machine, periods)
  expect exhaustive.effort.is_exhaustive and not local.effort.is_exhaustive
  expect local.effort.mixes_tried < exhaustive.effort.mixes_tried
  expect score_of(machine, periods, local.order) == score_of(machine, periods, exhaustive.order)
}

const tight_week = [
  100, 30, 30, 30, 100, 100, 30, 30, 30, 120, 100, 100, 100, 80, 80, 100, 120, 100, 30, 30, 100, 80,
  80, 120, 30, 120, 30, 100, 30, 100, 30, 100, 100, 100, 30, 100, 30, 80,
]

fn tight_machine(insured_limit: Int) -> Machine {
  Machine {
    ..small_machine([80, 100, 30], insured_limit),
    payout: payout.Rule { method: :fewest_notes, max_notes: 5 },
  }
}

test "at the insured limit, two bundles of fifties are changed for five of twenties" {
  expect best_order(tight_machine(2500), periods_of([tight_week]), budget: 0).order == [2, 9, 1]
}

test "whatever the insured limit, the local search refuses as few as trying every mix does" {
  var machine = tight_machine(each(10..36) * 100)
  machine.payout.method = each(payout.Method.all)

  // The same customers come, but the week begins at different points.
  start = each(0, 10, 20, 30)
  periods = periods_of([tight_week[start..] + tight_week[..start]])
  local = score_of(machine, periods, best_order(machine, periods, budget: 0).order)
  expect local.refused == score_of(machine, periods, best_order(machine, periods).order).refused
}

test "a current mix with a bundle to spare is trimmed, though no other start leads there" {
  machine = Machine {
    ..small_machine([100, 100, 100], insured_limit: 3400),
    denominations: [200, 100, 50, 20, 10].map(note => Denomination { note, bundle: 10 }),
    payout: payout.Rule { method: :largest_first, max_notes: 5 },
    current: mix_of([(100, 10), (50, 30), (10, 80)]),
  }

  week = [
    30, 70, 70, 30, 70, 70, 30, 30, 500, 70, 30, 30, 500, 30, 500, 100, 70, 500, 500, 100, 70, 500,
    100, 30, 70, 100, 30, 70, 500, 70, 70, 100, 100, 70, 30, 30, 100, 70, 30, 100,
  ]

  expect best_order(machine, periods_of([week]), budget: 0).order == [0, 1, 3, 0, 7]
}

type Capacity = Int where 1 <= it <= 90
type Limit = Int where 1 <= it <= 5000

// The proposal is the current mix unless the search beats it, so that has to pass too.
fn expect_local_best(machine: Machine, periods: [Period]) {
  best = best_order(machine, periods, budget: 0).order
  expect_no_better_neighbor(machine, periods, best)

  current = machine.current else return
  if machine.fault(current) is not none { return }
  now = replay.score(machine, current, periods)
  expect not now.beats(score_of(machine, periods, best))
  if now == score_of(machine, periods, best) {
    order = machine.denominations.map(
      supplied => Size(model_count(current, supplied.note) / supplied.bundle)
    )
    expect_no_better_neighbor(machine, periods, order)
  }
}

fn expect_no_better_neighbor(
  machine: Machine,
  periods: [Period],
  best: Order,
  extras: Extras? = none,
) {
  for kind, bundles in best {
    for changed in [max(bundles - 1, 0), bundles + 1] {
      var other = copy best
      other[kind] = changed
      if fits(machine, other) {
        expect not score_of(machine, periods, other, extras)
          .beats(score_of(machine, periods, best, extras))
      }
    }
  }
}

test "one bundle more or fewer never improves on the local search" (
  capacities: [Capacity; 3],
  limit: Limit,
  method: payout.Method,
  demand: Demand,
) {
  machine = small_machine(capacities.map(capacity => Int(capacity)), limit, method)
  expect_local_best(machine, periods_of_tens(demand))
}

test "no neighbor beats the local search with uneven bundles, a current mix or a low note limit" (
  sample: MachineSample,
  demand: Demand,
) {
  machine = sample.machine()
  expect_local_best(machine, periods_of_tens(demand, machine.refill_days))
}

test "no neighbor beats the local search when the current mix is already one of the best few" {
  machine = tight_machine(each(2000, 2300))
  start = each(0, 10, 20, 30)
  periods = periods_of([tight_week[start..] + tight_week[..start]])
  var search = Search { machine, periods }
  ranking = search.ranked(every_order(machine, max_orders: 1000) else panic("there are few"))
  current = pack(machine, ranking[each(0..5)].order)
  expect_local_best(Machine { ..machine, current }, periods)
}

test "with a margin, the local search finds the best score on busy machines" {
  machine = small_machine([120, 100, 80], each(3500, 6000, 20_000), each(payout.Method.all))
  periods = busy_periods(each(1..5))
  extras = extra_customers(machine, periods, each(20, 100))
  local = best_order_with_extras(machine, periods, extras, best_order(machine, periods, budget: 0))
  exhaustive = best_order_with_extras(machine, periods, extras, best_order(machine, periods))
  expect exhaustive.effort.is_exhaustive and not local.effort.is_exhaustive
  expect score_of(machine, periods, local.order, extras)
    == score_of(machine, periods, exhaustive.order, extras)
}

test "at tight insured limits, a margin costs the local search no past customer" {
  var machine = tight_machine(each(10..36) * 100)
  machine.payout.method = each(payout.Method.all)
  periods = periods_of([tight_week])
  without = best_order(machine, periods, budget: 0)
  found = best_order_with_extras(
    machine,
    periods,
    extra_customers(machine, periods, each(10, 50)),
    without,
  )
  expect score_of(machine, periods, found.order).refused
    <= score_of(machine, periods, without.order).refused
}

test "with a margin, neither a neighbor nor the order without one beats the local search" (
  sample: MachineSample,
  demand: Demand,
  margin: Margin,
) {
  machine = sample.machine()
  periods = periods_of_tens(demand, machine.refill_days)
  extras = extra_customers(machine, periods, margin)
  without = best_order(machine, periods, budget: 0)
  best = best_order_with_extras(machine, periods, extras, without).order
  expect_no_better_neighbor(machine, periods, best, extras)
  expect not score_of(machine, periods, without.order, extras)
    .beats(score_of(machine, periods, best, extras))
}

test "a margin of 0 finds the same order, and an order that both searches try counts once" {
  machine = small_machine([120, 100, 80], 20_000, each(payout.Method.all))
  periods = busy_periods(each(1..5))
  without = best_order(machine, periods, budget: each(0, exhaustive_budget))
  expect best_order_with_extras(machine, periods, extra_customers(machine, periods, 0), without)
    == without

  found = best_order_with_extras(machine, periods, extra_customers(machine, periods, 50), without)
  expect Set.of(found.tried).has_all(Set.of(without.tried + [found.order]))
  expect found.effort.mixes_tried == Set.of(found.tried).size
}

test "just the mixes that meet the minimums are tried, and the best of them is found" (
  sample: MachineSample,
  minimums: Minimums,
  demand: Demand,
) {
  machine = sample.machine_with(minimums)
  if not can_meet_minimums(machine) { return }
  periods = periods_of_tens(demand, machine.refill_days)
  outcome = best_order(machine, periods)
  best = pack(machine, outcome.order) else panic("the order fits")
  expect model_rank(machine, best, periods) == model_best_rank(machine, periods)

  // Mixes with the same notes in other cassettes count once.
  loads = model_candidates(machine)
    .map(mix => mix.flat_map(fill => List.filled(fill.count, fill.note)).sorted())
  expect outcome.effort == Effort { mixes_tried: Set.of(loads).size, is_exhaustive: true }
}

test "the local search keeps to the minimums, and no neighbor improves on it" (
  sample: MachineSample,
  minimums: Minimums,
  demand: Demand,
  margin: Margin,
) {
  machine = sample.machine_with(minimums)
  if not can_meet_minimums(machine) { return }
  periods = periods_of_tens(demand, machine.refill_days)
  extras = extra_customers(machine, periods, margin)
  without = best_order(machine, periods, budget: 0)
  found = best_order_with_extras(machine, periods, extras, without)
  expect_no_better_neighbor(machine, periods, without.order)
  expect_no_better_neighbor(machine, periods, found.order, extras)
  for order in found.tried {
    expect pack(machine, order) is some(mix) and model_shortfalls(machine, mix).is_empty()
  }
}

test "with minimums, the local search finds the best score on busy machines" {
  machine = with_minimums(
    small_machine([120, 100, 80], each(3500, 5000, 20_000), each(payout.Method.all)),
    each([0, 0, 55], [115, 0, 0], [1, 45, 1]),
  )

  periods = busy_periods(each(1..4))
  local = best_order(machine, periods, budget: 0).order
  expect score_of(machine, periods, local)
    == score_of(machine, periods, best_order(machine, periods).order)
}

test "every order is listed, unless there are too many" {
  machine = small_machine([20])
  expect every_order(machine, max_orders: 7)?.size == 7
  expect every_order(machine, max_orders: 6) is none
}

test "the largest numbers that are allowed don't overflow" {
  machine = Machine {
    ..small_machine([1_000_000; 12], insured_limit: 1_000_000_000_000),
    denominations: [
      Denomination { note: 1, bundle: 1 },
      Denomination { note: 1_000_000_000, bundle: 1_000_000 },
      Denomination { note: 500_000_000, bundle: 1 },
    ],
    payout: payout.Rule { method: each(payout.Method.all), max_notes: 1_000_000 },
  }

  periods = periods_of([[1_000_000_000_000]])
  order = best_order(machine, periods, budget: 0).order
  expect order == [0, 0, 2000]
}
