import ./model { model_extras, model_extras_refused, model_periods, model_room }
import ./samples { Day, MachineSample, Visits, mix_of, periods_of, small_machine }

fn extra_amounts(machine: Machine, amounts: [List<Int>], margin: Margin) -> List<List<Int>> {
  extra_customers(machine, periods_of(amounts), margin).by_period
    .map(extras => extras.map(extra => Int(extra.amount)))
}

test "each period's share is rounded up by itself" {
  machine = small_machine([10])
  weeks: List<List<Int>> = [[10, 20, 30, 40, 50], [60]]
  expect extra_amounts(machine, weeks, 0) == [[], []]
  expect extra_amounts(machine, weeks, 20) == [[10], [60]]
  expect extra_amounts(machine, weeks, 21) == [[10, 20], [60]]
  expect extra_amounts(machine, weeks, 100) == weeks
}

test "an amount is left out only if no combination of the listed notes makes it" {
  var machine = small_machine([1])
  machine.denominations = machine.denominations.filter(supplied => supplied.note != 10)
  machine.payout = Rule { method: each(payout.Method.all), max_notes: 3 }

  // Eighty takes four twenties. Largest first would miss sixty, and one cassette can't hold
  // seventy.
  expect extra_amounts(machine, [[30, 80, 60, 200, 150, 70], [25]], 100) == [[60, 150, 70], []]
  expect extra_amounts(machine, [[30, 80, 60, 200, 150, 70]], 33) == [[60]]
}

test "extra customers come on the last customer's day, even if that one is left out" {
  expect extra_customers(small_machine([10]), periods_of([[20, 50, 25]]), 50).by_period
    == [[Withdrawal { day: 3, amount: 20 }]]
}

test "the extra customers are the model's" (
  sample: MachineSample,
  visits: Visits,
  refill_day: Day,
  margin: Margin,
) {
  machine = sample.machine()
  periods = model_periods(visits, machine.refill_days, refill_day)
  expect extra_customers(machine, periods, margin)
    == Extras { margin, by_period: periods.map(period => model_extras(machine, period, margin)) }
}

test "the tightest period sets the room, which is rounded down" {
  periods = periods_of([[20], [20, 20, 20], [25]])
  rooms =
    [2, 3, 4, 5, 6, 7].map(count => Int(room(small_machine([9]), mix_of([(20, count)]), periods)))
  expect rooms == [0, 0, 33, 66, 100, 100]
}

test "the room ends at the first refusal, even if those after it would be paid" {
  expect room(small_machine([9]), mix_of([(20, 9)]), periods_of([[20, 10, 20, 20]])) == 25
}

type Count = Int where 0 <= it <= 12

test "a mix's room is the model's, and covers a margin just when no extra customer is refused" (
  sample: MachineSample,
  counts: [Count; 3],
  visits: Visits,
  margin: Margin,
) {
  machine = sample.machine()
  mix = mix_of([(20, counts[0]), (50, counts[1]), (10, counts[2])])
  periods = model_periods(visits, machine.refill_days, refill_day: 0)
  found = room(machine, mix, periods)
  expect found == model_room(machine, mix, periods)
  expect (found >= margin) == (model_extras_refused(machine, mix, periods, margin) == 0)
}
