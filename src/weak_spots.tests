import ./machine { Margin }
import ./margin { extra_customers }
import ./model {
  model_failing_amounts, model_failing_extras, model_missed_refill_table, model_pays_when_fresh,
  model_periods, model_score,
}
import ./payout
import ./samples {
  Day, Demand, MachineSample, Visit, Visits, mix_of, periods_of, periods_of_tens, small_machine,
}

fn described(spots: [WeakSpot]) -> List<Text> {
  spots.map(
    spot => "{spot.amount} x{spot.times}, day {spot.soonest.day} with {spot.soonest.cash_left}"
  )
}

test "amounts are ranked by how soon after any refill they fail" {
  periods = periods_of([[60, 20, 20, 20], [50, 40, 60], [30]])
  expect described(on_schedule(small_machine([9, 9]), mix_of([(20, 3), (50, 4)]), periods))
    == ["30 x1, day 1 with 260", "20 x3, day 2 with 200", "60 x1, day 3 with 170"]
}

test "after a missed refill, the next period's customers get what's left" {
  periods = periods_of([[60, 20], [20, 40], [20]])
  expect described(after_missed_refill(small_machine([9]), mix_of([(20, 5)]), periods))
    == ["40 x2, day 9 with 0"]
}

test "after a missed refill, a history of one period is repeated" {
  expect described(after_missed_refill(small_machine([9]), mix_of([(20, 5)]), periods_of([[60]])))
    == ["60 x1, day 8 with 40"]
}

test "a period before a break in the records is repeated, and isn't joined to the one after it" {
  var periods = periods_of([[60], [20], [80]])
  periods.remove(1)
  expect described(after_missed_refill(small_machine([9]), mix_of([(20, 5)]), periods))
    == ["60 x1, day 8 with 40", "80 x1, day 8 with 20"]
}

test "cash for eight days doesn't last two weeks because the records end on the eighth" {
  periods = periods_of([List.filled(7, 20), [20]])
  expect described(after_missed_refill(small_machine([9]), mix_of([(20, 8)]), periods))
    == ["20 x6, day 9 with 0"]
}

test "failing amounts are listed by day, then by customer, and then smallest first" {
  visits = [(0, 2), (0, 9), (0, 7), (2, 4), (2, 5), (2, 7), (5, 3)].map(((day, tens)) => Visit {
    day,
    slot: none,
    tens,
  })

  periods = model_periods(visits, refill_days: 2, refill_day: 0)

  // Seventy fails at the same point of two periods, and the cash shown is that of the first.
  expect described(on_schedule(small_machine([9]), mix_of([(20, 5)]), periods)) == [
    "50 x1, day 1 with 60",
    "90 x1, day 1 with 80",
    "70 x2, day 1 with 80",
    "30 x1, day 2 with 100",
  ]
}

test "an extra customer's place in the queue counts the past customers too" {
  machine = Machine { ..small_machine([9]), refill_days: 1 }
  periods = periods_of([[40, 20, 20, 20], [20, 60]], machine.refill_days)

  // Forty is the first extra customer but the fifth in all, and sixty the second but the fourth.
  spots = among_extras(machine, mix_of([(20, 6)]), periods, extra_customers(machine, periods, 100))
  expect described(spots) == ["60 x1, day 1 with 20", "40 x1, day 1 with 20", "20 x2, day 1 with 0"]
}

fn rows_of(spots: [WeakSpot]) -> List<List<Int>> {
  var rows = List<List<Int>>()
  for spot in spots {
    rows.push([spot.amount, spot.soonest.day, spot.soonest.cash_left, spot.times])
  }

  rows
}

type Count = Int where 0 <= it <= 9

test "the tables of failing amounts agree with the model, with busy days and breaks in the records" (
  sample: MachineSample,
  counts: [Count; 3],
  visits: Visits,
  refill_day: Day,
  margin: Margin,
) {
  machine = sample.machine()
  mix = mix_of([(20, counts[0]), (50, counts[1]), (10, counts[2])])
  periods = model_periods(visits, machine.refill_days, refill_day)
  expect rows_of(on_schedule(machine, mix, periods))
    == model_failing_amounts(machine, mix, periods, misses_refill: false)
  expect rows_of(after_missed_refill(machine, mix, periods))
    == model_missed_refill_table(machine, mix, periods)
  expect rows_of(among_extras(machine, mix, periods, extra_customers(machine, periods, margin)))
    == model_failing_extras(machine, mix, periods, margin)
}

test "the missed-refill table has every amount that a fresh load pays and a missed refill would refuse" (
  sample: MachineSample,
  counts: [Count; 3],
  visits: Visits,
) {
  machine = sample.machine()
  mix = mix_of([(20, counts[0]), (50, counts[1]), (10, counts[2])])
  periods = model_periods(visits, machine.refill_days, refill_day: 0)
  shown = rows_of(after_missed_refill(machine, mix, periods))
  for row in model_failing_amounts(machine, mix, periods, misses_refill: true) {
    if model_pays_when_fresh(machine, mix, row[0]) { expect shown.has(row) }
  }
}

test "every refusal is counted once" (method: payout.Method, demand: Demand) {
  machine = small_machine([9, 9], method: method)
  mix = mix_of([(20, 8), (50, 4)])
  periods = periods_of_tens(demand)
  expect on_schedule(machine, mix, periods).sum(spot => spot.times)
    == model_score(machine, mix, periods).0
}

type Interval = Int where 1 <= it <= 4
type Spare = Int where 0 <= it <= 3

// This uses no model. One customer a day takes one note, so the day on which they run out is known.
test "a steady machine runs dry on the same day, wherever its records begin and end" (
  refill_days: Interval,
  before: Spare,
  after: Spare,
  spare_notes: Spare,
  resumes_after_break: Bool,
) {
  // The records have a whole period from day 4, and some days on each side of it.
  visits = List.filled_by(before + refill_days + after, i => Visit {
    day: 4 - before + i,
    slot: none,
    tens: 2,
  })

  var periods = model_periods(visits, refill_days, refill_day: 4)
  if resumes_after_break { periods.push(Period { ..periods[0], number: 20 }) }

  notes = refill_days + spare_notes
  machine = Machine { ..small_machine([9]), refill_days }
  dry_days =
    after_missed_refill(machine, mix_of([(20, notes)]), periods).map(spot => spot.soonest.day)
  expect dry_days == if notes < 2 * refill_days { [notes + 1] } else { [] }
}
