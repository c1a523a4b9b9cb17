import ./model { model_score }
import ./payout
import ./samples { Demand, mix_of, periods_of, periods_of_tens, small_machine }

fn described(spots: [WeakSpot]) -> List<Text> {
  spots.map(
    spot => "{spot.amount} x{spot.times}, day {spot.soonest.day} with {spot.soonest.cash_left}"
  )
}

test "amounts are ranked by how soon after any refill they fail" {
  periods = periods_of([[60, 20, 20, 20], [50, 40, 60], [30]])
  expect described(on_schedule(small_machine([9, 9]), mix_of([(20, 3), (50, 4)]), periods))
    == ["30 x1, day 1 with 260", "20 x3, day 2 with 200", "60 x1, day 3 with 170"]
}

test "after a missed refill, the next period's customers get what's left" {
  periods = periods_of([[60, 20], [20, 40], [20]])
  expect described(after_missed_refill(small_machine([9]), mix_of([(20, 5)]), periods))
    == ["40 x1, day 9 with 0"]
}

test "a history of one period is repeated" {
  expect described(after_missed_refill(small_machine([9]), mix_of([(20, 5)]), periods_of([[60]])))
    == ["60 x1, day 8 with 40"]
}

test "every refusal is counted once" (method: payout.Method, demand: Demand) {
  machine = small_machine([9, 9], method: method)
  mix = mix_of([(20, 8), (50, 4)])
  periods = periods_of_tens(demand)
  expect on_schedule(machine, mix, periods).sum(spot => spot.times)
    == model_score(mix, machine.payout, periods).0
}
