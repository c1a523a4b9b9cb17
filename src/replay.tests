import ./machine { Margin }
import ./margin { extra_customers }
import ./model { model_extras_refused, model_score }
import ./samples { Demand, mix_of, periods_of, periods_of_tens, small_machine }

test "each period starts from a fresh load" {
  daily = Machine { ..small_machine([9, 9]), refill_days: 1 }
  periods = periods_of([[60, 60, 50], [60]], daily.refill_days)
  expect score(daily, mix_of([(20, 4), (50, 2)]), periods) == Score { refused: 1, idle: 70 + 120 }
}

test "one refusal fewer is worth any amount of idle money" {
  expect Score { refused: 0, idle: 1_000_000 }.beats(Score { refused: 1, idle: 0 })
  expect Score { refused: 1, idle: 5 }.beats(Score { refused: 1, idle: 6 })
  expect not Score { refused: 1, idle: 5 }.beats(Score { refused: 1, idle: 5 })
}

test "extra customers get what the past ones leave, which is still the idle money" {
  daily = Machine { ..small_machine([9]), refill_days: 1 }
  periods = periods_of([[60, 20], [40]], daily.refill_days)
  expect score(daily, mix_of([(20, 5)]), periods, extra_customers(daily, periods, 100))
    == Score { refused: 0, extras_refused: 1, idle: 20 + 60 }
}

test "a past customer outranks any number of extra ones, and they outrank idle money" {
  expect Score { refused: 0, extras_refused: 99, idle: 9 }.beats(Score {
    refused: 1,
    extras_refused: 0,
    idle: 0,
  })

  expect Score { refused: 1, extras_refused: 0, idle: 1_000_000 }.beats(Score {
    refused: 1,
    extras_refused: 1,
    idle: 0,
  })

  expect Score { refused: 1, extras_refused: 1, idle: 5 }.beats(Score {
    refused: 1,
    extras_refused: 1,
    idle: 6,
  })
}

table Banknote | value: Int {
  five         | 5
  ten          | 10
  twenty       | 20
  fifty        | 50
  hundred      | 100
}

type Few = Int where 0 <= it <= 8
type Cassettes = List<(Banknote, Few)> where it.size <= 4

test "a replay agrees with the model" (
  cassettes: Cassettes,
  method: payout.Method,
  spare_notes: Few,
  demand: Demand,
  margin: Margin,
) {
  mix = cassettes.map(((banknote, count)) => Fill { note: banknote.value, count })
  machine = Machine { ..small_machine([9; 4]), payout: Rule { method, max_notes: spare_notes + 1 } }
  periods = periods_of_tens(demand)
  found = score(machine, mix, periods)
  expect (found.refused, found.idle) == model_score(machine, mix, periods)

  // A margin adds its own count, and changes nothing else.
  expect score(machine, mix, periods, extra_customers(machine, periods, margin))
    == Score { ..found, extras_refused: model_extras_refused(machine, mix, periods, margin) }
}
