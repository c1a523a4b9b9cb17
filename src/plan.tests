import ./machine { Denomination, Margin }
import ./model {
  model_best_rank, model_candidates, model_is_valid, model_rank, model_score, model_shortfalls,
}
import ./payout
import ./samples {
  Demand, MachineSample, Minimums, mix_of, periods_of, periods_of_tens, small_machine,
  with_minimums,
}

test "fifties are left out when they'd stop a machine from paying sixty" {
  var machine = small_machine([30, 30], method: :largest_first)
  machine.denominations = machine.denominations.filter(supplied => supplied.note != 10)
  periods = periods_of([[60, 60, 60, 60, 50]])
  expect propose(machine, periods).mix == mix_of([(20, 20), (20, 0)])
}

test "the current mix is kept if nothing beats it" {
  current = mix_of([(20, 10), (20, 10)])
  machine = Machine { ..small_machine([30, 30]), current }
  expect propose(machine, periods_of([[200, 200]])).mix == current
}

test "a current mix that isn't valid is replaced, even by one that refuses more" {
  machine = Machine { ..small_machine([30], insured_limit: 200), current: mix_of([(20, 20)]) }
  expect propose(machine, periods_of([[200, 200]])).mix == mix_of([(10, 20)])
}

test "a machine that isn't insured for one bundle stays empty" {
  expect propose(small_machine([30], insured_limit: 99), periods_of([[20]])).mix
    == mix_of([(10, 0)])
}

test "one busy week sets the mix, wherever in a year it falls" {
  var weeks = List.filled(52, List.filled(1, 20))
  weeks[each(0..52)] = [200, 200]
  expect propose(small_machine([30]), periods_of(weeks)).mix == mix_of([(20, 20)])
}

test "a margin replaces a current mix that only just covers the past, unless the limits forbid it" {
  current = mix_of([(20, 20)])
  machine = Machine { ..small_machine([30]), current, margin: 50 }
  periods = periods_of([[200, 200]])
  expect propose(machine, periods).mix == mix_of([(20, 30)])
  expect propose(machine, periods).without_margin == current
  expect propose(Machine { ..machine, insured_limit: 599 }, periods).mix == current
}

test "no number of extra customers is worth one past customer" {
  // Fifties would pay all four extra customers, but not the twenty.
  machine = Machine { ..small_machine([30]), margin: 80 }
  expect propose(machine, periods_of([[100, 100, 100, 200, 20]])).mix == mix_of([(20, 30)])
}

test "a current mix that falls short is replaced, even by one with more idle money" {
  machine = Machine { ..small_machine([30]), current: mix_of([(20, 20)]), margin: each(none, 0) }
  expect propose(with_minimums(machine, [0, 21, 0]), periods_of([[200, 200]])).mix
    == mix_of([(20, 30)])
}

test "a short current mix is kept if meeting the minimums would refuse more past customers" {
  current = mix_of([(20, 20)])
  machine = Machine { ..small_machine([30]), current, margin: each(none, 0, 100) }
  proposal = propose(with_minimums(machine, [0, 0, 1]), periods_of([[60, 100]]))
  expect proposal.mix == current and proposal.without_margin == current
}

test "a short current mix isn't kept for the sake of extra customers" {
  machine = Machine { ..small_machine([30]), current: mix_of([(20, 30)]), margin: 100 }
  expect propose(with_minimums(machine, [1, 0, 0]), periods_of([[100, 200]])).mix
    == mix_of([(10, 30)])
}

const hundreds_week = [
  100, 200, 100, 10, 500, 130, 60, 400, 100, 10, 200, 100, 100, 130, 500, 60, 60, 500, 130, 10, 200,
  10, 60, 130, 500, 100, 60, 200, 400, 200, 200, 60, 100, 400, 100, 130, 130, 100, 500, 400, 10,
  200, 10, 200, 400, 100, 100, 130, 500, 130, 500, 200, 10, 10, 200, 60, 10, 130, 500, 200, 130, 10,
  400, 60, 10, 130, 100, 500, 130, 500, 400, 400, 500, 400, 500, 500, 200, 10, 10, 200, 500, 10,
  100, 200, 400, 200, 60, 10, 200, 400, 400, 130, 60, 400, 200, 60, 500, 130, 500, 500, 200, 60,
  200, 130, 200, 500, 200, 100, 130, 400, 100, 500, 130, 100, 200, 100, 130, 100, 10, 500, 10, 130,
  100, 60, 400, 10, 130, 200, 100, 60, 10, 60, 10, 130, 130, 10, 400, 400, 500, 500,
]

test "a short current mix is replaced if its fifties can be swapped for hundreds, in a long history" {
  machine = Machine {
    ..small_machine([150, 300, 300, 200], insured_limit: 26_000),
    denominations: [10, 20, 50, 100].map(note => Denomination { note, bundle: 20 }),
    payout: payout.Rule { method: :largest_first, max_notes: 20 },
    current: mix_of([(10, 60), (50, 280), (20, 220), (50, 140)]),
    margin: each(none, 20),
  }

  year = periods_of(List.filled(52, copy hundreds_week[..]))
  strict = with_minimums(machine, [20, 0, 0, 40])
  proposal = propose(strict, year)
  expect not proposal.effort.is_exhaustive
  for mix in [proposal.without_margin, proposal.mix] {
    expect model_is_valid(strict, mix) and model_shortfalls(strict, mix).is_empty()
    expect model_score(strict, mix, year).0 == 260
  }
}

type Capacity = Int where 5 <= it <= 35
type Limit = Int where 50 <= it <= 2000

test "no valid mix of a small machine does better in the model" (
  first: Capacity,
  second: Capacity,
  limit: Limit,
  method: payout.Method,
  demand: Demand,
) {
  machine = small_machine([first, second], limit, method)
  periods = periods_of_tens(demand)
  expect model_rank(machine, propose(machine, periods).mix, periods)
    == model_best_rank(machine, periods)
}

test "a current mix is kept just when it's valid and no other does better" (
  sample: MachineSample,
  demand: Demand,
  margin: Margin?,
) {
  machine = Machine { ..sample.machine(), margin }
  periods = periods_of_tens(demand, machine.refill_days)
  best = model_best_rank(machine, periods)
  proposed = propose(machine, periods).mix
  expect model_is_valid(machine, proposed)
  expect model_rank(machine, proposed, periods) == best

  current = machine.current else return
  if model_is_valid(machine, current) and model_rank(machine, current, periods) == best {
    expect proposed == current
  } else {
    expect proposed != current
  }
}

test "a margin costs no past customer, and a margin of 0 changes nothing" (
  sample: MachineSample,
  demand: Demand,
  margin: Margin,
) {
  machine = sample.machine()
  periods = periods_of_tens(demand, machine.refill_days)
  plain = propose(machine, periods)
  padded = propose(Machine { ..machine, margin }, periods)
  expect padded.without_margin == plain.mix and padded.effort == plain.effort
  expect model_score(machine, padded.mix, periods).0 <= model_score(machine, plain.mix, periods).0

  nobody = Extras { margin: 0, by_period: List.filled(periods.size, []) }
  expect propose(Machine { ..machine, margin: 0 }, periods) == Proposal { ..plain, extras: nobody }
}

test "the best mix that meets the minimums is proposed, unless the current one refuses fewer" (
  sample: MachineSample,
  minimums: Minimums,
  demand: Demand,
  margin: Margin?,
) {
  plain = sample.machine_with(minimums)
  if model_candidates(plain).is_empty() { return }
  machine = Machine { ..plain, margin }
  periods = periods_of_tens(demand, machine.refill_days)
  best = model_best_rank(machine, periods)
  proposal = propose(machine, periods)
  expect proposal.without_margin == propose(plain, periods).mix

  if machine.current is some(current) and model_is_valid(machine, current) {
    now = model_rank(machine, current, periods)
    if now.0 < best.0 or (now == best and model_shortfalls(machine, current).is_empty()) {
      expect proposal.mix == current
      return
    }
  }

  expect model_is_valid(machine, proposal.mix)
  expect model_shortfalls(machine, proposal.mix).is_empty()
  expect model_rank(machine, proposal.mix, periods) == best
}
