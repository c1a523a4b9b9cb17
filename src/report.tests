import ./history { Request }
import ./machine { Denomination }
import ./model_output { plain_lines }
import ./plan
import ./samples { date_after, mix_of, small_machine, with_minimums }

// Each pair is a number of days after a refill, and an amount.
fn report_on(machine: Machine, visits: [(Int, Int)]) -> List<Text> {
  refill = "2026-03-02"
  requests =
    visits.map(((day, amount)) => Request { at: date_after(refill, day).start_of_day(), amount })
  past = History(requests, machine.refill_days, date_after(refill, 0))
  plain_lines(describe(machine, past, plan.propose(machine, past.periods), max_amounts: 5))
}

type Interval = Int where 1 <= it <= 5
type Count = Int where 1 <= it <= 3
type Spare = Int where 0 <= it <= 9

fn steady_machine(refill_days: Interval) -> Machine {
  Machine {
    ..small_machine([60]),
    denominations: [Denomination { note: 10, bundle: 10 }],
    refill_days,
    current: mix_of([(10, 60)]),
  }
}

// This uses no model. Customers take a bundle of tens a day, so each refill finds the same cash.
test "a steady machine has the same idle money, wherever its records begin and end" (
  refill_days: Interval,
  whole_periods: Count,
  before: Spare,
  after: Spare,
  has_stray_date: Bool,
) {
  days = before + whole_periods * refill_days + after
  var visits = List.filled_by(days, i => (i - before, 100))
  if has_stray_date { visits.push((-365, 100)) }

  expect report_on(steady_machine(refill_days), visits)
    .has("Idle at refill, on average {600 - 100 * refill_days} 0")
}

// Nor does this. The records have a whole period, and some days on each side of a break.
test "a steady machine has the same idle money, wherever a break in its records falls" (
  refill_days: Interval,
  before: Spare,
  longer: Spare,
  after: Spare,
) {
  stops = refill_days + before
  resumes = stops + refill_days + longer
  visits = List
    .filled_by(resumes + after + 1, day => (day, 100))
    .filter(((day, _)) => day < stops or day >= resumes)

  expect report_on(steady_machine(refill_days), visits)
    .has("Idle at refill, on average {600 - 100 * refill_days} 0")
}

test "both counts of periods have commas for thousands" {
  machine = Machine { ..small_machine([10]), refill_days: 2 }
  visits = List.filled_by(2401, day => (day, 20))
  expect report_on(machine, visits)[2]
    == "Idle money counts only the whole refill periods: 1,200 of 1,201."
}

test "a margin's counts have commas for thousands" {
  machine = Machine {
    ..small_machine([1200]),
    denominations: [Denomination { note: 10, bundle: 600 }],
    margin: 100,
  }

  lines = report_on(machine, List.filled(1200, (0, 10)))
  expect lines[2].starts_with("Warning")
  expect lines[3] == "Margin: 100% more customers in each period, 1,200 in all."
  expect lines.has("Extra customers refused 1,200")
  expect lines.has("With no margin it would load 12,000.")
}

test "a current mix that's kept for its customers still shows what it's short of" {
  machine = Machine {
    ..small_machine([1000], insured_limit: 2_000_000),
    denominations: [20, 2000].map(note => Denomination { note, bundle: 10 }),
    current: mix_of([(20, 10)]),
  }

  expect report_on(with_minimums(machine, [0, 1000]), [(0, 60)])[7..11] == [
    "Withdrawals refused 0 0",
    "Keep the current mix.",
    "The current mix has fewer than 1,000 x 2,000s.",
    "Tried 1 mix, which is every possibility.",
  ]
}
