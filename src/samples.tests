// Helpers that several modules' tests share.
import time
import ./cash
import ./history { Period, Withdrawal }
import ./machine { Denomination, Fill, Machine, Mix }
import ./payout

// A machine that takes tens, twenties and fifties in bundles of ten, and is refilled weekly.
pub fn small_machine(
  capacities: [Int],
  insured_limit: Int = 100_000,
  method: payout.Method = :fewest_notes,
) -> Machine {
  Machine {
    name: "Kiosk",
    capacities: capacities.map(capacity => cash.PositiveCount(capacity)),
    denominations: [10, 20, 50].map(note => Denomination { note, bundle: 10 }),
    payout: payout.Rule { method, max_notes: 40 },
    refill_days: 7,
    insured_limit,
    current: none,
  }
}

// Gives each of a machine's denominations its minimum, in order.
pub fn with_minimums(take machine: Machine, minimums: [Int]) -> Machine {
  machine.denominations = List.filled_by(machine.denominations.size, kind => Denomination {
    ..machine.denominations[kind],
    at_least: minimums[kind],
  })

  machine
}

// Each pair is a note and how many of it a cassette holds.
pub fn mix_of(fills: [(Int, Int)]) -> Mix { fills.map(((note, count)) => Fill { note, count }) }

// Periods that follow each other, with one of these amounts asked for on each day, and any that are
// left on the last day. As in a History, an empty one leaves a break.
pub fn periods_of(amounts: [List<Int>], refill_days: Int = 7) -> List<Period> {
  periods = List.filled_by(amounts.size, number => Period {
    number,
    withdrawals: List.filled_by(amounts[number].size, i => Withdrawal {
      day: min(i + 1, refill_days),
      amount: amounts[number][i],
    }),
  })

  periods.filter(period => not period.withdrawals.is_empty())
}

type Tens = Int where 1 <= it <= 20
type Week = List<Tens> where it.size <= 7

// For generated tests: up to three weeks of amounts, counted in tens.
pub type Demand = List<Week> where it.size <= 3

pub fn periods_of_tens(demand: Demand, refill_days: Int = 7) -> List<Period> {
  periods_of(demand.map(week => week.map(tens => tens * 10)), refill_days)
}

type BundleSize = Int where 1 <= it <= 4
type Few = Int where 0 <= it <= 3
type Kind = Int where 0 <= it <= 2
type Capacity = Int where 1 <= it <= 7
type NoteLimit = Int where 1 <= it <= 6
type Days = Int where 1 <= it <= 4
type InsuredTens = Int where 1 <= it <= 80

// What a cassette holds today is cut down to the bundles that fit, so that it's often valid.
data CassetteSample { capacity: Capacity, kind: Kind, bundles: Few }
type CassetteSamples = List<CassetteSample> where 1 <= it.size <= 3
type CurrentSample = unknown | whole_bundles | with_loose_notes(Few)

// For generated tests: a machine that's small enough to try every mix in the model.
pub type MachineSample {
  cassettes: CassetteSamples,
  bundle_sizes: [BundleSize; 3],
  has_tens: Bool,
  method: payout.Method,
  max_notes: NoteLimit,
  refill_days: Days,
  insured_tens: InsuredTens,
  current: CurrentSample,
}

pub fn MachineSample.machine(self) -> Machine {
  kinds = List.filled_by(3, i => Denomination { note: [20, 50, 10][i], bundle: @bundle_sizes[i] })
  var current = @cassettes.map(cassette => {
    Denomination { note, bundle, .. } = kinds[cassette.kind]
    Fill { note, count: min(cassette.bundles, cassette.capacity / bundle) * bundle }
  })

  if @current is :with_loose_notes(loose) { current[0].count += loose }

  Machine {
    name: "Kiosk",
    capacities: @cassettes.map(cassette => cash.PositiveCount(cassette.capacity)),
    denominations: kinds.filter(supplied => @has_tens or supplied.note != 10),
    payout: payout.Rule { method: @method, max_notes: @max_notes },
    refill_days: @refill_days,
    insured_limit: @insured_tens * 10,
    current: if @current is :unknown { none } else { current },
  }
}

type Minimum = Int where 0 <= it <= 5

// For generated tests: a minimum for each note of a MachineSample. They may be impossible.
pub type Minimums = [Minimum?; 3]

pub fn MachineSample.machine_with(self, minimums: Minimums) -> Machine {
  with_minimums(@machine(), minimums.map(minimum => Int(minimum else 0)))
}

// A number of days after some fixed date.
pub type Day = Int where 0 <= it <= 11
type TimeSlot = Int where 0 <= it <= 2

// For generated tests: one row of a withdrawals file. There are few days and times, so that rows
// often share them.
pub data Visit { day: Day, slot: TimeSlot?, tens: Tens }

pub type Visits = List<Visit> where 1 <= it.size <= 20

pub fn date_after(start: Str, days: Int) -> time.Date {
  time.Date.parse(start)?.plus_days(days) else panic("the test's dates exist")
}

pub const csv_header = "machine,date,time,amount\n"

pub fn Visit.csv_row(self, name: Str, start: Str) -> Text {
  clock = if @slot is some(slot) { ["00:00", "12:30", "23:59:59"][slot] } else { "" }
  "{name},{date_after(start, @day)},{clock},{@tens * 10}\n"
}
