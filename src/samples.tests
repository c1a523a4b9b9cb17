// Helpers that several modules' tests share.
import ./cash
import ./history { Period, Withdrawal }
import ./machine { Denomination, Fill, Machine, Mix }
import ./payout

// A machine that takes tens, twenties and fifties in bundles of ten, and is refilled weekly.
pub fn small_machine(
  capacities: [Int],
  insured_limit: Int = 100_000,
  method: payout.Method = :fewest_notes,
) -> Machine {
  Machine {
    name: "Kiosk",
    capacities: capacities.map(capacity => cash.PositiveCount(capacity)),
    denominations: [10, 20, 50].map(note => Denomination { note, bundle: 10 }),
    payout: payout.Rule { method, max_notes: 40 },
    refill_days: 7,
    insured_limit,
    current: none,
  }
}

// Each pair is a note and how many of it a cassette holds.
pub fn mix_of(fills: [(Int, Int)]) -> Mix { fills.map(((note, count)) => Fill { note, count }) }

// Periods that follow each other, with one of these amounts asked for on each day.
pub fn periods_of(amounts: [List<Int>]) -> List<Period> {
  List.filled_by(amounts.size, number => Period {
    number,
    withdrawals: List.filled_by(amounts[number].size, i => Withdrawal {
      day: i + 1,
      amount: amounts[number][i],
    }),
  })
}

type Tens = Int where 1 <= it <= 20
type Week = List<Tens> where it.size <= 7

// For generated tests: up to three weeks of amounts, counted in tens.
pub type Demand = List<Week> where it.size <= 3

pub fn periods_of_tens(demand: Demand) -> List<Period> {
  periods_of(demand.map(week => week.map(tens => tens * 10)))
}
