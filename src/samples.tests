// Helpers that several modules' tests share.
import ./cash
import ./machine { Denomination, Fill, Machine, Mix }
import ./payout

// A machine that takes tens, twenties and fifties in bundles of ten, and is refilled weekly.
pub fn small_machine(
  capacities: [Int],
  insured_limit: Int = 100_000,
  method: payout.Method = :fewest_notes,
) -> Machine {
  Machine {
    name: "Kiosk",
    capacities: capacities.map(capacity => cash.PositiveCount(capacity)),
    denominations: [10, 20, 50].map(note => Denomination { note, bundle: 10 }),
    payout: payout.Rule { method, max_notes: 40 },
    refill_days: 7,
    insured_limit,
    current: none,
  }
}

// Each pair is a note and how many of it a cassette holds.
pub fn mix_of(fills: [(Int, Int)]) -> Mix { fills.map(((note, count)) => Fill { note, count }) }
