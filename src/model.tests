// A slow and obvious replay, written from the README's words. It keeps each cassette's notes apart,
// tries every combination, and calls none of the program's functions.
import ./history { Period, Withdrawal }
import ./machine { Fill, Machine, Mix }
import ./payout { Rule }
import ./samples { Visit }

// Returns the number of refusals and the idle cash.
pub fn model_score(mix: [Fill], rule: Rule, periods: [Period]) -> (Int, i128) {
  var refused = 0, idle = i128(0)
  for period in periods {
    var cassettes = copy mix
    for withdrawal in period.withdrawals {
      notes = match rule.method {
        :largest_first => one_by_one(cassettes, withdrawal.amount)
        :fewest_notes => shortest(cassettes, withdrawal.amount)
      }

      if notes.sum() != withdrawal.amount or notes.size > rule.max_notes {
        refused += 1
        continue
      }

      for note in notes {
        at = cassettes.find_where(fill => fill.note == note and fill.count > 0)
          else panic("the note came from a cassette")
        cassettes[at].count -= 1
      }
    }

    idle += cassettes.sum(fill => fill.note * fill.count)
  }

  (refused, idle)
}

// Goes through every note in the machine, from the largest, and takes each one that still fits.
fn one_by_one(cassettes: [Fill], amount: Int) -> List<Int> {
  all_notes = cassettes.flat_map(fill => List.filled(fill.count, Int(fill.note))).sorted()
  var taken = List<Int>()
  for note in reverse all_notes {
    if taken.sum() + note <= amount { taken.push(note) }
  }

  taken
}

// Returns the shortest list of notes that makes the amount, or an empty one if none does.
fn shortest(cassettes: [Fill], amount: Int) -> List<Int> {
  var ways: List<List<Int>> = [[]]
  for fill in cassettes {
    ways = ways.flat_map(way => {
      most = min(fill.count, (amount - way.sum()) / fill.note)
      List.filled_by(most + 1, count => way + List.filled(count, Int(fill.note)))
    })
  }

  exact = ways.filter(way => way.sum() == amount)
  exact.min_by(way => (way.size, way.map(note => -note).sorted())) else []
}

pub fn model_is_valid(machine: Machine, mix: [Fill]) -> Bool {
  for cassette, fill in mix {
    if fill.count > 0 and not every_fill(machine, cassette).has(fill) { return false }
  }

  mix.size == machine.capacities.size
    and mix.sum(fill => fill.note * fill.count) <= machine.insured_limit
}

// The fewest refusals of any valid mix, and the least idle cash that goes with them.
pub fn model_best_score(machine: Machine, periods: [Period]) -> (Int, i128) {
  var mixes: List<Mix> = [[]]
  for cassette in 0..machine.capacities.size {
    mixes = mixes.flat_map(mix => every_fill(machine, cassette).map(fill => mix + [fill]))
  }

  valid = mixes.filter(mix => model_is_valid(machine, mix))
  valid.map(mix => model_score(mix, machine.payout, periods)).min()
    else panic("an empty machine is valid")
}

// An empty cassette is listed once.
fn every_fill(machine: Machine, cassette: Size) -> List<Fill> {
  var fills: List<Fill> = [Fill { note: 1, count: 0 }]
  for supplied in machine.denominations {
    for count in 1..=machine.capacities[cassette] {
      if count % supplied.bundle == 0 { fills.push(Fill { note: supplied.note, count }) }
    }
  }

  fills
}

// Goes through the calendar, and picks out the visits at each time of each day. Period 0 begins on
// `refill_day`.
pub fn model_periods(visits: [Visit], refill_days: Int, refill_day: Int) -> List<Period> {
  var periods = List<Period>()
  for number in -12..12 {
    var withdrawals = List<Withdrawal>()
    for day in 1..=refill_days {
      today = visits.filter(visit => visit.day == refill_day + number * refill_days + day - 1)
      for slot in 0..3 {
        now = today.filter(visit => (visit.slot else 0) == slot)
        withdrawals.append(now.map(visit => Withdrawal { day, amount: visit.tens * 10 }))
      }
    }

    if not withdrawals.is_empty() { periods.push(Period { number, withdrawals }) }
  }

  periods
}
