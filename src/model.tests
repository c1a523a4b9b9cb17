// A slow and obvious replay, written from the README's words. It keeps each cassette's notes apart,
// tries every combination, and calls none of the program's functions.
import ./history { Period }
import ./machine { Fill }
import ./payout { Rule }

// Returns the number of refusals and the idle cash.
pub fn model_score(mix: [Fill], rule: Rule, periods: [Period]) -> (Int, i128) {
  var refused = 0, idle = i128(0)
  for period in periods {
    var cassettes = copy mix
    for withdrawal in period.withdrawals {
      notes = match rule.method {
        :largest_first => one_by_one(cassettes, withdrawal.amount)
        :fewest_notes => shortest(cassettes, withdrawal.amount)
      }

      if notes.sum() != withdrawal.amount or notes.size > rule.max_notes {
        refused += 1
        continue
      }

      for note in notes {
        at = cassettes.find_where(fill => fill.note == note and fill.count > 0)
          else panic("the note came from a cassette")
        cassettes[at].count -= 1
      }
    }

    idle += cassettes.sum(fill => fill.note * fill.count)
  }

  (refused, idle)
}

// Goes through every note in the machine, from the largest, and takes each one that still fits.
fn one_by_one(cassettes: [Fill], amount: Int) -> List<Int> {
  all_notes = cassettes.flat_map(fill => List.filled(fill.count, Int(fill.note))).sorted()
  var taken = List<Int>()
  for note in reverse all_notes {
    if taken.sum() + note <= amount { taken.push(note) }
  }

  taken
}

// Returns the shortest list of notes that makes the amount, or an empty one if none does.
fn shortest(cassettes: [Fill], amount: Int) -> List<Int> {
  var ways: List<List<Int>> = [[]]
  for fill in cassettes {
    ways = ways.flat_map(way => {
      most = min(fill.count, (amount - way.sum()) / fill.note)
      List.filled_by(most + 1, count => way + List.filled(count, Int(fill.note)))
    })
  }

  exact = ways.filter(way => way.sum() == amount)
  exact.min_by(way => (way.size, way.map(note => -note).sorted())) else []
}
