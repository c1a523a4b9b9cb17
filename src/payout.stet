// The payout rules: which notes a machine picks to pay an amount.
part payout_spec, payout_shortcuts, payout_lemmas

import ./cash { Amount, Note, NoteCount, PositiveCount }

// All of a machine's notes of one value, whichever cassettes they're in.
pub data Pile { note: Note, count: Size }

pub type Method = largest_first | fewest_notes
pub data Rule { method: Method, max_notes: PositiveCount }

pub spec fn is_descending(piles: [Pile]) -> Bool {
  every i in 0..piles.size {
    every j in 0..i { piles[j].note >= piles[i].note }
  }
}

pub spec fn worth(piles: [Pile]) -> Int { piles.sum(pile => pile.note * pile.count) }

pub spec fn note_count(piles: [Pile]) -> Int { piles.sum(pile => pile.count) }

// Whether each `piles[i]` has `picks[i]` notes to give, and those add up to exactly `amount`.
pub spec fn pays(picks: [Int], piles: [Pile], amount: Int) -> Bool {
  if picks.size != piles.size { return false }
  if piles.size == 0 { return amount == 0 }
  0 <= picks[0] <= piles[0].count
    and pays(picks[1..], piles[1..], amount - picks[0] * piles[0].note)
}

// Sets `picks` to the number of notes to take from each pile, or returns false to refuse. The
// caller lends `picks`, because a search makes many millions of payouts.
pub fn Rule.pick(self, piles: [Pile], amount: Size, edit picks: [Int]) -> Bool {
  proved require picks.size == piles.size, is_descending(piles)
  claim if result { @choice(piles, amount) == picks } else { @choice(piles, amount) is none }
  claim if result { pays(picks, piles, amount) and picks.sum() <= @max_notes }

  // Under fewest notes, nobody is refused who could be paid, and no payout has fewer notes.
  claim every other: List<Int> {
    if @method is :fewest_notes and pays(other, piles, amount) and other.sum() <= @max_notes {
      result and picks.sum() <= other.sum()
    }
  }

  match @method {
    :largest_first => largest_first(piles, amount, @max_notes, edit picks)
    :fewest_notes => fewest_notes(piles, amount, @max_notes, edit picks) is not none
  }
}

// Takes as many of each note as it can, and never goes back. So with fifties and twenties it
// refuses sixty.
fn largest_first(piles: [Pile], amount: Size, max_notes: NoteCount, edit picks: [Int]) -> Bool {
  proved require picks.size == piles.size
  claim if result { pays(picks, piles, amount) and picks.sum() <= max_notes }
  claim result == (greedy_picks(piles, amount) is some(greedy) and greedy.sum() <= max_notes)
  claim if result { greedy_picks(piles, amount) == picks }

  top = piles.first() else return amount == 0
  count = min(top.count, amount / top.note)
  if count > max_notes { return false }
  picks[0] = count
  largest_first(piles[1..], amount - count * top.note, max_notes - count, edit picks[1..])
}

// Finds the payout with the fewest notes, and returns how many it has. A tie goes to the one with
// more of the larger notes.
fn fewest_notes(
  piles: [Pile],
  amount: Size,
  max_notes: NoteCount,
  edit picks: [Int],
) -> NoteCount? {
  proved require picks.size == piles.size, is_descending(piles)
  claim if result is some(used) {
    pays(picks, piles, amount) and picks.sum() == used and used <= max_notes
  } else {
    picks == old picks
  }

  claim every other: List<Int> {
    if pays(other, piles, amount) and other.sum() <= max_notes {
      result is some(used) and used <= other.sum()
    }
  }

  claim if result is not none { shortest_picks(piles, amount, 0) == picks }
  claim if result is none and shortest_picks(piles, amount, 0) is some(best) {
    best.sum() > max_notes
  }

  // Most payouts are made up before the smallest note, so this saves a call for each pile left.
  if amount == 0 {
    picks.fill(0)
    proof nothing_takes_no_notes(picks, piles)
    return 0
  }

  top = try piles.first()
  var fewest: NoteCount? = none, allowed: Int = max_notes
  for count in reverse 0..most_top_notes(piles, amount) + 1 {
    invariant allowed == if fewest is some(used) { used - 1 } else { max_notes }
    invariant every other: List<Int> {
      if pays(other, piles, amount) and other.sum() <= allowed { other[0] < count }
    }

    invariant if fewest is some(used) {
      pays(picks, piles, amount) and picks.sum() == used and used <= max_notes
    } else {
      picks == old picks
    }

    // The best so far has beaten every payout with more top notes, so a tie goes the right way.
    invariant if fewest is not none { shortest_picks(piles, amount, picks[0]) == picks }

    if can_stop_at(piles, amount, count, allowed) { break }
    rest = amount - count * top.note
    if fewest_notes(piles[1..], rest, allowed - count, edit picks[1..]) is some(others) {
      picks[0] = count
      fewest = count + others
      allowed = count + others - 1
    } else if fewest is none and is_hopeless(piles, amount) {
      break
    }
  }

  prove if fewest is not none { shortest_picks(piles, amount, 0) == picks } by {
    survives_fewer_top_notes(picks, piles, amount, 0)
  }

  fewest
}
