// The notes in a machine. They come only from a mix, and leave only by a payout.
import ./cash { Amount }
import ./machine { Fill, notes_of }
import ./payout { Pile, Rule, is_descending, note_count, pays, without_picks, worth }

pub type Stock {
  pub readonly piles: List<Pile>,
  picks: List<Int>,  // scratch space for the payout rule
}
  claim @picks.size == @piles.size, is_descending(@piles)

// Cassettes with the same note make one pile, since a machine moves on when one is empty.
pub fn Stock.new(mix: [Fill]) -> Stock {
  // The machine starts with the notes that were packed, and no others.
  claim is_load_of(result.piles, mix)

  var piles = List<Pile>()
  for fill in mix {
    if fill.count == 0 { continue }
    at = piles.find_where(pile => pile.note <= fill.note) else piles.size
    if at < piles.size and piles[at].note == fill.note {
      piles[at].count += fill.count
    } else {
      piles.insert(at, Pile { note: fill.note, count: fill.count })
    }
  }

  Stock { picks: List.filled(piles.size, 0), piles }
}

pub fn Stock.value(self) -> Int { @piles.sum(pile => pile.note * pile.count) }

// Pays a customer, or returns false if the rule refuses them.
pub fn Stock.pay(edit self, rule: Rule, amount: Amount) -> Bool {
  // It pays whenever the rule does, and with the notes that the rule chooses.
  claim result == (rule.choice(old @piles, amount) is not none)
  claim @piles == rule.leaves(old @piles, amount)

  // The customer gets exactly what they asked for, or nothing.
  claim if result { worth(@piles) == worth(old @piles) - amount } else { @piles == old @piles }

  // Only notes that were still in the machine leave it.
  claim @piles.size == (old @piles).size and every i in 0..@piles.size {
    @piles[i].note == (old @piles)[i].note and 0 <= @piles[i].count <= (old @piles)[i].count
  }

  // No more notes leave it than the rule allows in one payout.
  claim note_count(old @piles) - note_count(@piles) <= rule.max_notes

  // Under fewest notes, nobody is refused who could be paid, and no payout has fewer notes.
  claim every other: List<Int> {
    if rule.method is :fewest_notes
        and pays(other, old @piles, amount)
        and other.sum() <= rule.max_notes {
      result and note_count(old @piles) - note_count(@piles) <= other.sum()
    }
  }

  if not rule.pick(@piles, amount, edit @picks) { return false }
  spec before = @piles
  proof picks_are_there(@picks, @piles, amount)
  for i in 0..@piles.size { @piles[i].count -= @picks[i] }

  proof totals_fall_by_picks(@picks, before, @piles, amount)
  true
}

pub spec fn count_in(piles: [Pile], note: Int) -> Int {
  piles.sum(pile => if pile.note == note { pile.count } else { 0 })
}

// Whether each note has one pile, which isn't empty, and the largest comes first.
pub spec fn is_tidy(piles: [Pile]) -> Bool {
  (every i in 1..piles.size { piles[i - 1].note > piles[i].note })
    and every pile in piles { pile.count > 0 }
}

// Whether these piles are just the notes of this mix.
pub spec fn is_load_of(piles: [Pile], mix: [Fill]) -> Bool {
  is_tidy(piles) and every note: Int { count_in(piles, note) == notes_of(mix, note) }
}

// So it makes no difference which cassettes the notes are in.
pub proof fn piles_go_by_counts(piles: [Pile], others: [Pile]) {
  require is_tidy(piles), is_tidy(others)
  require every note: Int { count_in(piles, note) == count_in(others, note) }
  claim piles == others

  if piles.size > 0 { first_pile_is_largest(piles) }
  if others.size > 0 { first_pile_is_largest(others) }
  if piles.size > 0 and others.size > 0 { piles_go_by_counts(piles[1..], others[1..]) }
}

proof fn first_pile_is_largest(piles: [Pile]) {
  require is_tidy(piles), piles.size > 0
  claim count_in(piles, piles[0].note) == piles[0].count
  claim every note: Int {
    if note > piles[0].note { count_in(piles, note) == 0 }
  }

  if piles.size > 1 { first_pile_is_largest(piles[1..]) }
}

proof fn picks_are_there(picks: [Int], piles: [Pile], amount: Int) {
  require pays(picks, piles, amount)
  claim picks.size == piles.size and every i in 0..piles.size { 0 <= picks[i] <= piles[i].count }

  if piles.size > 0 {
    picks_are_there(picks[1..], piles[1..], amount - picks[0] * piles[0].note)
  }
}

proof fn totals_fall_by_picks(picks: [Int], before: [Pile], after: [Pile], amount: Int) {
  require pays(picks, before, amount), picks.size == before.size, after.size == before.size
  require every i in 0..before.size {
    after[i].note == before[i].note and after[i].count == before[i].count - picks[i]
  }

  claim after == without_picks(before, picks, amount)
  claim worth(after) == worth(before) - amount
  claim note_count(after) == note_count(before) - picks.sum()

  if before.size > 0 {
    totals_fall_by_picks(picks[1..], before[1..], after[1..], amount - picks[0] * before[0].note)
  }
}

test "a machine can be half full and still unable to pay out sixty" {
  rule = Rule { method: each(payout.Method.all), max_notes: 40 }
  var stock =
    Stock([Fill { note: 20, count: 2 }, Fill { note: 50, count: 4 }, Fill { note: 20, count: 1 }])
  expect stock.piles == [Pile { note: 50, count: 4 }, Pile { note: 20, count: 3 }]
  expect stock.pay(rule, 120)
  expect not stock.pay(rule, 60)
  expect stock.value() == 140
}

test "a payout may reach the limit on notes, and one over it takes nothing" {
  rule = Rule { method: each(payout.Method.all), max_notes: 3 }
  var stock = Stock([Fill { note: 20, count: 9 }])
  expect not stock.pay(rule, 80)
  expect stock.pay(rule, 60)
  expect stock.piles == [Pile { note: 20, count: 6 }]
}
