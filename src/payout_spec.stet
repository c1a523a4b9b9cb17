// What each rule pays, with no shortcuts. Only claims use this, and the code is proved to match it.
part of payout

// The number of notes that the rule takes from each pile, or none if it refuses.
pub spec fn Rule.choice(self, piles: [Pile], amount: Int) -> [Int]? {
  picks = try match @method {
    :largest_first => greedy_picks(piles, amount)
    :fewest_notes => shortest_picks(piles, amount, 0)
  }

  if picks.sum() <= @max_notes { picks } else { none }
}

spec fn greedy_picks(piles: [Pile], amount: Int) -> [Int]? {
  claim if amount >= 0 and result is some(picks) { pays(picks, piles, amount) and picks.sum() >= 0 }

  if piles.size == 0 {
    return if amount == 0 { [] } else { none }
  }

  count = min(piles[0].count, amount / piles[0].note)
  rest = try greedy_picks(piles[1..], amount - count * piles[0].note)
  [count] + rest
}

// Tries every combination that takes `count` notes or more from the first pile. A tie goes to the
// one that takes more.
spec fn shortest_picks(piles: [Pile], amount: Int, count: Int) -> [Int]? {
  decreases (piles.size, if piles.size == 0 { 0 } else { max(piles[0].count + 1 - count, 0) })
  claim if count >= 0 and result is some(picks) {
    pays(picks, piles, amount) and (piles.size == 0 or picks[0] >= count)
  }

  // Code could hold the result, so claims about `every other: List<Int>` cover it.
  claim if count >= 0 and result is some(picks) {
    picks.size == piles.size and every pick in picks { 0 <= pick <= 1 << 56 }
  }

  if piles.size == 0 {
    return if amount == 0 { [] } else { none }
  }

  if count > piles[0].count { return none }
  with_more = shortest_picks(piles, amount, count + 1)
  rest = shortest_picks(piles[1..], amount - count * piles[0].note, 0) else return with_more
  if with_more is some(rival) and rival.sum() <= count + rest.sum() {
    rival
  } else {
    [count] + rest
  }
}

// The notes that are left after one customer, whether they're paid or refused.
pub spec fn Rule.leaves(self, piles: [Pile], amount: Amount) -> [Pile] {
  picks = @choice(piles, amount) else return piles
  without_picks(piles, picks, amount)
}

pub spec fn without_picks(piles: [Pile], picks: [Int], amount: Int) -> [Pile] {
  require pays(picks, piles, amount)
  claim worth(result) == worth(piles) - amount

  top = piles.first() else return []
  [Pile { note: top.note, count: top.count - picks[0] }]
    + without_picks(piles[1..], picks[1..], amount - picks[0] * top.note)
}
