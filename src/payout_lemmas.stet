// Why `fewest_notes` and its shortcuts skip no payout that it needs.
part of payout

proof fn amount_is_bounded(picks: [Int], piles: [Pile], amount: Int, largest: Int) {
  require pays(picks, piles, amount), every pile in piles { pile.note <= largest }
  claim picks.sum() >= 0 and 0 <= amount <= picks.sum() * largest

  if piles.size > 0 {
    amount_is_bounded(picks[1..], piles[1..], amount - picks[0] * piles[0].note, largest)
  }
}

// If a payout with `count` top notes or fewer is short enough, `count` itself passes the test.
proof fn fewer_top_notes_need_more(
  picks: [Int],
  piles: [Pile],
  amount: Int,
  next_note: Int,
  count: Int,
  allowed: Int,
) {
  require piles.size > 0, pays(picks, piles, amount), picks.sum() <= allowed
  require 0 <= next_note <= piles[0].note, every pile in piles[1..] { pile.note <= next_note }
  require picks[0] <= count, count * piles[0].note <= amount
  claim count <= allowed and amount - count * piles[0].note <= (allowed - count) * next_note

  amount_is_bounded(picks[1..], piles[1..], amount - picks[0] * piles[0].note, next_note)
  mul_monotonic(next_note, piles[0].note, count - picks[0])
}

// Whether every note that's left is a multiple of `step`.
spec fn are_multiples(piles: [Pile], step: Int) -> Bool {
  every pile in piles { pile.count == 0 or (step > 0 and pile.note % step == 0) }
}

proof fn amount_is_possible(picks: [Int], piles: [Pile], amount: Int, step: Int) {
  require pays(picks, piles, amount), step >= 0, are_multiples(piles, step)
  claim 0 <= amount <= worth(piles) and (step == 0 or amount % step == 0)

  if piles.size > 0 {
    rest = amount - picks[0] * piles[0].note
    amount_is_possible(picks[1..], piles[1..], rest, step)
  }
}

// It stays the best if none of those with fewer top notes is shorter.
proof fn survives_fewer_top_notes(picks: [Int], piles: [Pile], amount: Int, count: Int) {
  require piles.size > 0, picks.size > 0, 0 <= count <= picks[0]
  require shortest_picks(piles, amount, picks[0]) == picks
  claim shortest_picks(piles, amount, count) is some(best)
    and (best == picks or best.sum() < picks.sum())
  decreases picks[0] - count

  if count < picks[0] { survives_fewer_top_notes(picks, piles, amount, count + 1) }
}

// This is `untradable_worth` as a sum that can't overflow.
spec fn worth_with_no_trade(piles: [Pile], larger: Note, spare: Size) -> Int {
  piles.sum(pile => pile.note * pile.untradable(larger, spare))
}

// The larger notes that a trade gains, and the picks that it leaves of the smaller ones.
spec data Trade { gained: Int, kept: [Int] }

// A payout that's worth more than the untradable notes has a trade, which makes it no longer.
spec fn first_trade(picks: [Int], piles: [Pile], amount: Int, larger: Note, spare: Size) -> Trade {
  require pays(picks, piles, amount), every pile in piles { pile.note <= larger }
  require amount > worth_with_no_trade(piles, larger, spare)
  claim 1 <= result.gained <= spare and pays(result.kept, piles, amount - result.gained * larger)
  claim result.gained + result.kept.sum() <= picks.sum()

  note = piles[0].note
  if picks[0] > piles[0].untradable(larger, spare) {
    unit = larger.gcd(note)
    return Trade { gained: note / unit, kept: [picks[0] - larger / unit] + picks[1..] }
  }

  later = first_trade(picks[1..], piles[1..], amount - picks[0] * note, larger, spare)
  Trade { gained: later.gained, kept: [picks[0]] + later.kept }
}

// Trading again and again ends in a payout that has more than `count` top notes, and is no longer.
proof fn trades_pass_count(picks: [Int], piles: [Pile], amount: Int, count: Size) {
  require piles.size > 0, is_descending(piles), pays(picks, piles, amount)
  require picks[0] <= count <= piles[0].count
  require amount - count * piles[0].note
    > worth_with_no_trade(piles[1..], piles[0].note, piles[0].count - count)
  claim shortest_picks(piles, amount, count + 1) is some(best) and best.sum() <= picks.sum()
  decreases count - picks[0]

  top = piles[0]
  trade =
    first_trade(picks[1..], piles[1..], amount - picks[0] * top.note, top.note, top.count - count)
  traded = [picks[0] + trade.gained] + trade.kept
  if traded[0] <= count {
    trades_pass_count(traded, piles, amount, count)
  } else {
    none_is_shorter(traded, piles, amount, count + 1)
  }
}

// So if no payout that's short enough has more than `count` top notes, there can't be such a trade.
proof fn no_trade_is_left(picks: [Int], piles: [Pile], amount: Int, count: Size, allowed: Int) {
  require piles.size > 0, is_descending(piles), pays(picks, piles, amount), picks.sum() <= allowed
  require picks[0] <= count <= piles[0].count
  require if shortest_picks(piles, amount, count + 1) is some(best) { best.sum() > allowed }
  claim amount - count * piles[0].note
    <= worth_with_no_trade(piles[1..], piles[0].note, piles[0].count - count)

  if amount - count * piles[0].note
      > worth_with_no_trade(piles[1..], piles[0].note, piles[0].count - count) {
    trades_pass_count(picks, piles, amount, count)
  }
}

proof fn none_is_shorter(picks: [Int], piles: [Pile], amount: Int, count: Int) {
  require pays(picks, piles, amount), count >= 0, piles.size == 0 or count <= picks[0]
  claim shortest_picks(piles, amount, count) is some(best) and best.sum() <= picks.sum()
  decreases (piles.size, if piles.size == 0 { 0 } else { picks[0] - count })

  if piles.size == 0 { return }
  if count < picks[0] {
    none_is_shorter(picks, piles, amount, count + 1)
  } else {
    none_is_shorter(picks[1..], piles[1..], amount - count * piles[0].note, 0)
  }
}

// No picks is the only way to pay nothing, so it's the shortest.
proof fn nothing_takes_no_notes(picks: [Int], piles: [Pile]) {
  require picks.size == piles.size, is_descending(piles), every pick in picks { pick == 0 }
  claim pays(picks, piles, 0) and picks.sum() == 0 and shortest_picks(piles, 0, 0) == picks
  claim every other: List<Int> {
    if pays(other, piles, 0) { other.sum() >= 0 }
  }

  prove every other: List<Int> {
    if pays(other, piles, 0) { other.sum() >= 0 }
  } by {
    if pays(other, piles, 0) and piles.size > 0 {
      amount_is_bounded(other, piles, 0, piles[0].note)
    }
  }

  if piles.size > 0 { nothing_takes_no_notes(picks[1..], piles[1..]) }
}
