// The shortcuts that keep `fewest_notes` from trying every combination. The top notes are those of
// the first pile. The two that it calls for every payout are inline, which saves about 3% of a run.
part of payout

// If a payout may have no more notes than this, looking for trades takes longer than it saves.
const short_payout = 40

inline fn most_top_notes(piles: [Pile], amount: Size) -> Size {
  proved require piles.size > 0, is_descending(piles)
  claim result <= piles[0].count and result * piles[0].note <= amount
  claim every other: List<Int> {
    if pays(other, piles, amount) { other[0] <= result }
  } by {
    if pays(other, piles, amount) {
      amount_is_bounded(other[1..], piles[1..], amount - other[0] * piles[0].note, piles[0].note)
    }
  }

  min(piles[0].count, amount / piles[0].note)
}

// Given that no payout of up to `allowed` notes has more than `count` top notes, returns true only
// if there's no such payout at all.
inline fn can_stop_at(piles: [Pile], amount: Size, count: Size, allowed: Int) -> Bool {
  proved require piles.size > 0, is_descending(piles)
  proved require count <= piles[0].count, count * piles[0].note <= amount
  proved require every other: List<Int> {
    if pays(other, piles, amount) and other.sum() <= allowed { other[0] <= count }
  }

  claim every other: List<Int> {
    if result { not (pays(other, piles, amount) and other.sum() <= allowed) }
  }

  next_note = if piles.size > 1 { piles[1].note } else { 0 }
  rest = amount - count * piles[0].note
  prove every other: List<Int> {
    if pays(other, piles, amount) and other.sum() <= allowed {
      count <= allowed
        and rest <= (allowed - count) * next_note
        and rest <= worth_with_no_trade(piles[1..], piles[0].note, piles[0].count - count)
    }
  } by {
    if pays(other, piles, amount) and other.sum() <= allowed {
      fewer_top_notes_need_more(other, piles, amount, next_note, count, allowed)
      no_trade_is_left(other, piles, amount, count, allowed)
    }
  }

  // Each top note that's given up takes at least one smaller note, so it only gets worse.
  if count > allowed or rest > (allowed - count) * next_note { return true }

  // A trade leads to a payout that has been tried. So only a few counts of each note are tried,
  // however large the amount is.
  allowed > short_payout and can_always_trade_up(piles, count, rest)
}

// Whether any way to pay `rest` in smaller notes has some that could be traded for the top notes
// that are left after `count`, as five twenties can for two fifties.
fn can_always_trade_up(piles: [Pile], count: Size, rest: Int) -> Bool {
  top = piles[0]
  rest >= top.note
    and count < top.count
    and rest > untradable_worth(piles[1..], top.note, spare: top.count - count)
}

fn untradable_worth(piles: [Pile], larger: Note, spare: Size) -> Int {
  claim result == worth_with_no_trade(piles, larger, spare)

  piles.sum(pile => pile.note * pile.untradable(larger, spare))
}

// The most notes that can be taken from this pile with no trade for up to `spare` larger ones.
fn Pile.untradable(self, larger: Note, spare: Size) -> Size {
  unit = larger.gcd(@note)
  if @note / unit <= spare { min(@count, larger / unit - 1) } else { @count }
}

// Spots most of the amounts that no combination pays, which saves trying every combination.
fn is_hopeless(piles: [Pile], amount: Size) -> Bool {
  claim every picks: List<Int> {
    if result { not pays(picks, piles, amount) }
  }

  var step = 0
  for pile in piles {
    if pile.count > 0 { step = step.gcd(pile.note) }
  }

  prove every picks: List<Int> {
    if pays(picks, piles, amount) { amount <= worth(piles) and (step == 0 or amount % step == 0) }
  } by {
    if pays(picks, piles, amount) { amount_is_possible(picks, piles, amount, step) }
  }

  amount > piles.sum(pile => pile.note * pile.count) or (step > 0 and amount % step != 0)
}
