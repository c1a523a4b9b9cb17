// Replays past withdrawals against a mix. Each refill swaps the cassettes for freshly packed ones.
import ./history { Period, Withdrawal }
import ./machine { Fill }
import ./payout { Rule }
import ./stock { Stock }

// `idle` is the cash that's left at the end of each period, added up over all of them.
pub data Score { refused: Int, idle: i128 }

// Fewer refusals win, and less idle money only breaks a tie.
pub fn Score.beats(self, other: Score) -> Bool {
  @refused < other.refused or (@refused == other.refused and @idle < other.idle)
}

pub fn score(mix: [Fill], rule: Rule, periods: [Period]) -> Score {
  full = Stock(mix)
  var total = Score { refused: 0, idle: 0 }
  for period in periods {
    var stock = copy full
    serve(edit stock, rule, period.withdrawals, (_, _) => total.refused += 1)
    total.idle += stock.value()
  }

  total
}

// A customer who is refused leaves, and doesn't try another amount. `on_refusal` gets their
// position in `withdrawals`, and the notes that couldn't pay them.
pub fn serve(
  edit stock: Stock,
  rule: Rule,
  withdrawals: [Withdrawal],
  on_refusal: fn(Size, Stock),
) {
  for customer, withdrawal in withdrawals {
    if not stock.pay(rule, withdrawal.amount) { on_refusal(customer, stock) }
  }
}
