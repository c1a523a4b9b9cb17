// Replays past withdrawals against a mix. Each refill swaps the cassettes for freshly packed ones.
import ./history { Period, Withdrawal, counts_toward_idle }
import ./machine { Fill, Machine, Margin, Mix }
import ./payout { Pile, Rule, worth }
import ./stock { Stock, is_load_of, piles_go_by_counts }

// A safety margin, with the extra customers that it adds after each period's last one. With no
// margin, there's no `Extras`.
pub data Extras { margin: Margin, by_period: List<List<Withdrawal>> }

// `refused` counts past withdrawals, and `idle` is the cash that they leave at the end of each
// period that counts toward it, added up.
pub data Score { refused: Int, extras_refused: Int = 0, idle: i128 }

// Past customers come first and then the extra ones. Less idle money only breaks a tie.
pub fn Score.beats(self, other: Score) -> Bool {
  if @refused != other.refused { return @refused < other.refused }
  if @extras_refused != other.extras_refused { return @extras_refused < other.extras_refused }
  @idle < other.idle
}

// What's left of one load once these customers have come, in order.
pub spec fn left_after(load: [Pile], rule: Rule, withdrawals: [Withdrawal]) -> [Pile] {
  last = withdrawals.last() else return load
  rule.leaves(left_after(load, rule, withdrawals[..withdrawals.size - 1]), last.amount)
}

// The withdrawals that the rule can't pay from what the earlier customers left of one load.
pub spec fn refusals(load: [Pile], rule: Rule, withdrawals: [Withdrawal]) -> [Withdrawal] {
  last = withdrawals.last() else return []
  earlier = withdrawals[..withdrawals.size - 1]
  is_refused = rule.choice(left_after(load, rule, earlier), last.amount) is none
  refusals(load, rule, earlier) + if is_refused { [last] } else { [] }
}

// The number of customers who are refused, if every period starts from this load.
pub spec fn refusal_count(load: [Pile], rule: Rule, periods: [Period]) -> Int {
  periods.sum(period => refusals(load, rule, period.withdrawals).size)
}

// These two say that of a mix. They don't name `Stock.new`, which isn't proved to return.
pub spec fn mix_refuses(machine: Machine, mix: [Fill], periods: [Period], count: Int) -> Bool {
  every load: List<Pile> {
    if is_load_of(load, mix) { refusal_count(load, machine.payout, periods) == count }
  }
}

pub spec fn refuses_at_least(machine: Machine, mix: [Fill], periods: [Period], count: Int) -> Bool {
  every load: List<Pile> {
    if is_load_of(load, mix) { refusal_count(load, machine.payout, periods) >= count }
  }
}

// The number of extra customers who are refused, from what each period's past customers left.
pub spec fn extra_refusal_count(
  load: [Pile],
  rule: Rule,
  periods: [Period],
  extras: Extras?,
) -> Int {
  range_list(0, periods.size).sum(i => {
    if extras is some(added) and i < added.by_period.size {
      refusals(left_after(load, rule, periods[i].withdrawals), rule, added.by_period[i]).size
    } else {
      0
    }
  })
}

// The cash that's left at the ends of those periods that are marked in `counted`.
pub spec fn idle_cash(load: [Pile], rule: Rule, periods: [Period], counted: [Bool]) -> Int {
  range_list(0, periods.size).sum(i => {
    if counted.get(i) == true { worth(left_after(load, rule, periods[i].withdrawals)) } else { 0 }
  })
}

// No cash appears or vanishes: a load falls by what was asked for, less what was refused. So a
// replay can't pass over a customer, or show no refusals for a load that's too small.
pub proof fn cash_is_accounted_for(load: [Pile], rule: Rule, withdrawals: [Withdrawal]) {
  spec asked = withdrawals.sum(withdrawal => withdrawal.amount)
  spec refused = refusals(load, rule, withdrawals).sum(withdrawal => withdrawal.amount)
  claim worth(left_after(load, rule, withdrawals)) == worth(load) - (asked - refused)
  claim asked - refused <= worth(load)

  if withdrawals.size > 0 {
    cash_is_accounted_for(load, rule, withdrawals[..withdrawals.size - 1])
  }
}

pub fn score(machine: Machine, mix: [Fill], periods: [Period], extras: Extras? = none) -> Score {
  claim result.refused == refusal_count(Stock(mix).piles, machine.payout, periods)
  claim is_load_of(Stock(mix).piles, mix) and mix_refuses(machine, mix, periods, result.refused)
  claim result.extras_refused
    == extra_refusal_count(Stock(mix).piles, machine.payout, periods, extras)
  claim result.idle == idle_cash(
    Stock(mix).piles,
    machine.payout,
    periods,
    counts_toward_idle(periods, machine.refill_days),
  )

  full = Stock(mix)
  prove every load: List<Pile> {
    if is_load_of(load, mix) { load == full.piles }
  } by {
    if is_load_of(load, mix) { piles_go_by_counts(load, full.piles) }
  }

  counted = counts_toward_idle(periods, machine.refill_days)
  var total = Score { refused: 0, idle: 0 }
  for at, period in periods {
    invariant total.refused == refusal_count(full.piles, machine.payout, periods[..at])
    invariant total.extras_refused
      == extra_refusal_count(full.piles, machine.payout, periods[..at], extras)
    invariant total.idle == idle_cash(full.piles, machine.payout, periods[..at], counted)

    var stock = copy full
    total.refused += serve(edit stock, machine.payout, period.withdrawals, (_, _) => {})
    if counted[at] { total.idle += stock.value() }
    if extras is some(added) {
      total.extras_refused += serve(edit stock, machine.payout, added.by_period[at], (_, _) => {})
    }
  }

  total
}

// The mix with the better score. A tie goes to `kept`.
pub fn better_of(
  kept: Mix,
  rival: Mix,
  machine: Machine,
  periods: [Period],
  extras: Extras?,
) -> Mix {
  claim result == kept or result == rival
  claim refusal_count(Stock(result).piles, machine.payout, periods)
    <= refusal_count(Stock(kept).piles, machine.payout, periods)

  is_better = score(machine, rival, periods, extras).beats(score(machine, kept, periods, extras))
  if is_better { rival } else { kept }
}

// A customer who is refused leaves, and doesn't try another amount. `on_refusal` gets their
// position in `withdrawals`, and the notes that couldn't pay them. Returns the number refused.
pub fn serve(
  edit stock: Stock,
  rule: Rule,
  withdrawals: [Withdrawal],
  on_refusal: fn(Size, Stock),
) -> Int {
  claim result == refusals(old stock.piles, rule, withdrawals).size
  claim stock.piles == left_after(old stock.piles, rule, withdrawals)

  var refused = 0
  for customer, withdrawal in withdrawals {
    // The count and the notes are those of a replay that stops before this customer.
    invariant refused == refusals(old stock.piles, rule, withdrawals[..customer]).size
    invariant stock.piles == left_after(old stock.piles, rule, withdrawals[..customer])

    if stock.pay(rule, withdrawal.amount) { continue }
    refused += 1
    on_refusal(customer, stock)
  }

  refused
}

// Stops at the first customer who is refused. Returns the number who were paid.
pub fn serve_until_refusal(edit stock: Stock, rule: Rule, withdrawals: [Withdrawal]) -> Size {
  claim result <= withdrawals.size
  claim every count in 0..=withdrawals.size {
    (refusals(old stock.piles, rule, withdrawals[..count]).size == 0) == (count <= result)
  }

  for customer, withdrawal in withdrawals {
    invariant stock.piles == left_after(old stock.piles, rule, withdrawals[..customer])

    if not stock.pay(rule, withdrawal.amount) { return customer }
  }

  withdrawals.size
}
