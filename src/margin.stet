// A safety margin: the extra customers that it adds to each period, and how many a mix has room
// for.
import ./cash { Amount }
import ./history { Period, Withdrawal }
import ./machine { Fill, Machine, Margin }
import ./payout { Rule }
import ./replay { serve, serve_until_refusal }
import ./stock { Stock }

// Returns a list for each period, of those who come after its last customer.
pub fn extra_customers(
  machine: Machine,
  periods: [Period],
  margin: Margin,
) -> List<List<Withdrawal>> {
  periods.map(period => {
    everyone = repeat_customers(machine, period)
    copy everyone[..(everyone.size * margin).ceil_div(100)]
  })
}

// The largest margin at which this mix refuses no extra customer. A larger margin only adds people
// to the end of the queue, so each period's first refusal settles it.
pub fn room(machine: Machine, mix: [Fill], periods: [Period]) -> Margin {
  var largest: Margin = 100
  for period in periods {
    var stock = Stock(mix)
    _ = serve(edit stock, machine.payout, period.withdrawals, (_, _) => {})
    everyone = repeat_customers(machine, period)
    paid = serve_until_refusal(edit stock, machine.payout, everyone)
    if paid < everyone.size { largest = min(largest, paid * 100 / everyone.size) }
  }

  largest
}

// All who may come again. An amount that no mix could pay says nothing about a mix's room.
fn repeat_customers(machine: Machine, period: Period) -> List<Withdrawal> {
  period.withdrawals
    .filter(withdrawal => can_make(machine, withdrawal.amount))
    .map(withdrawal => Withdrawal { day: period.last_day(), amount: withdrawal.amount })
}

// Whether any combination of the listed notes makes the amount, within the limit on notes. The
// machine's own method plays no part, since what largest first misses depends on what's loaded.
fn can_make(machine: Machine, amount: Amount) -> Bool {
  max_notes = machine.payout.max_notes
  var plenty =
    Stock(machine.denominations.map(supplied => Fill { note: supplied.note, count: max_notes }))
  plenty.pay(Rule { method: :fewest_notes, max_notes }, amount)
}
