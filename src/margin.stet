// A safety margin: the extra customers that it adds to each period.
import ./cash { Amount }
import ./history { Period, Withdrawal }
import ./machine { Fill, Machine, Margin }
import ./payout { Rule }
import ./stock { Stock }

// Returns a list for each period, of those who come after its last customer.
pub fn extra_customers(
  machine: Machine,
  periods: [Period],
  margin: Margin,
) -> List<List<Withdrawal>> {
  periods.map(period => {
    everyone = repeat_customers(machine, period)
    copy everyone[..(everyone.size * margin).ceil_div(100)]
  })
}

// All who may come again. An amount that no mix could pay says nothing about a mix's room.
fn repeat_customers(machine: Machine, period: Period) -> List<Withdrawal> {
  period.withdrawals
    .filter(withdrawal => can_make(machine, withdrawal.amount))
    .map(withdrawal => Withdrawal { day: period.last_day(), amount: withdrawal.amount })
}

// Whether any combination of the listed notes makes the amount, within the limit on notes. The
// machine's own method plays no part, since what largest first misses depends on what's loaded.
fn can_make(machine: Machine, amount: Amount) -> Bool {
  max_notes = machine.payout.max_notes
  var plenty =
    Stock(machine.denominations.map(supplied => Fill { note: supplied.note, count: max_notes }))
  plenty.pay(Rule { method: :fewest_notes, max_notes }, amount)
}
