// Finds the amounts that a mix fails first.
import ./cash { Amount }
import ./history { Period, Withdrawal, goes_on_unbroken }
import ./machine { Fill, Machine, RefillDays }
import ./replay { Extras, serve }
import ./stock { Stock }

// `day` counts from the refill, `customer` is the position in the period, and `cash_left` is what
// the machine still held.
pub data Refusal { day: Int, customer: Size, cash_left: Int }

// An amount that gets refused, with the refusal that came soonest after a refill.
pub data WeakSpot { amount: Amount, times: Int, soonest: Refusal }

// What fails when every refill comes on time, soonest first.
pub fn on_schedule(machine: Machine, mix: [Fill], periods: [Period]) -> List<WeakSpot> {
  var tally = Tally {}
  for period in periods {
    var stock = Stock(mix)
    tally.replay(edit stock, machine, period.withdrawals, days_before: 0)
  }

  tally.soonest_first()
}

// What fails among each period's extra customers, who come after all of its past ones.
pub fn among_extras(
  machine: Machine,
  mix: [Fill],
  periods: [Period],
  extras: Extras,
) -> List<WeakSpot> {
  require extras.by_period.size == periods.size

  var tally = Tally {}
  for i, period in periods {
    var stock = Stock(mix)
    _ = serve(edit stock, machine.payout, period.withdrawals, (_, _) => {})
    tally.replay(
      edit stock,
      machine,
      extras.by_period[i],
      days_before: 0,
      customers_before: period.withdrawals.size,
    )
  }

  tally.soonest_first()
}

// What fails after a refill is missed, so that one load has to serve the next period too. It leaves
// out an amount that fails on schedule and that even a fresh load can't pay, since that isn't the
// fault of the missed refill.
pub fn after_missed_refill(machine: Machine, mix: [Fill], periods: [Period]) -> List<WeakSpot> {
  var fails_on_schedule = Set<Amount>(), late = Tally {}
  for i, period in periods {
    var stock = Stock(mix)
    _ = serve(edit stock, machine.payout, period.withdrawals, (customer, _) => {
      fails_on_schedule.add(period.withdrawals[customer].amount)
    })

    customers = customers_after(periods, i, machine.refill_days)
    late.replay(edit stock, machine, customers, days_before: machine.refill_days)
  }

  late.soonest_first().filter(spot => {
    not fails_on_schedule.has(spot.amount) or pays_when_fresh(machine, mix, spot.amount)
  })
}

// Whether the first customer after a refill would be paid.
fn pays_when_fresh(machine: Machine, mix: [Fill], amount: Amount) -> Bool {
  var stock = Stock(mix)
  stock.pay(machine.payout, amount)
}

// Who comes in the period after the one at `i`. From where the records stop, its own customers come
// again on the same days.
fn customers_after(periods: [Period], i: Size, refill_days: RefillDays) -> List<Withdrawal> {
  own = periods[i].withdrawals
  if not goes_on_unbroken(periods, i, refill_days) { return own }
  next = periods[i + 1]
  if goes_on_unbroken(periods, i + 1, refill_days) { return next.withdrawals }
  next.withdrawals + own.filter(withdrawal => withdrawal.day > next.last_day())
}

type Tally { by_amount: Map<Amount, WeakSpot> = Map() }

fn Tally.replay(
  edit self,
  edit stock: Stock,
  machine: Machine,
  withdrawals: [Withdrawal],
  days_before: Int,
  customers_before: Size = 0,
) {
  _ = serve(edit stock, machine.payout, withdrawals, (customer, left) => {
    withdrawal = withdrawals[customer]
    @add(withdrawal.amount, Refusal {
      day: days_before + withdrawal.day,
      customer: customers_before + customer,
      cash_left: left.value(),
    })
  })
}

fn Tally.add(edit self, amount: Amount, refusal: Refusal) {
  edit spot = @by_amount.get_or_insert(amount, WeakSpot { amount, times: 0, soonest: refusal })
  spot.times += 1
  if refusal.when() < spot.soonest.when() { spot.soonest = refusal }
}

fn Tally.soonest_first(self) -> List<WeakSpot> {
  @by_amount.values().sorted_by(spot => (spot.soonest.when(), spot.amount))
}

fn Refusal.when(self) -> (Int, Int) { (@day, @customer) }
