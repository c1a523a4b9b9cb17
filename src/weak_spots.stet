// Finds the amounts that a mix fails first.
import ./cash { Amount }
import ./history { Period, has_next }
import ./machine { Fill, Machine }
import ./replay { serve }
import ./stock { Stock }

// `day` counts from the refill, `customer` is the position in the period, and `cash_left` is what
// the machine still held.
pub data Refusal { day: Int, customer: Size, cash_left: Int }

// An amount that gets refused, with the refusal that came soonest after a refill.
pub data WeakSpot { amount: Amount, times: Int, soonest: Refusal }

// What fails when every refill comes on time, soonest first.
pub fn on_schedule(machine: Machine, mix: [Fill], periods: [Period]) -> List<WeakSpot> {
  var tally = Tally {}
  for period in periods {
    var stock = Stock(mix)
    tally.replay(edit stock, machine, period, days_before: 0)
  }

  tally.soonest_first()
}

// What fails after a refill is missed, so that one load has to serve the next period too. If the
// history has no next period, the same customers come again.
pub fn after_missed_refill(machine: Machine, mix: [Fill], periods: [Period]) -> List<WeakSpot> {
  var tally = Tally {}
  for i, period in periods {
    var stock = Stock(mix)
    _ = serve(edit stock, machine.payout, period.withdrawals, (_, _) => {})
    next = periods[if has_next(periods, i) { i + 1 } else { i }]
    tally.replay(edit stock, machine, next, days_before: machine.refill_days)
  }

  tally.soonest_first()
}

type Tally { by_amount: Map<Amount, WeakSpot> = Map() }

fn Tally.replay(edit self, edit stock: Stock, machine: Machine, period: Period, days_before: Int) {
  _ = serve(edit stock, machine.payout, period.withdrawals, (customer, left) => {
    withdrawal = period.withdrawals[customer]
    @add(withdrawal.amount, Refusal {
      day: days_before + withdrawal.day,
      customer,
      cash_left: left.value(),
    })
  })
}

fn Tally.add(edit self, amount: Amount, refusal: Refusal) {
  edit spot = @by_amount.get_or_insert(amount, WeakSpot { amount, times: 0, soonest: refusal })
  spot.times += 1
  if refusal.when() < spot.soonest.when() { spot.soonest = refusal }
}

fn Tally.soonest_first(self) -> List<WeakSpot> {
  @by_amount.values().sorted_by(spot => (spot.soonest.when(), spot.amount))
}

fn Refusal.when(self) -> (Int, Int) { (@day, @customer) }
