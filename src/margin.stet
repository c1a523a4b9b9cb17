// A safety margin: the extra customers that it adds to each period, and how many a mix has room
// for.
import ./cash { Amount }
import ./history { Period, Withdrawal }
import ./machine { Fill, Machine, Margin }
import ./payout { Pile, Rule }
import ./replay { Extras, left_after, refusals, score, serve, serve_until_refusal }
import ./stock { Stock }

pub fn extra_customers(machine: Machine, periods: [Period], margin: Margin) -> Extras {
  Extras { margin, by_period: first_share(repeat_customers(machine, periods), margin) }
}

// The largest margin at which this mix refuses no extra customer.
pub fn room(machine: Machine, mix: [Fill], periods: [Period]) -> Margin {
  largest_share_paid(Stock(mix), machine.payout, periods, repeat_customers(machine, periods))
}

// A mix's room is at least the margin just when it refuses no extra customer.
pub proof fn room_covers_margin(machine: Machine, mix: [Fill], periods: [Period], margin: Margin) {
  claim if room(machine, mix, periods) returns largest {
    if extra_customers(machine, periods, margin) returns extras {
      if score(machine, mix, periods, extras) returns found {
        (largest >= margin) == (found.extras_refused == 0)
      }
    }
  }
}

// How many of a queue come at this margin.
spec fn share_of(queue: [Withdrawal], margin: Margin) -> Int {
  claim 0 <= result <= queue.size

  (queue.size * margin + 99) / 100
}

fn first_share(queues: [List<Withdrawal>], margin: Margin) -> List<List<Withdrawal>> {
  claim result.size == queues.size
    and every i in 0..queues.size { result[i] == queues[i][..share_of(queues[i], margin)] }

  queues.map(queue => copy queue[..(queue.size * margin).ceil_div(100)])
}

// Whether this share of the queue is all paid, from what the period's own customers left.
spec fn pays_share(
  load: [Pile],
  rule: Rule,
  period: Period,
  queue: [Withdrawal],
  margin: Margin,
) -> Bool {
  refusals(left_after(load, rule, period.withdrawals), rule, queue[..share_of(queue, margin)]).size
    == 0
}

// A larger margin only lets in more of each queue, so each one's first refusal settles it.
fn largest_share_paid(
  full: Stock,
  rule: Rule,
  periods: [Period],
  queues: [List<Withdrawal>],
) -> Margin {
  require queues.size == periods.size
  claim every margin: Margin {
    (margin <= result)
      == every i in 0..periods.size { pays_share(full.piles, rule, periods[i], queues[i], margin) }
  }

  var largest: Margin = 100
  for at, period in periods {
    invariant every margin: Margin {
      (margin <= largest)
        == every i in 0..at { pays_share(full.piles, rule, periods[i], queues[i], margin) }
    }

    var stock = copy full
    _ = serve(edit stock, rule, period.withdrawals, (_, _) => {})
    paid = serve_until_refusal(edit stock, rule, queues[at])
    if paid < queues[at].size { largest = min(largest, paid * 100 / queues[at].size) }
  }

  largest
}

// For each period, all who may come again. An amount that no mix could pay says nothing about a
// mix's room.
fn repeat_customers(machine: Machine, periods: [Period]) -> List<List<Withdrawal>> {
  periods.map(period => {
    period.withdrawals
      .filter(withdrawal => can_make(machine, withdrawal.amount))
      .map(withdrawal => Withdrawal { day: period.last_day(), amount: withdrawal.amount })
  })
}

// Whether any combination of the listed notes makes the amount, within the limit on notes. The
// machine's own method plays no part, since what largest first misses depends on what's loaded.
fn can_make(machine: Machine, amount: Amount) -> Bool {
  max_notes = machine.payout.max_notes
  var plenty =
    Stock(machine.denominations.map(supplied => Fill { note: supplied.note, count: max_notes }))
  plenty.pay(Rule { method: :fewest_notes, max_notes }, amount)
}
