// A slow and obvious replay, written from the README's words. It keeps each cassette's notes apart,
// tries every combination, and calls none of the program's functions.
import ./history { Period, Withdrawal }
import ./machine { Fill, Machine, Mix }
import ./payout { Rule }
import ./samples { Visit }

// Whether the periods with this number and the next both have withdrawals, with no run of
// `refill_days` empty days between them.
fn adjoins_next(periods: [Period], number: Int, refill_days: Int) -> Bool {
  var calendar = ""
  for wanted in number..=number + 1 {
    own = periods.first_where(period => period.number == wanted) else return false
    for day in 1..=refill_days {
      calendar.add(if own.withdrawals.any(withdrawal => withdrawal.day == day) { "x" } else { " " })
    }
  }

  not calendar.trim().contains(" ".repeat(refill_days))
}

// The periods that, at each end, have a withdrawal on that day or adjoin another period.
pub fn model_whole_periods(periods: [Period], refill_days: Int) -> List<Period> {
  periods.filter(period => {
    days = period.withdrawals.map(withdrawal => withdrawal.day)
    (days.has(1) or adjoins_next(periods, period.number - 1, refill_days))
      and (days.has(refill_days) or adjoins_next(periods, period.number, refill_days))
  })
}

// The periods whose leftover cash is idle money.
pub fn model_idle_periods(periods: [Period], refill_days: Int) -> List<Period> {
  whole = model_whole_periods(periods, refill_days)
  if whole.is_empty() { periods } else { whole }
}

// Returns the number of refusals and the idle cash.
pub fn model_score(machine: Machine, mix: [Fill], periods: [Period]) -> (Int, i128) {
  counted = model_idle_periods(periods, machine.refill_days)
  var refused = 0, idle = i128(0)
  for period in periods {
    var cassettes = copy mix
    for withdrawal in period.withdrawals {
      if not pay(edit cassettes, machine.payout, withdrawal.amount) { refused += 1 }
    }

    if counted.has(period) { idle += cassettes.sum(fill => fill.note * fill.count) }
  }

  (refused, idle)
}

fn pay(edit cassettes: [Fill], rule: Rule, amount: Int) -> Bool {
  notes = match rule.method {
    :largest_first => one_by_one(cassettes, amount)
    :fewest_notes => shortest(cassettes, amount)
  }

  if notes.sum() != amount or notes.size > rule.max_notes { return false }
  for note in notes {
    at = cassettes.find_where(fill => fill.note == note and fill.count > 0)
      else panic("the note came from a cassette")
    cassettes[at].count -= 1
  }

  true
}

pub fn model_pays_when_fresh(machine: Machine, mix: [Fill], amount: Int) -> Bool {
  var cassettes = copy mix
  pay(edit cassettes, machine.payout, amount)
}

// Goes through every note in the machine, from the largest, and takes each one that still fits.
fn one_by_one(cassettes: [Fill], amount: Int) -> List<Int> {
  all_notes = cassettes.flat_map(fill => List.filled(fill.count, Int(fill.note))).sorted()
  var taken = List<Int>()
  for note in reverse all_notes {
    if taken.sum() + note <= amount { taken.push(note) }
  }

  taken
}

// Returns the shortest list of notes that makes the amount, or an empty one if none does.
fn shortest(cassettes: [Fill], amount: Int) -> List<Int> {
  var ways: List<List<Int>> = [[]]
  for fill in cassettes {
    ways = ways.flat_map(way => {
      most = min(fill.count, (amount - way.sum()) / fill.note)
      List.filled_by(most + 1, count => way + List.filled(count, Int(fill.note)))
    })
  }

  exact = ways.filter(way => way.sum() == amount)
  exact.min_by(way => (way.size, way.map(note => -note).sorted())) else []
}

// A period's extra customers.
pub fn model_extras(machine: Machine, period: Period, margin: Int) -> List<Withdrawal> {
  // Every total of up to `max_notes` notes.
  var totals = Set<Int>.of([0])
  for _ in 0..machine.payout.max_notes {
    for total in totals.keys() {
      for supplied in machine.denominations { totals.add(total + supplied.note) }
    }
  }

  remaining = period.withdrawals.filter(withdrawal => totals.has(withdrawal.amount))
  days = period.withdrawals.map(withdrawal => withdrawal.day)
  var extras = List<Withdrawal>()
  while extras.size * 100 < remaining.size * margin {
    extras.push(Withdrawal {
      day: days.max() else panic("a period isn't empty"),
      amount: remaining[extras.size].amount,
    })
  }

  extras
}

pub fn model_extras_refused(machine: Machine, mix: [Fill], periods: [Period], margin: Int) -> Int {
  var refused = 0
  for period in periods {
    var cassettes = copy mix
    for past in period.withdrawals { _ = pay(edit cassettes, machine.payout, past.amount) }
    for extra in model_extras(machine, period, margin) {
      if not pay(edit cassettes, machine.payout, extra.amount) { refused += 1 }
    }
  }

  refused
}

pub fn model_room(machine: Machine, mix: [Fill], periods: [Period]) -> Int {
  for margin in reverse 1..101 {
    if model_extras_refused(machine, mix, periods, margin) == 0 { return margin }
  }

  0
}

pub fn model_is_valid(machine: Machine, mix: [Fill]) -> Bool {
  for cassette, fill in mix {
    if fill.count > 0 and not every_fill(machine, cassette).has(fill) { return false }
  }

  mix.size == machine.capacities.size
    and mix.sum(fill => fill.note * fill.count) <= machine.insured_limit
}

// Past customers refused, extra ones refused at the machine's margin, and idle cash. Lower is
// better.
pub fn model_rank(machine: Machine, mix: [Fill], periods: [Period]) -> (Int, Int, i128) {
  (refused, idle) = model_score(machine, mix, periods)
  extras = if machine.margin is some(margin) {
    model_extras_refused(machine, mix, periods, margin)
  } else {
    0
  }

  (refused, extras, idle)
}

// How many of this note a mix has, in all of its cassettes.
pub fn model_count(mix: [Fill], note: Int) -> Int {
  mix.filter(fill => fill.note == note).sum(fill => fill.count)
}

// The notes that a mix has fewer of than their `at_least`, each after that number.
pub fn model_shortfalls(machine: Machine, mix: [Fill]) -> List<(Int, Int)> {
  var shortfalls = List<(Int, Int)>()
  for supplied in machine.denominations {
    if supplied.at_least is some(fewest) and model_count(mix, supplied.note) < fewest {
      shortfalls.push((fewest, supplied.note))
    }
  }

  shortfalls
}

// Every valid mix that meets the minimums.
pub fn model_candidates(machine: Machine) -> List<Mix> {
  var mixes: List<Mix> = [[]]
  for cassette in 0..machine.capacities.size {
    mixes = mixes.flat_map(mix => every_fill(machine, cassette).map(fill => mix + [fill]))
  }

  mixes.filter(mix => model_is_valid(machine, mix) and model_shortfalls(machine, mix).is_empty())
}

// The lowest rank of any of those.
pub fn model_best_rank(machine: Machine, periods: [Period]) -> (Int, Int, i128) {
  model_candidates(machine).map(mix => model_rank(machine, mix, periods)).min()
    else panic("the minimums are possible")
}

// An empty cassette is listed once.
fn every_fill(machine: Machine, cassette: Size) -> List<Fill> {
  var fills: List<Fill> = [Fill { note: 1, count: 0 }]
  for supplied in machine.denominations {
    for count in 1..=machine.capacities[cassette] {
      if count % supplied.bundle == 0 { fills.push(Fill { note: supplied.note, count }) }
    }
  }

  fills
}

// Goes through the calendar, and picks out the visits at each time of each day. Period 0 begins on
// `refill_day`.
pub fn model_periods(visits: [Visit], refill_days: Int, refill_day: Int) -> List<Period> {
  var periods = List<Period>()
  for number in -12..12 {
    var withdrawals = List<Withdrawal>()
    for day in 1..=refill_days {
      today = visits.filter(visit => visit.day == refill_day + number * refill_days + day - 1)
      for slot in 0..3 {
        now = today.filter(visit => (visit.slot else 0) == slot)
        withdrawals.append(now.map(visit => Withdrawal { day, amount: visit.tens * 10 }))
      }
    }

    if not withdrawals.is_empty() { periods.push(Period { number, withdrawals }) }
  }

  periods
}

// Each day of the next period has its own customers if the records reach it, and otherwise those
// who came one period earlier.
fn day_by_day_after(period: Period, periods: [Period], refill_days: Int) -> List<Withdrawal> {
  if not adjoins_next(periods, period.number, refill_days) { return period.withdrawals }
  next =
    periods.filter(other => other.number == period.number + 1).flat_map(other => other.withdrawals)
  records_go_on = adjoins_next(periods, period.number + 1, refill_days)
  var queue = List<Withdrawal>()
  for day in 1..=refill_days {
    is_recorded = records_go_on or next.any(withdrawal => withdrawal.day >= day)
    source = if is_recorded { next } else { period.withdrawals }
    queue.append(source.filter(withdrawal => withdrawal.day == day))
  }

  queue
}

data Failure { amount: Int, period: Int, day: Int, customer: Int, cash: Int }

// The rows of a table of failing amounts: the amount, its first day, the cash inside then, and the
// times that it's refused.
pub fn model_failing_amounts(
  machine: Machine,
  mix: [Fill],
  periods: [Period],
  misses_refill: Bool,
) -> List<List<Int>> {
  var failures = List<Failure>()
  for period in periods {
    var cassettes = copy mix, queue = copy period.withdrawals, days_before = 0
    if misses_refill {
      for withdrawal in period.withdrawals {
        _ = pay(edit cassettes, machine.payout, withdrawal.amount)
      }

      queue = day_by_day_after(period, periods, machine.refill_days)
      days_before = machine.refill_days
    }

    for customer, withdrawal in queue {
      if pay(edit cassettes, machine.payout, withdrawal.amount) { continue }
      failures.push(Failure {
        amount: withdrawal.amount,
        period: period.number,
        day: days_before + withdrawal.day,
        customer,
        cash: cassettes.sum(fill => fill.note * fill.count),
      })
    }
  }

  rows_of(failures)
}

// The rows for a missed refill, less the amounts that fail both on schedule and from a fresh load.
pub fn model_missed_refill_table(
  machine: Machine,
  mix: [Fill],
  periods: [Period],
) -> List<List<Int>> {
  left_out = model_failing_amounts(machine, mix, periods, misses_refill: false)
    .map(row => row[0])
    .filter(amount => not model_pays_when_fresh(machine, mix, amount))
  model_failing_amounts(machine, mix, periods, misses_refill: true)
    .filter(row => not left_out.has(row[0]))
}

// The rows for the extra customers, who queue behind the past ones.
pub fn model_failing_extras(
  machine: Machine,
  mix: [Fill],
  periods: [Period],
  margin: Int,
) -> List<List<Int>> {
  var failures = List<Failure>()
  for period in periods {
    var cassettes = copy mix
    for customer, withdrawal in period.withdrawals + model_extras(machine, period, margin) {
      is_paid = pay(edit cassettes, machine.payout, withdrawal.amount)
      if is_paid or customer < period.withdrawals.size { continue }
      failures.push(Failure {
        amount: withdrawal.amount,
        period: period.number,
        day: withdrawal.day,
        customer,
        cash: cassettes.sum(fill => fill.note * fill.count),
      })
    }
  }

  rows_of(failures)
}

fn rows_of(failures: [Failure]) -> List<List<Int>> {
  var rows = List<List<Int>>()
  for first in failures.sorted_by(one => (one.day, one.customer, one.amount, one.period)) {
    if rows.any(row => row[0] == first.amount) { continue }
    times = failures.count(other => other.amount == first.amount)
    rows.push([first.amount, first.day, first.cash, times])
  }

  rows
}
