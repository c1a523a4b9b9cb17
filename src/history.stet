// Past withdrawals: reading them, and splitting a machine's into the periods between refills.
part history_spec, history_lemmas

import csv
import time
import ./cash { Amount }
import ./machine { RefillDays }

data Row { machine: Text, date: time.Date, time: time.TimeOfDay?, amount: Text }

Row is csv.Csv

pub data Request { at: Moment, amount: Amount }

pub data BadAmount { line: Int }

BadAmount is Shown {
  fn text(self) -> LogLine {
    "line {@line}: the amount must be a whole number from 1 to 10^12, written like 1000 or 1000.00"
  }
}

// Returns each machine's requests, in the order of the file.
pub fn parse_requests(text: Str) -> Map<Text, List<Request>> {
  var by_machine = Map<Text, List<Request>>()
  var reader = csv.named_reader(text, ',')
  reader.rename_columns(name => name.trim().lower_ascii())
  while reader.next() {
    row = reader.decode<Row>(csv.RecordOptions { allow_missing: ["time"], trim_cells: true })
    amount = whole_amount(row.amount) else fail BadAmount { line: reader.line }
    at = if row.time is some(clock) { row.date.at(clock) } else { row.date.start_of_day() }
    by_machine.get_or_insert(row.machine, []).push(Request { at, amount })
  }

  by_machine
}

// Exports often write sixty as 60.00. But 1.000 is one in some and a thousand in others.
fn whole_amount(written: Str) -> Amount? {
  (whole, fraction) = written.cut('.')
  if fraction is some(digits) and (digits.size == 3 or digits.bytes.any(digit => digit != '0')) {
    return none
  }

  Amount.of(try whole.to_int())
}

// `day` is 1 on the day of the refill, which comes before that day's first customer.
pub data Withdrawal { day: Int, amount: Amount }

// What customers asked for between one refill and the next, in order. Periods that follow each
// other have numbers that do.
pub data Period { number: Int, withdrawals: List<Withdrawal> }

// A period in which nobody came is left out, since that's a break in the records.
pub data History { first: time.Date, last: time.Date, periods: List<Period> }

// Without `refilled_on`, the machine is refilled on the day of its first request.
pub fn History.new(
  requests: [Request],
  refill_days: RefillDays,
  refilled_on: time.Date?,
) -> History {
  require not requests.is_empty()

  // Every request is kept once, with its date and its amount, in order of time.
  claim timeline(result.periods, refill_days)
    == in_time_order(requests).map(request => request.since(refilled_on else result.first))

  // No period is empty or runs past the next refill, and none is cut in two.
  claim every period in result.periods {
    period.withdrawals.size > 0
      and every withdrawal in period.withdrawals { 1 <= withdrawal.day <= refill_days }
  }

  claim every i in 1..result.periods.size {
    result.periods[i - 1].number < result.periods[i].number
  }

  // The history runs from the earliest request to the latest.
  claim result.first == time.date(in_time_order(requests)[0].at)
  claim result.last == time.date(in_time_order(requests)[requests.size - 1].at)

  in_order = in_time_order(requests)
  first = time.date(in_order[0].at)
  refill = refilled_on else first
  var periods = List<Period>()
  for at, request in in_order {
    invariant timeline(periods, refill_days) == in_order[..at].map(done => done.since(refill))
    invariant every i in 1..periods.size { periods[i - 1].number < periods[i].number }
    invariant if periods.size > 0 {
      at > 0
        and periods[periods.size - 1].number * refill_days <= in_order[at - 1].since(refill).days
    }

    prove if at > 0 {
      in_order[at - 1].since(refill).days <= request.since(refill).days
    }

    days = time.days_between(refill, time.date(request.at))
    withdrawal = Withdrawal { day: days.floor_mod(refill_days) + 1, amount: request.amount }
    prove if periods.last() is some(latest) { latest.number <= days.floor_div(refill_days) }
    add_withdrawal(edit periods, days.floor_div(refill_days), withdrawal)
  }

  History { first, last: time.date(in_order[in_order.size - 1].at), periods }
}

// Adds it to the last period if that has this number, and otherwise to a new one.
fn add_withdrawal(edit periods: List<Period>, number: Int, withdrawal: Withdrawal) {
  claim every refill_days: Int {
    timeline(periods, refill_days)
      == timeline(old periods, refill_days) + [withdrawal.dated(number, refill_days)]
  }

  if periods.last()?.number != number { periods.push(Period { number, withdrawals: [] }) }
  spec before = periods
  periods[periods.size - 1].withdrawals.push(withdrawal)
  prove every refill_days: Int {
    timeline(periods, refill_days)
      == timeline(before, refill_days) + [withdrawal.dated(number, refill_days)]
  } by {
    timeline_grows(before, periods, withdrawal, refill_days)
  }
}

fn in_time_order(requests: [Request]) -> List<Request> {
  claim is_permutation(result, requests)
  claim every i in 1..result.size { result[i - 1].at <= result[i].at }

  // Requests with the same time stay in the file's order.
  claim keeps_ties(result, requests, (a, b) => a.at < b.at)

  requests.sorted_by(request => request.at)
}

pub fn History.withdrawal_count(self) -> Int { @periods.sum(period => period.withdrawals.size) }

// Whether the records go on after the period at `i`, with no break. A break is a run of
// `refill_days` or more days with no withdrawal, so it always runs up to or past a refill.
pub fn goes_on_unbroken(periods: [Period], i: Size, refill_days: RefillDays) -> Bool {
  next = periods.get(i + 1) else return false
  empty_days = (refill_days - periods[i].last_day()) + (next.first_day() - 1)
  next.number == periods[i].number + 1 and empty_days < refill_days
}

fn Period.first_day(self) -> Int { @withdrawals[0].day }

pub fn Period.last_day(self) -> Int { @withdrawals[@withdrawals.size - 1].day }

// Whether the records run unbroken from the refill before the period at `i` to the one after it.
fn is_whole(periods: [Period], i: Size, refill_days: RefillDays) -> Bool {
  has_start =
    periods[i].first_day() == 1 or (i > 0 and goes_on_unbroken(periods, i - 1, refill_days))
  has_end = periods[i].last_day() == refill_days or goes_on_unbroken(periods, i, refill_days)
  has_start and has_end
}

pub fn whole_count(periods: [Period], refill_days: RefillDays) -> Size {
  List.filled_by(periods.size, i => is_whole(periods, i, refill_days)).count(whole => whole)
}

// For each period, whether the cash that's left at its end counts as idle money. Customers whom the
// records miss would have taken some of it, so only whole periods count, unless there are none.
pub fn counts_toward_idle(periods: [Period], refill_days: RefillDays) -> List<Bool> {
  claim result.size == periods.size
  claim every i in 0..periods.size {
    result[i]
      == (is_whole(periods, i, refill_days)
        or every other in 0..periods.size { not is_whole(periods, other, refill_days) })
  }

  none_is_whole = whole_count(periods, refill_days) == 0
  List.filled_by(periods.size, i => none_is_whole or is_whole(periods, i, refill_days))
}
