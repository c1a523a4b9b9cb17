import ./model { model_periods }
import ./samples { Day, Visits, csv_header, date_after }

// Each withdrawal of machine A, as its period's number, its day and its amount.
fn weekly(text: Str, refilled_on: Str = "") -> List<(Int, Int, Int)> {
  by_machine = parse_requests(text)
  requests = by_machine.get("A") else panic("the file has machine A")
  History(requests, 7, time.Date.parse(refilled_on)).periods
    .flat_map(period => period.withdrawals.map(one => (period.number, one.day, Int(one.amount))))
}

const unsorted = """
  machine,date,amount
  A,2026-03-09,30
  B,2026-01-01,500
  A,2026-03-02,20
  A,2026-03-08,60.00
  A,2026-03-02,10
  A,2026-03-24,40
  """

test "withdrawals are sorted by date, keep their order within a day, and are split at refills" {
  expect weekly(unsorted) == [(0, 1, 20), (0, 1, 10), (0, 7, 60), (1, 1, 30), (3, 2, 40)]
}

test "refills fall before and after the day that's named" {
  expect weekly(unsorted, refilled_on: "2026-03-06")
    == [(-1, 4, 20), (-1, 4, 10), (0, 3, 60), (0, 4, 30), (2, 5, 40)]
}

test "a time column orders a day, and other columns are ignored" {
  text = "Card, Amount,Time,Date,Machine\nx, 20,14:00,2026-03-02,A\ny,10,09:30:05,2026-03-02,A\n"
  expect weekly(text) == [(0, 1, 10), (0, 1, 20)]
}

test "dates may be thousands of years apart" {
  expect weekly("machine,date,amount\nA,9999-12-31,20\nA,0001-01-01,10")
    == [(0, 1, 10), (521_722, 5, 20)]
}

test "an amount that notes could never pay is a mistake in the file" {
  amount = each("0", "-20", "20.50", "1000000000001", "", "sixty", "1.000.000")
  expect parse_requests(
    "machine,date,amount\nA,2026-03-02,10\nA,2026-03-02,{amount}\n"
  ) fails BadAmount { line: 3 }
}

test "a dot that may mark thousands is a mistake in the file" {
  amount = each("1.000", "20.000", "500.000")
  expect parse_requests("machine,date,amount\nA,2026-03-02,{amount}\n") fails BadAmount { line: 2 }
}

test "a date that doesn't exist is a mistake in the file" {
  expect parse_requests("machine,date,amount\nA,2026-02-30,10\n") fails csv.RecordError {
    column: "date",
    line: 2,
    ..,
  }
}

type Interval = Int where 1 <= it <= 8

test "a file's rows end up in the periods that the calendar puts them in" (
  visits: Visits,
  elsewhere: Visits,
  refill_days: Interval,
  refill_day: Day?,
) {
  // These dates run over a leap day, and over the moment that times are counted from.
  start = each("2028-02-24", "1969-12-27")
  var text = "{csv_header}"
  for i, visit in visits {
    text.add(visit.csv_row("A", start))
    if elsewhere.get(i) is some(other) { text.add(other.csv_row("B", start)) }
  }

  by_machine = parse_requests(text)
  requests = by_machine.get("A") else panic("the file has machine A")
  days = visits.map(visit => visit.day).sorted()
  past = History(requests, refill_days, refill_day.map(day => date_after(start, day)))
  expect past == History {
    first: date_after(start, days[0]),
    last: date_after(start, days[days.size - 1]),
    periods: model_periods(visits, refill_days, refill_day else days[0]),
  }

  expect past.withdrawal_count() == visits.size

  // A period is whole if the records reach both of its ends, and none of its days is in a break.
  refills = List.filled_by(24, i => (refill_day else days[0]) + (i - 12) * refill_days)
  expect whole_count(past.periods, refill_days) == refills.count(opening => {
    List.filled_by(refill_days, i => opening + i).all(today => {
      earlier = days.last_where(day => day <= today) else return false
      later = days.first_where(day => day >= today) else return false
      later - earlier - 1 < refill_days
    })
  })
}

type Groups = List<Group> where 1 <= it.size <= 3
type Group = Int where 0 <= it <= 999

test "however an export writes an amount, it's read as that amount or turned down" (
  groups: Groups,
) {
  var amount = 0
  for group in groups { amount = amount * 1000 + group }

  thousands = each("", ",", ".", " ", "'")
  cents = each("", ".0", ".00", ".000", ".0000", ",00")
  written = amount.with_commas().replace(",", thousands) + cents
  by_machine = parse_requests("machine,date,amount\nA,2026-03-02,\"{written}\"\n") catch _ {
    // Plain digits always have to be read.
    expect amount == 0 or thousands != "" or cents == ".000" or cents == ",00"
    return
  }

  expect by_machine.get("A")?.map(request => Int(request.amount)) == [amount]
}
