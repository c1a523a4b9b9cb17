// The report that the planner reads about one machine.
import unicode
import ./history { History, counts_toward_idle, whole_count }
import ./machine { Fault, Fill, Machine, Mix, total_value }
import ./margin { room }
import ./plan { Proposal }
import ./replay { Extras, Score, score }
import ./weak_spots { WeakSpot }

// One of the mixes that are set side by side.
data Column { title: Text, mix: Mix, score: Score }

// A label, and then a cell for each column.
type Row = List<Text>

// Each table of failing amounts has at most `max_amounts` rows.
pub fn describe(machine: Machine, past: History, proposal: Proposal, max_amounts: Size) -> Text {
  columns = columns_for(machine, past, proposal)
  var top = heading(machine, past)
  var rows = comparison(machine, past, columns)
  var summary = verdict(machine, proposal)
  var failures = failures_on_schedule(machine, past, proposal.mix, max_amounts)

  // This is all that a margin adds.
  if proposal.extras is some(extras) {
    top.add(margin_line(extras))
    rows.append(margin_rows(machine, past, columns))
    summary.add(
      "With no margin it would load {total_value(proposal.without_margin).with_commas()}.\n"
    )
    failures.push(failures_among_extras(machine, past, proposal.mix, extras, max_amounts))
  }

  failures.push(failures_after_missed_refill(machine, past, proposal.mix, max_amounts))
  sections: List<Text> = [top, unicode.format_table(rows, [:left, :right, :right]), summary]
  (sections + failures).join("\n")
}

fn heading(machine: Machine, past: History) -> Text {
  withdrawals = past.withdrawal_count().with_noun("withdrawal")
  interval = machine.refill_days.with_noun("day")
  var text = "== {machine.name} ==\n"
  text.add("{withdrawals} from {past.first} to {past.last}, {interval} between refills\n")
  whole = whole_count(past.periods, machine.refill_days)
  if whole == 0 {
    text.add("Warning: the records cover no whole refill period, so the mix may be too small.\n")
  } else if whole < past.periods.size {
    share = "{whole.with_commas()} of {past.periods.size.with_commas()}"
    text.add("Idle money counts only the whole refill periods: {share}.\n")
  }

  text
}

fn margin_line(extras: Extras) -> Text {
  count = extras.by_period.sum(customers => customers.size).with_commas()
  "Margin: {extras.margin}% more customers in each period, {count} in all.\n"
}

fn columns_for(machine: Machine, past: History, proposal: Proposal) -> List<Column> {
  var mixes: List<(Text, Mix)> = [("Proposed", proposal.mix)]
  if machine.current is some(current) { mixes.insert(0, ("Current", current)) }
  mixes.map(((title, mix)) => Column {
    title,
    mix,
    score: score(machine, mix, past.periods, proposal.extras),
  })
}

fn comparison(machine: Machine, past: History, columns: [Column]) -> List<Row> {
  counted = counts_toward_idle(past.periods, machine.refill_days).count(counts => counts)
  var rows: List<Row> = [row("", columns, column => column.title)]
  for i in 0..machine.capacities.size {
    rows.push(row("Cassette {i + 1}", columns, column => fill_text(column.mix[i])))
  }

  rows + [
    number_row("Cash loaded", columns, column => total_value(column.mix)),
    number_row("Idle at refill, on average", columns, column => Int(column.score.idle / counted)),
    number_row("Withdrawals refused", columns, column => column.score.refused),
  ]
}

fn margin_rows(machine: Machine, past: History, columns: [Column]) -> List<Row> {
  [
    number_row("Extra customers refused", columns, column => column.score.extras_refused),
    row("Room for more customers", columns, column => "{room(machine, column.mix, past.periods)}%"),
  ]
}

fn row(label: Str, columns: [Column], cell: fn(Column) -> Text) -> Row {
  var cells: Row = [label]
  cells.append(columns.map(cell))
  cells
}

fn number_row(label: Str, columns: [Column], number: fn(Column) -> Int) -> Row {
  row(label, columns, column => number(column).with_commas())
}

fn fill_text(fill: Fill) -> Text {
  if fill.count == 0 { "empty" } else { "{fill.count.with_commas()} x {fill.note.with_commas()}s" }
}

fn verdict(machine: Machine, proposal: Proposal) -> Text {
  var text = ""
  if machine.current is some(current) {
    if machine.fault(current) is some(fault) {
      text.add("The current mix isn't valid: {fault_text(fault)}.\n")
    } else if current == proposal.mix {
      text.add("Keep the current mix.\n")
    }

    for supplied in machine.shortfalls(current) {
      minimum = Fill { note: supplied.note, count: supplied.minimum() }
      text.add("The current mix has fewer than {fill_text(minimum)}.\n")
    }
  }

  tried = proposal.effort.mixes_tried.with_noun("mix", "mixes")
  extent = if proposal.effort.is_exhaustive { "every possibility" } else { "not every possibility" }
  text.add("Tried {tried}, which is {extent}.\n")
  text
}

fn fault_text(fault: Fault) -> Text {
  match fault {
    :over_capacity(cassette) => "cassette {cassette + 1} is over its capacity"
    :not_supplied(cassette) =>
      "cassette {cassette + 1} has a note that isn't among the denominations"
    :broken_bundle(cassette) => "cassette {cassette + 1} has part of a bundle"
    :over_insured_limit => "it's over the insured limit"
  }
}

// A section for the proposed mix, after one for the current mix if that differs and refuses anyone.
fn failures_on_schedule(
  machine: Machine,
  past: History,
  proposed: Mix,
  max_amounts: Size,
) -> List<Text> {
  var sections = List<Text>()
  if machine.current is some(current) and current != proposed {
    today = weak_spots.on_schedule(machine, current, past.periods)
    if not today.is_empty() {
      sections.push(spot_table("First to fail with the current mix:", today, max_amounts))
    }
  }

  spots = weak_spots.on_schedule(machine, proposed, past.periods)
  if spots.is_empty() {
    sections.push("The proposed mix pays every withdrawal.\n")
  } else {
    sections.push(spot_table("First to fail with the proposed mix:", spots, max_amounts))
  }

  sections
}

fn failures_among_extras(
  machine: Machine,
  past: History,
  mix: Mix,
  extras: Extras,
  max_amounts: Size,
) -> Text {
  spots = weak_spots.among_extras(machine, mix, past.periods, extras)
  if spots.is_empty() { return "The proposed mix pays every extra customer.\n" }
  spot_table("First to fail among the extra customers:", spots, max_amounts)
}

// A good mix refuses little, so this shows what would go next if it had to last longer.
fn failures_after_missed_refill(
  machine: Machine,
  past: History,
  mix: Mix,
  max_amounts: Size,
) -> Text {
  spots = weak_spots.after_missed_refill(machine, mix, past.periods)
  if spots.is_empty() { return "If it misses a refill, no further amount fails.\n" }
  spot_table("Next to fail if it misses a refill:", spots, max_amounts)
}

fn spot_table(title: Str, spots: [WeakSpot], max_amounts: Size) -> Text {
  var rows: List<List<Text>> = [["Amount", "From day", "Cash still inside", "Times refused"]]
  for spot in spots.first_items(max_amounts) {
    numbers: [Int; 4] = [spot.amount, spot.soonest.day, spot.soonest.cash_left, spot.times]
    rows.push(numbers.map(number => number.with_commas()))
  }

  var text = "{title}\n{unicode.format_table(rows, [:right; 4])}"
  if spots.size > max_amounts {
    text.add("and {(spots.size - max_amounts).with_noun("more amount")}\n")
  }

  text
}
