// What the model expects a report and a slip to say. It has their words and numbers, and leaves the
// spacing to the tests that were worked out by hand.
import ./history { Period }
import ./machine { Fill, Machine, Mix }
import ./model {
  model_extras, model_extras_refused, model_failing_amounts, model_failing_extras,
  model_idle_periods, model_missed_refill_table, model_room, model_score, model_shortfalls,
  model_whole_periods,
}

// The lines that aren't blank, with one space between words.
pub fn plain_lines(text: Str) -> List<Text> {
  text.lines().filter(line => not line.is_blank()).map(line => line.words().list().join(" "))
}

pub fn model_slip(machine: Machine, mix: [Fill]) -> List<Text> {
  var lines: List<Text> = ["PACKING SLIP: {machine.name}", "Cassette Note Bundles Notes Value"]
  var notes = 0, value = 0
  for i, fill in mix {
    if fill.count == 0 {
      lines.push("{i + 1} empty")
      continue
    }

    supplied =
      machine.denominations.first_where(one => one.note == fill.note) else panic("the mix is valid")
    bundles = "{numbers([fill.count / supplied.bundle])} x {numbers([supplied.bundle])}"
    lines.push(
      "{numbers([i + 1, fill.note])} {bundles} {numbers([fill.count, fill.count * fill.note])}"
    )
    notes += fill.count
    value += fill.count * fill.note
  }

  lines.push("Total {numbers([notes, value])}")
  for (fewest, note) in model_shortfalls(machine, mix) {
    lines.push("Short of a minimum: fewer than {numbers([fewest])} x {numbers([note])}s.")
  }

  lines.push("Insured limit: {numbers([machine.insured_limit])}")
  lines.push("Packed by: ______________ Checked by: ______________ Date: __________")
  lines
}

// What follows the dates, unless every period is whole.
pub fn model_coverage(periods: [Period], refill_days: Int) -> List<Text> {
  whole = model_whole_periods(periods, refill_days)
  if whole == periods { return [] }
  if whole.is_empty() {
    return ["Warning: the records cover no whole refill period, so the mix may be too small."]
  }

  share = "{numbers([whole.size])} of {numbers([periods.size])}"
  ["Idle money counts only the whole refill periods: {share}."]
}

// The end of the heading, if the machine has a margin.
pub fn model_margin_line(machine: Machine, periods: [Period]) -> List<Text> {
  margin = machine.margin else return []
  everyone = periods.flat_map(period => model_extras(machine, period, margin))
  ["Margin: {margin}% more customers in each period, {numbers([everyone.size])} in all."]
}

// The table that sets the proposed mix beside any current one.
pub fn model_comparison(machine: Machine, proposed: Mix, periods: [Period]) -> List<Text> {
  var mixes: List<Mix> = [proposed], lines: List<Text> = ["Proposed"]
  if machine.current is some(current) {
    mixes.insert(0, current)
    lines = ["Current Proposed"]
  }

  for i in 0..proposed.size {
    cells =
      mixes.map(mix => if mix[i].count == 0 { "empty" } else { "{mix[i].count} x {mix[i].note}s" })
    lines.push("Cassette {i + 1} {cells.join(" ")}")
  }

  scores = mixes.map(mix => model_score(machine, mix, periods))
  loaded = mixes.map(mix => mix.sum(fill => fill.note * fill.count))
  counted = model_idle_periods(periods, machine.refill_days)
  idle = scores.map(score => Int(score.1) / counted.size)
  lines.push("Cash loaded {numbers(loaded)}")
  lines.push("Idle at refill, on average {numbers(idle)}")
  lines.push("Withdrawals refused {numbers(scores.map(score => score.0))}")
  if machine.margin is some(margin) {
    refused = mixes.map(mix => model_extras_refused(machine, mix, periods, margin))
    rooms = mixes.map(mix => "{model_room(machine, mix, periods)}%")
    lines.push("Extra customers refused {numbers(refused)}")
    lines.push("Room for more customers {rooms.join(" ")}")
  }

  lines
}

// A line for each note that the current mix is short of.
pub fn model_shortfall_lines(machine: Machine) -> List<Text> {
  current = machine.current else return []
  model_shortfalls(machine, current).map(((fewest, note)) => {
    "The current mix has fewer than {numbers([fewest])} x {numbers([note])}s."
  })
}

// The end of a report, which says what fails first.
pub fn model_tables(
  machine: Machine,
  proposed: Mix,
  periods: [Period],
  max_rows: Size,
) -> List<Text> {
  var lines = List<Text>()
  if machine.current is some(current) and current != proposed {
    today = model_failing_amounts(machine, current, periods, misses_refill: false)
    lines.append(listing("First to fail with the current mix:", today, max_rows))
  }

  on_time = model_failing_amounts(machine, proposed, periods, misses_refill: false)
  lines.append(listing("First to fail with the proposed mix:", on_time, max_rows))
  if on_time.is_empty() { lines.push("The proposed mix pays every withdrawal.") }

  if machine.margin is some(margin) {
    extra = model_failing_extras(machine, proposed, periods, margin)
    lines.append(listing("First to fail among the extra customers:", extra, max_rows))
    if extra.is_empty() { lines.push("The proposed mix pays every extra customer.") }
  }

  late = model_missed_refill_table(machine, proposed, periods)
  lines.append(listing("Next to fail if it misses a refill:", late, max_rows))
  if late.is_empty() {
    lines.push("If it misses a refill, no further amount fails.")
  }

  lines
}

fn listing(title: Str, rows: [List<Int>], max_rows: Size) -> List<Text> {
  if rows.is_empty() { return [] }
  var lines: List<Text> = [title, "Amount From day Cash still inside Times refused"]
  for row in rows.first_items(max_rows) { lines.push(numbers(row)) }
  hidden = rows.size - max_rows
  if hidden == 1 { lines.push("and 1 more amount") }
  if hidden > 1 { lines.push("and {hidden} more amounts") }
  lines
}

fn numbers(values: [Int]) -> Text { values.map(value => value.with_commas()).join(" ") }
