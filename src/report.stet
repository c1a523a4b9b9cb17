// The report that the planner reads about one machine.
import unicode
import ./history { History, counts_toward_idle, whole_count }
import ./machine { Fault, Fill, Machine, Mix, total_value }
import ./margin { room }
import ./plan { Proposal }
import ./replay { Extras }
import ./weak_spots { WeakSpot }

// Each table of failing amounts has at most `max_amounts` rows.
pub fn describe(machine: Machine, past: History, proposal: Proposal, max_amounts: Size) -> Text {
  extras = proposal.extras
  var sections: List<Text> = [
    heading(machine, past, extras),
    comparison(machine, past, extras, proposal.mix),
    verdict(machine, proposal),
  ]
  if machine.current is some(current) and current != proposal.mix {
    spots = weak_spots.on_schedule(machine, current, past.periods)
    if not spots.is_empty() {
      sections.push(spot_table("First to fail with the current mix:", spots, max_amounts))
    }
  }

  sections.append(outlook(machine, past, extras, proposal.mix, max_amounts))
  sections.join("\n")
}

fn heading(machine: Machine, past: History, extras: Extras?) -> Text {
  withdrawals = past.withdrawal_count().with_noun("withdrawal")
  interval = machine.refill_days.with_noun("day")
  var text = "== {machine.name} ==\n"
  text.add("{withdrawals} from {past.first} to {past.last}, {interval} between refills\n")
  whole = whole_count(past.periods, machine.refill_days)
  if whole == 0 {
    text.add("Warning: the records cover no whole refill period, so the mix may be too small.\n")
  } else if whole < past.periods.size {
    share = "{whole.with_commas()} of {past.periods.size.with_commas()}"
    text.add("Idle money counts only the whole refill periods: {share}.\n")
  }

  if extras is some(added) {
    count = added.by_period.sum(customers => customers.size).with_commas()
    text.add("Margin: {added.margin}% more customers in each period, {count} in all.\n")
  }

  text
}

fn comparison(machine: Machine, past: History, extras: Extras?, proposed: Mix) -> Text {
  var labels: List<Text> = [""]
  for cassette in 1..=machine.capacities.size { labels.push("Cassette {cassette}") }
  labels.extend(["Cash loaded", "Idle at refill, on average", "Withdrawals refused"])
  if extras is not none {
    labels.extend(["Extra customers refused", "Room for more customers"])
  }

  var columns: List<List<Text>> = [labels]
  if machine.current is some(current) {
    columns.push(column("Current", machine, past, extras, current))
  }

  columns.push(column("Proposed", machine, past, extras, proposed))
  rows = List.filled_by(labels.size, row => columns.map(cells => cells[row]))
  unicode.format_table(rows, [:left, :right, :right])
}

fn column(title: Str, machine: Machine, past: History, extras: Extras?, mix: Mix) -> List<Text> {
  score = replay.score(machine, mix, past.periods, extras)
  counted = counts_toward_idle(past.periods, machine.refill_days).count(counts => counts)
  average_idle = Int(score.idle / counted)
  var cells: List<Text> = [title]
  cells.append(mix.map(fill_text))
  cells.append([total_value(mix), average_idle, score.refused].map(number => number.with_commas()))
  if extras is not none {
    cells.push(score.extras_refused.with_commas())
    cells.push("{room(machine, mix, past.periods)}%")
  }

  cells
}

fn fill_text(fill: Fill) -> Text {
  if fill.count == 0 { "empty" } else { "{fill.count.with_commas()} x {fill.note.with_commas()}s" }
}

fn verdict(machine: Machine, proposal: Proposal) -> Text {
  var text = ""
  if machine.current is some(current) {
    if machine.fault(current) is some(fault) {
      text.add("The current mix isn't valid: {fault_text(fault)}.\n")
    } else if current == proposal.mix {
      text.add("Keep the current mix.\n")
    }

    for supplied in machine.shortfalls(current) {
      minimum = Fill { note: supplied.note, count: supplied.minimum() }
      text.add("The current mix has fewer than {fill_text(minimum)}.\n")
    }
  }

  tried = proposal.effort.mixes_tried.with_noun("mix", "mixes")
  extent = if proposal.effort.is_exhaustive { "every possibility" } else { "not every possibility" }
  text.add("Tried {tried}, which is {extent}.\n")
  if proposal.extras is not none {
    text.add("With no margin it would load {total_value(proposal.without_margin).with_commas()}.\n")
  }

  text
}

fn fault_text(fault: Fault) -> Text {
  match fault {
    :over_capacity(cassette) => "cassette {cassette + 1} is over its capacity"
    :not_supplied(cassette) =>
      "cassette {cassette + 1} has a note that isn't among the denominations"
    :broken_bundle(cassette) => "cassette {cassette + 1} has part of a bundle"
    :over_insured_limit => "it's over the insured limit"
  }
}

// A good mix refuses little, so this also shows what would go next if it had to last longer.
fn outlook(
  machine: Machine,
  past: History,
  extras: Extras?,
  mix: Mix,
  max_amounts: Size,
) -> List<Text> {
  on_time = weak_spots.on_schedule(machine, mix, past.periods)
  late = weak_spots.after_missed_refill(machine, mix, past.periods)
  var sections = List<Text>()
  if on_time.is_empty() {
    sections.push("The proposed mix pays every withdrawal.\n")
  } else {
    sections.push(spot_table("First to fail with the proposed mix:", on_time, max_amounts))
  }

  if extras is some(added) {
    spots = weak_spots.among_extras(machine, mix, past.periods, added)
    if spots.is_empty() {
      sections.push("The proposed mix pays every extra customer.\n")
    } else {
      sections.push(spot_table("First to fail among the extra customers:", spots, max_amounts))
    }
  }

  if late.is_empty() {
    sections.push("If it misses a refill, no further amount fails.\n")
  } else {
    sections.push(spot_table("Next to fail if it misses a refill:", late, max_amounts))
  }

  sections
}

fn spot_table(title: Str, spots: [WeakSpot], max_amounts: Size) -> Text {
  var rows: List<List<Text>> = [["Amount", "From day", "Cash still inside", "Times refused"]]
  for spot in spots.first_items(max_amounts) {
    numbers: [Int; 4] = [spot.amount, spot.soonest.day, spot.soonest.cash_left, spot.times]
    rows.push(numbers.map(number => number.with_commas()))
  }

  var text = "{title}\n{unicode.format_table(rows, [:right; 4])}"
  if spots.size > max_amounts {
    text.add("and {(spots.size - max_amounts).with_noun("more amount")}\n")
  }

  text
}
