// The packing slip, from which the cash center fills one machine's cassettes.
import unicode
import ./machine { Denomination, Fill, Machine, total_value }

pub fn write(machine: Machine, mix: [Fill]) -> Text {
  // No slip is ever written for a mix that isn't valid.
  proved require machine.allows(mix)

  var rows: List<List<Text>> = [["Cassette", "Note", "Bundles", "Notes", "Value"]]
  for cassette, fill in mix { rows.push(cassette_row(machine, cassette + 1, fill)) }
  notes = mix.sum(fill => fill.count)
  rows.push(["Total", "", "", notes.with_commas(), total_value(mix).with_commas()])

  // The packers don't see the report, so the slip has to say this too.
  shortfalls = machine.shortfalls(mix).map(shortfall_line).join("")

  """
    PACKING SLIP: {machine.name}
    {unicode.format_table(rows, [:left, :right, :right, :right, :right])}
    {shortfalls}Insured limit: {machine.insured_limit.with_commas()}
    Packed by: ______________  Checked by: ______________  Date: __________

    """
}

fn cassette_row(machine: Machine, number: Int, fill: Fill) -> List<Text> {
  if fill.count == 0 { return ["{number}", "empty"] }
  bundle = machine.bundle_of(fill.note) else panic("a valid mix has only notes that are supplied")
  [
    "{number}",
    fill.note.with_commas(),
    "{(fill.count / bundle).with_commas()} x {bundle.with_commas()}",
    fill.count.with_commas(),
    fill.value().with_commas(),
  ]
}

fn shortfall_line(supplied: Denomination) -> Text {
  minimum = "{supplied.minimum().with_commas()} x {supplied.note.with_commas()}s"
  "Short of a minimum: fewer than {minimum}.\n"
}
