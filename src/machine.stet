// A cash machine as the planner describes it, and what makes a mix valid for it.
import json { Json }
import time
import ./cash { Amount, Note, NoteCount, PositiveCount }
import ./payout

// A banknote that the cash center supplies, and the number of notes in one bundle of it.
pub data Denomination { note: Note, bundle: PositiveCount, at_least: NoteCount? = none }

// What one cassette is loaded with. An empty one has a count of 0.
pub data Fill { note: Note, count: NoteCount }

// A fill for each cassette, in order.
pub type Mix = List<Fill>

pub type RefillDays = Int where 1 <= it <= 1_000_000

// How many more customers to plan for, in percent.
pub type Margin = Int where 0 <= it <= 100

type Name = Text
  where not it.is_blank() and it == it.trim(), "can't be blank, or begin or end with a space",
    not it.char_list().any(c => c.is_unsafe_to_print()), "can't have control characters"

type Capacities = List<PositiveCount> where 1 <= it.size <= 12, "must list 1 to 12 cassettes"

type Denominations = List<Denomination>
  where not it.is_empty(), "can't be empty",
    it.all(a => it.count(b => b.note == a.note) == 1), "can't list a note twice"

pub data Machine {
  name: Name,
  capacities: Capacities,  // in notes
  denominations: Denominations,
  payout: payout.Rule,
  refill_days: RefillDays,
  refilled_on: time.Date? = none,  // any one day on which it is refilled
  insured_limit: Amount,
  current: Mix?,
  margin: Margin? = none,
}
  where current is none or current?.size == capacities.size,
    "needs one fill in \"current\" for each cassette"

Machine is Json

type Fleet = List<Machine> where not it.is_empty(), "must list at least one machine"

pub data RepeatedName { name: Text }

RepeatedName is Shown {
  fn text(self) -> LogLine { "two machines are named {@name}" }
}

pub data NullMargin { name: Text }

NullMargin is Shown {
  fn text(self) -> LogLine {
    "the margin of {@name} must be a whole number from 0 to 100, not null"
  }
}

pub fn parse_fleet(text: [u8]) -> List<Machine> {
  fleet = json.decode_strict<Fleet>(text)
  refuse_repeated_names(fleet)
  refuse_null_margins(text)
  fleet
}

fn refuse_repeated_names(fleet: [Machine]) {
  var names = Set<Text>()
  for machine in fleet {
    if names.has(machine.name) { fail RepeatedName { name: machine.name } }
    names.add(machine.name)
  }
}

// Decoding takes a null for a missing field, so the machine would silently go without a margin.
// This parses the text for itself, since decoding the fleet from a parsed document would lose the
// line numbers and the field names in other errors.
fn refuse_null_margins(text: [u8]) {
  document = json.parse(text)
  for written in document.root().items() {
    if written.get("margin") is some(margin) and not margin.has_value() {
      fail NullMargin { name: written.at("name").text() }
    }
  }
}

// A machine's own margin outranks the option, even if it's 0.
pub fn Machine.with_default_margin(self, option: Margin?) -> Machine {
  Machine { ..self, margin: @margin else option }
}

pub fn Denomination.bundle_value(self) -> Int { @note * @bundle }

// The fewest of this note to load, in all of the cassettes together.
pub fn Denomination.minimum(self) -> NoteCount { @at_least else 0 }

pub fn Denomination.fewest_bundles(self) -> Size {
  // Every packing asks this, so a note with no minimum is spared the division.
  at_least = @at_least else return 0
  at_least.ceil_div(@bundle)
}

pub fn Fill.value(self) -> Int { @note * @count }

pub fn total_value(mix: [Fill]) -> Int { mix.sum(fill => fill.value()) }

pub fn count_of(mix: [Fill], note: Note) -> Int {
  mix.sum(fill => if fill.note == note { Int(fill.count) } else { 0 })
}

pub spec fn notes_of(mix: [Fill], note: Int) -> Int {
  mix.sum(fill => if fill.note == note { fill.count } else { 0 })
}

pub spec fn Machine.is_whole_bundles(self, fill: Fill) -> Bool {
  fill.count == 0 or any supplied in @denominations {
    supplied.note == fill.note and fill.count % supplied.bundle == 0
  }
}

// Each cassette has whole bundles, and no more than its capacity.
pub spec fn Machine.holds(self, mix: [Fill]) -> Bool {
  mix.size == @capacities.size
    and every i in 0..mix.size { mix[i].count <= @capacities[i] and @is_whole_bundles(mix[i]) }
}

// This is what makes a mix valid.
pub spec fn Machine.allows(self, mix: [Fill]) -> Bool {
  @holds(mix) and mix.sum(fill => fill.note * fill.count) <= @insured_limit
}

pub spec fn Machine.meets_minimums(self, mix: [Fill]) -> Bool {
  every supplied in @denominations { notes_of(mix, supplied.note) >= (supplied.at_least else 0) }
}

// Cassettes are counted from 0.
pub type Fault =
  | over_capacity(cassette: Size)
  | not_supplied(cassette: Size)
  | broken_bundle(cassette: Size)
  | over_insured_limit

// Returns the first reason why a mix isn't valid, if there is one.
pub fn Machine.fault(self, mix: [Fill]) -> Fault? {
  require mix.size == @capacities.size
  claim (result is none) == @allows(mix)

  for cassette, fill in mix {
    if fill.count > @capacities[cassette] { return :over_capacity(cassette) }
    if fill.count == 0 { continue }
    bundle = @bundle_of(fill.note) else return :not_supplied(cassette)
    if fill.count % bundle != 0 { return :broken_bundle(cassette) }
  }

  if total_value(mix) > @insured_limit { :over_insured_limit } else { none }
}

// What the machine is loaded with today, if that's known and valid.
pub fn Machine.valid_current(self) -> Mix? {
  current = try @current
  if @fault(current) is none { current } else { none }
}

// The denominations that a mix has too few of, in order. That doesn't make it invalid.
pub fn Machine.shortfalls(self, mix: [Fill]) -> List<Denomination> {
  claim result.is_empty() == @meets_minimums(mix)

  @denominations.filter(supplied => count_of(mix, supplied.note) < supplied.minimum())
}

// The number of notes in a bundle, or none if this note isn't supplied.
pub fn Machine.bundle_of(self, note: Note) -> PositiveCount? {
  @denominations.first_where(supplied => supplied.note == note)?.bundle
}
