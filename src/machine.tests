import ./samples { mix_of, small_machine, with_minimums }

const kiosk = `
  {"name": "Kiosk", "capacities": [30, 20], "refill_days": 7, "insured_limit": 900,
  "denominations": [{"note": 20, "bundle": 10}, {"note": 50, "bundle": 5}],
  "payout": {"method": "largest_first", "max_notes": 40},
  "current": [{"note": 20, "count": 30}, {"note": 50, "count": 5}]}
  `

fn problem(text: Str) -> Text {
  _ = parse_fleet(text) catch e { return "{e}" }
  "no problem"
}

fn problem_with(before: Str, after: Str) -> Text { problem("[{kiosk.replace(before, after)}]") }

test "a machine is read" {
  [machine] = parse_fleet("[{kiosk}]") else panic("there's one machine")
  expect machine.capacities == [30, 20]
  expect machine.bundle_of(50) == 5
  expect machine.current == mix_of([(20, 30), (50, 5)])
}

test "a mistake in the file is named" {
  expect problem("[]") == "must list at least one machine"
  expect problem("[{kiosk}, {kiosk}]") == "two machines are named Kiosk"
  expect problem_with("[30, 20]", "[30]") == `"[0]": needs one fill in "current" for each cassette`
  expect problem_with("[30, 20]", "[30, 0]") == `"[0].capacities[1]": must be at least 1`
  expect problem_with("current", "curent")
    == `"[0]": line 4: curent isn't allowed here. Did you mean current?`
  expect problem_with("Kiosk", " ") == `"[0].name": can't be blank, or begin or end with a space`
  expect problem_with("Kiosk", `Ki\u001bosk`) == `"[0].name": can't have control characters`
  expect problem_with(`50, "bundle"`, `20, "bundle"`)
    == `"[0].denominations": can't list a note twice`
  expect problem_with("largest_first", "random")
    == `"[0].payout.method": must be largest_first or fewest_notes`
}

fn with_margin(written: Str) -> Text {
  "[{kiosk.replace(`"name"`, `"margin": ` + written + `, "name"`)}]"
}

test "a margin is a whole number from 0 to 100, or is left out" {
  expect parse_fleet("[{kiosk}]")[0].margin is none
  for margin in [0, 100] {
    expect parse_fleet(with_margin("{margin}"))[0].margin == margin
  }

  for wrong in ["-1", "101", "12.5", "1e99", `"20"`, "true", "[20]", "null"] {
    expect problem(with_margin(wrong)).contains("margin")
  }
}

fn with_at_least(written: Str) -> Text {
  "[{kiosk.replace(`"bundle": 5`, `"bundle": 5, "at_least": ` + written)}]"
}

test "a minimum is a whole number from 0 to a million, and 0 or null is the same as none" {
  for (written, minimum) in [("null", 0), ("0", 0), ("1", 1), ("1000000", 1_000_000)] {
    [machine] = parse_fleet(with_at_least(written)) else panic("there's one machine")
    expect machine.denominations.map(supplied => supplied.minimum()) == [0, minimum]
  }

  for wrong in ["-1", "1000001", "12.5", "1e99", "99999999999999999999", `"20"`, "true", "[20]"] {
    expect problem(with_at_least(wrong)).contains("at_least")
  }
}

test "a minimum counts a note in all cassettes, whether or not it's in whole bundles" {
  machine = with_minimums(small_machine([30, 30]), [0, 25, 1])
  short_of = [
    [(20, 20), (20, 5)],
    [(20, 24), (50, 1)],
    [(10, 30), (50, 0)],
    [(50, 10), (20, 30)],
  ].map(fills => machine.shortfalls(mix_of(fills)).map(supplied => supplied.note))
  expect short_of == [[50], [20], [20, 50], []]
}

test "a mix may reach each limit, but not pass it" {
  machine = small_machine([30, 20], insured_limit: 1100)
  expect machine.fault(mix_of([(20, 30), (50, 10)])) is none
  expect machine.fault(mix_of([(20, 30), (7, 0)])) is none
  expect machine.fault(mix_of([(10, 30), (10, 30)])) == :over_capacity(1)
  expect machine.fault(mix_of([(20, 25), (50, 10)])) == :broken_bundle(0)
  expect machine.fault(mix_of([(20, 30), (5, 10)])) == :not_supplied(1)
  expect machine.fault(mix_of([(20, 10), (50, 20)])) == :over_insured_limit
}
