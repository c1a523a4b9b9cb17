// These tests run the real main on a simulated machine.
import json
import server/scenarios {
  CommandResult, check_all_or_nothing, check_concurrent, read_file, run_command, start_command,
  write_file,
}
import ./machine { Margin }
import ./model {
  model_best_rank, model_candidates, model_is_valid, model_periods, model_rank, model_shortfalls,
}
import ./model_output {
  model_comparison, model_coverage, model_margin_line, model_shortfall_lines, model_slip,
  model_tables, plain_lines,
}
import ./samples { Day, MachineSample, Minimums, Visits, csv_header, date_after }

const machines = `
  [{"name": "Kiosk", "capacities": [10, 10], "refill_days": 2, "insured_limit": 500,
    "refilled_on": "2026-03-02",
    "denominations": [{"note": 20, "bundle": 2}, {"note": 50, "bundle": 2}],
    "payout": {"method": "fewest_notes", "max_notes": 40},
    "current": [{"note": 20, "count": 4}, {"note": 50, "count": 8}]}]
  `

const withdrawals = """
  machine,date,time,amount
  Kiosk,2026-03-02,09:00,60
  Kiosk,2026-03-02,10:00,50
  Kiosk,2026-03-03,09:00,60
  Kiosk,2026-03-04,09:00,30
  Kiosk,2026-03-05,09:00,100

  """

fn with_tool(scene: fn()) {
  scenarios.run(
    main,
    autostart: false,
    files: [("m.json", machines), ("w.csv", withdrawals)],
    scene,
  )
}

fn output_with(before: Str, after: Str) -> Text {
  write_file("m.json", machines.replace(before, after))
  run_command("m.json w.csv").stdout
}

const kiosk_report = """
  == Kiosk ==
  5 withdrawals from 2026-03-02 to 2026-03-05, 2 days between refills

                              Current  Proposed
  Cassette 1                  4 x 20s   6 x 20s
  Cassette 2                  8 x 50s   2 x 50s
  Cash loaded                     480       220
  Idle at refill, on average      375        85
  Withdrawals refused               2         1

  Tried 33 mixes, which is every possibility.

  First to fail with the current mix:
  Amount  From day  Cash still inside  Times refused
      30         1                480              1
      60         2                370              1

  First to fail with the proposed mix:
  Amount  From day  Cash still inside  Times refused
      30         1                220              1

  Next to fail if it misses a refill:
  Amount  From day  Cash still inside  Times refused
     100         4                 50              1


  """

const kiosk_slip = """
  PACKING SLIP: Kiosk
  Cassette  Note  Bundles  Notes  Value
  1           20    3 x 2      6    120
  2           50    1 x 2      2    100
  Total                        8    220

  Insured limit: 500
  Packed by: ______________  Checked by: ______________  Date: __________

  """

test "the report matches one that was worked out by hand" with scenarios {
  with_tool(() => {
    expect run_command("m.json w.csv") == CommandResult { stdout: kiosk_report + kiosk_slip }
    expect run_command("m.json w.csv --amounts 1").stdout
      .contains("480              1\nand 1 more amount\n")
  })
}

test "the report says why the current mix isn't valid" with scenarios {
  with_tool(() => {
    expect output_with(`"count": 8`, `"count": 12`)
      .contains("valid: cassette 2 is over its capacity")
    expect output_with(`"count": 4`, `"count": 3`)
      .contains("valid: cassette 1 has part of a bundle")
    expect output_with(`20, "count"`, `5, "count"`)
      .contains("valid: cassette 1 has a note that isn't")
    expect output_with("500", "479").contains("valid: it's over the insured limit")
  })
}

test "the report says when to keep the current mix" with scenarios {
  with_tool(() => {
    output = output_with(`4}, {"note": 50, "count": 8`, `6}, {"note": 50, "count": 2`)
    expect output.contains("Keep the current mix.") and not output.contains("with the current mix")
  })
}

test "a history with no whole period gets a warning" with scenarios {
  with_tool(() => {
    expect output_with(`days": 2`, `days": 5`).contains("Warning: the records cover no whole")
    expect not output_with(`days": 2`, `days": 4`).contains("Warning")

    // Four days of a four-day period aren't enough if a refill falls among them.
    write_file("m.json", machines.replace(`days": 2`, `days": 4`).replace("03-02", "03-04"))
    expect run_command("m.json w.csv").stdout.contains("Warning")
  })
}

test "a stray date doesn't hide the warning that no period is whole" with scenarios {
  with_tool(() => {
    write_file("w.csv", withdrawals + "Kiosk,2025-03-06,09:00,20\n")
    expect output_with(`days": 2`, `days": 7`).contains("Warning")
  })
}

test "withdrawals at other machines are skipped, with a message" with scenarios {
  with_tool(() => {
    write_file("w.csv", withdrawals + "kiosk,2026-03-02,,20\n")
    expect run_command("m.json w.csv") == CommandResult {
      stdout: kiosk_report + kiosk_slip,
      stderr: "cassette-mix: skipped 1 withdrawal at \"kiosk\", which isn't a listed machine\n",
    }
  })
}

fn refusal(message: Str) -> CommandResult {
  CommandResult { exit_code: 2, stderr: "cassette-mix: {message}\n" }
}

test "bad input exits with 2 before anything is planned" with scenarios {
  with_tool(() => {
    expect run_command("x w.csv") == refusal("x: no such file or folder")
    expect run_command("w.csv m.json")
      == refusal("w.csv: must be JSON, but has a syntax error at byte 0")

    write_file("w.csv", "machine,date,amount\n")
    expect run_command("m.json w.csv") == refusal("w.csv: there are no withdrawals at \"Kiosk\"")

    write_file("w.csv", withdrawals + "Kiosk,2026-03-05,,-20\n")
    expect run_command("m.json w.csv") == refusal(
      "w.csv: line 7: the amount must be a whole number from 1 to 10^12, written like 1000 or 1000.00"
    )
  })
}

test "minimums that no valid mix meets exit with 2, and leave the slips alone" with scenarios {
  with_tool(() => {
    write_file("s.txt", "last week's slips")

    // The first is over the insured limit, and the second needs a third cassette.
    for (twenties, fifties) in [(0, 11), (11, 1)] {
      write_file(
        "m.json",
        machines
          .replace(`20, "bundle"`, `20, "at_least": ` + "{twenties}" + `, "bundle"`)
          .replace(`50, "bundle"`, `50, "at_least": ` + "{fifties}" + `, "bundle"`),
      )
      expect run_command("m.json w.csv --slips s.txt")
        == refusal(`m.json: no valid mix meets every at_least of "Kiosk"`)
    }

    expect read_file("s.txt") == "last week's slips"
  })
}

test "a bad --margin exits with 2, even if no machine would use it" with scenarios {
  with_tool(() => {
    write_file("m.json", machines.replace(`"name"`, `"margin": 10, "name"`))
    for wrong in ["-1", "101", "12.5", "20%", "some", "99999999999999999999", ""] {
      ran = run_command("m.json w.csv --margin {wrong}")
      expect ran.exit_code == 2 and ran.stdout == "" and ran.stderr.contains("margin")
    }
  })
}

test "slips can be saved, but not over an input" with scenarios {
  with_tool(() => {
    expect run_command("m.json w.csv --slips s.txt") == CommandResult { stdout: kiosk_report }
    expect read_file("s.txt") == kiosk_slip
    for input in ["m.json", "./w.csv"] {
      expect run_command("m.json w.csv --slips {input}")
        == refusal("--slips would overwrite one of the inputs")
    }

    expect run_command("m.json w.csv --slips no/s.txt") == CommandResult {
      exit_code: 3,
      stdout: kiosk_report,
      stderr: "cassette-mix: the slips weren't written: no/s.txt: no such file or folder\n",
    }
  })
}

test "whatever fails, the saved slips are the old ones or the new ones" with scenarios {
  with_tool(() => {
    write_file("s.txt", "last week's slips")
    check_all_or_nothing("m.json w.csv --slips s.txt")
  })
}

test "two runs that save to one file don't mix their slips" with scenarios {
  with_tool(() => {
    write_file("low.json", machines.replace("500", "100"))
    check_concurrent("m.json w.csv --slips s.txt", "low.json w.csv --slips s.txt")
  })
}

test "a reader that goes away ends the tool with 141" with scenarios {
  with_tool(() => {
    process = start_command("m.json w.csv")
    process.close_output()
    expect process.wait_for_exit(1m) == 141
  })
}

const example_machines: [u8] = embed "../examples/machines.json"
const example_withdrawals: [u8] = embed "../examples/withdrawals.csv"

test "each machine in the README's example is planned from its own withdrawals" with scenarios {
  with_tool(() => {
    write_file("m.json", example_machines)
    write_file("w.csv", example_withdrawals)
    output = run_command("m.json w.csv").stdout
    starts = ["==", "Withdrawals", "PACKING", "Total"]
    key_lines = output.lines().filter(line => starts.any(start => line.starts_with(start)))
    expect key_lines.map(line => line.words().list().join(" ")) == [
      "== High Street ==",
      "Withdrawals refused 34 0",
      "== Station ==",
      "Withdrawals refused 0",
      "PACKING SLIP: High Street",
      "Total 300 11,000",
      "PACKING SLIP: Station",
      "Total 220 5,400",
    ]
  })
}

test "the README's run with a margin shows what it costs" with scenarios {
  with_tool(() => {
    write_file("m.json", example_machines)
    write_file("w.csv", example_withdrawals)
    lines = plain_lines(run_command("m.json w.csv --margin 20").stdout)
    expect lines[2] == "Margin: 20% more customers in each period, 31 in all."
    expect lines[7..14] == [
      "Cash loaded 35,000 12,000",
      "Idle at refill, on average 27,740 3,825",
      "Withdrawals refused 34 0",
      "Extra customers refused 7 0",
      "Room for more customers 0% 41%",
      "Tried 2,761 mixes, which is every possibility.",
      "With no margin it would load 11,000.",
    ]
  })
}

data Site {
  sample: MachineSample,
  minimums: Minimums,
  refill_day: Day?,
  visits: Visits,
  margin: Margin?,
}

type Sites = List<Site> where 1 <= it.size <= 2
type FewRows = Int where 1 <= it <= 4

const first_date = "2028-02-24"

// The model doesn't write these lines, which have tests of their own.
const unmodeled = ["Tried ", "The current mix isn't valid:"]

test "each machine's report and slip show the same best mix, with the model's figures" (
  sites: Sites,
  max_rows: FewRows,
  option: Margin?,
) with scenarios {
  var fleet = List<Machine>(), rows = "{csv_header}"
  var reports = List<Text>(), slips = List<Text>()
  for i, site in sites {
    refilled_on = site.refill_day.map(day => date_after(first_date, day))

    // Impossible minimums end a run, and have tests of their own.
    var sample = site.sample.machine_with(site.minimums)
    if model_candidates(sample).is_empty() { sample = site.sample.machine() }
    var machine = Machine { ..sample, name: "Site {i}", refilled_on, margin: site.margin }

    fleet.push(machine)
    if site.margin is none { machine.margin = option }
    for visit in site.visits { rows.add(visit.csv_row(machine.name, first_date)) }

    days = site.visits.map(visit => visit.day).sorted()
    periods = model_periods(site.visits, machine.refill_days, site.refill_day else days[0])

    // Several mixes may be equally good, so the program chooses one and the model judges it.
    mix = plan.propose(machine, periods).mix
    expect model_is_valid(machine, mix)
    rank = model_rank(machine, mix, periods)
    best = model_best_rank(machine, periods)
    is_short = not model_shortfalls(machine, mix).is_empty()
    expect if is_short { machine.current == mix and rank.0 < best.0 } else { rank == best }

    span = "{date_after(first_date, days[0])} to {date_after(first_date, days[days.size - 1])}"
    interval = machine.refill_days.with_noun("day")
    reports.push("== Site {i} ==")
    reports.push("{days.size.with_noun("withdrawal")} from {span}, {interval} between refills")
    reports.append(model_coverage(periods, machine.refill_days))
    reports.append(model_margin_line(machine, periods))
    reports.append(model_comparison(machine, mix, periods))
    if machine.current == mix { reports.push("Keep the current mix.") }
    reports.append(model_shortfall_lines(machine))
    if machine.margin is not none {
      plain = plan.propose(Machine { ..machine, margin: none }, periods).mix
      loaded = plain.sum(fill => fill.note * fill.count)
      reports.push("With no margin it would load {loaded.with_commas()}.")
    }

    reports.append(model_tables(machine, mix, periods, max_rows))
    slips.append(model_slip(machine, mix))
  }

  with_tool(() => {
    write_file("m.json", json.encode(fleet))
    write_file("w.csv", rows)
    margin_option = if option is some(percent) { " --margin {percent}" } else { "" }
    ran = run_command("m.json w.csv --amounts {max_rows}{margin_option}")
    expect ran.exit_code == 0 and ran.stderr == ""
    expect plain_lines(ran.stdout)
        .filter(line => not unmodeled.any(start => line.starts_with(start)))
      == reports + slips
  })
}
