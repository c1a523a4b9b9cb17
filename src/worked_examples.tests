// The owner's worked examples. Each is a file in worked_examples/, with a run's inputs and all that
// it prints and saves. Its test here says what it shows, and quotes the lines that matter.
import server/scenarios { CommandResult, read_file, run_command }
import ./main
import ./model_output { plain_lines }

const example_files = embed "worked_examples/"

// An example is made of sections, each under a line such as "--- stdout".
fn sections_of(example: Str) -> Map<Text, Text> {
  (_, bytes) = example_files.first_where(((name, _)) => name == "{example}.txt")
    else panic("the example has a file")
  var sections = Map<Text, Text>(), title = ""
  for line in (bytes.utf8() else panic("an example is text")).lines() {
    if line.strip_prefix("--- ") is some(next) {
      title = next
    } else {
      sections.get_or_insert(title, "").add("{line}\n")
    }
  }

  sections
}

// Runs an example through the real main, and checks all that it prints and leaves on the disk. A
// section that's left out means no such output, or an exit code of 0. The lines in `shows` have to
// be among those printed, in that order, with any spacing.
fn expect_example(example: Str, shows: [Str]) {
  sections = sections_of(example)
  arguments = sections.get("arguments") else panic("an example has arguments")
  machines = sections.get("machines.json") else panic("an example has machines")
  withdrawals = sections.get("withdrawals.csv") else panic("an example has withdrawals")
  exit_code = (sections.get("exit code") else "0").trim().to_int() else panic("it's a number")
  expected = CommandResult {
    exit_code: u8(exit_code),
    stdout: sections.get("stdout") else "",
    stderr: sections.get("stderr") else "",
  }

  files = [("machines.json", machines.bytes), ("withdrawals.csv", withdrawals.bytes)]
  scenarios.run(main.main, autostart: false, files: files, () => {
    ran = run_command(arguments.trim())
    var unread = plain_lines(ran.stderr + ran.stdout)
    for line in shows {
      expect unread.has(line)
      unread = unread.split_off((unread.find(line) else panic("it has the line")) + 1)
    }

    expect ran == expected
    for file in ["machines.json", "withdrawals.csv", "slips.txt"] {
      expect read_file(file) == sections.get(file)
    }
  })
}

// What fails after a missed refill. A row of failing amounts has the amount, its first day, the
// cash still inside, and the times that it's refused.

test "one refusal on schedule doesn't hide what a missed refill would refuse" with scenarios {
  expect_example("missed_refill_after_refusal", shows: [
    "Withdrawals refused 1",
    "Next to fail if it misses a refill:",
    "100 8 0 16",
  ])
}

test "an amount that fails on schedule is only left out if a fresh load can't pay it"
    with scenarios {
  expect_example("missed_refill_leaves_out", shows: [
    "60 1 400 2",
    "100 2 40 1",
    "Next to fail if it misses a refill:",
    "100 3 0 1",
  ])
}

// Idle money, in records that begin, end or break off between refills.

test "a day after the last whole week adds no idle money" with scenarios {
  expect_example("idle_day_after_last_week", shows: [
    "Idle money counts only the whole refill periods: 1 of 2.",
    "Idle at refill, on average 0",
  ])
}

test "a partial period doesn't decide whether the current mix is kept" with scenarios {
  expect_example("idle_decides_the_mix", shows: [
    "Cassette 1 5 x 20s 2 x 50s",
    "Idle at refill, on average 80 50",
  ])
}

test "partly covered periods at both ends are left out of both columns" with scenarios {
  expect_example("idle_partial_at_both_ends", shows: [
    "Idle money counts only the whole refill periods: 2 of 4.",
    "Idle at refill, on average 670 70",
  ])
}

test "if no period is whole, they all count as idle, with the warning" with scenarios {
  expect_example("idle_no_whole_period", shows: [
    "Warning: the records cover no whole refill period, so the mix may be too small.",
    "Idle at refill, on average 150",
  ])
}

test "a busy partial period still sets the load" with scenarios {
  expect_example("idle_busy_partial_period", shows: [
    "Idle money counts only the whole refill periods: 2 of 3.",
    "Cash loaded 400",
  ])
}

test "periods beside a break may still be whole, and the average is rounded down" with scenarios {
  expect_example("idle_beside_a_break", shows: [
    "Idle money counts only the whole refill periods: 3 of 5.",
    "Idle at refill, on average 33",
  ])
}

test "each machine has its own whole periods, and no line about them if all are" with scenarios {
  expect_example("idle_two_machines", shows: [
    "== Square ==",
    "== Museum ==",
    "Idle money counts only the whole refill periods: 1 of 2.",
  ])
}

test "a break of twelve days adds no idle money, though no period is empty" with scenarios {
  expect_example("idle_break_of_twelve_days", shows: [
    "Idle money counts only the whole refill periods: 2 of 4.",
    "Idle at refill, on average 0",
  ])
}

test "two days of records don't pass for two whole weeks" with scenarios {
  expect_example("idle_two_days_of_records", shows: [
    "Warning: the records cover no whole refill period, so the mix may be too small.",
  ])
}

test "with weekly refills, seven missing days are a break and six aren't" with scenarios {
  expect_example("idle_shortest_break", shows: [
    "== Six ==",
    "Idle at refill, on average 200",
    "== Seven ==",
    "Idle money counts only the whole refill periods: 1 of 3.",
    "Idle at refill, on average 0",
  ])
}

// Planning with a safety margin.

test "a margin buys room, and the report shows what it costs" with scenarios {
  expect_example("margin_buys_room", shows: [
    "Cash loaded 1,000 1,400",
    "Room for more customers 0% 33%",
    "With no margin it would load 1,000.",
  ])
}

test "a margin adds the notes that the extra customers need" with scenarios {
  expect_example("margin_adds_notes", shows: [
    "Cassette 1 5 x 20s 10 x 20s",
    "Extra customers refused 1 0",
  ])
}

test "at the insured limit, some extra customers are refused and the run still succeeds"
    with scenarios {
  expect_example("margin_at_insured_limit", shows: [
    "Cash loaded 1,200",
    "Extra customers refused 6",
  ])
}

test "a past customer comes before the extra ones, whose table repeats an amount" with scenarios {
  expect_example("margin_past_customers_first", shows: [
    "Withdrawals refused 1",
    "50 1 200 1",
    "First to fail among the extra customers:",
    "50 2 0 1",
  ])
}

test "a machine's margin of 0 outranks the option, and a current mix with room is kept"
    with scenarios {
  expect_example("margin_of_zero", shows: [
    "Margin: 0% more customers in each period, 0 in all.",
    "Margin: 25% more customers in each period, 1 in all.",
    "Keep the current mix.",
  ])
}

test "a machine's margin works without the option, and leaves out amounts that can't be made"
    with scenarios {
  expect_example("margin_leaves_out_amounts", shows: [
    "Margin: 34% more customers in each period, 4 in all.",
    "Withdrawals refused 2",
    "Extra customers refused 0",
  ])
}

test "a --margin over 100 is refused" with scenarios {
  expect_example("margin_over_100", shows: ["cassette-mix: --margin must be 0 to 100 (see --help)"])
}

test "a negative margin is refused before any machine's report" with scenarios {
  expect_example("margin_negative", shows: [
    `cassette-mix: machines.json: "[1].margin": must be 0 to 100`,
  ])
}

// Planning with a minimum of a note.

test "a minimum is rounded up to whole bundles" with scenarios {
  expect_example("minimum_rounded_up", shows: ["Cassette 2 8 x 50s"])
}

test "a current mix that falls short gives way to one with more idle money" with scenarios {
  expect_example("minimum_adds_idle_money", shows: [
    "Idle at refill, on average 0 200",
    "The current mix has fewer than 6 x 50s.",
  ])
}

test "a current mix that meets a minimum in two cassettes is kept" with scenarios {
  expect_example("minimum_in_two_cassettes", shows: [
    "Cassette 2 3 x 50s 3 x 50s",
    "Cassette 3 6 x 50s 6 x 50s",
    "Keep the current mix.",
  ])
}

test "a minimum may cost a customer" with scenarios {
  expect_example("minimum_costs_a_customer", shows: [
    "Cassette 1 10 x 10s",
    "Withdrawals refused 1",
  ])
}

test "minimums apply with a margin, and to what it would load without one" with scenarios {
  expect_example("minimum_with_margin", shows: [
    "Cassette 2 8 x 50s",
    "With no margin it would load 600.",
  ])
}

test "a current mix may be both invalid and short of several notes" with scenarios {
  expect_example("minimum_and_invalid_mix", shows: [
    "The current mix isn't valid: cassette 1 has part of a bundle.",
    "The current mix has fewer than 10 x 50s.",
    "The current mix has fewer than 1,000 x 1s.",
  ])
}

test "impossible minimums are refused before any machine's report" with scenarios {
  expect_example("minimum_impossible", shows: [
    `cassette-mix: machines.json: no valid mix meets every at_least of "Kiosk"`,
  ])
}

test "a negative minimum is refused" with scenarios {
  expect_example("minimum_negative", shows: [
    `cassette-mix: machines.json: "[0].denominations[1].at_least": must be 0 to 1000000`,
  ])
}

test "a slip lists what its own mix is short of" with scenarios {
  expect_example("minimum_short_slip", shows: [
    "PACKING SLIP: Library",
    "Short of a minimum: fewer than 2 x 100s.",
    "Short of a minimum: fewer than 4 x 50s.",
    "PACKING SLIP: Museum",
  ])
}

test "a slip's shortfall has commas, with a margin too" with scenarios {
  expect_example("minimum_short_slip_with_margin", shows: [
    "Short of a minimum: fewer than 1,500 x 50s.",
  ])
}

// Replaying withdrawals, and judging the current mix.

test "a day's withdrawals are replayed by time, with columns in any order" with scenarios {
  expect_example("replay_by_time", shows: ["First to fail with the proposed mix:", "100 1 0 1"])
}

test "a current mix that isn't valid is replaced, and the report says why" with scenarios {
  expect_example("replay_invalid_current_mixes", shows: [
    "The current mix isn't valid: cassette 1 is over its capacity.",
    "The current mix isn't valid: cassette 2 has a note that isn't among the denominations.",
    "Withdrawals refused 0 1",
    "The current mix isn't valid: it's over the insured limit.",
  ])
}

test "large amounts are paid exactly under a high limit on notes" with scenarios {
  expect_example("replay_high_note_limit", shows: [
    "Idle at refill, on average 3",
    "Withdrawals refused 1",
  ])
}

// Saving slips, and mistakes in the input.

test "slips are saved as they'd be printed, and a row at an unlisted machine is skipped"
    with scenarios {
  expect_example("slips_saved", shows: [
    `cassette-mix: skipped 1 withdrawal at "kiosk", which isn't a listed machine`,
    "Cassette 1 6 x 20s",
  ])
}

test "slips that can't be saved exit with 3, after the report" with scenarios {
  expect_example("slips_not_saved", shows: [
    "cassette-mix: the slips weren't written: missing/slips.txt: no such file or folder",
    "== Kiosk ==",
  ])
}

test "--slips never replaces an input, even by another name" with scenarios {
  expect_example("slips_over_an_input", shows: [
    "cassette-mix: --slips would overwrite one of the inputs",
  ])
}

test "a margin of null is refused, even with --margin" with scenarios {
  expect_example("input_null_margin", shows: [
    "cassette-mix: machines.json: the margin of Kiosk must be a whole number from 0 to 100, not null",
  ])
}

test "an amount like 1.000 is refused, since it may be a thousand" with scenarios {
  expect_example("input_dotted_amount", shows: [
    "cassette-mix: withdrawals.csv: line 4: the amount must be a whole number from 1 to 10^12, written like 1000 or 1000.00",
  ])
}
