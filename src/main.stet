// The command. This is the only module that reads or writes anything.
import cli
import io
import printf
import system
import ./history { History, Request }
import ./machine { Machine, Margin, parse_fleet }
import ./packing
import ./plan
import ./report
import ./slip

type RowCount = Int where 1 <= it <= 1_000_000

// Chooses the banknotes for each cash machine's cassettes, by replaying past withdrawals.
data Options {
  machines: cli.File,     // a JSON file that describes the machines
  withdrawals: cli.File,  // a CSV file with the columns machine, date and amount
  slips: cli.File?,       // save the packing slips here, instead of printing them
  amounts: RowCount = 5,  // how many failing amounts to list in each table
  // plan for this percent more customers, where a machine has no margin of its own
  margin: Margin?,
}

Options is cli.Cli { machines as "MACHINES", withdrawals as "WITHDRAWALS" }

// Each holds the message for the user.
type Failure = bad_input(Text) | write_failed(Text)

// This leads to wherever the output is going.
fn output_path() -> Path { "/dev/stdout" }

// The reports are never replaced: a file is only saved once it's known not to be the output.
claim before io.save_or_print(file, _) {
  if file is some(path) { last io.is_same_file(path, output_path()) returned false }
}

claim never uses files except [files.read, io.save_or_print]

fn read_machines(file: cli.File) -> List<Machine> {
  text = io.read(file.path()) catch e { fail Failure.bad_input("{e.unquoted()}") }
  fleet = parse_fleet(text) catch e { fail Failure.bad_input("{file.text()}: {e}") }
  for machine in fleet {
    if packing.can_meet_minimums(machine) { continue }
    fail Failure.bad_input("{file.text()}: no valid mix meets every at_least of \"{machine.name}\"")
  }

  fleet
}

fn read_requests(file: cli.File) -> Map<Text, List<Request>> {
  text = io.read_text(file.path()) catch e { fail Failure.bad_input("{e.unquoted()}") }
  history.parse_requests(text) catch e { fail Failure.bad_input("{file.text()}: {e}") }
}

// Returns a history for each machine. With no withdrawals the best mix would be an empty machine,
// and the likely cause is a misspelled name, so that's an error.
fn read_histories(file: cli.File, fleet: [Machine]) -> List<History> {
  by_machine = read_requests(file)
  for name, requests in by_machine {
    if fleet.any(machine => machine.name == name) { continue }
    count = requests.size.with_noun("withdrawal")
    shown = printf.replace_control_chars(name)
    io.print_error("cassette-mix: skipped {count} at \"{shown}\", which isn't a listed machine")
  }

  fleet.map(machine => {
    requests = by_machine.get(machine.name)
      else fail Failure.bad_input("{file.text()}: there are no withdrawals at \"{machine.name}\"")
    History(requests, machine.refill_days, machine.refilled_on)
  })
}

fn print(text: Str) {
  io.with_stdout(add => add(text)) catch e {
    fail Failure.write_failed("the output is incomplete: {e}")
  }
}

fn check_slips_file(options: Options) {
  slips = options.slips else return
  is_input = (io.is_same_file(slips.path(), options.machines.path())
      or io.is_same_file(slips.path(), options.withdrawals.path())) catch e {
    fail Failure.bad_input("{e.unquoted()}")
  }

  if is_input {
    fail Failure.bad_input("--slips would overwrite one of the inputs")
  }
}

// Returns none if the slips should be printed. That includes when `--slips` names the file that the
// output is going to, since saving there would replace the reports.
fn slips_destination(options: Options) -> Path? {
  slips = try options.slips
  if io.is_same_file(slips.path(), output_path()) { none } else { slips.path() }
}

fn run(options: Options) {
  // A report shows what was proposed for its own machine and history.
  claim before report.describe(machine, past, shown, _) {
    last plan.propose(planned, periods) returned proposal
      and planned == machine
      and periods == past.periods
      and proposal == shown
  }

  // A slip is for the machine and the mix in the report just before it.
  claim before slip.write(machine, mix) {
    last report.describe(described, _, shown, _) returned _
      and described == machine
      and shown.mix == mix
  }

  // It only succeeds if the slips were written, and no report failed to print.
  claim if succeeds { io.save_or_print returned _ and io.with_stdout never failed }

  fleet =
    read_machines(options.machines).map(machine => machine.with_default_margin(options.margin))
  histories = read_histories(options.withdrawals, fleet)
  check_slips_file(options)

  // A large fleet takes minutes, so each report is printed as soon as it's ready.
  var slips = List<Text>()
  for i, machine in fleet {
    proposal = plan.propose(machine, histories[i].periods)
    print(report.describe(machine, histories[i], proposal, options.amounts) + "\n")
    slips.push(slip.write(machine, proposal.mix))
  }

  io.save_or_print(slips_destination(options), add => add(slips.join("\n\n"))) catch e {
    fail Failure.write_failed("the slips weren't written: {e.unquoted()}")
  }
}

fn report_error(exit_code: u8, message: Str) -> u8 {
  io.report(exit_code, "cassette-mix: {system.unquoted_line(message)}")
}

fn main() -> u8 {
  options = cli.read<Options>("cassette-mix") catch e { return cli.report(e) }
  run(options) catch failure {
    return match failure {
      :bad_input(message) => report_error(2, message)
      :write_failed(message) => report_error(3, message)
    }
  }

  0
}
