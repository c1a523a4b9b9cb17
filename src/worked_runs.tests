// Runs one of the owner's worked examples through the real main.
import server/scenarios { CommandResult, run_command }
import ./main

pub fn expect_run(options: Str, fleet: Str, rows: Str, output: Str = "", error: Str = "") {
  exit_code: u8 = if error.is_empty() { 0 } else { 2 }
  scenarios.run(main.main, autostart: false, files: [("m.json", fleet), ("w.csv", rows)], () => {
    expect run_command("m.json w.csv {options}")
      == CommandResult { exit_code, stdout: output, stderr: error }
  })
}
