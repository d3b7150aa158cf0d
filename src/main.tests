// Runs the real main, and the real Python, on a simulated machine. The tests that do so are in
// commands/, by subject.
import server/scenarios { CommandResult, run_command }
import ./samples { supplied }

// Runs a command line, with the table in t.csv, any manifest in m.csv, and these other files.
pub fn run_main(
  arguments: Str,
  tariff: Str = supplied(),
  manifest: Str? = none,
  files: [(Str, Str)] = [],
) -> CommandResult {
  var answer: CommandResult? = none
  scenarios.run(main, autostart: false, files: [("t.csv", tariff)], () => {
    if manifest is some(text) { scenarios.write_file("m.csv", text) }
    for (name, text) in files { scenarios.write_file(name, text) }
    answer = run_command(arguments)
  })

  answer else panic("the command was run")
}

pub fn printed(exit_code: u8, lines: Str) -> CommandResult {
  CommandResult { exit_code, stdout: "{lines}\n" }
}

pub fn refused(exit_code: u8, message: Str) -> CommandResult {
  CommandResult { exit_code, stderr: "surcharge: {message}\n" }
}

pub const heavy_parcel = "quote t.csv --to 8100 --kg 21.5 --cm 40x130x30"

// One command line for each command.
pub const commands: List<Text> = [heavy_parcel, "check t.csv", "compare t.csv", "bill t.csv m.csv"]
