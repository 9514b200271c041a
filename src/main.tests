// Runs the real main on a simulated machine. The tests that do so are in command/, by subject.

import server/scenarios { CommandResult, run_command, write_file }
import ./samples { log_of }

pub data File { name: Text, text: Text }

// Runs the command on this site and these logs, in the order given, and then the other arguments.
pub fn run(site: Str, logs: [File], arguments: Str = "") -> CommandResult {
  var outcome: CommandResult? = none
  scenarios.run(main, autostart: false, () => {
    write_file("site.json", site)
    for file in logs { write_file(file.name, file.text) }
    outcome = run_command("site.json {logs.map(file => file.name).join(" ")} {arguments}")
  })

  outcome else panic("the command has run")
}

pub fn log_file<Row: Shown>(rows: [Row], name: Str = "log.csv") -> File {
  File { name, text: log_of(rows) }
}

pub fn sheet_file(text: Str) -> File { File { name: "sheet.csv", text } }

// Returns what the command does with a mistake in a file.
pub fn refused(message: Str) -> CommandResult {
  CommandResult { exit_code: 1, stderr: "findings: {message}\n" }
}

pub const first_log = log_file(["2027-01-01,found,/,,2.4.2,,keyboard,minor,,"], "first.csv")
pub const retest_log = log_file(["2027-01-05,passed,/,,2.4.2,,keyboard,,,"], "retest.csv")

pub const example_site: Str = embed "../example/site.json"
const example_csv: Str = embed "../example/log.csv"
pub const example_log = File { name: "log.csv", text: example_csv }

pub const client_site = """
  \{
    "setups": ["keyboard", "screen reader"],
    "days_to_repair": \{"critical": 7, "serious": 30, "major": 30, "minor": 90},
    "pages": ["/", "/cart", "/contact"],
    "components": \{"header": ["/", "/cart", "/contact"]}
  }
  """
