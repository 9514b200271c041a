// findings SITE LOG...
//
// Reads the files, has the library fold them into a report, and prints it.

import cli
import io
import system
import time { Date }
import zone
import ./audit_log
import ./entry { Entry, Refused }
import ./register { Register }
import ./render
import ./report { Report, View }
import ./site { Site }

// Reports which of a site's accessibility defects are open, overdue, unverified or back again.
data Options {
  site: cli.File,    // the site's pages, components, setups and deadlines, as JSON
  logs: Logs,        // findings, claimed fixes, retests and waivers, as CSV
  on: Date?,         // report as of the end of this day (default: today)
  only: List<View>,  // show only these defects
  page: Text?,       // show only the defects that affect this page
}

type Logs = List<cli.File> where it.size > 0

Options is cli.Cli {
  site as "SITE", logs as "LOG", on as "--on DATE", only as "--only", page as "--page PAGE"
}

fn today() -> Date { zone.local(system.time_zone()).to_local(Clock.now()).date }

fn read_site(file: cli.File) -> Site {
  source = io.read(file.path())
  Site.from_json(source) catch e { fail Refused { source: "{file.path()}", reason: "{e}" } }
}

fn make_report(options: Options) -> Text {
  site = read_site(options.site)
  var entries = List<Entry>()
  for file in options.logs {
    entries.append(audit_log.parse(site, "{file.path()}", io.read_text(file.path())))
  }

  var report = Report.new(site, Register.of(site, entries, options.on else today()))
  if not options.only.is_empty() { report.keep_only(options.only) }
  if options.page is some(name) { report.keep_page(site.page(name)) }
  render.text(report)
}

fn report_error(exit_code: u8, message: Str) -> u8 {
  io.report(exit_code, "findings: {system.unquoted_line(message)}")
}

fn main() -> u8 {
  options = cli.read<Options>("findings") catch e { return cli.report(e) }
  output = make_report(options) catch e {
    return report_error(if e is Refused(_) { 1 } else { 2 }, "{e}")
  }

  io.with_stdout(add => add(output)) catch e {
    return report_error(3, "the report is incomplete: {e}")
  }

  0
}
