// findings SITE LOG...
//
// Reads the files, has the library fold them into a report or a plan, and prints it.

import cli
import io
import system
import time { Date }
import zone
import ./audit_log
import ./entry { Entry, Refused }
import ./plan { PageLimit, Plan }
import ./register { Register }
import ./render
import ./report { Report, View }
import ./retest { Filter }
import ./sheet
import ./site { Site }

// Reports which of a site's accessibility defects are open, overdue, unverified or back again.
data Options {
  site: cli.File,  // the site's pages, components, setups and deadlines, as JSON
  logs: Logs,  // findings, claimed fixes, retests and waivers, as CSV
  on: Date?,  // report as of the end of this day (default: today)
  only: List<View>,  // show only these defects
  page: Text?,  // show only the defects that affect this page
  plan: PlanSize?,  // in place of the report, print a sheet of retests for at most N pages
  setups: List<Text>,  // plan only the retests in this setup
  excel: Bool,  // use semicolons and a byte-order mark, and keep cells from running as formulas
}
  where plan is not none or setups.is_empty(), "--setup needs --plan",
    plan is not none or not excel, "--excel needs --plan"

type Logs = List<cli.File> where it.size > 0

Options is cli.Cli {
  site as "SITE",
  logs as "LOG",
  on as "--on DATE",
  only as "--only",
  page as "--page PAGE",
  plan as "--plan N",
  setups as "--setup NAME"
}

// Unlike an Int, this is read from any number of digits. One that's too large takes every page.
data PlanSize { pages: PageLimit }

PlanSize is Shown {
  fn text(self) -> Text { "{@pages}" }
}

PlanSize is FromText {
  misfit = "must be a whole number of at least 1"

  fn read(text: Str) -> PlanSize? {
    PlanSize { pages: try PageLimit.of(try text.bytes.parse_size_clamped()) }
  }
}

fn today() -> Date { zone.local(system.time_zone()).to_local(Clock.now()).date }

fn read_site(file: cli.File) -> Site {
  source = io.read(file.path())
  Site.from_json(source) catch e { fail Refused { source: "{file.path()}", reason: "{e}" } }
}

// The summary goes to standard error, so that it can't end up in a sheet.
data Output { text: Text, summary: Text? = none }

fn make_output(options: Options) -> Output {
  site = read_site(options.site)
  var entries = List<Entry>()
  for file in options.logs {
    entries.append(audit_log.parse(site, "{file.path()}", io.read_text(file.path())))
  }

  var report = Report.new(site, Register.of(site, entries, options.on else today()))
  page = options.page.map(name => site.page(name))
  if options.plan is some(size) {
    setups = options.setups.map(name => site.setup(name))
    plan = Plan.new(site, report, entries, size.pages, Filter { only: options.only, page, setups })
    return Output { text: sheet.text(plan, options.excel), summary: render.plan_summary(plan) }
  }

  if not options.only.is_empty() { report.keep_only(options.only) }
  if page is some(kept) { report.keep_page(kept) }
  Output { text: render.text(report) }
}

fn report_error(exit_code: u8, message: Str) -> u8 {
  io.report(exit_code, "findings: {system.unquoted_line(message)}")
}

fn main() -> u8 {
  options = cli.read<Options>("findings") catch e { return cli.report(e) }
  output = make_output(options) catch e {
    return report_error(if e is Refused(_) { 1 } else { 2 }, "{e}")
  }

  io.with_stdout(add => add(output.text)) catch e {
    return report_error(3, "the report is incomplete: {e}")
  }

  if output.summary is some(summary) { io.print_error(summary) }
  0
}
