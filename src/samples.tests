// What the other tests share.

import time { Date }
import ./audit_log
import ./defect { Check }
import ./plan { PageLimit, Plan }
import ./register { Register }
import ./report { Report }
import ./retest { Filter }
import ./site { Page, Severity, Site }

pub const site_json = """
  \{
    "setups": ["keyboard", "screen reader"],
    "days_to_repair": \{"critical": 7, "blocker": 7, "serious": 14, "minor": 30},
    "pages": ["/", "/cart", "/help"],
    "components": \{"header": ["/", "/cart", "/help"], "search": ["/"]}
  }
  """

pub fn shop() -> Site { Site.from_json(site_json) }

// Returns the nth day, counting from 1 January 2027.
pub fn day(n: Int) -> Date {
  Date { year: 2026, month: 12, day: 31 }.plus_days(n) else panic("tests use nearby days")
}

pub fn critical() -> Severity { Severity { name: "critical", days_to_repair: 7 } }
pub fn minor() -> Severity { Severity { name: "minor", days_to_repair: 30 } }

pub fn keyboard(page: Page) -> Check { Check { page, setup: "keyboard" } }
pub fn screen_reader(page: Page) -> Check { Check { page, setup: "screen reader" } }

pub const log_header = "date,event,page,component,criterion,element,setup,severity,until,note"
pub const sheet_header: Text = "{log_header},status,due,last_failed,last_note"

// A row may be a Str that's written out or a Text that's built, here and in the helpers below.
fn lines_of<Row: Shown>(rows: [Row]) -> Text { rows.map(row => "{row}\n").join("") }

pub const no_rows: [Str] = []

pub fn log_of<Row: Shown>(rows: [Row]) -> Text { "{log_header}\n{lines_of(rows)}" }
pub fn sheet_of<Row: Shown>(rows: [Row]) -> Text { "{sheet_header}\n{lines_of(rows)}" }

pub fn excel_sheet_of<Row: Shown>(rows: [Row]) -> Text {
  "\u{feff}{sheet_header.replace(",", ";")}\n{lines_of(rows)}"
}

// Returns the shop's report on the nth day, from a log that has these rows.
pub fn report_on<Row: Shown>(n: Int, rows: [Row]) -> Report {
  site = shop()
  Report.new(site, Register.of(site, audit_log.parse(site, "log", log_of(rows)), day(n)))
}

// Returns the shop's plan for the nth day, from a log that has these rows.
pub fn plan_on<Row: Shown>(
  n: Int,
  rows: [Row],
  limit: PageLimit,
  filter: Filter = Filter {},
) -> Plan {
  site = shop()
  Plan.new(site, report_on(n, rows), audit_log.parse(site, "log", log_of(rows)), limit, filter)
}
