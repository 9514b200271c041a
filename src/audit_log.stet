// Reads a log that's kept as CSV, with a row for each entry.

import csv
import time { Date }
import ./defect { Check, Event }
import ./entry { Entry, Place, Refused, Subject }
import ./names
import ./site { Setup, Severity, Site }
import ./track { Waiver }

// Every column has to be there. If a misspelled one were taken as blank, it could turn a
// component's defect into a page's, or make a waiver last forever.
type Column =
  | date
  | event
  | page
  | component
  | criterion
  | element
  | setup
  | severity
  | until
  | note

type EventName = found | failed | passed | claimed | waived

type Mistake =
  | no_column(Column)
  | row_in_quotes
  | blank(Column)
  | bad_date(Column)
  | unknown_event(Text)
  | no_place
  | until_without_waiver
  | waiver_ends_first
  | waiver_for_one_page

Mistake is Shown {
  fn text(self) -> Text {
    match self {
      :no_column(column) => "there's no column \"{column.name}\""
      :row_in_quotes => "a quote is left open, and takes in a later row"
      :blank(column) => "the {column.name} is blank"
      :bad_date(column) => "\"{column.name}\" has to be a date such as 2027-01-31"
      :unknown_event(name) => "\"{name}\" isn't found, failed, passed, claimed or waived"
      :no_place => "the page and the component are both blank"
      :until_without_waiver => "only a waiver can have an \"until\""
      :waiver_ends_first => "the waiver ends before its own date"
      :waiver_for_one_page => "a component's waiver covers all its pages, so leave the page blank"
    }
  }
}

// Returns the log's entries in the order written. Each one's source is `log_name` and its line.
pub fn parse(site: Site, log_name: Str, text: Str) -> List<Entry> fails Refused {
  var entries = List<Entry>(), line = 1
  {
    // A spreadsheet that's set up for Romanian saves CSV with semicolons.
    separator = csv.guess_separator(text.cut('\n').0)
    var rows = csv.named_reader(text, separator)
    check_quotes(rows.names, separator)
    rows.rename_columns(names.key)
    for column in Column.all {
      if not rows.names.has(column.name) { fail Mistake.no_column(column) }
    }

    while rows.next() {
      line = rows.line
      check_quotes(rows.row, separator)
      if rows.row.all(cell => names.trim(cell).is_empty()) { continue }
      entries.push(read_entry(site, Row { rows }, "{log_name}:{line}"))
    }
  } catch e {
    fail match e {
      csv.ParseError(error) => Refused {
        source: "{log_name}:{error.line}",
        reason: "{error.kind.message()}",
      }
      else => Refused { source: "{log_name}:{line}", reason: "{e}" }
    }
  }

  entries
}

// A quote that's left open runs on to the next stray one, such as a ditto mark or the inches of
// 13". That's still valid CSV, but the rows between have become part of one cell.
fn check_quotes(cells: [Text], separator: csv.Separator) {
  if cells.any(cell => cell.has('\n') and reads_like_a_row(cell, separator)) {
    fail Mistake.row_in_quotes
  }
}

fn reads_like_a_row(text: Str, separator: csv.Separator) -> Bool {
  cells = text.lines().flat_map(line => line.split(separator).map(cell => names.trim(cell)))
  cells.size >= Column.all.size
    and cells.any(cell => Date.parse(cell) is not none)
    and cells.any(cell => event_named(cell) is not none)
}

// The row that a reader is on.
type Row { rows: read csv.Reader }

// Returns none if the cell is blank.
fn Row.cell(self, column: Column) -> Str? {
  text = names.trim(@rows.get(column.name) else panic("the header has every column"))
  if text.is_empty() { none } else { text }
}

fn Row.required(self, column: Column) -> Str { @cell(column) else fail Mistake.blank(column) }

fn Row.date(self, column: Column) -> Date {
  Date.parse(@required(column)) else fail Mistake.bad_date(column)
}

fn read_entry(site: Site, row: Row, take source: Text) -> Entry {
  date = row.date(:date)
  event = read_event(site, row, date)
  subject = Subject.new(read_place(site, row), row.required(:criterion), row.cell(:element) else "")
  Entry { date, subject, event, source }
}

fn read_place(site: Site, row: Row) -> Place {
  page = row.cell(:page).map(name => site.page(name))
  if row.cell(:component) is some(name) { return :component(site.component(name)) }
  :page(page else fail Mistake.no_place)
}

fn event_named(name: Str) -> EventName? { EventName.from_name(name.lower_ascii()) }

fn read_event(site: Site, row: Row, date: Date) -> Event {
  written = row.required(:event)
  name = event_named(written) else fail Mistake.unknown_event(written)
  if name != :waived and row.cell(:until) is not none { fail Mistake.until_without_waiver }

  setup = row.cell(:setup).map(cell => site.setup(cell))
  severity = row.cell(:severity).map(cell => site.severity(cell))
  match name {
    :found => :found(read_check(site, row, setup), severity else fail Mistake.blank(:severity))
    :failed => :failed(read_check(site, row, setup), severity)
    :passed => :passed(read_check(site, row, setup))
    :claimed => :claimed(setup)
    :waived => :waived(setup, read_waiver(row, date))
  }
}

fn read_check(site: Site, row: Row, setup: Setup?) -> Check {
  Check { page: site.page(row.required(:page)), setup: setup else fail Mistake.blank(:setup) }
}

fn read_waiver(row: Row, date: Date) -> Waiver {
  // Its writer may mean just that page, and it would hide the defect on all the others.
  if row.cell(:component) is not none and row.cell(:page) is not none {
    fail Mistake.waiver_for_one_page
  }

  until: Date? = if row.cell(:until) is none { none } else { row.date(:until) }
  if until is some(last_day) and last_day < date { fail Mistake.waiver_ends_first }
  Waiver { reason: names.tidy(row.required(:note)), until }
}
