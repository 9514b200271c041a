// Reads a log that's kept as CSV, with a row for each entry.

part stray_quotes

import csv
import time { Date }
import ./defect { Check, Event }
import ./entry { Entry, Place, Refused, Subject }
import ./names
import ./site { Setup, Severity, Site }
import ./track { Status, Waiver }

// Every column has to be there. If a misspelled one were taken as blank, it could turn a
// component's defect into a page's, or make a waiver last forever.
type Column =
  | date
  | event
  | page
  | component
  | criterion
  | element
  | setup
  | severity
  | until
  | note

pub type EventName = found | failed | passed | claimed | waived | planned

type Mistake =
  | no_column(Column)
  | repeated_column
  | wrong_width
  | row_in_quotes
  | blank(Column)
  | bad_date(Column)
  | unknown_event(Text)
  | no_place
  | until_without_waiver
  | waiver_for_one_page
  | result_under_status(Text)

Mistake is Shown {
  fn text(self) -> Text {
    match self {
      :no_column(column) => "there's no column \"{column.name}\""
      :repeated_column => "two columns have the same name"
      :wrong_width => "a row has a different number of cells than the header"
      :row_in_quotes => "a quote is left open, and takes in a later row"
      :blank(column) => "the {column.name} is blank"
      :bad_date(column) => "\"{column.name}\" has to be a date such as 2027-01-31"
      :unknown_event(name) => "\"{name}\" isn't found, failed, passed, claimed, waived or planned"
      :no_place => "the page and the component are both blank"
      :until_without_waiver => "only a waiver can have an \"until\""
      :waiver_for_one_page => "a component's waiver covers all its pages, so leave the page blank"
      :result_under_status(status) =>
        "a planned row can't have the status \"{status}\": a result goes under \"event\""
    }
  }
}

// Returns the log's entries in the order written. Each one's source is `log_name` and its line.
pub fn parse(site: Site, log_name: Str, text: Str) -> List<Entry> fails Refused {
  separator = find_separator(text)
  var rows = csv.reader(text, separator), entries = List<Entry>(), line = 1
  {
    if not next_filled_row(edit rows) { fail Mistake.no_column(:date) }
    line = rows.line
    check_quotes_in_header(rows.row, separator)
    header = Header.of(rows.row)

    while next_filled_row(edit rows) {
      line = rows.line
      row = Row { header, cells: rows.row }
      check_quotes_in_row(row, separator)
      if row.cells.size != header.width { fail Mistake.wrong_width }
      entries.push(read_entry(site, row, "{log_name}:{line}"))
    }
  } catch e {
    fail match e {
      csv.ParseError(error) => Refused {
        source: "{log_name}:{error.line}",
        reason: "{error.kind.message()}",
      }
      else => Refused { source: "{log_name}:{line}", reason: "{e}" }
    }
  }

  entries
}

// A spreadsheet that's set up for Romanian saves CSV with semicolons.
const separators: [csv.Separator] = [',', ';', '\t', '|']

// Returns the separator that finds the most of the log's columns in the header.
fn find_separator(text: Str) -> csv.Separator {
  separators.max_by(separator => {
    var rows = csv.reader(text, separator)
    _ = next_filled_row(edit rows) catch _ { return 0 }
    Column.all.count(column => rows.row.any(heading => names.key(heading) == column.name))
  }) else panic("there are separators")
}

// Moves to the next row that isn't blank, or returns false if there's none.
fn next_filled_row(edit rows: csv.Reader) -> Bool {
  while rows.next() {
    if rows.row.any(cell => not names.trim(cell).is_empty()) { return true }
  }

  false
}

// Where each of the log's columns is. `width` counts the other columns too.
type Header {
  positions: Map<Column, Size>,
  width: Size,
  statuses: List<Size>,  // the `status` columns, if it's a sheet
}

fn Header.of(headings: [Text]) -> Header {
  keys = headings.map(heading => names.key(heading))
  var positions = Map<Column, Size>()
  for column in Column.all {
    positions[column] = keys.find(column.name) else fail Mistake.no_column(column)
    if keys.count(key => key == column.name) > 1 { fail Mistake.repeated_column }
  }

  var statuses = List<Size>()
  if keys.has("last_failed") {
    for at, key in keys {
      if key == "status" { statuses.push(at) }
    }
  }

  Header { positions, width: headings.size, statuses }
}

type Row { header: read Header, cells: [Text] }

// Returns none if the cell is blank.
fn Row.cell_at(self, position: Size) -> Str? {
  text = names.trim(@cells[position])
  if text.is_empty() { none } else { text }
}

fn Row.cell(self, column: Column) -> Str? { @cell_at(@header.positions[column]) }

fn Row.required(self, column: Column) -> Str { @cell(column) else fail Mistake.blank(column) }

fn Row.date(self, column: Column) -> Date {
  Date.parse(@required(column)) else fail Mistake.bad_date(column)
}

// A result that's typed over a sheet's status would be lost, since the row would still be planned.
fn Row.check_status(self) {
  for position in @header.statuses {
    written = @cell_at(position) else continue
    if Status.from_name(written.lower_ascii()) is not some(:open | :unverified | :waived) {
      fail Mistake.result_under_status(written)
    }
  }
}

fn read_entry(site: Site, row: Row, take source: Text) -> Entry {
  date = row.date(:date)
  event = read_event(site, row)
  subject = Subject.new(read_place(site, row), row.required(:criterion), row.cell(:element) else "")
  entry = Entry { date, subject, event, source, note: row.cell(:note) else "" }
  entry.check(site)
  entry
}

fn read_place(site: Site, row: Row) -> Place {
  page = row.cell(:page).map(name => site.page(name))
  if row.cell(:component) is some(name) { return :component(site.component(name)) }
  :page(page else fail Mistake.no_place)
}

fn event_named(name: Str) -> EventName? { EventName.from_name(name.lower_ascii()) }

fn read_event(site: Site, row: Row) -> Event {
  written = row.required(:event)
  name = event_named(written) else fail Mistake.unknown_event(written)
  if name != :waived and row.cell(:until) is not none { fail Mistake.until_without_waiver }
  if name == :planned { row.check_status() }

  setup = row.cell(:setup).map(cell => site.setup(cell))
  severity = row.cell(:severity).map(cell => site.severity(cell))
  match name {
    :found => :found(read_check(site, row, setup), severity else fail Mistake.blank(:severity))
    :failed => :failed(read_check(site, row, setup), severity)
    :passed => :passed(read_check(site, row, setup))
    :claimed => :claimed(setup)
    :waived => :waived(setup, read_waiver(row, severity))
    :planned => :planned(read_check(site, row, setup))
  }
}

fn read_check(site: Site, row: Row, setup: Setup?) -> Check {
  page = site.page(row.required(:page))
  Check { page, setup: setup else fail Mistake.blank(:setup) }
}

fn read_waiver(row: Row, stated_severity: Severity?) -> Waiver {
  // Its writer may mean just that page, and it would hide the defect on all the others.
  if row.cell(:component) is not none and row.cell(:page) is not none {
    fail Mistake.waiver_for_one_page
  }

  until: Date? = if row.cell(:until) is none { none } else { row.date(:until) }
  Waiver { reason: names.tidy(row.required(:note)), until, stated_severity }
}
