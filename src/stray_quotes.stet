// A quote that's left open runs on to the next stray one, such as a ditto mark or the inches of
// 13". That's still valid CSV, but the rows between have become part of one cell. These rules tell
// such a cell from one that was meant to have several lines.

part of audit_log

fn check_quotes_in_header(headings: [Text], separator: csv.Separator) {
  for heading in headings {
    // A real heading may be on two lines, or have the separator, but it seldom needs both.
    runs_on = heading.has(separator) and (heading.has('\n') or heading.has('\r'))
    if runs_on or not events_among_row_values(heading, separator).is_empty() {
      fail Mistake.row_in_quotes
    }
  }
}

fn check_quotes_in_row(row: Row, separator: csv.Separator) {
  // If the row is the wrong width, its cells' lines can't be matched with the header's columns.
  // The caller refuses it for its width.
  fits_header = row.cells.size == row.header.width
  for at, text in row.cells {
    cell = Cell { text, separator, at, row_width: row.cells.size }
    suspicion = cell.suspicion() else continue
    is_refused = match suspicion {
      :row_values => true
      :two_full_lines => fits_header
      // Notes could say "planned" before that was an event, and those logs still have to be read.
      :planned_row_values => fits_header and cell.lines_up_as(:planned, row.header)
    }

    if is_refused { fail Mistake.row_in_quotes }
  }
}

// A cell below the header. `at` is its position in a row of `row_width` cells.
pub data Cell { text: Str, separator: csv.Separator, at: Size, row_width: Size }

// Why a cell may have taken in a row.
type Suspicion =
  | row_values          // it has a row's values, however they're laid out
  | two_full_lines      // two of its lines would be as wide as a row, whatever they say
  | planned_row_values  // it has a row's values, but the only event among them is "planned"

// Only a suspect cell is ever refused for its quotes, so any other is safe to write in a log.
pub fn Cell.is_suspect(self) -> Bool { @suspicion() is not none }

fn Cell.suspicion(self) -> Suspicion? {
  if not @text.has('\n') { return none }
  events = events_among_row_values(@text, @separator)
  if events.any(event => event != :planned) { return :row_values }

  // Its other lines don't matter, or one missing comma would hide all the rows around it.
  if @lines().count(line => line.width == @row_width) >= 2 { return :two_full_lines }
  if events.is_empty() { none } else { :planned_row_values }
}

// Text of several lines has a row's values if it has one for each of the log's columns, with a date
// and an event among them. Returns those events, and for any other text an empty list.
fn events_among_row_values(text: Str, separator: csv.Separator) -> List<EventName> {
  if not text.has('\n') { return [] }
  values = text.lines().flat_map(line => values_of(line, separator))
  if values.size < Column.all.size or values.all(value => Date.parse(value) is none) { return [] }
  values.filter_map(value => event_named(value))
}

fn values_of(line: Str, separator: csv.Separator) -> List<Str> {
  line.split(separator).map(value => names.trim(value))
}

// One line of a cell. Without the cell's quotes, it would start at position `at` in a row of
// `width` cells.
type Line { text: Str, at: Size, width: Int }

// The first line follows the cells before this one, and the last leads on to those after it.
fn Cell.lines(self) -> List<Line> {
  var lines =
    @text.split('\n').map(text => Line { text, at: 0, width: text.split(@separator).count() })
  lines[0].at = @at
  lines[0].width += @at
  lines[lines.size - 1].width += @row_width - @at - 1
  lines
}

// Returns true if each line that isn't blank would be as wide as a row, and one of them would have
// this event in the event column.
fn Cell.lines_up_as(self, event: EventName, header: Header) -> Bool {
  var has_event = false
  for line in @lines() {
    values = values_of(line.text, @separator)
    if values.all(value => value.is_empty()) { continue }
    if line.width != @row_width { return false }
    written = values.get(header.positions[:event] - line.at) else continue
    if event_named(written) == event { has_event = true }
  }

  has_event
}
