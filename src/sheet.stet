// Writes a plan as CSV, for an auditor to fill in and hand back as one more log.

import csv
import printf
import time { Date }
import ./audit_log
import ./marks { Twins }
import ./names
import ./plan { Plan }
import ./retest { Retest }
import ./site { NameKind }

const headings: [Text] = [
  "date", "event", "page", "component", "criterion", "element", "setup", "severity", "until",
  "note", "status", "due", "last_failed", "last_note",
]

pub fn text(plan: Plan, for_excel: Bool = false) -> Text {
  var sheet: Text = if for_excel { "\u{feff}" } else { "" }
  sheet += line(headings.map(heading => Cell { text: heading }), for_excel)
  for retest in plan.retests {
    sheet += line(cells(retest, plan.day, plan.twins), for_excel)
  }

  sheet
}

data Cell { text: Text = "", has_twin: Bool = false }

// Names keep even their control characters, or they'd read back as other names.
fn cells(retest: Retest, day: Date, twins: Twins) -> List<Cell> {
  has_twin = twins.defects.has(retest.identity)
  component: Text = if retest.identity.place is :component(name) { Text(name) } else { "" }
  [
    Cell { text: "{day}" },
    Cell { text: "planned" },
    site_name(:page, Text(retest.check.page), twins),
    site_name(:component, component, twins),
    Cell { text: retest.criterion, has_twin },
    Cell { text: retest.element, has_twin },
    site_name(:setup, Text(retest.check.setup), twins),
    Cell {},  // severity
    Cell {},  // until
    Cell {},  // note
    Cell { text: retest.status.name },
    Cell { text: "{retest.due}" },
    Cell { text: "{retest.last_failed}" },
    Cell { text: printf.replace_control_chars(names.tidy(retest.last_note)) },
  ]
}

fn site_name(kind: NameKind, name: Str, twins: Twins) -> Cell {
  Cell { text: name, has_twin: twins.site_names.has((kind, name)) }
}

fn line(row: [Cell], for_excel: Bool) -> Text {
  separator: csv.Separator = if for_excel { ';' } else { ',' }
  values = List.filled_by(row.size, at => value(row[at], at, separator, for_excel))
  values.map(cell => written(cell, separator)).join("{Char(separator)}") + "\n"
}

// Returns what the cell in that column holds, before any quotes are put around it.
fn value(cell: Cell, at: Size, separator: csv.Separator, for_excel: Bool) -> Text {
  claim if for_excel { not marks.would_run(result) }
  claim for_excel or result == cell.text or result == names.tidy(cell.text)

  // A site can spell a name on several lines, and it's the same name on one.
  is_like_a_row = audit_log.may_hide_a_row(cell.text, separator, at, headings.size)
  kept: Text = if is_like_a_row { names.tidy(cell.text) } else { cell.text }
  if for_excel { marks.add(kept, cell.has_twin) } else { kept }
}

// csv's writers quote more cells than a sheet may, and the one for spreadsheets has its own marks.
fn written(cell: Str, separator: csv.Separator) -> Text {
  needs_quotes = cell.bytes.any(byte => byte == separator or byte is '"' | '\n' | '\r')
  if needs_quotes { `"` + cell.replace(`"`, `""`) + `"` } else { cell }
}
