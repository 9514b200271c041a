// Writes a plan as CSV, for an auditor to fill in and hand back as one more log.

import csv
import printf
import time { Date }
import ./audit_log
import ./marks
import ./names
import ./plan { Plan }
import ./retest { Retest }

const headings: [Text] = [
  "date", "event", "page", "component", "criterion", "element", "setup", "severity", "until",
  "note", "status", "due", "last_failed", "last_note",
]

pub fn text(plan: Plan, for_excel: Bool = false) -> Text {
  var sheet: Text = if for_excel { "\u{feff}" } else { "" }
  sheet += line(headings, for_excel)
  for retest in plan.retests { sheet += line(cells(retest, plan.day), for_excel) }

  sheet
}

// Names keep even their control characters, or they'd read back as other names.
fn cells(retest: Retest, day: Date) -> List<Text> {
  component: Text = if retest.identity.place is :component(name) { Text(name) } else { "" }
  [
    "{day}",
    "planned",
    Text(retest.check.page),
    component,
    retest.criterion,
    retest.element,
    Text(retest.check.setup),
    "",  // severity
    "",  // until
    "",  // note
    retest.status.name,
    "{retest.due}",
    "{retest.last_failed}",
    printf.replace_control_chars(names.tidy(retest.last_note)),
  ]
}

fn line(row: [Text], for_excel: Bool) -> Text {
  separator: csv.Separator = if for_excel { ';' } else { ',' }
  values = List.filled_by(row.size, at => value(row[at], at, separator, for_excel))
  values.map(cell => written(cell, separator)).join("{Char(separator)}") + "\n"
}

// Returns what the cell in that column holds, before any quotes are put around it.
fn value(cell: Str, at: Size, separator: csv.Separator, for_excel: Bool) -> Text {
  claim if for_excel { not marks.would_run(result) }
  claim for_excel or result == cell or result == names.tidy(cell)

  // A site can spell a name on several lines, and it's the same name on one.
  in_log = audit_log.Cell { text: cell, separator, at, row_width: headings.size }
  kept: Text = if in_log.is_suspect() { names.tidy(cell) } else { cell }
  if for_excel { marks.add(kept) } else { kept }
}

// csv's writers quote more cells than a sheet may, and the one for spreadsheets has its own marks.
fn written(cell: Str, separator: csv.Separator) -> Text {
  needs_quotes = cell.bytes.any(byte => byte == separator or byte is '"' | '\n' | '\r')
  if needs_quotes { `"` + cell.replace(`"`, `""`) + `"` } else { cell }
}
