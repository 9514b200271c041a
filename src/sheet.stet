// Writes a plan as CSV, for an auditor to fill in and hand back as one more log.

import csv
import printf
import time { Date }
import ./audit_log
import ./marks
import ./names
import ./plan { Plan }
import ./retest { Retest }

const headings: [Text] = [
  "date", "event", "page", "component", "criterion", "element", "setup", "severity", "until",
  "note", "status", "due", "last_failed", "last_note",
]

pub fn text(plan: Plan, for_excel: Bool = false) -> Text {
  separator: csv.Separator = if for_excel { ';' } else { ',' }
  var sheet: Text = if for_excel { "\u{feff}" } else { "" }
  sheet += line(headings, separator)
  for retest in plan.retests { sheet += line(cells(retest, plan.day, for_excel), separator) }
  sheet
}

// Names are written unchanged, even with a control character, or they'd read back as other names.
fn cells(retest: Retest, day: Date, for_excel: Bool) -> List<Text> {
  note = printf.replace_control_chars(names.tidy(retest.last_note))
  [
    "{day}",
    "planned",
    Text(retest.check.page),
    if retest.identity.place is :component(component) { Text(component) } else { "" },
    retest.criterion,
    retest.element,
    Text(retest.check.setup),
    "",  // severity
    "",  // until
    "",  // note
    retest.status.name,
    "{retest.due}",
    "{retest.last_failed}",
    if for_excel { marks.add(note) } else { note },
  ]
}

fn line(row: [Text], separator: csv.Separator) -> Text {
  row.map(cell => written(cell, separator)).join("{Char(separator)}") + "\n"
}

// csv's writers quote more cells than a sheet may, and the one for spreadsheets also alters some.
fn written(cell: Str, separator: csv.Separator) -> Text {
  // A site can spell a name on several lines, and it's the same name on one.
  kept: Text = if audit_log.may_hide_a_row(cell, separator) { names.tidy(cell) } else { cell }
  needs_quotes = kept.bytes.any(byte => byte == separator or byte is '"' | '\n' | '\r')
  if needs_quotes { `"` + kept.replace(`"`, `""`) + `"` } else { kept }
}
