// Lists the retests that a report calls for, each with what the log last said of it.

import time { Date }
import ./defect { Check }
import ./entry { Entry, Identity }
import ./names
import ./register { by_date }
import ./report { DefectReport, Report, SetupReport, View }
import ./site { Page, Setup }
import ./track { Status }

// One defect, page and setup where a failure stands.
pub data Retest {
  identity: Identity,
  criterion: Text,  // this and the element are spelled as in the report
  element: Text,
  check: Check,
  status: Status,  // the setup's
  due: Date,       // the defect's
  last_failed: Date,
  last_note: Text,  // empty if none of the defect's failures has a note
}

// Which retests are wanted. Get the page and the setups from the site, as in `site.page("/")`.
pub data Filter {
  only: List<View> = [],  // with none, every defect is picked
  page: Page? = none,
  setups: List<Setup> = [],  // with none, every setup is kept
}

fn Filter.picks(self, defect: DefectReport) -> Bool {
  @only.is_empty() or @only.any(view => defect.is_in(view))
}

fn Filter.keeps_setup(self, line: SetupReport) -> Bool {
  (line.status != :waived or @only.has(:waived)) and (@setups.is_empty() or @setups.has(line.setup))
}

fn Filter.keeps_page(self, page: Page) -> Bool { @page is none or @page == page }

// Returns the wanted retests, in the report's order. `entries` have to be those that the report was
// made from.
pub fn wanted(report: Report, entries: [Entry], filter: Filter) -> List<Retest> {
  failures = LastFailures.of(by_date(entries), report.day)
  var retests = List<Retest>()
  for defect in report.defects {
    if not filter.picks(defect) { continue }
    for line in defect.setups {
      if not filter.keeps_setup(line) { continue }
      for page in line.pages_to_retest {
        if filter.keeps_page(page) { retests.push(describe(defect, line, page, failures)) }
      }
    }
  }

  retests
}

fn describe(defect: DefectReport, line: SetupReport, page: Page, failures: LastFailures) -> Retest {
  check = Check { page, setup: line.setup }
  key = (defect.identity, check)
  Retest {
    identity: defect.identity,
    criterion: defect.criterion,
    element: defect.element,
    check,
    status: line.status,
    due: defect.due,
    last_failed: failures.dates.get(key) else panic("the report was made from these entries"),
    last_note: failures.notes.get(key) else failures.defect_notes.get(defect.identity) else "",
  }
}

// The last date and the last note among the `found` and `failed` entries of each check, and the
// last note among those of each defect.
type LastFailures {
  dates: Map<(Identity, Check), Date> = Map(),
  notes: Map<(Identity, Check), Text> = Map(),
  defect_notes: Map<Identity, Text> = Map(),
}

fn LastFailures.of(in_order: [Entry], day: Date) -> LastFailures {
  var failures = LastFailures {}
  for entry in in_order {
    if entry.date <= day and entry.event is :found(check, _) | :failed(check, _) {
      identity = entry.subject.identity
      failures.dates[(identity, check)] = entry.date
      if not names.trim(entry.note).is_empty() {
        failures.notes[(identity, check)] = entry.note
        failures.defect_notes[identity] = entry.note
      }
    }
  }

  failures
}
