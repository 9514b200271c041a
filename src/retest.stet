// Lists the retests that a report calls for, each with what the log last said of it.

import time { Date }
import ./defect { Check }
import ./entry { Entry, Identity }
import ./names
import ./register { by_date }
import ./report { DefectReport, Report, SetupReport, View }
import ./site { Page, Setup }
import ./track { Status }

// One defect, page and setup where a failure stands.
pub data Retest {
  identity: Identity,
  criterion: Text,  // this and the element are spelled as in the report
  element: Text,
  check: Check,
  status: Status,  // the setup's
  due: Date,       // the defect's
  last_failed: Date,
  last_note: Text,  // empty if none of the defect's failures has a note
}

// Which retests are wanted. Get the page and the setups from the site, as in `site.page("/")`.
pub data Filter {
  only: List<View> = [],  // with none, every defect is picked
  page: Page? = none,
  setups: List<Setup> = [],  // with none, every setup is kept
}

fn Filter.picks(self, defect: DefectReport) -> Bool {
  @only.is_empty() or @only.any(view => defect.is_in(view))
}

fn Filter.keeps_setup(self, line: SetupReport) -> Bool {
  (line.status != :waived or @only.has(:waived)) and (@setups.is_empty() or @setups.has(line.setup))
}

fn Filter.keeps_page(self, page: Page) -> Bool { @page is none or @page == page }

// The rule for what's wanted. It calls none of the three above, so that it can catch a slip there.
spec fn Filter.wants(self, defect: DefectReport, line: SetupReport, check: Check) -> Bool {
  line.setup == check.setup
    and line.pages_to_retest.has(check.page)
    and (@only.size == 0 or defect.is_asked_for(@only))
    and (if line.status == :waived { @only.has(:waived) })
    and (if @page is some(page) { check.page == page })
    and (@setups.size == 0 or @setups.has(check.setup))
}

pub spec fn is_wanted(
  defects: [DefectReport],
  filter: Filter,
  identity: Identity,
  check: Check,
) -> Bool {
  any defect in defects {
    defect.identity == identity and any line in defect.setups { filter.wants(defect, line, check) }
  }
}

pub spec fn times_listed(retests: [Retest], identity: Identity, check: Check) -> Int {
  retests.count(retest => retest.identity == identity and retest.check == check)
}

// Returns the wanted retests, in the report's order. `entries` have to be those that the report was
// made from.
pub fn wanted(report: Report, entries: [Entry], filter: Filter) -> List<Retest> {
  // Each wanted retest is there exactly once, and no other is.
  claim if report.has_no_repeats() {
    every identity: Identity, check: Check {
      times_listed(result, identity, check)
        == if is_wanted(report.defects, filter, identity, check) { 1 } else { 0 }
    }
  }

  failures = LastFailures.of(by_date(entries), report.day)
  var retests = List<Retest>()
  for defect in report.defects { retests.append(wanted_of(defect, filter, failures)) }

  retests
}

fn wanted_of(defect: DefectReport, filter: Filter, failures: LastFailures) -> List<Retest> {
  claim if defect.has_no_repeats() {
    every identity: Identity, check: Check {
      times_listed(result, identity, check)
        == if identity == defect.identity
            and any line in defect.setups { filter.wants(defect, line, check) } {
              1
            } else {
              0
            }
    }
  }

  if not filter.picks(defect) { return [] }
  var retests = List<Retest>()
  for at, line in defect.setups {
    invariant if defect.has_no_repeats() {
      every identity: Identity, check: Check {
        times_listed(retests, identity, check)
          == if identity == defect.identity
              and any done in defect.setups[..at] { filter.wants(defect, done, check) } {
                1
              } else {
                0
              }
      }
    }

    if filter.keeps_setup(line) { retests.append(wanted_in(defect, line, filter, failures)) }
  }

  retests
}

fn wanted_in(
  defect: DefectReport,
  line: SetupReport,
  filter: Filter,
  failures: LastFailures,
) -> List<Retest> {
  claim if line.pages_to_retest.all_distinct(page => page) {
    every identity: Identity, check: Check {
      times_listed(result, identity, check)
        == if identity == defect.identity
            and check.setup == line.setup
            and line.pages_to_retest.has(check.page)
            and filter.keeps_page(check.page) {
              1
            } else {
              0
            }
    }
  }

  line.pages_to_retest
    .filter(page => filter.keeps_page(page))
    .map(page => describe(defect, line, page, failures))
}

fn describe(defect: DefectReport, line: SetupReport, page: Page, failures: LastFailures) -> Retest {
  claim result.identity == defect.identity and result.check == Check { page, setup: line.setup }

  check = Check { page, setup: line.setup }
  key = (defect.identity, check)
  Retest {
    identity: defect.identity,
    criterion: defect.criterion,
    element: defect.element,
    check,
    status: line.status,
    due: defect.due,
    last_failed: failures.dates.get(key) else panic("the report was made from these entries"),
    last_note: failures.notes.get(key) else failures.defect_notes.get(defect.identity) else "",
  }
}

// The last date and the last note among the `found` and `failed` entries of each check, and the
// last note among those of each defect.
type LastFailures {
  dates: Map<(Identity, Check), Date> = Map(),
  notes: Map<(Identity, Check), Text> = Map(),
  defect_notes: Map<Identity, Text> = Map(),
}

fn LastFailures.of(in_order: [Entry], day: Date) -> LastFailures {
  var failures = LastFailures {}
  for entry in in_order {
    if entry.date <= day and entry.event is :found(check, _) | :failed(check, _) {
      identity = entry.subject.identity
      failures.dates[(identity, check)] = entry.date
      if not names.trim(entry.note).is_empty() {
        failures.notes[(identity, check)] = entry.note
        failures.defect_notes[identity] = entry.note
      }
    }
  }

  failures
}
