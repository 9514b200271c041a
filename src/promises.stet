// Harms that must never happen, whatever the log holds. They're worded without history.stet's rules
// for deadlines and returns, so they'd catch a mistake that's made both there and in the code.

part proofs/promises

import time { Date }
import ./defect { Check, Defect }
import ./entry { Entry, Identity }
import ./history
import ./register { Register, by_date, is_in_order }

// A finding that nobody has passed or waived is overdue once its own days are up, whatever else is
// in the log.
pub proof fn neglect_is_overdue(entries: [Entry], finding: Entry, today: Date) {
  require entries.has(finding), is_neglected(entries, finding, today)

  claim if Register.of(entries, today) returns register {
    register.records.get(finding.subject.identity) is some(record)
      and record.defect.is_overdue(today)
  }

  if Register.of(entries, today) returns register {
    log = by_date(entries)
    past = history.of(log, finding.subject.identity, today)
    history_is_in_order(log, finding.subject.identity, today)
    prove log.has(finding)
    prove past.has(finding)
    prove every entry in past { entries.has(entry) }
    prove is_neglected(past, finding, today)
    if register.records.get(finding.subject.identity) is some(record) {
      history_is_overdue(past, record.defect, finding, today)
    }
  }
}

// The finding's days are up, its check hasn't passed since, and any waiver for it has run out.
pub spec fn is_neglected(entries: [Entry], finding: Entry, today: Date) -> Bool {
  :found(check, severity) = finding.event else return false
  last_day = finding.date.plus_days(severity.days_to_repair) else return false
  finding.date <= today and last_day < today and every entry in entries {
    if entry.subject.identity == finding.subject.identity and entry.date <= today {
      match entry.event {
        :passed(tested) => tested != check or entry.date < finding.date
        :waived(scope, waiver) => scope is some(setup) and setup != check.setup
          or waiver.until is some(until) and until < today
        :found(_, _) | :failed(_, _) | :claimed(_) => true
      }
    }
  }
}
