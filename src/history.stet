// What the log says about one defect. A history is that defect's entries, in the order that they're
// taken. Only claims use this module, and it calls none of the code that they judge.

import time { Date }
import ./defect { Check, Defect, Event, is_failing_after }
import ./entry { Entry, Identity }

// Returns a defect's history until the end of `day`, from a log that's in order.
pub spec fn of(log: [Entry], identity: Identity, day: Date) -> [Entry] {
  log.filter(entry => entry.subject.identity == identity and entry.date <= day)
}

// The last result of a check stands.
pub spec fn is_failing(history: [Entry], check: Check) -> Bool {
  last = history.last() else return false
  is_failing_after(last.event, check, is_failing(history[..history.size - 1], check))
}

// Returns true if the defect is in the state that this history leads to.
pub spec fn leads_to(history: [Entry], defect: Defect) -> Bool {
  history.size > 0
    and defect.first_found == history[0].date
    and every check: Check { defect.is_failing(check) == is_failing(history, check) }
}

// Returns true if this entry can be the next in the history, and records this event on this day.
pub spec fn is_next(history: [Entry], entry: Entry, event: Event, day: Date) -> Bool {
  entry.event == event and entry.date == day and every earlier in history { earlier.date <= day }
}
