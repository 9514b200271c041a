// What the log says about one defect. A history is that defect's entries, in the order that they're
// taken. Only claims use this module, and it calls none of the code that they judge.

part proofs/history

import time { Date }
import ./defect { Check, Defect, Event, is_failing_after }
import ./entry { Entry, Identity }
import ./grade { Grade }
import ./site { Page, Setup, Severity }
import ./track { Cover, Track, Waiver }

// Returns a defect's history until the end of `day`, from a log that's in order.
pub spec fn of(log: [Entry], identity: Identity, day: Date) -> [Entry] {
  log.filter(entry => entry.subject.identity == identity and entry.date <= day)
}

// The last result of a check stands.
pub spec fn is_failing(history: [Entry], check: Check) -> Bool {
  last = history.last() else return false
  is_failing_after(last.event, check, is_failing(history[..history.size - 1], check))
}

pub spec fn is_failure_in(event: Event, setup: Setup) -> Bool {
  event is :found(check, _) | :failed(check, _) and check.setup == setup
}

pub spec fn has_failed_in(history: [Entry], setup: Setup) -> Bool {
  any entry in history { is_failure_in(entry.event, setup) }
}

// Returns true if no check is failing.
pub spec fn is_clear(history: [Entry]) -> Bool {
  every check: Check { not is_failing(history, check) }
}

// Returns true if the defect was fixed on an earlier day, and hasn't failed since.
pub spec fn was_clear_before(history: [Entry], day: Date) -> Bool {
  last = history.last() else return false
  is_clear(history) and (last.date < day or was_clear_before(history[..history.size - 1], day))
}

pub spec fn is_return(earlier: [Entry], entry: Entry) -> Bool {
  entry.event is :found(_, _) | :failed(_, _) and was_clear_before(earlier, entry.date)
}

// Returns each day on which the defect came back.
pub spec fn returns(history: [Entry]) -> [Date] {
  last = history.last() else return []
  earlier = history[..history.size - 1]
  if is_return(earlier, last) { returns(earlier) + [last.date] } else { returns(earlier) }
}

// Returns true if the defect has failed in this setup, and no page is failing there now.
pub spec fn is_fixed_in(history: [Entry], setup: Setup) -> Bool {
  has_failed_in(history, setup)
    and every page: Page { not is_failing(history, Check { page, setup }) }
}

// Returns true if the setup was fixed on an earlier day, and hasn't failed since.
pub spec fn was_fixed_in(history: [Entry], setup: Setup, day: Date) -> Bool {
  last = history.last() else return false
  is_fixed_in(history, setup)
    and (last.date < day or was_fixed_in(history[..history.size - 1], setup, day))
}

pub spec fn is_return_in(earlier: [Entry], entry: Entry, setup: Setup) -> Bool {
  is_failure_in(entry.event, setup) and was_fixed_in(earlier, setup, entry.date)
}

// Returns the day on which the setup last came back.
pub spec fn last_return_in(history: [Entry], setup: Setup) -> Date? {
  claim has_failed_in(history, setup) or result is none

  last = try history.last()
  earlier = history[..history.size - 1]
  if is_return_in(earlier, last, setup) { last.date } else { last_return_in(earlier, setup) }
}

// Returns the history as it was at the end of the day before.
pub spec fn eve_of(history: [Entry], day: Date) -> [Entry] {
  claim result.size <= history.size and identical(result, history[..result.size])

  last = history.last() else return history
  if last.date < day { history } else { eve_of(history[..history.size - 1], day) }
}

// Returns the severity that a failure was logged with, if any.
pub spec fn given_by(event: Event) -> Severity? {
  if event is :found(_, given) | :failed(_, some(given)) { given } else { none }
}

// Of two that allow the same number of days, it's the first.
pub spec fn most_urgent(first: Severity?, second: Severity?) -> Severity? {
  if first is some(a) and second is some(b) {
    if a.days_to_repair <= b.days_to_repair { a } else { b }
  } else {
    first else second
  }
}

// A setup has the most urgent severity that its failures have given since it last came back. One
// that gives none repeats the day before's. Returns none if it has never been given one.
pub spec fn severity_in(history: [Entry], setup: Setup) -> Severity? {
  claim has_failed_in(history, setup) or result is none

  last = try history.last()
  earlier = history[..history.size - 1]
  kept = severity_in(earlier, setup)
  if not is_failure_in(last.event, setup) { return kept }
  counted = given_by(last.event) else severity_in(eve_of(earlier, last.date), setup)
  if is_return_in(earlier, last, setup) { counted } else { most_urgent(kept, counted) }
}

// How urgent a repair is, and its last day.
pub data Terms { severity: Severity, due: Date }

// The first finding sets the terms, and so does a return. Any other failure can only tighten them.
// One with no severity has the more urgent of the defect's and its setup's from the day before.
// Returns none for a history that has to be refused.
pub spec fn terms(history: [Entry]) -> Terms? {
  last = try history.last()
  earlier = history[..history.size - 1]
  before = terms(earlier)
  severity = match last.event {
    :found(_, given) => given
    :failed(check, given) => {
      eve = eve_of(earlier, last.date)
      given
        else most_urgent(terms(eve)?.severity, severity_in(eve, check.setup))
        else (try before).severity
    }
    :passed(_) | :claimed(_) | :waived(_, _) | :planned(_) => return before
  }

  fresh = Terms { severity, due: try last.date.plus_days(severity.days_to_repair) }
  if earlier.size == 0 or is_return(earlier, last) { fresh } else { tightened(try before, fresh) }
}

pub spec fn tightened(kept: Terms, fresh: Terms) -> Terms {
  is_more_urgent = fresh.severity.days_to_repair < kept.severity.days_to_repair
  Terms {
    severity: if is_more_urgent { fresh.severity } else { kept.severity },
    due: if fresh.due < kept.due { fresh.due } else { kept.due },
  }
}

// Returns true if someone logged this waiver, for this setup or for all of them.
pub spec fn has_waiver(history: [Entry], setup: Setup, waiver: Waiver) -> Bool {
  any entry in history {
    entry.event is :waived(scope, given) and given == waiver and (scope is none or scope == setup)
  }
}

// Returns true if the event is a failure in this setup, and gives a severity with fewer days.
pub spec fn is_worse_in(event: Event, setup: Setup, severity: Severity) -> Bool {
  event is :found(check, given) | :failed(check, some(given))
    and check.setup == setup
    and given.days_to_repair < severity.days_to_repair
}

// A setup has the last waiver that reached it, for the severity that the setup had then, until it
// comes back or fails with a worse one.
pub spec fn cover_in(history: [Entry], setup: Setup) -> Cover? {
  claim has_failed_in(history, setup) or result is none

  last = try history.last()
  earlier = history[..history.size - 1]
  if last.event is :waived(scope, waiver)
      and (scope is none or scope == setup)
      and has_failed_in(earlier, setup) {
    return Cover {
      waiver,
      severity: severity_in(earlier, setup) else (try terms(earlier)).severity,
    }
  }

  kept = try cover_in(earlier, setup)
  is_dropped = is_return_in(earlier, last, setup) or is_worse_in(last.event, setup, kept.severity)
  if is_dropped { none } else { kept }
}

// Returns true if no waiver says that it's for less than a setup that it covers was failing with.
pub spec fn has_fair_waivers(history: [Entry]) -> Bool {
  last = history.last() else return true
  earlier = history[..history.size - 1]
  has_fair_waivers(earlier) and is_fair(earlier, last.event)
}

pub spec fn is_fair(earlier: [Entry], event: Event) -> Bool {
  :waived(scope, waiver) = event else return true
  stated = waiver.stated_severity else return true
  every check: Check {
    actual = severity_in(earlier, check.setup) else terms(earlier)?.severity
    if (scope is none or scope == check.setup) and is_failing(earlier, check) {
      actual is some(severity) and stated.days_to_repair <= severity.days_to_repair
    }
  }
}

// Returns true if the defect is in the state that this history leads to.
pub spec fn leads_to(history: [Entry], defect: Defect) -> Bool {
  history.size > 0
    and defect.first_found == history[0].date
    and (every check: Check { defect.is_failing(check) == is_failing(history, check) })
    and (every setup: Setup { defect.tracks.has(setup) == has_failed_in(history, setup) })
    and defect.returns == returns(history)
    and terms(history) == defect.terms()
    and knows_when_fixed(history, defect)
    and knows_the_day_before(history, defect)
    and has_fair_waivers(history)
    and (every setup, track in defect.tracks { leads_to_track(history, setup, track) })
    and every setup, track in defect.tracks {
      if track.cover is some(cover) { has_waiver(history, setup, cover.waiver) }
    }
}

// Returns true if one setup is in the state that this history leads to.
pub spec fn leads_to_track(history: [Entry], setup: Setup, track: Track) -> Bool {
  last = history.last() else return false
  track.returned_on == last_return_in(history, setup)
    and track.cover == cover_in(history, setup)
    and track.grade.severity == severity_in(history, setup)
    and track.grade.failed_on <= last.date
    and remembered_before(track.grade, last.date) == severity_in(eve_of(history, last.date), setup)
    and (track.failing_pages.is_empty() and track.changed_on < last.date)
      == was_fixed_in(history, setup, last.date)
}

// The rest of this file is scaffolding. It promises nothing to a user, but the proofs need it to
// get from one entry to the next.

// This is for a claim about every history. With a plain `every past: [Entry]`, the prover is very
// slow to apply such a claim to a filtered log.
pub spec data History { entries: [Entry] }

// This ties the days that the tracks remember to the log.
pub spec fn knows_when_fixed(history: [Entry], defect: Defect) -> Bool {
  last = history.last() else return false
  defect.is_unchanged_after(last.date)
    and defect.is_settled_before(last.date) == was_clear_before(history, last.date)
}

// This does the same for the severity that the defect remembers.
pub spec fn knows_the_day_before(history: [Entry], defect: Defect) -> Bool {
  last = history.last() else return false
  defect.grade.failed_on <= last.date
    and remembered_before(defect.grade, last.date) == terms(eve_of(history, last.date))?.severity
}

// Returns the severity that a grade has for the day before. Claims use this in place of the grade's
// own method, so that they can catch a slip there.
pub spec fn remembered_before(grade: Grade?, day: Date) -> Severity? {
  known = try grade
  if known.failed_on < day { known.severity } else { known.earlier_severity }
}

// Returns true if this entry can be the next in the history, and records this event on this day.
pub spec fn is_next(history: [Entry], entry: Entry, event: Event, day: Date) -> Bool {
  entry.event == event and entry.date == day and every earlier in history { earlier.date <= day }
}
