// Harms that must never happen, whatever the log holds. They're worded without history.stet's rules
// for deadlines, returns and waivers, so they'd catch a mistake that's both there and in the code.

part proofs/promises

import time { Date }
import ./defect { Check, Defect, Event }
import ./entry { Entry, Identity }
import ./history
import ./plan { PageLimit, Plan }
import ./register { Record, Register, by_date, is_in_order }
import ./report { DefectReport, Report }
import ./retest { Filter, Retest, is_wanted, times_listed }
import ./site { Setup, Severity, Site }

// A finding that nobody has passed or waived is overdue once its own days are up, whatever else is
// in the log.
pub proof fn neglect_is_overdue(site: Site, entries: [Entry], finding: Entry, today: Date) {
  require entries.has(finding), is_neglected(entries, finding, today)

  claim if Register.of(site, entries, today) returns register {
    register.records.get(finding.subject.identity) is some(record)
      and record.defect.is_overdue(today)
  }

  if Register.of(site, entries, today) returns register {
    log = by_date(entries)
    past = history.of(log, finding.subject.identity, today)
    history_is_in_order(log, finding.subject.identity, today)
    prove past.has(finding)
    prove every entry in past { entries.has(entry) }
    if register.records.get(finding.subject.identity) is some(record) {
      history_is_overdue(past, record.defect, finding, today)
    }
  }
}

// The finding's days are up, its check hasn't passed since, and any waiver for it has run out.
pub spec fn is_neglected(entries: [Entry], finding: Entry, today: Date) -> Bool {
  :found(check, severity) = finding.event else return false
  last_day = finding.date.plus_days(severity.days_to_repair) else return false
  finding.date <= today and last_day < today and every entry in entries {
    if entry.subject.identity == finding.subject.identity and entry.date <= today {
      match entry.event {
        :passed(tested) => tested != check or entry.date < finding.date
        :waived(scope, waiver) =>
          scope is some(setup) and setup != check.setup or waiver.until is some(end) and end < today
        :found(_, _) | :failed(_, _) | :claimed(_) | :planned(_) => true
      }
    }
  }
}

// A failure that's worse than anything known of its setup when that was waived leaves the setup
// with no waiver, however urgent the defect was elsewhere.
pub proof fn no_waiver_hides_worse(
  site: Site,
  entries: [Entry],
  failure: Entry,
  check: Check,
  severity: Severity,
  today: Date,
) {
  require entries.has(failure), failure.date <= today
  require failure.event == :found(check, severity) or failure.event == :failed(check, severity)
  require only_milder_was_waived(entries, failure, check.setup, severity, today)

  claim if record_on(site, entries, failure.subject.identity, today) is some(record) {
    record.defect.tracks.get(check.setup) is some(track) and track.cover is none
  }

  log = by_date(entries)
  past = history.of(log, failure.subject.identity, today)
  history_is_in_order(log, failure.subject.identity, today)
  prove past.has(failure)
  prove every entry in past { entries.has(entry) }
  prove every entry in entries {
    if entry.subject.identity == failure.subject.identity and entry.date <= today {
      past.has(entry)
    }
  }

  prove every waiver in past {
    if was_graded_before(entries, waiver, check.setup) {
      was_graded_before(past, waiver, check.setup)
    }
  }

  worse_drops_cover(past, failure, check, severity, today)
}

// Each waiver for the setup came before the failure, when the setup had only been given severities
// that allow more days. If it had been given none, that goes for the whole defect.
pub spec fn only_milder_was_waived(
  entries: [Entry],
  failure: Entry,
  setup: Setup,
  severity: Severity,
  today: Date,
) -> Bool {
  every waiver in entries {
    if waiver.subject.identity == failure.subject.identity
        and waiver.date <= today
        and waiver.event is :waived(scope, _)
        and (scope is none or scope == setup) {
      waiver.date < failure.date and every known in entries {
        if known.subject.identity == failure.subject.identity
            and known.date <= waiver.date
            and known.event is :found(check, given) | :failed(check, some(given)) {
          given.days_to_repair > severity.days_to_repair
            or check.setup != setup and was_graded_before(entries, waiver, setup)
        }
      }
    }
  }
}

pub spec fn was_graded_before(entries: [Entry], waiver: Entry, setup: Setup) -> Bool {
  any entry in entries {
    entry.subject.identity == waiver.subject.identity
      and entry.date < waiver.date
      and entry.event is :found(check, _) | :failed(check, some(_))
      and check.setup == setup
  }
}

// A later report still has the defect, under the same name and with the same first date. If the
// defect was fixed and no longer is, it's back again.
pub proof fn no_return_looks_new(
  site: Site,
  entries: [Entry],
  identity: Identity,
  earlier: Date,
  later: Date,
) {
  require earlier <= later

  claim if record_on(site, entries, identity, earlier) is some(before)
      and Register.of(site, entries, later) returns register {
    register.records.get(identity) is some(after)
      and after.subject == before.subject
      and after.defect.first_found == before.defect.first_found
      and if before.defect.status(earlier) == :fixed {
        after.defect.status(later) == :fixed
          or after.defect.is_back() and not after.defect.returns.is_empty()
      }
  }

  log = by_date(entries)
  past = history.of(log, identity, later)
  history_is_in_order(log, identity, later)
  history_until(log, identity, earlier, later)
  before = record_on(site, entries, identity, earlier) else return
  if Register.of(site, entries, later) returns register {
    after = register.records.get(identity) else return
    return_is_seen(history.of(log, identity, earlier), past, before, after, earlier, later)
  }
}

// If a setup is fixed in one report and failing in a later one, it came back on a day in between,
// and the defect is back again, whatever the state of its other setups.
pub proof fn no_setup_returns_unseen(
  site: Site,
  entries: [Entry],
  identity: Identity,
  setup: Setup,
  earlier: Date,
  later: Date,
) {
  require earlier <= later

  claim if record_on(site, entries, identity, earlier) is some(before)
      and record_on(site, entries, identity, later) is some(after) {
    shows_return(before.defect, after.defect, setup, earlier, later)
  }

  log = by_date(entries)
  past = history.of(log, identity, later)
  history_is_in_order(log, identity, later)
  history_until(log, identity, earlier, later)
  before = record_on(site, entries, identity, earlier) else return
  after = record_on(site, entries, identity, later) else return
  setup_return_is_seen(
    history.of(log, identity, earlier),
    past,
    before.defect,
    after.defect,
    setup,
    earlier,
    later,
  )
}

// Returns false if the setup was fixed before and is failing after, and that isn't shown as a
// return.
pub spec fn shows_return(
  before: Defect,
  after: Defect,
  setup: Setup,
  earlier: Date,
  later: Date,
) -> Bool {
  if before.tracks.get(setup) is some(was)
      and was.failing_pages.is_empty()
      and after.tracks.get(setup) is some(now)
      and not now.failing_pages.is_empty() {
    after.is_back() and now.returned_on is some(day) and earlier < day <= later
  } else {
    true
  }
}

// Unless a defect was fixed at the end of some day in between, a later report gives it no more
// time, and no new "came back" date.
pub proof fn no_time_is_bought(
  site: Site,
  entries: [Entry],
  identity: Identity,
  earlier: Date,
  later: Date,
) {
  require earlier <= later
  require every day: Date {
    if earlier <= day < later {
      not history.is_clear(history.of(by_date(entries), identity, day))
    }
  }

  claim if record_on(site, entries, identity, earlier) is some(before)
      and record_on(site, entries, identity, later) is some(after) {
    after.defect.due <= before.defect.due and after.defect.returns == before.defect.returns
  }

  log = by_date(entries)
  past = history.of(log, identity, later)
  history_is_in_order(log, identity, later)
  history_until(log, identity, earlier, later)

  if record_on(site, entries, identity, earlier) is not none {
    terms_only_tighten(past, earlier, later)
  }
}

// Two logs that differ only in the order of a day's rows give the same deadline on that day.
pub proof fn order_buys_no_time(
  site: Site,
  entries: [Entry],
  reordered: [Entry],
  identity: Identity,
  day: Date,
) {
  require differ_only_in_order(
    history.of(by_date(entries), identity, day),
    history.of(by_date(reordered), identity, day),
    day,
  )

  claim if record_on(site, entries, identity, day) is some(one)
      and record_on(site, reordered, identity, day) is some(other) {
    one.defect.due == other.defect.due
  }

  same_deadline(
    history.of(by_date(entries), identity, day),
    history.of(by_date(reordered), identity, day),
    day,
  )
}

// The histories are the same until the day before, and have the same events on the day.
pub spec fn differ_only_in_order(one: [Entry], other: [Entry], day: Date) -> Bool {
  identical(history.eve_of(one, day), history.eve_of(other, day))
    and every event: Event { happens_on(one, event, day) == happens_on(other, event, day) }
}

pub spec fn happens_on(past: [Entry], event: Event, day: Date) -> Bool {
  any entry in past { entry.date == day and entry.event == event }
}

// A plan has each wanted retest of its pages once, and nothing else. So nobody is sent to retest
// what isn't failing, and an unfiltered plan leaves no failure on its pages untested, unless it's
// waived.
pub proof fn no_retest_is_missed(
  site: Site,
  entries: [Entry],
  today: Date,
  limit: PageLimit,
  filter: Filter,
  identity: Identity,
  check: Check,
) {
  claim if Register.of(site, entries, today) returns register
      and Report.new(site, register) returns report
      and Plan.new(site, report, entries, limit, filter) returns plan {
    times = times_listed(plan.retests, identity, check)
    is_taken = plan.pages.has(check.page)
    times == (if is_taken and is_wanted(report.defects, filter, identity, check) { 1 } else { 0 })
      and (times == 0 or register.is_failing(identity, check))
      and if is_taken and filter == Filter {} and is_owed_a_retest(register, identity, check) {
        times == 1
      }
  }

  if Register.of(site, entries, today) returns register
      and Report.new(site, register) returns report
      and Plan.new(site, report, entries, limit, filter) returns plan {
    // This is why the report has no defect twice.
    prove every named, record in register.records { record.subject.identity == named }

    taken_as_often(plan, retest.wanted(report, entries, filter), identity, check)
    wanted_is_failing(register, report, filter, identity, check)
  }
}

pub spec fn is_owed_a_retest(register: Register, identity: Identity, check: Check) -> Bool {
  register.records.get(identity) is some(record)
    and record.defect.tracks.get(check.setup) is some(track)
    and track.failing_pages.has(check.page)
    and (track.is_claimed or not track.is_waived(register.day))
}

// Returns none if the log is refused, or the defect hadn't been found by that day.
fn record_on(site: Site, entries: [Entry], identity: Identity, day: Date) -> Record? {
  claim if result is some(record) { record.follows(history.of(by_date(entries), identity, day)) }

  register = Register.of(site, entries, day) catch _ { return none }
  register.records.get(identity)
}
