part of promises

proof fn history_is_in_order(log: [Entry], identity: Identity, day: Date) {
  require is_in_order(log)

  claim is_in_order(history.of(log, identity, day))
}

proof fn history_is_overdue(past: [Entry], defect: Defect, finding: Entry, today: Date) {
  require is_in_order(past), history.leads_to(past, defect)
  require past.has(finding), is_neglected(past, finding, today)
  require every entry in past {
    entry.subject.identity == finding.subject.identity and entry.date <= today
  }

  claim defect.is_overdue(today)

  :found(check, severity) = finding.event else return
  last_day = finding.date.plus_days(severity.days_to_repair) else return
  failure_stands(past, finding, check, last_day)
  prove defect.is_failing(check)
}

// Until its check passes, a finding keeps the defect from closing, and so from getting new terms.
proof fn failure_stands(past: [Entry], finding: Entry, check: Check, last_day: Date) {
  require is_in_order(past), past.has(finding)
  require finding.event is :found(tested, severity)
    and tested == check
    and finding.date.plus_days(severity.days_to_repair) == last_day
  require every entry in past { entry.event != :passed(check) or entry.date < finding.date }

  claim history.is_failing(past, check)
  claim if history.terms(past) is some(terms) { terms.due <= last_day }

  if past[past.size - 1] != finding {
    failure_stands(past[..past.size - 1], finding, check, last_day)
  }
}

// Any waiver that the setup gets is for a milder severity, so the failure drops it.
proof fn worse_drops_cover(
  past: [Entry],
  failure: Entry,
  check: Check,
  severity: Severity,
  today: Date,
) {
  require is_in_order(past), only_milder_was_waived(past, failure, check.setup, severity, today)
  require failure.event == :found(check, severity) or failure.event == :failed(check, severity)
  require every entry in past {
    entry.subject.identity == failure.subject.identity and entry.date <= today
  }

  claim if history.cover_in(past, check.setup) is some(cover) {
    cover.severity.days_to_repair > severity.days_to_repair and not past.has(failure)
  }

  if past.size > 0 {
    rest = past[..past.size - 1]
    severity_was_given(rest)
    own_severity_was_given(rest, check.setup)
    own_severity_is_kept(rest, check.setup)
    prove every waiver in past {
      if was_graded_before(past, waiver, check.setup) {
        was_graded_before(rest, waiver, check.setup)
      }
    }

    worse_drops_cover(rest, failure, check, severity, today)
  }
}

// A defect's severity is always one that some entry gave it.
proof fn severity_was_given(past: [Entry]) {
  claim if history.terms(past) is some(terms) {
    any entry in past {
      entry.event is :found(_, given) | :failed(_, some(given)) and given == terms.severity
    }
  }

  last = past.last() else return
  rest = past[..past.size - 1]
  eve = history.eve_of(rest, last.date)
  severity_was_given(rest)
  severity_was_given(eve)
  if last.event is :failed(check, _) { own_severity_was_given(eve, check.setup) }
}

// A setup's severity is always one that some entry gave that setup.
proof fn own_severity_was_given(past: [Entry], setup: Setup) {
  claim if history.severity_in(past, setup) is some(severity) {
    any entry in past {
      history.is_failure_in(entry.event, setup) and history.given_by(entry.event) == severity
    }
  }

  last = past.last() else return
  rest = past[..past.size - 1]
  eve = history.eve_of(rest, last.date)
  own_severity_was_given(rest, setup)
  own_severity_was_given(eve, setup)
}

// Once a setup has been given a severity, it always has one, even after a return that gives none.
proof fn own_severity_is_kept(past: [Entry], setup: Setup) {
  claim every entry in past {
    if history.is_failure_in(entry.event, setup) and history.given_by(entry.event) is not none {
      history.severity_in(past, setup) is not none
    }
  }

  last = past.last() else return
  rest = past[..past.size - 1]
  own_severity_is_kept(rest, setup)
  fixed_keeps_severity(rest, setup, last.date)
}

// A setup that was fixed before this day still has the day before's severity.
proof fn fixed_keeps_severity(past: [Entry], setup: Setup, day: Date) {
  claim if history.was_fixed_in(past, setup, day) {
    history.severity_in(history.eve_of(past, day), setup) == history.severity_in(past, setup)
  }

  last = past.last() else return
  fixed_keeps_severity(past[..past.size - 1], setup, day)
  if last.event is :found(check, _) | :failed(check, _) { prove history.is_failing(past, check) }
}

// Returns a history as it was at the end of a day.
spec fn until(past: [Entry], day: Date) -> [Entry] { past.filter(entry => entry.date <= day) }

proof fn history_until(log: [Entry], identity: Identity, earlier: Date, later: Date) {
  require earlier <= later

  claim identical(
    until(history.of(log, identity, later), earlier),
    history.of(log, identity, earlier),
  )
}

// Leaving off the last entry changes nothing about the days before it.
proof fn until_last(past: [Entry], day: Date) {
  require is_in_order(past), past.size > 0

  claim identical(
    until(past, day),
    if past[past.size - 1].date <= day { past } else { until(past[..past.size - 1], day) },
  )
}

proof fn return_is_seen(
  start: [Entry],
  past: [Entry],
  before: Record,
  after: Record,
  earlier: Date,
  later: Date,
) {
  require is_in_order(past), identical(start, until(past, earlier))
  require before.follows(start), after.follows(past)

  claim after.subject == before.subject and after.defect.first_found == before.defect.first_found
  claim if before.defect.status(earlier) == :fixed {
    after.defect.status(later) == :fixed
      or after.defect.is_back() and not after.defect.returns.is_empty()
  }

  if before.defect.status(earlier) == :fixed { clear_or_returned(past, earlier) }
}

// After a day on which it was clear, the first failure is a return.
proof fn clear_or_returned(past: [Entry], earlier: Date) {
  require is_in_order(past), until(past, earlier).size > 0, history.is_clear(until(past, earlier))

  claim history.returns(past).size > 0
    or history.is_clear(past)
      and (past[past.size - 1].date <= earlier
        or history.was_clear_before(past, past[past.size - 1].date))

  last = past[past.size - 1]
  if last.date > earlier { clear_or_returned(past[..past.size - 1], earlier) }
}

proof fn setup_return_is_seen(
  start: [Entry],
  past: [Entry],
  before: Defect,
  after: Defect,
  setup: Setup,
  earlier: Date,
  later: Date,
) {
  require is_in_order(past), identical(start, until(past, earlier))
  require every entry in past { entry.date <= later }
  require history.leads_to(start, before), history.leads_to(past, after)

  claim shows_return(before, after, setup, earlier, later)

  was = before.tracks.get(setup) else return
  now = after.tracks.get(setup) else return
  if was.failing_pages.is_empty() and not now.failing_pages.is_empty() {
    prove history.is_failing(past, Check { page: now.failing_pages.key_at(0), setup })
    prove history.is_fixed_in(start, setup)
    fixed_or_returned(past, setup, earlier)
  }
}

// After a day on which a setup was fixed, its first failure is a return.
proof fn fixed_or_returned(past: [Entry], setup: Setup, earlier: Date) {
  require is_in_order(past), history.is_fixed_in(until(past, earlier), setup)

  claim history.last_return_in(past, setup) is some(day)
      and earlier < day <= past[past.size - 1].date
    or history.is_fixed_in(past, setup)
      and (past[past.size - 1].date <= earlier
        or history.was_fixed_in(past, setup, past[past.size - 1].date))

  last = past[past.size - 1]
  rest = past[..past.size - 1]
  until_last(past, earlier)
  if last.date > earlier { fixed_or_returned(rest, setup, earlier) }
}

// A return needs a day that ended with the defect clear.
proof fn no_return(past: [Entry], earlier: Date, date: Date) {
  require is_in_order(past), earlier < date
  require every day: Date {
    if earlier <= day < date { not history.is_clear(until(past, day)) }
  }

  claim not history.was_clear_before(past, date)

  last = past.last() else return
  if last.date >= date { no_return(past[..past.size - 1], earlier, date) }
}

proof fn terms_only_tighten(past: [Entry], earlier: Date, later: Date) {
  require is_in_order(past),
    until(past, earlier).size > 0,
    every entry in past { entry.date <= later }
  require every day: Date {
    if earlier <= day < later { not history.is_clear(until(past, day)) }
  }

  claim history.returns(past) == history.returns(until(past, earlier))
  claim if history.terms(past) is some(after) {
    history.terms(until(past, earlier)) is some(before) and after.due <= before.due
  }

  last = past[past.size - 1]
  until_last(past, earlier)
  if last.date > earlier {
    rest = past[..past.size - 1]
    no_return(rest, earlier, last.date)
    terms_only_tighten(rest, earlier, last.date)
  }
}

// Returns the days that an event allows, if it's a failure with a severity to go by. That depends
// only on the days before its own.
spec fn days_given(eve: [Entry], event: Event) -> Int? {
  (:found(check, _) | :failed(check, _)) = event else return none
  implied = history.most_urgent(history.terms(eve)?.severity, history.severity_in(eve, check.setup))
  severity = history.given_by(event) else try implied
  severity.days_to_repair
}

spec fn fails_on(past: [Entry], day: Date) -> Bool {
  any entry in past {
    entry.date == day and entry.event is :found(_, _) | :failed(_, _)
  }
}

// This is the earliest of the deadlines that the day's failures give, and of any that still stood.
spec fn is_earliest(past: [Entry], day: Date, due: Date) -> Bool {
  eve = history.eve_of(past, day)
  stood: Date? = if history.was_clear_before(eve, day) { none } else { history.terms(eve)?.due }
  left = time.days_between(day, due)
  (if stood is some(kept) { due <= kept })
    and (every entry in past {
      if entry.date == day and days_given(eve, entry.event) is some(days) { left <= days }
    })
    and (stood == due
      or any entry in past { entry.date == day and days_given(eve, entry.event) == left })
}

proof fn quiet_day(past: [Entry], day: Date) {
  require is_in_order(past), every entry in past { entry.date <= day }

  claim history.was_clear_before(past, day)
    == (history.was_clear_before(history.eve_of(past, day), day) and not fails_on(past, day))
  claim fails_on(past, day) or history.terms(past) == history.terms(history.eve_of(past, day))

  last = past.last() else return
  rest = past[..past.size - 1]
  if last.date == day { quiet_day(rest, day) }
}

proof fn deadline_is_earliest(past: [Entry], day: Date) {
  require is_in_order(past), every entry in past { entry.date <= day }

  claim if fails_on(past, day) and history.terms(past) is some(terms) {
    is_earliest(past, day, terms.due)
      and (history.terms(history.eve_of(past, day)) is not none
        or time.days_between(day, terms.due) == terms.severity.days_to_repair)
  }

  last = past.last() else return
  rest = past[..past.size - 1]
  if last.date == day {
    quiet_day(rest, day)
    deadline_is_earliest(rest, day)
    prove identical(history.eve_of(past, day), history.eve_of(rest, day))
  }
}

proof fn same_deadline(one: [Entry], other: [Entry], day: Date) {
  require is_in_order(one), every entry in one { entry.date <= day }
  require is_in_order(other), every entry in other { entry.date <= day }
  require differ_only_in_order(one, other, day)

  claim if history.terms(one) is some(ours) and history.terms(other) is some(theirs) {
    ours.due == theirs.due
  }

  prove every entry in one { entry.date != day or happens_on(other, entry.event, day) }
  prove every entry in other { entry.date != day or happens_on(one, entry.event, day) }
  prove fails_on(one, day) == fails_on(other, day)

  quiet_day(one, day)
  quiet_day(other, day)
  deadline_is_earliest(one, day)
  deadline_is_earliest(other, day)
}

// Taking whole pages neither loses nor repeats a retest.
proof fn taken_as_often(plan: Plan, wanted: [Retest], identity: Identity, check: Check) {
  require plan.has_whole_pages_of(wanted)

  claim times_listed(plan.retests, identity, check)
    == if plan.pages.has(check.page) { times_listed(wanted, identity, check) } else { 0 }

  prove is_permutation(plan.retests, wanted.filter(retest => plan.pages.has(retest.check.page)))
}

proof fn wanted_is_failing(
  register: Register,
  report: Report,
  filter: Filter,
  identity: Identity,
  check: Check,
) {
  require report.has_retests_of(register)

  claim if is_wanted(report.defects, filter, identity, check) {
    register.is_failing(identity, check)
  }

  claim if filter == Filter {} and is_owed_a_retest(register, identity, check) {
    is_wanted(report.defects, filter, identity, check)
  }
}
