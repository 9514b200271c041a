// What one event has to do to a defect. Only claims use these rules, and they call none of the code
// that they judge. history.stet has the rules for a whole log.

part of defect

// Returns true if the defect has failed this check, and hasn't passed it since.
pub spec fn Defect.is_failing(self, check: Check) -> Bool {
  @tracks.get(check.setup) is some(track) and track.failing_pages.has(check.page)
}

// Returns true if nothing is failing, and every fix was on an earlier day. Claims use this in place
// of `was_fixed_before`, so that they can catch a slip there.
pub spec fn Defect.is_settled_before(self, day: Date) -> Bool {
  every _, track in @tracks { track.failing_pages.is_empty() and track.changed_on < day }
}

pub spec fn Defect.is_settled_in(self, setup: Setup, day: Date) -> Bool {
  @tracks.get(setup) is some(track) and track.failing_pages.is_empty() and track.changed_on < day
}

pub spec fn Defect.terms(self) -> Terms? { Terms { severity: try @grade.severity, due: @due } }

pub spec fn Defect.severity_in(self, setup: Setup) -> Severity? {
  @tracks.get(setup)?.grade.severity else @grade.severity
}

// Returns true if a failing setup within the scope has a severity that allows fewer days.
pub spec fn Defect.is_worse_than(self, scope: Setup?, stated: Severity) -> Bool {
  any setup, track in @tracks {
    (scope is none or scope == setup)
      and not track.failing_pages.is_empty()
      and @severity_in(setup) is some(actual)
      and stated.days_to_repair > actual.days_to_repair
  }
}

pub spec fn Defect.is_understated(self, event: Event) -> Bool {
  event is :waived(scope, waiver)
    and waiver.stated_severity is some(stated)
    and @is_worse_than(scope, stated)
}

pub spec fn Defect.is_unchanged_after(self, day: Date) -> Bool {
  every _, track in @tracks { track.changed_on <= day }
}

// The rule for closing: only a pass of the very same check undoes a failure.
pub spec fn is_failing_after(event: Event, check: Check, was_failing: Bool) -> Bool {
  match event {
    :found(tested, _) | :failed(tested, _) => was_failing or tested == check
    :passed(tested) => was_failing and tested != check
    :claimed(_) | :waived(_, _) | :planned(_) => was_failing
  }
}

pub spec fn Defect.checks_follow(self, before: Defect, event: Event) -> Bool {
  every check: Check {
    @is_failing(check) == is_failing_after(event, check, before.is_failing(check))
  }
}

// A fixed defect that fails on a later day is back again, and nothing else counts as a return. A
// fix only counts once its day is over, and then only a failure undoes it.
pub spec fn Defect.returns_follow(self, before: Defect, event: Event, day: Date) -> Bool {
  is_failure = event is :found(_, _) | :failed(_, _)
  was_settled = before.is_settled_before(day)
  @returns == (if is_failure and was_settled { before.returns + [day] } else { before.returns })
    and if before.is_unchanged_after(day) {
      @is_unchanged_after(day) and @is_settled_before(day) == (was_settled and not is_failure)
    }
}

// A claimed fix reaches the setups that it covers, and no others.
pub spec fn Defect.claimed_fixes_follow(self, before: Defect, event: Event) -> Bool {
  :claimed(scope) = event else return true
  every setup, was in before.tracks {
    @tracks.get(setup)?.is_claimed == (was.is_claimed or scope is none or scope == setup)
  }
}

pub spec fn Defect.each_setup_follows(self, before: Defect, event: Event, day: Date) -> Bool {
  (every setup: Setup { @setup_follows(before, setup, event, day) })
    and every setup: Setup { @severity_follows(before, setup, event, day) }
}

// A setup is tracked from its first failure. It comes back, and gains or loses a waiver, just when
// it should.
pub spec fn Defect.setup_follows(
  self,
  before: Defect,
  setup: Setup,
  event: Event,
  day: Date,
) -> Bool {
  is_failure = history.is_failure_in(event, setup)
  is_return = is_failure and before.is_settled_in(setup, day)
  kept = before.tracks.get(setup)?.cover
  severity = before.severity_in(setup) else return false
  cover: Cover? = if event is :waived(scope, waiver)
      and (scope is none or scope == setup)
      and before.tracks.has(setup) {
    Cover { waiver, severity }
  } else if is_return or kept is some(held) and history.is_worse_in(event, setup, held.severity) {
    none
  } else {
    kept
  }

  @tracks.has(setup) == (before.tracks.has(setup) or is_failure)
    and @tracks.get(setup)?.cover == cover
    and @is_settled_in(setup, day) == (before.is_settled_in(setup, day) and not is_failure)
    and @tracks.get(setup)?.returned_on
      == if is_return { day } else { before.tracks.get(setup)?.returned_on }
}

// What one event does to one setup's own severity.
pub spec fn Defect.severity_follows(
  self,
  before: Defect,
  setup: Setup,
  event: Event,
  day: Date,
) -> Bool {
  grade = @tracks.get(setup)?.grade else return true
  was = before.tracks.get(setup)?.grade
  is_failure = history.is_failure_in(event, setup)
  counted = history.given_by(event) else history.remembered_before(was, day)
  severity = if not is_failure {
    was?.severity
  } else if before.is_settled_in(setup, day) {
    counted
  } else {
    history.most_urgent(was?.severity, counted)
  }

  grade.severity == severity
    and history.remembered_before(grade, day) == history.remembered_before(was, day)
    and grade.failed_on == if is_failure { day } else { was?.failed_on }
}

// What one event does to the defect's severity and deadline.
pub spec fn Defect.terms_follow(self, before: Defect, event: Event, day: Date) -> Bool {
  kept = before.terms() else return false
  now = @terms()
  if history.remembered_before(@grade, day) != history.remembered_before(before.grade, day) {
    return false
  }

  (:found(check, _) | :failed(check, _)) =
    event else return now == kept and @grade.failed_on == before.grade.failed_on

  own = history.remembered_before(before.tracks.get(check.setup)?.grade, day)
  severity = history.given_by(event)
    else history.most_urgent(history.remembered_before(before.grade, day), own)
    else kept.severity
  due = day.plus_days(severity.days_to_repair) else return false
  fresh = Terms { severity, due }
  @grade.failed_on == day
    and now == if before.is_settled_before(day) { fresh } else { history.tightened(kept, fresh) }
}
