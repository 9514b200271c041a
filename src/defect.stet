// The life of one defect, across all the setups that it has failed in.

part defect_rules

import time { Date }
import ./entry { Entry }
import ./grade { Grade }
import ./history { History, Terms }
import ./site { Page, Setup, Severity, more_urgent }
import ./track { Cover, Status, Track, Waiver }

// One page, tested in one setup.
pub data Check { page: Page, setup: Setup }

// A claim or a waiver that names no setup covers each one that the defect has failed in so far.
pub type Event =
  | found(Check, Severity)
  | failed(Check, Severity?)  // a retest, which goes by the day before if it gives no severity
  | passed(Check)
  | claimed(Setup?)
  | waived(Setup?, Waiver)
  | planned(Check)  // a retest that nobody has done yet, which changes nothing

// Returns the setup that a claim or a waiver names, if any.
pub fn Event.scope(self) -> Setup? {
  if self is :claimed(scope) | :waived(scope, _) { scope } else { none }
}

// A claim or a waiver names a setup in which there's nothing to fix or to waive.
pub data NeverFailed { setup: Setup }

NeverFailed is Shown {
  fn text(self) -> Text { "no earlier entry has this defect failing in \"{@setup}\"" }
}

// A waiver's own severity allows more days than that of a failing setup that it covers.
pub data TooMild { stated: Severity, setup: Setup, actual: Severity }

TooMild is Shown {
  fn text(self) -> Text {
    "the waiver says \"{@stated.name}\", but the defect is \"{@actual.name}\" in \"{@setup}\""
  }
}

// The deadline would be later than any date that can be written.
pub data DeadlineTooFar {}

DeadlineTooFar is Shown {
  fn text(self) -> Text { "the deadline would be after the year 9999" }
}

pub type Defect {
  pub readonly first_found: Date,
  pub readonly returns: List<Date> = [],  // each day that it came back after it was fixed
  pub readonly grade: Grade,
  pub readonly due: Date,  // the last day to repair it
  pub readonly tracks: Map<Setup, Track>,
} where grade.severity is not none

fn deadline(severity: Severity, day: Date) -> Date {
  claim if succeeds { time.days_between(day, result) == severity.days_to_repair }

  day.plus_days(severity.days_to_repair) else fail DeadlineTooFar {}
}

pub fn Defect.new(check: Check, severity: Severity, day: Date) -> Defect {
  claim if succeeds {
    every other: Check { result.is_failing(other) == (other == check) }
  }

  claim if succeeds {
    every first: Entry {
      if first.event == :found(check, severity) and first.date == day {
        history.leads_to([first], result)
      }
    }
  }

  tracks = Map.of_pairs([(check.setup, Track.new(check.page, severity, day))])
  Defect { first_found: day, grade: Grade.new(severity, day), due: deadline(severity, day), tracks }
}

pub fn Defect.is_fixed(self) -> Bool { @tracks.all((_, track) => track.is_fixed()) }

pub fn Defect.was_fixed_before(self, day: Date) -> Bool {
  @tracks.all((_, track) => track.was_fixed_before(day))
}

pub fn Defect.severity(self) -> Severity {
  @grade.severity else panic("a defect's first finding gives it a severity")
}

// A defect has the status of whichever setup is furthest from being fixed.
pub fn Defect.status(self, day: Date) -> Status {
  claim (result == :fixed) == every check: Check { not @is_failing(check) }

  // Each page that a setup still fails on is a failing check.
  prove every setup, track in @tracks {
    track.is_fixed() or @is_failing(Check { page: track.failing_pages.key_at(0), setup })
  }

  if @is_fixed() { return :fixed }
  if @tracks.any((_, track) => track.status(day) == :open) { return :open }
  if @tracks.any((_, track) => track.status(day) == :unverified) { :unverified } else { :waived }
}

pub fn Defect.is_overdue(self, day: Date) -> Bool {
  // Only a waiver that hasn't run out keeps a late defect off the list.
  claim result
    == (day > @due and any _, track in @tracks {
      not track.failing_pages.is_empty()
        and (track.cover is none or track.cover?.waiver.until is some(last_day) and last_day < day)
    })

  day > @due and @tracks.any((_, track) => track.is_owed(day))
}

// One setup that came back is enough, even if the defect as a whole was never fixed.
pub fn Defect.is_back(self) -> Bool {
  not @returns.is_empty() and not @is_fixed()
    or @tracks.any((_, track) => track.back_since() is not none)
}

// Events have to come in the order of their days.
pub fn Defect.apply(edit self, event: Event, day: Date) {
  // An event that's refused changes nothing, and nor does a planned retest.
  claim if fails { identical(self, old self) }
  claim if event is :planned(_) { succeeds and identical(self, old self) }

  // A claim or a waiver is refused just when it names a setup where the defect has never failed,
  // or the waiver is too mild.
  claim if event is :claimed(scope) | :waived(scope, _) {
    fails
      == (scope is some(setup) and not (old @tracks).has(setup) or (old self).is_understated(event))
  }

  // Nothing makes a defect look new, or buys more time for one that's still there.
  claim @first_found == old @first_found
  claim (old self).is_fixed() or @due <= old @due

  // An event that's accepted does what defect_rules.stet says.
  claim if succeeds { @checks_follow(old self, event) }
  claim if succeeds { @returns_follow(old self, event, day) }
  claim if succeeds { @claimed_fixes_follow(old self, event) }
  claim if succeeds { @each_setup_follows(old self, event, day) }
  claim if succeeds { @terms_follow(old self, event, day) }

  // This is scaffolding, which carries those rules from one event to a whole log.
  claim every past: History, next: Entry {
    if succeeds
        and history.leads_to(past.entries, old self)
        and history.is_next(past.entries, next, event, day) {
      history.leads_to(past.entries + [next], self)
    }
  } by {
    history.agree_on_next(past.entries, next, old self, self)
  }

  if event.scope() is some(setup) and not @tracks.has(setup) { fail NeverFailed { setup } }
  if event is :waived(scope, waiver) and waiver.stated_severity is some(stated) {
    @check_stated_severity(scope, stated)
  }

  match event {
    :found(check, severity) => @record_failure(check, severity, day)
    :failed(check, severity) => @record_failure(check, severity, day)
    :passed(check) => if edit @tracks.get(check.setup) is some(track) {
      track.record_pass(check.page, day)
    }
    :claimed(scope) => for setup, edit track in @tracks {
      if covers(scope, setup) { track.record_claim() }
    }
    :waived(scope, waiver) => {
      defect_severity = @severity()
      for setup, edit track in @tracks {
        if covers(scope, setup) { track.record_waiver(waiver, defect_severity) }
      }
    }
    :planned(_) => {}
  }
}

fn covers(scope: Setup?, setup: Setup) -> Bool { scope is none or scope == setup }

fn Defect.check_stated_severity(self, scope: Setup?, stated: Severity) {
  claim fails == @is_worse_than(scope, stated)

  for setup, track in @tracks {
    if not covers(scope, setup) or track.is_fixed() { continue }
    actual = track.severity_or(@severity())
    if actual.is_more_urgent_than(stated) { fail TooMild { stated, setup, actual } }
  }
}

// Returns the severity of a retest that gives none. On the defect's first day there's no day before
// to go by, so it repeats the current one, which changes nothing.
fn Defect.implied_severity(self, setup: Setup, day: Date) -> Severity {
  more_urgent(@grade.severity_before(day), @tracks.get(setup)?.grade.severity_before(day))
    else @severity()
}

fn Defect.record_failure(edit self, check: Check, given: Severity?, day: Date) {
  severity = given else @implied_severity(check.setup, day)
  due = deadline(severity, day)  // This can fail, so it comes before any change.
  has_come_back = @was_fixed_before(day)
  @grade = @grade.after_failure(severity, day, has_come_back)
  if has_come_back { @returns.push(day) }
  if has_come_back or due < @due { @due = due }

  if edit @tracks.get(check.setup) is some(track) {
    track.record_failure(check.page, given, day)
  } else {
    @tracks[check.setup] = Track.new(check.page, given, day)
  }
}
