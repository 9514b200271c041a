// The state of one defect in one testing setup.

import time { Date }
import ./grade { Grade }
import ./site { Page, Severity }

pub type Status = open | unverified | waived | fixed

pub data Waiver {
  reason: Text,
  until: Date? = none,  // its last day. Without one, it lasts until the defect is fixed.
  stated_severity: Severity? = none,  // this can get it refused, but doesn't say what it covers
}

pub fn Waiver.holds_on(self, day: Date) -> Bool {
  if @until is some(last_day) { day <= last_day } else { true }
}

// A waiver covers the severity that its setup had when it was logged, and any that's no more
// urgent.
pub data Cover { waiver: Waiver, severity: Severity }

pub type Track {
  pub readonly failing_pages: Set<Page> = Set(),  // where it failed, and hasn't passed since
  pub readonly changed_on: Date,  // the last day that it failed, or that a failing page passed
  pub readonly is_claimed: Bool = false,
  pub readonly cover: Cover? = none,
  pub readonly returned_on: Date? = none,  // the last day that it came back after it was fixed
  pub readonly grade: Grade,  // it has no severity until a failure in this setup gives one
}

// `given` is the severity that its first failure was logged with, if any.
pub fn Track.new(page: Page, given: Severity?, day: Date) -> Track {
  claim every other: Page { result.failing_pages.has(other) == (other == page) }

  Track { failing_pages: Set.of([page]), changed_on: day, grade: Grade.new(given, day) }
}

pub fn Track.is_fixed(self) -> Bool { @failing_pages.is_empty() }

// One day's audit may pass on one page and fail on the next. That isn't a fix and a return,
// whichever was written down first, so a fix only counts here once its day is over.
pub fn Track.was_fixed_before(self, day: Date) -> Bool { @is_fixed() and @changed_on < day }

// Returns the day that it last came back, or none if it never has or is fixed again.
pub fn Track.back_since(self) -> Date? {
  if @is_fixed() { none } else { @returned_on }
}

pub fn Track.is_waived(self, day: Date) -> Bool {
  @cover is some(cover) and cover.waiver.holds_on(day)
}

// Returns true if the repair deadline applies to this setup. A claimed fix doesn't lift it.
pub fn Track.is_owed(self, day: Date) -> Bool { not @is_fixed() and not @is_waived(day) }

// A claimed fix comes before a waiver, so that the auditors see that there's something to retest.
pub fn Track.status(self, day: Date) -> Status {
  claim (result == :fixed) == @failing_pages.is_empty()

  if @is_fixed() { return :fixed }
  if @is_claimed { return :unverified }
  if @is_waived(day) { :waived } else { :open }
}

// `given` is the severity that this failure was logged with, if any.
pub fn Track.record_failure(edit self, page: Page, given: Severity?, day: Date) {
  claim every other: Page {
    @failing_pages.has(other) == (other == page or (old @failing_pages).has(other))
  }

  // A failure refutes a claimed fix, and a waiver covers neither a return nor a worse finding.
  claim not @is_claimed
  spec is_return = (old @failing_pages).is_empty() and old @changed_on < day
  claim @returned_on == if is_return { day } else { old @returned_on }
  spec is_worse = given is some(severity)
    and old @cover is some(cover)
    and severity.days_to_repair < cover.severity.days_to_repair
  claim @cover == if is_return or is_worse { none } else { old @cover }

  has_come_back = @was_fixed_before(day)
  @grade = @grade.after_failure(given else @grade.severity_before(day), day, has_come_back)
  if has_come_back {
    @returned_on = day
    @cover = none
  }

  if given is some(severity)
      and @cover is some(cover)
      and severity.is_more_urgent_than(cover.severity) {
    @cover = none
  }

  @failing_pages.add(page)
  @changed_on = day
  @is_claimed = false
}

pub fn Track.record_pass(edit self, page: Page, day: Date) {
  claim every other: Page {
    @failing_pages.has(other) == (other != page and (old @failing_pages).has(other))
  }

  if @failing_pages.swap_remove(page) { @changed_on = day }
}

pub fn Track.record_claim(edit self) { @is_claimed = true }

// A setup that has never been given a severity uses its defect's.
pub fn Track.severity_or(self, defect_severity: Severity) -> Severity {
  @grade.severity else defect_severity
}

pub fn Track.record_waiver(edit self, take waiver: Waiver, defect_severity: Severity) {
  @cover = Cover { waiver, severity: @severity_or(defect_severity) }
}
