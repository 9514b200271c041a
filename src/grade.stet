// How severe a defect is, or one of its setups.

import time { Date }
import ./site { Severity, more_urgent }

// A retest that gives no severity goes by the day before's, so that the order of a day's failures
// doesn't matter. That's why a grade remembers the day before's too.
pub type Grade {
  pub readonly severity: Severity?,          // the most urgent since it last came back, or ever
  pub readonly failed_on: Date,              // the last day that it failed
  pub readonly earlier_severity: Severity?,  // the one that it had the day before that
}

// Returns the grade after a first failure.
pub fn Grade.new(severity: Severity?, day: Date) -> Grade {
  Grade { severity, failed_on: day, earlier_severity: none }
}

// `day` can't be earlier than the last failure.
pub fn Grade.severity_before(self, day: Date) -> Severity? {
  if @failed_on < day { @severity } else { @earlier_severity }
}

// A return starts afresh, and any other failure can only make it more urgent.
pub fn Grade.after_failure(self, severity: Severity?, day: Date, is_return: Bool) -> Grade {
  Grade {
    severity: if is_return { severity } else { more_urgent(@severity, severity) },
    failed_on: day,
    earlier_severity: @severity_before(day),
  }
}
