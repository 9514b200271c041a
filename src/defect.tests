import ./samples { critical, day, keyboard, minor, screen_reader }

// A minor defect that failed in both setups on day 1, and so is due on day 31.
fn failing_both() -> Defect {
  var defect = Defect.new(keyboard("/"), minor(), day(1))
  defect.apply(:found(screen_reader("/"), minor()), day(1))
  defect
}

test "a defect closes only when every setup that failed has passed" {
  var defect = failing_both()
  defect.apply(:passed(keyboard("/")), day(2))
  defect.apply(:passed(screen_reader("/cart")), day(2))
  expect defect.status(day(2)) == :open
  defect.apply(:passed(screen_reader("/")), day(3))
  expect defect.status(day(3)) == :fixed and not defect.is_overdue(day(99))
}

test "a claimed fix neither closes a defect nor stops the clock" {
  var defect = failing_both()
  defect.apply(:claimed("keyboard"), day(2))
  expect defect.status(day(2)) == :open
  defect.apply(:claimed(none), day(3))
  expect defect.status(day(3)) == :unverified
  expect not defect.is_overdue(day(31)) and defect.is_overdue(day(32))
}

test "a waiver lifts the deadline only in the setups that it covers" {
  var defect = failing_both()
  defect.apply(:waived("screen reader", Waiver { reason: "its own bug", until: day(50) }), day(2))
  expect defect.status(day(40)) == :open and defect.is_overdue(day(40))
  defect.apply(:passed(keyboard("/")), day(41))
  expect defect.status(day(50)) == :waived and not defect.is_overdue(day(50))
  expect defect.status(day(51)) == :open and defect.is_overdue(day(51))
}

test "a waiver doesn't cover a setup that fails later" {
  var defect = Defect.new(keyboard("/"), minor(), day(1))
  defect.apply(:waived(none, Waiver { reason: "redesign" }), day(2))
  defect.apply(:found(screen_reader("/"), minor()), day(3))
  expect defect.status(day(3)) == :open
}

test "a claim or a waiver for a setup that has never failed is refused, and changes nothing" {
  found = Defect.new(keyboard("/"), minor(), day(1))
  var defect = copy found
  expect defect.apply(
    each(:claimed("screen reader"), :waived("screen reader", Waiver { reason: "redesign" })),
    day(2),
  ) fails NeverFailed { setup: "screen reader" }
  expect defect == found
}

test "a later finding can bring the deadline forward, and never puts it back" {
  var defect = failing_both()
  defect.apply(:failed(keyboard("/"), none), day(5))
  expect defect.due == day(31)
  defect.apply(:failed(keyboard("/"), critical()), day(10))
  defect.apply(:found(keyboard("/"), minor()), day(11))
  expect defect.due == day(17) and defect.severity() == critical()
}

test "of two severities that allow the same number of days, the earlier stays" {
  blocker = Severity { name: "blocker", days_to_repair: 7 }
  var defect = Defect.new(keyboard("/"), critical(), day(1))
  defect.apply(
    each(:found(keyboard("/"), blocker), :failed(keyboard("/"), blocker)),
    each(day(1), day(2)),
  )
  expect defect.severity() == critical() and defect.due == day(8)
}

test "a returning defect keeps its history, and gets a new deadline" {
  var defect = Defect.new(keyboard("/"), critical(), day(1))
  defect.apply(:passed(keyboard("/")), day(2))
  defect.apply(:found(screen_reader("/"), minor()), day(60))
  expect defect.is_back() and defect.first_found == day(1) and defect.returns == [day(60)]
  expect defect.due == day(90) and defect.severity() == minor()
  defect.apply(:passed(screen_reader("/")), day(61))
  expect not defect.is_back() and defect.returns == [day(60)]
}

test "passing in one setup and failing in another on the same day doesn't restart the clock" {
  var defect = Defect.new(keyboard("/"), minor(), day(1))
  defect.apply(:passed(keyboard("/")), day(40))
  defect.apply(:found(screen_reader("/"), minor()), day(40))
  expect not defect.is_back() and defect.is_overdue(day(40))
}

test "a deadline past the end of the calendar is refused" {
  expect Defect.new(keyboard("/"), minor(), Date {
    year: 9999,
    month: 12,
    day: 2,
  }) fails DeadlineTooFar {}
}

test "a waiver is refused, and changes nothing, if it's too mild for a failing setup that it covers" {
  var defect = failing_both()
  defect.apply(:failed(screen_reader("/"), critical()), day(2))
  before = copy defect
  waiver = Waiver { reason: "low impact", stated_severity: minor() }
  expect defect.apply(:waived(each(none, "screen reader"), waiver), day(3)) fails TooMild {
    stated: minor(),
    setup: "screen reader",
    actual: critical(),
  }

  expect defect == before
  defect.apply(:waived("keyboard", waiver), day(3))
  defect.apply(:passed(screen_reader("/")), day(4))
  defect.apply(:waived(none, waiver), day(5))
  expect defect.status(day(5)) == :waived
}

test "a waiver that says it's for more than its setup has covers no more" {
  var defect = Defect.new(keyboard("/"), minor(), day(1))
  defect.apply(:waived(none, Waiver { reason: "redesign", stated_severity: critical() }), day(2))
  defect.apply(:failed(keyboard("/"), critical()), day(3))
  expect defect.status(day(3)) == :open
}

test "a setup uses the defect's severity only until it's given one" {
  var defect = Defect.new(keyboard("/"), critical(), day(1))
  defect.apply(:failed(screen_reader("/"), none), day(2))
  defect.apply(:failed(screen_reader("/"), none), day(3))
  waiver = Event.waived("screen reader", Waiver { reason: "low impact", stated_severity: minor() })
  expect defect.apply(waiver, day(4)) fails TooMild { .. }
  defect.apply(:failed(screen_reader("/"), minor()), day(5))
  defect.apply(waiver, day(6))
  expect defect.tracks["screen reader"].cover?.severity == minor()
}

// This tries every three failures after every such start, so swapping neighbors reaches each order.
test "the order of a day's failures never changes the deadline" {
  checks = [keyboard("/"), screen_reader("/")]
  severities: List<Severity?> = [none, critical(), minor()]
  failures = checks.flat_map(check => severities.map(given => Event.failed(check, given)))

  var start = Defect.new(checks[0], each(critical(), minor()), day(1))
  start.apply(each(failures), day(1))
  for check in checks[..each(0..=2)] { start.apply(:passed(check), day(1)) }
  if each(false, true) { start.apply(:found(checks[1], minor()), day(40)) }

  today = day(each(40, 41))
  for a in failures {
    for b in failures {
      for c in failures {
        due = due_after(start, [a, b, c], today)
        expect due_after(start, [b, a, c], today) == due
          and due_after(start, [a, c, b], today) == due
      }
    }
  }
}

fn due_after(take start: Defect, events: [Event], today: Date) -> Date {
  var defect = start
  for event in events { defect.apply(event, today) }
  defect.due
}

test "a retest with no severity takes the defect's if its setup's is no more urgent" {
  blocker = Severity { name: "blocker", days_to_repair: 7 }
  var defect = Defect.new(keyboard("/"), critical(), day(1))
  defect.apply(:failed(screen_reader("/"), each(none, minor(), blocker)), day(1))
  for check in [keyboard("/"), screen_reader("/")] { defect.apply(:passed(check), day(2)) }
  defect.apply(:failed(screen_reader("/"), none), day(40))
  expect defect.severity() == critical() and defect.due == day(47)
}

test "a retest with no severity drops no waiver unless it's the return" {
  var defect = Defect.new(keyboard("/"), critical(), day(1))
  defect.apply(:passed(keyboard("/")), day(2))
  defect.apply(:found(keyboard("/"), minor()), day(40))
  defect.apply(:waived(none, Waiver { reason: "redesign" }), day(40))
  defect.apply(:failed(keyboard("/"), none), day(40))
  expect defect.severity() == critical() and defect.status(day(40)) == :waived
}
