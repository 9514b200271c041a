import ./samples { critical, day, minor }

test "every page that failed has to pass" {
  var track = Track.new("/", none, day(1))
  track.record_failure("/cart", none, day(1))
  track.record_pass("/", day(2))
  track.record_pass("/help", day(2))
  expect track.status(day(2)) == :open
  track.record_pass("/cart", day(3))
  expect track.status(day(3)) == :fixed
}

test "a claimed fix is unverified until it's retested" {
  var track = Track.new("/", none, day(1))
  track.record_claim()
  expect track.status(day(2)) == :unverified and track.is_owed(day(2))
  track.record_failure("/", none, day(3))
  expect track.status(day(3)) == :open and track.back_since() is none
}

test "a waiver holds through its last day, even if the defect is seen again" {
  var track = Track.new("/", none, day(1))
  track.record_waiver(Waiver { reason: "vendor's widget", until: day(10) }, minor())
  track.record_failure("/", none, day(5))
  expect track.status(day(10)) == :waived and not track.is_owed(day(10))
  expect track.status(day(11)) == :open and track.is_owed(day(11))
}

test "a claimed fix shows through a waiver, which still holds" {
  var track = Track.new("/", none, day(1))
  track.record_waiver(Waiver { reason: "vendor's widget" }, minor())
  track.record_claim()
  expect track.status(day(900)) == :unverified and not track.is_owed(day(900))
}

test "a return isn't covered by an old waiver, and a later pass doesn't hide it" {
  var track = Track.new("/", none, day(1))
  track.record_waiver(Waiver { reason: "vendor's widget" }, minor())
  track.record_pass("/", day(2))
  track.record_pass("/", day(3))
  track.record_failure("/cart", none, day(3))
  expect track.status(day(3)) == :open and track.back_since() == day(3)
}

test "a pass and a failure on the same day aren't a return" {
  var track = Track.new("/", none, day(1))
  track.record_waiver(Waiver { reason: "vendor's widget" }, minor())
  track.record_pass("/", day(2))
  track.record_failure("/cart", none, day(2))
  expect track.status(day(2)) == :waived and track.back_since() is none
}

test "a setup is back since its latest return, until it's fixed again" {
  var track = Track.new("/", none, day(1))
  track.record_pass("/", day(2))
  track.record_failure("/", none, day(3))
  track.record_pass("/", day(4))
  expect track.back_since() is none

  // That fix didn't last the day, so it's still the same return.
  track.record_failure("/", none, day(4))
  expect track.back_since() == day(3)
  track.record_pass("/", day(5))
  track.record_failure("/", none, day(6))
  expect track.back_since() == day(6)
}

test "a more urgent failure on any page drops the waiver, even one that has run out" {
  var track = Track.new("/", none, day(1))
  track.record_waiver(Waiver { reason: "low impact", until: each(none, day(2)) }, minor())
  track.record_failure("/cart", minor(), day(3))
  expect track.cover is not none
  track.record_failure("/cart", critical(), day(3))
  expect track.cover is none and track.is_owed(day(3))
}

test "a setup keeps its most urgent severity until it comes back" {
  var track = Track.new("/", critical(), day(1))
  track.record_failure("/", minor(), day(2))
  track.record_pass("/", day(3))
  expect track.grade.severity == critical()
  track.record_failure("/", minor(), day(4))
  track.record_failure("/", none, day(5))
  expect track.grade.severity == minor()
}

test "a failure with no severity repeats the day before's, wherever it comes in its day" {
  var track = Track.new("/", critical(), day(1))
  track.record_pass("/", day(2))
  rows: List<Severity?> = each([none], [none, minor()], [minor(), none], [minor(), minor(), none])
  for given in rows { track.record_failure("/", given, day(3)) }
  expect track.grade.severity == critical()
}
