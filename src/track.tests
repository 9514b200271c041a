import ./samples { day }

test "every page that failed has to pass" {
  var track = Track.new("/", day(1))
  track.record_failure("/cart", day(1))
  track.record_pass("/", day(2))
  track.record_pass("/help", day(2))
  expect track.status(day(2)) == :open
  track.record_pass("/cart", day(3))
  expect track.status(day(3)) == :fixed
}

test "a claimed fix is unverified until it's retested" {
  var track = Track.new("/", day(1))
  track.record_claim()
  expect track.status(day(2)) == :unverified and track.is_owed(day(2))
  track.record_failure("/", day(3))
  expect track.status(day(3)) == :open and track.back_since() is none
}

test "a waiver holds through its last day, even if the defect is seen again" {
  var track = Track.new("/", day(1))
  track.record_waiver(Waiver { reason: "vendor's widget", until: day(10) })
  track.record_failure("/", day(5))
  expect track.status(day(10)) == :waived and not track.is_owed(day(10))
  expect track.status(day(11)) == :open and track.is_owed(day(11))
}

test "a claimed fix shows through a waiver, which still holds" {
  var track = Track.new("/", day(1))
  track.record_waiver(Waiver { reason: "vendor's widget" })
  track.record_claim()
  expect track.status(day(900)) == :unverified and not track.is_owed(day(900))
}

test "a return isn't covered by an old waiver, and a later pass doesn't hide it" {
  var track = Track.new("/", day(1))
  track.record_waiver(Waiver { reason: "vendor's widget" })
  track.record_pass("/", day(2))
  track.record_pass("/", day(3))
  track.record_failure("/cart", day(3))
  expect track.status(day(3)) == :open and track.back_since() == day(3)
}

test "a pass and a failure on the same day aren't a return" {
  var track = Track.new("/", day(1))
  track.record_waiver(Waiver { reason: "vendor's widget" })
  track.record_pass("/", day(2))
  track.record_failure("/cart", day(2))
  expect track.status(day(2)) == :waived and track.back_since() is none
}

test "a setup is back since its latest return, until it's fixed again" {
  var track = Track.new("/", day(1))
  track.record_pass("/", day(2))
  track.record_failure("/", day(3))
  track.record_pass("/", day(4))
  expect track.back_since() is none

  // That fix didn't last the day, so it's still the same return.
  track.record_failure("/", day(4))
  expect track.back_since() == day(3)
  track.record_pass("/", day(5))
  track.record_failure("/", day(6))
  expect track.back_since() == day(6)
}
