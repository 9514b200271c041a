import ./samples { critical, day, minor }

test "only a return can make a grade milder" {
  grade = Grade.new(critical(), day(1))
  expect grade.after_failure(each(none, minor()), day(2), is_return: false).severity == critical()
  expect grade.after_failure(minor(), day(2), is_return: true).severity == minor()
}

test "the day before's severity outlasts any number of failures on one day" {
  var grade = Grade.new(minor(), day(1))
  expect grade.severity_before(day(1)) is none
  for _ in 0..each(1..=3) {
    grade = grade.after_failure(critical(), day(2), each(false, true))
  }

  expect grade.severity_before(day(2)) == minor() and grade.severity_before(day(3)) == critical()
}
