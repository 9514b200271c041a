// README.md's examples run as shown.

import server/scenarios { CommandResult }
import ../main { example_log, example_site, run, sheet_file }

const readme: Str = embed "../../README.md"

test "the README's example prints what the README shows" with scenarios {
  stdout = readme.cut_text("```text\n").1?.cut_text("```").0 else panic("it has an example")
  expect run(example_site, [example_log], "--on 2027-01-07 --only overdue --only back")
    == CommandResult { stdout }
}

test "the README's round of planning goes as the README says" with scenarios {
  [printed, filled] = readme.split_text("```csv\n").list()[1..].map(rest => rest.cut_text("```").0)
    else panic("it has two sheets")
  expect run(example_site, [example_log], "--on 2027-01-07 --plan 2")
    == CommandResult { stdout: printed, stderr: "Retests: 2 of 2. Pages: 2 of 2.\n" }

  logs = [example_log, sheet_file(filled)]
  expect run(example_site, logs, "--on 2027-01-14").stdout.contains("Coupon field\n  fixed\n")
  expect run(example_site, logs, "--on 2027-01-14 --plan 2").stdout.lines()[1..]
    == [printed.lines()[2].replace("2027-01-07", "2027-01-14")]
}

test "the README's example has a defect of each kind" with scenarios {
  expect run(example_site, [example_log], "--on 2027-01-07").stdout.lines()[..2] == [
    "4 defects on 2027-01-07: 1 open, 1 unverified, 1 waived, 1 fixed",
    "Of those, 1 overdue and 1 back again",
  ]
}
