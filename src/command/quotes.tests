// Stray quotes, which could hide a row in a cell or a heading.

import server/scenarios { CommandResult }
import ../main { File, client_site, log_file, refused, run }
import ../samples { log_of, sheet_of }

fn open_quote_on_line(line: Int) -> CommandResult {
  refused("log.csv:{line}: a quote is left open, and takes in a later row")
}

test "ditto marks can't hide a finding whose date is mistyped" with scenarios {
  rows = [
    `2027-01-05,found,/,,1.1.1,Logo,keyboard,minor,,"`,
    `05.01.2027,found,/cart,,3.3.2,Coupon,keyboard,critical,,"`,
  ]

  expect run(client_site, [log_file(rows)], "--on 2027-01-07") == open_quote_on_line(2)
}

test "two lines of the header's width get a note refused, whatever its other lines are"
    with scenarios {
  rows = [
    `2027-01-04,found,/,,1.1.1,Logo,keyboard,minor,,"`,
    "See below, Monday",
    `05.01.2027,found,/cart,,3.3.2,Coupon,keyboard,critical,,"`,
  ]

  expect run(client_site, [log_file(rows)], "--on 2027-01-07") == open_quote_on_line(2)
}

test "a note with a date among ten values can say planned, but no other event" with scenarios {
  finding = `2027-01-04,found,/,,1.1.1,Logo,keyboard,serious,,"Rollout:`
  planned = `2026-10-05, planned, /a, /b, /c, /d, /e, /f, /g, /h, /i"`
  stdout = sheet_of([
    `2027-01-07,planned,/,,1.1.1,Logo,keyboard,,,,open,2027-02-03,2027-01-04,"Rollout: 2026-10-05, planned, /a, /b, /c, /d, /e, /f, /g, /h, /i"`,
  ])

  expect run(client_site, [log_file([finding, planned])], "--on 2027-01-07 --plan 1")
    == CommandResult { stdout, stderr: "Retests: 1 of 1. Pages: 1 of 1.\n" }

  failed = `2026-10-05, failed, /a, /b, /c, /d, /e, /f, /g, /h, /i"`
  expect run(client_site, [log_file([finding, failed])], "--on 2027-01-07") == open_quote_on_line(2)
}

test "a planned row can't hide between two blank lines of an element" with scenarios {
  rows = [
    `2027-01-04,found,/,,1.1.1,"`,
    "2027-01-05,planned,/,,1.1.1,,keyboard,,,",
    `",keyboard,serious,,`,
  ]

  expect run(client_site, [log_file(rows)], "--on 2027-01-07") == open_quote_on_line(2)
}

test "a quote that's open in the header can't hide a finding" with scenarios {
  text = log_of([`2027-01-01,found,/cart,,1.1.1,Screen 13",keyboard,serious,,,`])
  file = File { name: "log.csv", text: text.replace("note", `note,"extra`) }
  expect run(client_site, [file]) == open_quote_on_line(1)
}

test "a heading with a date and any event among ten lines is refused" with scenarios {
  heading = "\"extra\n2027-01-04\n{each("found", "planned")}\na\nb\nc\nd\ne\nf\ng\""
  text = log_of(["2027-01-04,found,/,,1.1.1,Logo,keyboard,minor,,,"])
  file = File { name: "log.csv", text: text.replace("note", "note,{heading}") }
  expect run(client_site, [file]) == open_quote_on_line(1)
}
