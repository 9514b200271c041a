// How the command reads its site and its logs.

import server/scenarios { CommandResult }
import ../main { File, client_site, first_log, log_file, refused, retest_log, run }
import ../render
import ../samples { report_on, site_json }

test "several logs are read as one, in the order of their dates" with scenarios {
  stdout = """
    1 defect on 2027-01-06: 0 open, 0 unverified, 0 waived, 1 fixed
    Of those, 0 overdue and 0 back again

    Page /: 2.4.2
      fixed
      minor, first found 2027-01-01
      keyboard: fixed 2027-01-05

    """
  expect run(site_json, [retest_log, first_log], "--on 2027-01-06") == CommandResult { stdout }
}

test "of two logs' results on one day, the later log's stands" with scenarios {
  again = log_file(["2027-01-05,failed,/,,2.4.2,,keyboard,,,"], "again.csv")
  (logs, status) = each(
    ([first_log, retest_log, again], "open"),
    ([first_log, again, retest_log], "fixed"),
    ([retest_log, first_log, again], "open"),
    ([again, retest_log, first_log], "fixed"),
  )

  expect run(site_json, logs, "--on 2027-01-06").stdout.lines()[4] == "  {status}"
}

// These are all on one day, so only their order says what they come to.
const one_busy_day: [Str] = [
  "2027-01-05,found,/,header,2.1.1,Menu,keyboard,minor,,",
  "2027-01-05,found,/cart,header,2.1.1,MENU,screen reader,critical,,",
  "2027-01-05,waived,,header,2.1.1,menu,,,,First reason",
  "2027-01-05,passed,/,header,2.1.1,menu,keyboard,,,",
  "2027-01-05,claimed,,header,2.1.1,menu,,,,",
  "2027-01-05,failed,/,header,2.1.1,menu,keyboard,,,",
  "2027-01-05,waived,,header,2.1.1,menu,keyboard,,,Second reason",
]

test "a log that's cut into three gives the report of the whole" with scenarios {
  first_cut = each(0..=one_busy_day.size)
  second_cut = each(first_cut..=one_busy_day.size)
  stdout = render.text(report_on(6, one_busy_day))

  // The names aren't in alphabetical order, which mustn't matter.
  logs = [
    log_file(one_busy_day[..first_cut], "b.csv"),
    log_file(one_busy_day[first_cut..second_cut], "c.csv"),
    log_file(one_busy_day[second_cut..], "a.csv"),
  ]

  expect run(site_json, logs, "--on 2027-01-06") == CommandResult { stdout }
}

test "each log can have its own separator, order of columns and spellings" with scenarios {
  tabs = "\nEvent\tDate\tpage\tcomponent\tcriterion\telement\tsetup\tseverity\tuntil\tnote\n"
    + "Found\t2026-10-05\t/cart\t\t1.4.3\tPreț total\tkeyboard\tserious\t\t\n"
  bars = "date|event|page|component|criterion|element|setup|severity|until|note\n"
    + "2026-10-20|passed|/CART||1.4.3|PRE\u{162}  TOTAL|Keyboard|||\n"
    + "|||||||||\n"
    + "2027-01-04|found|/cart||1.4.3|pret\u{326} to\u{ad}tal|keyboard|critical||\n"

  stdout = """
    1 defect on 2027-01-07: 1 open, 0 unverified, 0 waived, 0 fixed
    Of those, 0 overdue and 1 back again

    Page /cart: 1.4.3, Preț total
      open, back again
      critical, first found 2026-10-05, came back 2027-01-04, due 2027-01-11
      keyboard: open, back again since 2027-01-04; retest /cart

    """
  logs = [File { name: "a.csv", text: tabs }, File { name: "b.csv", text: bars }]
  expect run(client_site, logs, "--on 2027-01-07") == CommandResult { stdout }
}

test "a mistake in any of the logs is refused" with scenarios {
  bad = log_file(["2027-01-05,past,/,,2.4.2,,keyboard,,,"], "bad.csv")
  logs: List<File> = each([bad, first_log], [first_log, bad], [first_log, bad, retest_log])
  expect run(site_json, logs)
    == refused(`bad.csv:2: "past" isn't found, failed, passed, claimed, waived or planned`)
}

test "a mistake in a file prints no report, and exits with 1" with scenarios {
  expect run(site_json, [retest_log])
    == refused("retest.csv:2: no earlier finding has this page or component, criterion and element")
  expect run(site_json.replace("search", "Header"), [first_log])
    == refused(`site.json: the component "Header" is listed twice`)
}

test "a file that can't be read, or a wrong command line, exits with 2" with scenarios {
  expect run(site_json, [], "lost.csv")
    == CommandResult { exit_code: 2, stderr: "findings: \"lost.csv\": no such file or folder\n" }
  expect run(site_json, []).exit_code == 2
  expect run(site_json, [first_log], "--on 2027-02-30").exit_code == 2
}
