// The options that choose a day or narrow the output, and mistakes in them.

import time
import server/scenarios { CommandResult }
import ../main { example_log, example_site, first_log, log_file, run }
import ../samples { site_json }

test "the report is for today unless a day is given" with scenarios {
  expect run(site_json, [first_log]).stdout.contains(" on {time.date(Clock.now())}: ")
}

test "--only and --page narrow the report" with scenarios {
  (options, start) = each(
    ("--only open --only back --page /", "1 defect "),
    ("--only overdue", "0 defects "),
    ("--page /cart", "0 defects "),
  )

  expect run(site_json, [first_log], "--on 2027-01-06 {options}").stdout.starts_with(start)
}

test "every --only is applied, along with --page" with scenarios {
  (options, titles): (Str, List<Str>) = each(
    ("--only overdue --only back", ["Page /cart", "Component header"]),
    (
      "--only fixed --only open --only waived",
      ["Component header", "Component chat", "Page /contact"],
    ),
    ("--page /CONTACT", ["Component header", "Component chat", "Page /contact"]),
    ("--only unverified --only fixed --page /contact", ["Page /contact"]),
  )

  printed = run(example_site, [example_log], "--on 2027-01-07 {options}").stdout
  expect printed.split_text("\n\n").list()[1..].map(defect => defect.cut(':').0) == titles
}

test "--page shows a component's defect that fails there, though the site doesn't list it there"
    with scenarios {
  site = """
    \{
      "setups": ["keyboard", "screen reader"],
      "days_to_repair": \{"critical": 7, "serious": 30, "minor": 90},
      "pages": ["/", "/cart", "/help"],
      "components": \{"header": ["/", "/cart"], "chat": ["/help"]}
    }
    """
  rows = [
    "2026-12-01,found,/,header,2.1.1,Menu,keyboard,serious,,",
    "2026-12-02,waived,,header,2.1.1,Menu,,,2027-01-06,Holidays",
    "2027-01-04,found,/cart,chat,4.1.3,New message,screen reader,serious,,",
    "2027-01-04,found,/help,chat,2.1.2,Close,keyboard,critical,,",
    "2027-01-04,found,/,,1.1.1,Logo,screen reader,minor,,",
  ]

  stdout = """
    2 defects on 2027-01-07: 2 open, 0 unverified, 0 waived, 0 fixed
    Of those, 1 overdue and 0 back again

    Component header: 2.1.1, Menu
      open, 7 days overdue
      serious, first found 2026-12-01, due 2026-12-31
      pages: /, /cart
      keyboard: open; retest /; waiver ended 2027-01-06 (Holidays)

    Component chat: 4.1.3, New message
      open
      serious, first found 2027-01-04, due 2027-02-03
      pages: /cart, /help
      screen reader: open; retest /cart

    """
  expect run(site, [log_file(rows)], "--on 2027-01-07 --page /cart") == CommandResult { stdout }
}

test "a --page that the site doesn't list exits with 2" with scenarios {
  expect run(site_json, [first_log], "--on 2027-01-06 --page /x")
    == CommandResult { exit_code: 2, stderr: "findings: the site has no page \"/x\"\n" }
}

test "--setup can be repeated, and N can be of any size" with scenarios {
  size = each("1", "01", "99999999999999999999")
  setups = each("--setup keyboard --setup zoom", "--setup zoom --setup keyboard")
  site = site_json.replace("screen reader", "zoom")
  expect run(site, [first_log], "--on 2027-01-06 --plan {size} {setups}").stderr
    == "Retests: 1 of 1. Pages: 1 of 1.\n"
}

test "a wrong option for a plan exits with 2" with scenarios {
  (options, reason) = each(
    (
      "--plan {each("0", "-1", "1.5", "1e3", "all")}",
      "--plan must be a whole number of at least 1",
    ),
    ("--plan 1 --setup keyboard --setup mouse", `the site has no setup "mouse"`),
    ("--plan 1 --page /x", `the site has no page "/x"`),
    ("--setup keyboard", "--setup needs --plan"),
    ("--excel", "--excel needs --plan"),
  )

  outcome = run(site_json, [first_log], options)
  expect outcome.exit_code == 2 and outcome.stdout == "" and outcome.stderr.contains(reason)
}
