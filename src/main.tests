// These tests run the real main on a simulated machine.

import server/scenarios { CommandResult, run_command, write_file }
import ./samples { excel_sheet_of, log_of, no_rows, report_on, sheet_of, site_json }

data File { name: Text, text: Text }

// Runs the command on this site and these logs, in the order given, and then the other arguments.
fn run(site: Str, logs: [File], arguments: Str = "") -> CommandResult {
  var outcome: CommandResult? = none
  scenarios.run(main, autostart: false, () => {
    write_file("site.json", site)
    for file in logs { write_file(file.name, file.text) }
    outcome = run_command("site.json {logs.map(file => file.name).join(" ")} {arguments}")
  })

  outcome else panic("the command has run")
}

fn log_file<Row: Shown>(rows: [Row], name: Str = "log.csv") -> File {
  File { name, text: log_of(rows) }
}

fn sheet_file(text: Str) -> File { File { name: "sheet.csv", text } }

// Returns what the command does with a mistake in a file.
fn refused(message: Str) -> CommandResult {
  CommandResult { exit_code: 1, stderr: "findings: {message}\n" }
}

const first_log = log_file(["2027-01-01,found,/,,2.4.2,,keyboard,minor,,"], "first.csv")
const retest_log = log_file(["2027-01-05,passed,/,,2.4.2,,keyboard,,,"], "retest.csv")

test "several logs are read as one, in the order of their dates" with scenarios {
  stdout = """
    1 defect on 2027-01-06: 0 open, 0 unverified, 0 waived, 1 fixed
    Of those, 0 overdue and 0 back again

    Page /: 2.4.2
      fixed
      minor, first found 2027-01-01
      keyboard: fixed 2027-01-05

    """
  expect run(site_json, [retest_log, first_log], "--on 2027-01-06") == CommandResult { stdout }
}

test "of two logs' results on one day, the later log's stands" with scenarios {
  again = log_file(["2027-01-05,failed,/,,2.4.2,,keyboard,,,"], "again.csv")
  (logs, status) = each(
    ([first_log, retest_log, again], "open"),
    ([first_log, again, retest_log], "fixed"),
    ([retest_log, first_log, again], "open"),
    ([again, retest_log, first_log], "fixed"),
  )

  expect run(site_json, logs, "--on 2027-01-06").stdout.lines()[4] == "  {status}"
}

// These are all on one day, so only their order says what they come to.
const one_busy_day: [Str] = [
  "2027-01-05,found,/,header,2.1.1,Menu,keyboard,minor,,",
  "2027-01-05,found,/cart,header,2.1.1,MENU,screen reader,critical,,",
  "2027-01-05,waived,,header,2.1.1,menu,,,,First reason",
  "2027-01-05,passed,/,header,2.1.1,menu,keyboard,,,",
  "2027-01-05,claimed,,header,2.1.1,menu,,,,",
  "2027-01-05,failed,/,header,2.1.1,menu,keyboard,,,",
  "2027-01-05,waived,,header,2.1.1,menu,keyboard,,,Second reason",
]

test "a log that's cut into three gives the report of the whole" with scenarios {
  first_cut = each(0..=one_busy_day.size)
  second_cut = each(first_cut..=one_busy_day.size)
  stdout = render.text(report_on(6, one_busy_day))

  // The names aren't in alphabetical order, which mustn't matter.
  logs = [
    log_file(one_busy_day[..first_cut], "b.csv"),
    log_file(one_busy_day[first_cut..second_cut], "c.csv"),
    log_file(one_busy_day[second_cut..], "a.csv"),
  ]

  expect run(site_json, logs, "--on 2027-01-06") == CommandResult { stdout }
}

test "a mistake in any of the logs is refused" with scenarios {
  bad = log_file(["2027-01-05,past,/,,2.4.2,,keyboard,,,"], "bad.csv")
  logs: List<File> = each([bad, first_log], [first_log, bad], [first_log, bad, retest_log])
  expect run(site_json, logs)
    == refused(`bad.csv:2: "past" isn't found, failed, passed, claimed, waived or planned`)
}

test "the report is for today unless a day is given" with scenarios {
  expect run(site_json, [first_log]).stdout.contains(" on {time.date(Clock.now())}: ")
}

test "a mistake in a file prints no report, and exits with 1" with scenarios {
  expect run(site_json, [retest_log])
    == refused("retest.csv:2: no earlier finding has this page or component, criterion and element")
  expect run(site_json.replace("search", "Header"), [first_log])
    == refused(`site.json: the component "Header" is listed twice`)
}

test "a file that can't be read, or a wrong command line, exits with 2" with scenarios {
  expect run(site_json, [], "lost.csv")
    == CommandResult { exit_code: 2, stderr: "findings: \"lost.csv\": no such file or folder\n" }
  expect run(site_json, []).exit_code == 2
  expect run(site_json, [first_log], "--on 2027-02-30").exit_code == 2
}

test "--only and --page narrow the report" with scenarios {
  (options, start) = each(
    ("--only open --only back --page /", "1 defect "),
    ("--only overdue", "0 defects "),
    ("--page /cart", "0 defects "),
  )

  expect run(site_json, [first_log], "--on 2027-01-06 {options}").stdout.starts_with(start)
}

test "a --page that the site doesn't list exits with 2" with scenarios {
  expect run(site_json, [first_log], "--on 2027-01-06 --page /x")
    == CommandResult { exit_code: 2, stderr: "findings: the site has no page \"/x\"\n" }
}

const example_site: Str = embed "../example/site.json"
const example_csv: Str = embed "../example/log.csv"
const example_log = File { name: "log.csv", text: example_csv }
const readme: Str = embed "../README.md"

test "every --only is applied, along with --page" with scenarios {
  (options, titles): (Str, List<Str>) = each(
    ("--only overdue --only back", ["Page /cart", "Component header"]),
    (
      "--only fixed --only open --only waived",
      ["Component header", "Component chat", "Page /contact"],
    ),
    ("--page /CONTACT", ["Component header", "Component chat", "Page /contact"]),
    ("--only unverified --only fixed --page /contact", ["Page /contact"]),
  )

  printed = run(example_site, [example_log], "--on 2027-01-07 {options}").stdout
  expect printed.split_text("\n\n").list()[1..].map(defect => defect.cut(':').0) == titles
}

test "the README's example prints what the README shows" with scenarios {
  stdout = readme.cut_text("```text\n").1?.cut_text("```").0 else panic("it has an example")
  expect run(example_site, [example_log], "--on 2027-01-07 --only overdue --only back")
    == CommandResult { stdout }
}

test "the README's round of planning goes as the README says" with scenarios {
  [printed, filled] = readme.split_text("```csv\n").list()[1..].map(rest => rest.cut_text("```").0)
    else panic("it has two sheets")
  expect run(example_site, [example_log], "--on 2027-01-07 --plan 2")
    == CommandResult { stdout: printed, stderr: "Retests: 2 of 2. Pages: 2 of 2.\n" }

  logs = [example_log, sheet_file(filled)]
  expect run(example_site, logs, "--on 2027-01-14").stdout.contains("Coupon field\n  fixed\n")
  expect run(example_site, logs, "--on 2027-01-14 --plan 2").stdout.lines()[1..]
    == [printed.lines()[2].replace("2027-01-07", "2027-01-14")]
}

test "the README's example has a defect of each kind" with scenarios {
  expect run(example_site, [example_log], "--on 2027-01-07").stdout.lines()[..2] == [
    "4 defects on 2027-01-07: 1 open, 1 unverified, 1 waived, 1 fixed",
    "Of those, 1 overdue and 1 back again",
  ]
}

// From here on, each test is an auditor's log, with all that the command prints for it.
const client_site = """
  \{
    "setups": ["keyboard", "screen reader"],
    "days_to_repair": \{"critical": 7, "serious": 30, "major": 30, "minor": 90},
    "pages": ["/", "/cart", "/contact"],
    "components": \{"header": ["/", "/cart", "/contact"]}
  }
  """

test "a defect that returns in one setup is back again, though it's waived in another"
    with scenarios {
  rows = [
    "2026-01-05,found,/cart,,3.3.2,Coupon field,keyboard,serious,,",
    "2026-01-05,found,/cart,,3.3.2,Coupon field,screen reader,serious,,",
    "2026-01-12,waived,/cart,,3.3.2,Coupon field,screen reader,,,Vendor widget",
    "2026-01-20,passed,/cart,,3.3.2,Coupon field,keyboard,,,",
    "2027-01-04,failed,/cart,,3.3.2,Coupon field,keyboard,,,",
  ]

  stdout = """
    1 defect on 2027-01-07: 1 open, 0 unverified, 0 waived, 0 fixed
    Of those, 1 overdue and 1 back again

    Page /cart: 3.3.2, Coupon field
      open, 337 days overdue, back again
      serious, first found 2026-01-05, due 2026-02-04
      keyboard: open, back again since 2027-01-04; retest /cart
      screen reader: waived; retest /cart; waiver has no end date (Vendor widget)

    """
  expect run(client_site, [log_file(rows)], "--on 2027-01-07 --only back")
    == CommandResult { stdout }
}

test "each setup says when it last came back, and the defect counts once" with scenarios {
  rows = [
    "2027-01-01,found,/,,1.1.1,Logo,keyboard,minor,,",
    "2027-01-01,found,/,,1.1.1,Logo,screen reader,minor,,",
    "2027-01-02,passed,/,,1.1.1,Logo,keyboard,,,",
    "2027-01-03,failed,/,,1.1.1,Logo,keyboard,,,",
    "2027-01-04,passed,/,,1.1.1,Logo,keyboard,,,",
    "2027-01-05,passed,/,,1.1.1,Logo,screen reader,,,",
    "2027-01-05,failed,/,,1.1.1,Logo,screen reader,,,",
    "2027-01-01,found,/,header,2.1.1,Menu button,keyboard,serious,,",
    "2027-01-01,found,/,header,2.1.1,Menu button,screen reader,serious,,",
    "2027-01-02,passed,/,header,2.1.1,Menu button,keyboard,,,",
    "2027-01-02,passed,/,header,2.1.1,Menu button,screen reader,,,",
    "2027-01-03,failed,/cart,header,2.1.1,Menu button,keyboard,,,",
    "2027-01-04,failed,/,header,2.1.1,Menu button,screen reader,,,",
    "2027-01-05,passed,/cart,header,2.1.1,Menu button,keyboard,,,",
    "2027-01-06,failed,/contact,header,2.1.1,Menu button,keyboard,,,",
    "2027-01-07,failed,/cart,header,2.1.1,Menu button,screen reader,,,",
  ]

  stdout = """
    2 defects on 2027-01-07: 2 open, 0 unverified, 0 waived, 0 fixed
    Of those, 0 overdue and 1 back again

    Component header: 2.1.1, Menu button
      open, back again
      serious, first found 2027-01-01, came back 2027-01-03, due 2027-02-02
      pages: /, /cart, /contact
      keyboard: open, back again since 2027-01-06; retest /contact
      screen reader: open, back again since 2027-01-04; retest /, /cart

    Page /: 1.1.1, Logo
      open
      minor, first found 2027-01-01, due 2027-04-01
      keyboard: fixed 2027-01-04
      screen reader: open; retest /

    """
  expect run(client_site, [log_file(rows)], "--on 2027-01-07") == CommandResult { stdout }
}

test "a blocker that fails again with no severity is still critical" with scenarios {
  rows = [
    "2026-10-01,found,/cart,,2.1.1,Pay,keyboard,critical,,",
    "2026-10-05,passed,/cart,,2.1.1,Pay,keyboard,,,",
    "2026-12-01,found,/cart,,2.1.1,Pay,screen reader,minor,,",
    "2026-12-01,failed,/cart,,2.1.1,Pay,keyboard,,,",
    "2026-10-01,found,/,,4.1.2,Search,keyboard,critical,,",
    "2026-10-05,passed,/,,4.1.2,Search,keyboard,,,",
    "2026-12-01,found,/,,4.1.2,Search,screen reader,minor,,",
    "2026-12-02,failed,/,,4.1.2,Search,keyboard,,,",
    "2026-10-01,found,/,,2.4.7,Logo,keyboard,critical,,",
    "2026-10-05,passed,/,,2.4.7,Logo,keyboard,,,",
    "2026-12-01,found,/,,2.4.7,Logo,keyboard,minor,,",
    "2026-12-02,failed,/,,2.4.7,Logo,keyboard,,,",
  ]

  stdout = """
    3 defects on 2027-01-07: 3 open, 0 unverified, 0 waived, 0 fixed
    Of those, 2 overdue and 3 back again

    Page /cart: 2.1.1, Pay
      open, 30 days overdue, back again
      critical, first found 2026-10-01, came back 2026-12-01, due 2026-12-08
      keyboard: open, back again since 2026-12-01; retest /cart
      screen reader: open; retest /cart

    Page /: 4.1.2, Search
      open, 29 days overdue, back again
      critical, first found 2026-10-01, came back 2026-12-01, due 2026-12-09
      keyboard: open, back again since 2026-12-02; retest /
      screen reader: open; retest /

    Page /: 2.4.7, Logo
      open, back again
      minor, first found 2026-10-01, came back 2026-12-01, due 2027-03-01
      keyboard: open, back again since 2026-12-01; retest /

    """
  expect run(client_site, [log_file(rows)], "--on 2027-01-07") == CommandResult { stdout }
}

test "a more urgent finding drops the waiver of its own setup" with scenarios {
  rows = [
    "2026-10-05,found,/contact,header,2.1.1,Menu button,keyboard,minor,,",
    "2026-10-05,found,/contact,header,2.1.1,Menu button,screen reader,minor,,",
    "2026-10-12,waived,,header,2.1.1,Menu button,,,,Low impact",
    "2026-12-01,found,/cart,header,2.1.1,Menu button,keyboard,critical,,Blocks the checkout",
    "2026-12-01,failed,/contact,header,2.1.1,Menu button,screen reader,,,",
  ]

  stdout = """
    1 defect on 2027-01-07: 1 open, 0 unverified, 0 waived, 0 fixed
    Of those, 1 overdue and 0 back again

    Component header: 2.1.1, Menu button
      open, 30 days overdue
      critical, first found 2026-10-05, due 2026-12-08
      pages: /, /cart, /contact
      keyboard: open; retest /cart, /contact
      screen reader: waived; retest /contact; waiver has no end date (Low impact)

    """
  expect run(client_site, [log_file(rows)], "--on 2027-01-07") == CommandResult { stdout }
}

test "each waiver covers the severity that the defect had when it was logged" with scenarios {
  rows = [
    "2026-10-05,found,/cart,,3.3.2,Coupon field,keyboard,minor,,",
    "2026-10-05,found,/cart,,3.3.2,Coupon field,screen reader,minor,,",
    "2026-10-12,waived,/cart,,3.3.2,Coupon field,,,2027-06-30,Low impact",
    "2027-01-04,failed,/cart,,3.3.2,Coupon field,keyboard,critical,,",
    "2027-01-04,waived,/cart,,3.3.2,Coupon field,keyboard,,2027-01-31,Waiting for the vendor",
    "2027-01-05,failed,/cart,,3.3.2,Coupon field,screen reader,serious,,",
    "2027-01-06,failed,/cart,,3.3.2,Coupon field,keyboard,critical,,",
  ]

  stdout = """
    1 defect on 2027-01-07: 1 open, 0 unverified, 0 waived, 0 fixed
    Of those, 1 overdue and 0 back again

    Page /cart: 3.3.2, Coupon field
      open, 4 days overdue
      critical, first found 2026-10-05, due 2027-01-03
      keyboard: waived; retest /cart; waiver ends 2027-01-31 (Waiting for the vendor)
      screen reader: open; retest /cart

    """
  expect run(client_site, [log_file(rows)], "--on 2027-01-07") == CommandResult { stdout }
}

test "a waiver outlasts findings that are no more urgent, and those after the report's day"
    with scenarios {
  rows = [
    "2026-10-05,found,/,,1.4.3,Banner,keyboard,serious,,",
    "2026-10-12,waived,/,,1.4.3,Banner,keyboard,,,Brand colours",
    "2026-11-02,found,/,,1.4.3,Banner,keyboard,major,,",
    "2026-12-01,failed,/,,1.4.3,Banner,keyboard,minor,,",
    "2027-01-08,failed,/,,1.4.3,Banner,keyboard,critical,,",
  ]

  stdout = """
    1 defect on 2027-01-07: 0 open, 0 unverified, 1 waived, 0 fixed
    Of those, 0 overdue and 0 back again
    Left out: 1 entry with a later date

    Page /: 1.4.3, Banner
      waived
      serious, first found 2026-10-05, due 2026-11-04
      keyboard: waived; retest /; waiver has no end date (Brand colours)

    """
  expect run(client_site, [log_file(rows)], "--on 2027-01-07") == CommandResult { stdout }
}

test "a waiver covers its own setup's severity, though another setup's is more urgent"
    with scenarios {
  rows = [
    "2026-10-01,found,/cart,,2.1.1,Pay,keyboard,critical,,",
    "2026-10-01,found,/cart,,2.1.1,Pay,screen reader,minor,,",
    "2026-10-05,passed,/cart,,2.1.1,Pay,keyboard,,,",
    "2026-10-05,failed,/cart,,2.1.1,Pay,screen reader,,,",
    "2026-10-06,waived,/cart,,2.1.1,Pay,screen reader,minor,,Only minor",
    "2026-12-01,failed,/cart,,2.1.1,Pay,screen reader,critical,,",
    "2026-11-02,found,/,,4.1.2,Search,keyboard,critical,,",
    "2026-11-02,found,/,,4.1.2,Search,screen reader,minor,,",
    "2026-11-03,waived,/,,4.1.2,Search,,,,Being replaced",
    "2026-12-01,failed,/,,4.1.2,Search,keyboard,critical,,",
    "2026-12-01,failed,/,,4.1.2,Search,screen reader,serious,,",
  ]

  stdout = """
    2 defects on 2027-01-07: 2 open, 0 unverified, 0 waived, 0 fixed
    Of those, 2 overdue and 0 back again

    Page /cart: 2.1.1, Pay
      open, 91 days overdue
      critical, first found 2026-10-01, due 2026-10-08
      keyboard: fixed 2026-10-05
      screen reader: open; retest /cart

    Page /: 4.1.2, Search
      open, 59 days overdue
      critical, first found 2026-11-02, due 2026-11-09
      keyboard: waived; retest /; waiver has no end date (Being replaced)
      screen reader: open; retest /

    """
  expect run(client_site, [log_file(rows)], "--on 2027-01-07") == CommandResult { stdout }
}

test "a minor waiver is refused once a critical failure before it is handed in" with scenarios {
  rows = [
    "2026-10-01,found,/cart,,2.1.1,Pay,screen reader,minor,,",
    "2026-10-06,waived,/cart,,2.1.1,Pay,screen reader,minor,,Only minor",
  ]

  late = log_file(["2026-10-05,failed,/cart,,2.1.1,Pay,screen reader,critical,,"], "late.csv")
  expect run(client_site, [log_file(rows), late], "--on 2027-01-07") == refused(
    `log.csv:3: the waiver says "minor", but the defect is "critical" in "screen reader"`
  )
}

test "a waiver for a setup where the defect has never failed is refused" with scenarios {
  rows = [
    "2026-10-05,found,/cart,,3.3.2,Coupon field,keyboard,serious,,",
    "2026-10-12,waived,/cart,,3.3.2,Coupon field,screen reader,,,Agreed with the client",
  ]

  expect run(client_site, [log_file(rows)], "--on 2027-01-07")
    == refused(`log.csv:3: no earlier entry has this defect failing in "screen reader"`)
}

test "a claim that comes before its setup's first failure is refused, even after the day"
    with scenarios {
  rows = [
    "2026-10-05,found,/,header,2.1.1,Menu button,keyboard,serious,,",
    "2026-10-05,passed,/,header,2.1.1,Menu button,screen reader,,,",
    "2027-02-01,claimed,,header,2.1.1,Menu button,screen reader,,,",
    "2027-02-01,found,/,header,2.1.1,Menu button,screen reader,serious,,",
  ]

  expect run(client_site, [log_file(rows)], "--on 2027-01-07")
    == refused(`log.csv:4: no earlier entry has this defect failing in "screen reader"`)
}

test "a needless pass is accepted, and so are a claim and a waiver after the fix" with scenarios {
  rows = [
    "2026-10-05,found,/cart,,3.3.2,Coupon field,keyboard,serious,,",
    "2026-10-20,passed,/cart,,3.3.2,Coupon field,keyboard,,,",
    "2026-10-20,passed,/cart,,3.3.2,Coupon field,screen reader,,,",
    "2026-10-21,claimed,/cart,,3.3.2,Coupon field,keyboard,,,",
    "2026-10-22,waived,/cart,,3.3.2,Coupon field,keyboard,,,Signed late",
  ]

  stdout = """
    1 defect on 2027-01-07: 0 open, 0 unverified, 0 waived, 1 fixed
    Of those, 0 overdue and 0 back again

    Page /cart: 3.3.2, Coupon field
      fixed
      serious, first found 2026-10-05
      keyboard: fixed 2026-10-20

    """
  expect run(client_site, [log_file(rows)], "--on 2027-01-07") == CommandResult { stdout }
}

fn open_quote_on_line(line: Int) -> CommandResult {
  refused("log.csv:{line}: a quote is left open, and takes in a later row")
}

test "ditto marks can't hide a finding whose date is mistyped" with scenarios {
  rows = [
    `2027-01-05,found,/,,1.1.1,Logo,keyboard,minor,,"`,
    `05.01.2027,found,/cart,,3.3.2,Coupon,keyboard,critical,,"`,
  ]

  expect run(client_site, [log_file(rows)], "--on 2027-01-07") == open_quote_on_line(2)
}

test "a quote that's open in the header can't hide a finding" with scenarios {
  text = log_of([`2027-01-01,found,/cart,,1.1.1,Screen 13",keyboard,serious,,,`])
  file = File { name: "log.csv", text: text.replace("note", `note,"extra`) }
  expect run(client_site, [file]) == open_quote_on_line(1)
}

test "a note with a date among ten values can say planned, but no other event" with scenarios {
  finding = `2027-01-04,found,/,,1.1.1,Logo,keyboard,serious,,"Rollout:`
  planned = `2026-10-05, planned, /a, /b, /c, /d, /e, /f, /g, /h, /i"`
  stdout = sheet_of([
    `2027-01-07,planned,/,,1.1.1,Logo,keyboard,,,,open,2027-02-03,2027-01-04,"Rollout: 2026-10-05, planned, /a, /b, /c, /d, /e, /f, /g, /h, /i"`,
  ])

  expect run(client_site, [log_file([finding, planned])], "--on 2027-01-07 --plan 1")
    == CommandResult { stdout, stderr: "Retests: 1 of 1. Pages: 1 of 1.\n" }

  failed = `2026-10-05, failed, /a, /b, /c, /d, /e, /f, /g, /h, /i"`
  expect run(client_site, [log_file([finding, failed])], "--on 2027-01-07") == open_quote_on_line(2)
}

test "a planned row can't hide between two blank lines of an element" with scenarios {
  rows = [
    `2027-01-04,found,/,,1.1.1,"`,
    "2027-01-05,planned,/,,1.1.1,,keyboard,,,",
    `",keyboard,serious,,`,
  ]

  expect run(client_site, [log_file(rows)], "--on 2027-01-07") == open_quote_on_line(2)
}

test "two lines of the header's width get a note refused, whatever its other lines are"
    with scenarios {
  rows = [
    `2027-01-04,found,/,,1.1.1,Logo,keyboard,minor,,"`,
    "See below, Monday",
    `05.01.2027,found,/cart,,3.3.2,Coupon,keyboard,critical,,"`,
  ]

  expect run(client_site, [log_file(rows)], "--on 2027-01-07") == open_quote_on_line(2)
}

test "a heading with a date and any event among ten lines is refused" with scenarios {
  heading = "\"extra\n2027-01-04\n{each("found", "planned")}\na\nb\nc\nd\ne\nf\ng\""
  text = log_of(["2027-01-04,found,/,,1.1.1,Logo,keyboard,minor,,,"])
  file = File { name: "log.csv", text: text.replace("note", "note,{heading}") }
  expect run(client_site, [file]) == open_quote_on_line(1)
}

// From here on, the tests plan retests, on a site with more pages.
const larger_site = """
  \{
    "setups": ["keyboard", "screen reader"],
    "days_to_repair": \{"critical": 7, "serious": 30, "minor": 90},
    "pages": ["/", "/cart", "/contact", "/help", "/search"],
    "components": \{
      "header": ["/", "/cart", "/contact", "/help", "/search"],
      "chat": ["/cart", "/contact"]
    }
  }
  """

const autumn: [Str] = [
  "2026-10-05,found,/,header,2.1.1,Menu button,keyboard,critical,,Can't be reached by Tab",
  "2026-10-05,found,/help,Header,2.1.1,menu button,keyboard,critical,,",
  "2026-10-05,found,/cart,,3.3.2,Coupon field,screen reader,serious,,No label",
  "2026-10-05,found,/cart,,3.3.2,Coupon field,keyboard,serious,,",
  "2026-10-05,found,/contact,chat,4.1.3,New message,screen reader,serious,,Isn't announced",
  "2026-10-12,found,/search,,2.4.2,,screen reader,minor,,No title",
  "2026-10-20,waived,,chat,4.1.3,New message,,,2027-03-31,Waiting for the vendor",
  "2026-11-02,passed,/search,,2.4.2,,screen reader,,,Has a title now",
  "2026-11-16,failed,/search,,2.4.2,,screen reader,,,",
  `2026-11-16,failed,/,header,2.1.1,Menu button,keyboard,,,"Reached now, but Enter does nothing"`,
  "2026-12-01,claimed,/cart,,3.3.2,Coupon field,screen reader,,,Release 41",
  "2026-12-14,claimed,/search,,2.4.2,,,,,",
  "2026-12-15,found,/cart,,2.4.7,Pay button,keyboard,critical,,No focus ring",
]

const first_sheet: [Str] = [
  "2027-01-07,planned,/cart,,3.3.2,Coupon field,keyboard,,,,open,2026-11-04,2026-10-05,No label",
  "2027-01-07,planned,/cart,,2.4.7,Pay button,keyboard,,,,open,2026-12-22,2026-12-15,No focus ring",
  "2027-01-07,planned,/cart,,3.3.2,Coupon field,screen reader,,,,unverified,2026-11-04,2026-10-05,No label",
  "2027-01-07,planned,/search,,2.4.2,,screen reader,,,,unverified,2027-02-14,2026-11-16,No title",
  `2027-01-07,planned,/help,header,2.1.1,Menu button,keyboard,,,,open,2026-10-12,2026-10-05,"Reached now, but Enter does nothing"`,
]

const filled_sheet: [Str] = [
  "2027-01-07,passed,/cart,,3.3.2,Coupon field,keyboard,,,,open,2026-11-04,2026-10-05,No label",
  "2027-01-07,planned,/cart,,2.4.7,Pay button,keyboard,,,,open,2026-12-22,2026-12-15,No focus ring",
  "2027-01-07,failed,/cart,,3.3.2,Coupon field,screen reader,,,Reads as just edit text,unverified,2026-11-04,2026-10-05,No label",
  "2027-01-07,planned,/search,,2.4.2,,screen reader,,,,unverified,2027-02-14,2026-11-16,No title",
  `2027-01-07,passed,/help,header,2.1.1,Menu button,keyboard,,,,open,2026-10-12,2026-10-05,"Reached now, but Enter does nothing"`,
]

test "--plan prints a sheet for the most pressing pages" with scenarios {
  expect run(larger_site, [log_file(autumn)], "--on 2027-01-07 --plan 3")
    == CommandResult { stdout: sheet_of(first_sheet), stderr: "Retests: 5 of 6. Pages: 3 of 4.\n" }
}

test "a sheet that's filled in is read as one more log" with scenarios {
  stdout = """
    5 defects on 2027-01-07: 3 open, 1 unverified, 1 waived, 0 fixed
    Of those, 3 overdue and 1 back again

    Component header: 2.1.1, Menu button
      open, 87 days overdue
      critical, first found 2026-10-05, due 2026-10-12
      pages: /, /cart, /contact, /help, /search
      keyboard: open; retest /

    Page /cart: 3.3.2, Coupon field
      open, 64 days overdue
      serious, first found 2026-10-05, due 2026-11-04
      screen reader: open; retest /cart
      keyboard: fixed 2027-01-07

    Page /cart: 2.4.7, Pay button
      open, 16 days overdue
      critical, first found 2026-12-15, due 2026-12-22
      keyboard: open; retest /cart

    Page /search: 2.4.2
      unverified, back again
      minor, first found 2026-10-12, came back 2026-11-16, due 2027-02-14
      screen reader: unverified, back again since 2026-11-16; retest /search

    Component chat: 4.1.3, New message
      waived
      serious, first found 2026-10-05, due 2026-11-04
      pages: /cart, /contact
      screen reader: waived; retest /contact; waiver ends 2027-03-31 (Waiting for the vendor)

    """
  logs = [log_file(autumn), sheet_file(sheet_of(filled_sheet))]
  expect run(larger_site, logs, "--on 2027-01-07") == CommandResult { stdout }
}

test "the next plan has what failed and what wasn't reached" with scenarios {
  stdout = sheet_of([
    "2027-01-14,planned,/search,,2.4.2,,screen reader,,,,unverified,2027-02-14,2026-11-16,No title",
    `2027-01-14,planned,/,header,2.1.1,Menu button,keyboard,,,,open,2026-10-12,2026-11-16,"Reached now, but Enter does nothing"`,
    "2027-01-14,planned,/cart,,2.4.7,Pay button,keyboard,,,,open,2026-12-22,2026-12-15,No focus ring",
    "2027-01-14,planned,/cart,,3.3.2,Coupon field,screen reader,,,,open,2026-11-04,2027-01-07,Reads as just edit text",
  ])

  stderr = "Retests: 4 of 4. Pages: 3 of 3.\n"
  logs = [log_file(autumn), sheet_file(sheet_of(filled_sheet))]
  expect run(larger_site, logs, "--on 2027-01-14 --plan 10") == CommandResult { stdout, stderr }
}

test "a plan goes by the waivers, the claims and the entries of its own day" with scenarios {
  rows = [
    "2026-09-01,found,/cart,,1.4.3,Price,keyboard,minor,,",
    "2026-09-01,found,/contact,,1.3.1,Address,screen reader,minor,,",
    "2026-09-01,found,/,,1.1.1,Logo,screen reader,minor,,",
    "2026-09-02,found,/,,2.4.1,,keyboard,minor,,",
    "2026-09-10,waived,/cart,,1.4.3,Price,,,,Brand colour",
    "2026-09-10,waived,/contact,,1.3.1,Address,,,2027-01-06,Until the redesign",
    "2026-09-10,waived,/,,1.1.1,Logo,,,2027-01-07,Until the redesign",
    "2026-10-01,found,/search,,2.1.2,Filters,keyboard,critical,,Traps the focus",
    "2026-10-02,claimed,/search,,2.1.2,Filters,,,,",
    "2026-12-01,claimed,/cart,,1.4.3,Price,,,,",
    "2027-01-08,failed,/search,,2.1.2,Filters,keyboard,,,Still a trap",
  ]

  stdout = sheet_of([
    "2027-01-07,planned,/search,,2.1.2,Filters,keyboard,,,,unverified,2026-10-08,2026-10-01,Traps the focus",
    "2027-01-07,planned,/cart,,1.4.3,Price,keyboard,,,,unverified,2026-11-30,2026-09-01,",
    "2027-01-07,planned,/contact,,1.3.1,Address,screen reader,,,,open,2026-11-30,2026-09-01,",
    "2027-01-07,planned,/,,2.4.1,,keyboard,,,,open,2026-12-01,2026-09-02,",
  ])

  stderr = "Retests: 4 of 4. Pages: 4 of 4.\nLeft out: 1 entry with a later date\n"
  expect run(larger_site, [log_file(rows)], "--on 2027-01-07 --plan 4")
    == CommandResult { stdout, stderr }
}

test "--setup keeps one setup, and --excel writes for a spreadsheet" with scenarios {
  rows = [
    `2026-10-05,found,/cart,chat,2.1.2,"Butonul ""Închide"", sus",keyboard,serious,,"Focus stays inside;`,
    `Esc does nothing"`,
    `2026-10-05,found,/contact,chat,2.1.2,"butonul ""închide"", sus",keyboard,serious,,Same here`,
    `2026-10-05,found,/contact,chat,2.1.2,"Butonul ""Închide"", sus",screen reader,serious,,`,
    `2026-10-05,found,/cart,,1.4.3,"Preț, cu TVA",keyboard,minor,,`,
    `2026-12-01,claimed,,chat,2.1.2,"Butonul ""Închide"", sus",screen reader,,,`,
  ]

  stdout = excel_sheet_of([
    `2027-01-07;planned;/cart;chat;2.1.2;"Butonul ""Închide"", sus";keyboard;;;;open;2026-11-04;2026-10-05;"Focus stays inside; Esc does nothing"`,
    "2027-01-07;planned;/cart;;1.4.3;Preț, cu TVA;keyboard;;;;open;2027-01-03;2026-10-05;",
  ])

  stderr = "Retests: 2 of 3. Pages: 1 of 2.\n"
  options = "--on 2027-01-07 --plan 1 --setup Keyboard --excel"
  expect run(larger_site, [log_file(rows)], options) == CommandResult { stdout, stderr }
}

test "a waived retest is planned with --only waived" with scenarios {
  stdout = sheet_of([
    "2027-01-07,planned,/contact,chat,4.1.3,New message,screen reader,,,,waived,2026-11-04,2026-10-05,Isn't announced",
  ])

  stderr = "Retests: 1 of 1. Pages: 1 of 1.\n"
  expect run(larger_site, [log_file(autumn)], "--on 2027-01-07 --plan 2 --only waived")
    == CommandResult { stdout, stderr }
}

test "with nothing to retest, the sheet is just its header" with scenarios {
  expect run(larger_site, [log_file(autumn)], "--on 2027-01-07 --plan 2 --page /contact")
    == CommandResult { stdout: sheet_of(no_rows), stderr: "Retests: 0 of 0. Pages: 0 of 0.\n" }
}

test "a planned row for an unknown defect is refused" with scenarios {
  returned = sheet_file(sheet_of(first_sheet).replace("Pay button", "Buy button"))
  expect run(larger_site, [log_file(autumn), returned], "--on 2027-01-07 --plan 3")
    == refused("sheet.csv:3: no earlier finding has this page or component, criterion and element")
}

test "a result that's typed under status is refused" with scenarios {
  rows = [
    "2027-01-05,found,/,,1.1.1,Logo,keyboard,minor,,",
    "2027-01-05,found,/cart,,3.3.2,Coupon,keyboard,critical,,",
  ]

  returned = [
    "2027-01-07,planned,/,,1.1.1,Logo,keyboard,,,,Open,2027-04-05,2027-01-05,",
    "2027-01-07,planned,/cart,,3.3.2,Coupon,keyboard,,,,passed,2027-01-12,2027-01-05,",
  ]

  reason = `a planned row can't have the status "passed": a result goes under "event"`
  expect run(larger_site, [log_file(rows), sheet_file(sheet_of(returned))], "--on 2027-01-07")
    == refused("sheet.csv:3: {reason}")
}

test "--setup can be repeated, and N can be of any size" with scenarios {
  size = each("1", "01", "99999999999999999999")
  setups = each("--setup keyboard --setup zoom", "--setup zoom --setup keyboard")
  site = site_json.replace("screen reader", "zoom")
  expect run(site, [first_log], "--on 2027-01-06 --plan {size} {setups}").stderr
    == "Retests: 1 of 1. Pages: 1 of 1.\n"
}

test "a wrong option for a plan exits with 2" with scenarios {
  (options, reason) = each(
    (
      "--plan {each("0", "-1", "1.5", "1e3", "all")}",
      "--plan must be a whole number of at least 1",
    ),
    ("--plan 1 --setup keyboard --setup mouse", `the site has no setup "mouse"`),
    ("--plan 1 --page /x", `the site has no page "/x"`),
    ("--setup keyboard", "--setup needs --plan"),
    ("--excel", "--excel needs --plan"),
  )

  outcome = run(site_json, [first_log], options)
  expect outcome.exit_code == 2 and outcome.stdout == "" and outcome.stderr.contains(reason)
}

// From here on, the logs have cells that a spreadsheet would run.
const zoom_site = """
  \{
    "setups": ["screen reader", "zoom", "keyboard"],
    "days_to_repair": \{"critical": 7, "serious": 30},
    "pages": ["/", "/cart"],
    "components": \{"header": ["/", "/cart"]}
  }
  """

test "a note that starts like a formula is marked, but only with --excel" with scenarios {
  rows = [
    "2027-01-04,found,/cart,,3.3.2,Coupon field,keyboard,serious,,- no label",
    "2027-01-04,found,/cart,,3.3.2,Coupon field,screen reader,serious,,=1+1 is read as its name",
    "2027-01-04,found,/cart,,1.4.4,Phone number,zoom,serious,,+40 is cut off",
    "2027-01-04,found,/,,2.4.4,Profile link,screen reader,critical,,@ is all that's read",
  ]

  marked = excel_sheet_of([
    "2027-01-07;planned;/;;2.4.4;Profile link;screen reader;;;;open;2027-01-11;2027-01-04;'@ is all that's read",
    "2027-01-07;planned;/cart;;3.3.2;Coupon field;screen reader;;;;open;2027-02-03;2027-01-04;'=1+1 is read as its name",
    "2027-01-07;planned;/cart;;1.4.4;Phone number;zoom;;;;open;2027-02-03;2027-01-04;'+40 is cut off",
    "2027-01-07;planned;/cart;;3.3.2;Coupon field;keyboard;;;;open;2027-02-03;2027-01-04;'- no label",
  ])

  plain = sheet_of([
    "2027-01-07,planned,/,,2.4.4,Profile link,screen reader,,,,open,2027-01-11,2027-01-04,@ is all that's read",
    "2027-01-07,planned,/cart,,3.3.2,Coupon field,screen reader,,,,open,2027-02-03,2027-01-04,=1+1 is read as its name",
    "2027-01-07,planned,/cart,,1.4.4,Phone number,zoom,,,,open,2027-02-03,2027-01-04,+40 is cut off",
    "2027-01-07,planned,/cart,,3.3.2,Coupon field,keyboard,,,,open,2027-02-03,2027-01-04,- no label",
  ])

  (options, stdout) = each(("--plan 2 --excel", marked), ("--plan 2", plain))
  expect run(zoom_site, [log_file(rows)], "--on 2027-01-07 {options}")
    == CommandResult { stdout, stderr: "Retests: 4 of 4. Pages: 2 of 2.\n" }
}

test "a mark needs no quotes, and goes inside any that the cell needs" with scenarios {
  rows = [
    `2027-01-04,found,/,,1.1.1,Logo,screen reader,serious,,"=IF(A1=""x"";1;2)"`,
    `2027-01-04,found,/,,1.4.4,Title,zoom,serious,,"- cut off, and overlaps"`,
    "2027-01-04,found,/,,2.4.7,Search,keyboard,serious,,- no outline; no underline",
  ]

  stdout = excel_sheet_of([
    `2027-01-07;planned;/;;1.1.1;Logo;screen reader;;;;open;2027-02-03;2027-01-04;"'=IF(A1=""x"";1;2)"`,
    "2027-01-07;planned;/;;1.4.4;Title;zoom;;;;open;2027-02-03;2027-01-04;'- cut off, and overlaps",
    `2027-01-07;planned;/;;2.4.7;Search;keyboard;;;;open;2027-02-03;2027-01-04;"'- no outline; no underline"`,
  ])

  expect run(zoom_site, [log_file(rows)], "--on 2027-01-07 --plan 1 --excel")
    == CommandResult { stdout, stderr: "Retests: 3 of 3. Pages: 1 of 1.\n" }
}

test "a note is put on one line before it's marked" with scenarios {
  rows = [
    `2027-01-04,found,/cart,header,4.1.2,Menu button,screen reader,serious,,"`,
    "  - no name",
    `  - no role"`,
    "2027-01-05,found,/,header,4.1.2,Menu button,screen reader,serious,,",
    "2027-01-05,found,/,,2.4.2,,screen reader,serious,,-",
  ]

  stdout = excel_sheet_of([
    "2027-01-07;planned;/cart;header;4.1.2;Menu button;screen reader;;;;open;2027-02-03;2027-01-04;'- no name - no role",
    "2027-01-07;planned;/;header;4.1.2;Menu button;screen reader;;;;open;2027-02-03;2027-01-05;'- no name - no role",
    "2027-01-07;planned;/;;2.4.2;;screen reader;;;;open;2027-02-04;2027-01-05;'-",
  ])

  expect run(zoom_site, [log_file(rows)], "--on 2027-01-07 --plan 2 --excel")
    == CommandResult { stdout, stderr: "Retests: 3 of 3. Pages: 2 of 2.\n" }
}

test "later characters, other dashes and apostrophes aren't marked" with scenarios {
  rows = [
    "2027-01-04,found,/cart,,3.3.2,E-mail field,screen reader,serious,,tabindex=-1 and no @ hint",
    "2027-01-04,found,/cart,,1.4.3,Total,zoom,serious,,– too pale",
    "2027-01-04,found,/cart,,2.1.1,Buy button,keyboard,serious,,'Buy' can't be reached",
  ]

  stdout = excel_sheet_of([
    "2027-01-07;planned;/cart;;3.3.2;E-mail field;screen reader;;;;open;2027-02-03;2027-01-04;tabindex=-1 and no @ hint",
    "2027-01-07;planned;/cart;;1.4.3;Total;zoom;;;;open;2027-02-03;2027-01-04;– too pale",
    "2027-01-07;planned;/cart;;2.1.1;Buy button;keyboard;;;;open;2027-02-03;2027-01-04;'Buy' can't be reached",
  ])

  expect run(zoom_site, [log_file(rows)], "--on 2027-01-07 --plan 1 --excel")
    == CommandResult { stdout, stderr: "Retests: 3 of 3. Pages: 1 of 1.\n" }
}

const waived_with_dashes: [Str] = [
  "2027-01-04,found,/cart,,3.3.2,Coupon field,keyboard,serious,,- no label",
  "2027-01-04,found,/cart,,3.3.2,Coupon field,screen reader,serious,,- not read",
  "2027-01-04,found,/cart,,1.4.4,Total,zoom,serious,,-20% is cut off",
  "2027-01-05,waived,/cart,,3.3.2,Coupon field,keyboard,,,- until the redesign",
  "2027-01-05,waived,/cart,,1.4.4,Total,,,2027-03-31,=same as the old cart",
]

test "nothing is marked in the report" with scenarios {
  stdout = """
    2 defects on 2027-01-07: 1 open, 0 unverified, 1 waived, 0 fixed
    Of those, 0 overdue and 0 back again

    Page /cart: 3.3.2, Coupon field
      open
      serious, first found 2027-01-04, due 2027-02-03
      keyboard: waived; retest /cart; waiver has no end date (- until the redesign)
      screen reader: open; retest /cart

    Page /cart: 1.4.4, Total
      waived
      serious, first found 2027-01-04, due 2027-02-03
      zoom: waived; retest /cart; waiver ends 2027-03-31 (=same as the old cart)

    """
  expect run(zoom_site, [log_file(waived_with_dashes)], "--on 2027-01-07")
    == CommandResult { stdout }
}

test "--only waived alone leaves out a defect that's open in another setup" with scenarios {
  stdout = excel_sheet_of([
    "2027-01-07;planned;/cart;;1.4.4;Total;zoom;;;;waived;2027-02-03;2027-01-04;'-20% is cut off",
  ])

  stderr = "Retests: 1 of 1. Pages: 1 of 1.\n"
  expect run(
    zoom_site,
    [log_file(waived_with_dashes)],
    "--on 2027-01-07 --plan 1 --only waived --excel",
  ) == CommandResult { stdout, stderr }
}

// `cells` are the criterion and the element of each row that --excel prints for these defects. Each
// row is handed back in turn as passed, and has to fix just its own defect.
fn expect_round(defects: [(Str, Str)], cells: [Str]) {
  rows = defects.map(((criterion, element)) => {
    "2027-01-04,found,/,,{criterion},{element},zoom,serious,,"
  })

  printed = cells.map(names => "2027-01-07;planned;/;;{names};zoom;;;;open;2027-02-03;2027-01-04;")
  stdout = excel_sheet_of(printed)
  expect run(zoom_site, [log_file(rows)], "--on 2027-01-07 --plan 1 --excel").stdout == stdout

  for at, (criterion, element) in defects {
    filled = stdout.replace(printed[at], printed[at].replace("planned", "passed"))

    // A spreadsheet may save it with commas.
    for saved in [filled, filled.replace(";", ",")] {
      logs = [log_file(rows), sheet_file(saved)]
      fixed = run(zoom_site, logs, "--on 2027-01-07 --only fixed").stdout
      expect fixed.starts_with("1 defect ") and fixed.lines()[3] == "Page /: {criterion}, {element}"
    }
  }
}

test "a marked name is handed back as the defect that it was printed for" with scenarios {
  expect_round(
    [("1.1.1", "+ button"), ("1.1.1", "'-' button"), ("-", "@home"), ("4.1.2", "'+ button")],
    ["1.1.1;'+ button", "1.1.1;'-' button", "'-;'@home", "4.1.2;'+ button"],
  )
}

test "a name with two apostrophes isn't taken for a marked one" with scenarios {
  expect_round(
    [("1.1.1", "+ button"), ("1.1.1", "''+ button"), ("-", "'=1"), ("''-", "=1")],
    ["1.1.1;'+ button", "1.1.1;''+ button", "'-;'=1", "''-;'=1"],
  )
}

test "a mark doesn't count in an option" with scenarios {
  site = site_json.replace("/help", "-help").replace("screen reader", "+zoom")
  rows = ["2027-01-01,found,-help,,2.4.2,,+zoom,minor,,"]
  options = `--on 2027-01-07 --plan 1 --page "'-help" --setup "'+zoom"`
  expect run(site, [log_file(rows)], options).stderr == "Retests: 1 of 1. Pages: 1 of 1.\n"
}

test "a name that's copied from a sheet, with its mark, is the same defect" with scenarios {
  copied = `2027-01-07,found,/cart,,4.1.2,'+ button,keyboard,critical,,"No name.`
  sheet = excel_sheet_of([
    "2027-01-12;passed;/cart;;4.1.2;'+ button;keyboard;;;;done;2027-01-14;2027-01-07;",
    "2027-01-12;found;/cart;;4.1.2;'+ button;screen reader;critical;;;;;;",
  ])

  stdout = """
    1 defect on 2027-01-20: 1 open, 0 unverified, 0 waived, 0 fixed
    Of those, 1 overdue and 0 back again

    Page /cart: 4.1.2, + button
      open, 6 days overdue
      critical, first found 2027-01-07, due 2027-01-14
      keyboard: fixed 2027-01-12
      screen reader: open; retest /cart

    """
  logs = [
    log_file(["2027-01-07,found,/cart,,4.1.2,+ button,keyboard,critical,,"], "a.csv"),
    log_file([copied, `Seen twice, by two auditors"`], "b.csv"),
    sheet_file(sheet),
  ]

  expect run(site_json, logs, "--on 2027-01-20") == CommandResult { stdout }
}

test "an apostrophe before a sign doesn't count in a name, but others do" with scenarios {
  rows = [
    "2027-01-04,found,/cart,,4.1.2,+ button,keyboard,critical,,",
    "2027-01-05,found,/cart,,4.1.2,'+ button,screen reader,critical,,",
    "2027-01-05,found,/cart,,4.1.2,Go,keyboard,serious,,",
    "2027-01-05,found,/cart,,4.1.2,'Go,keyboard,minor,,",
  ]

  stdout = excel_sheet_of([
    "2027-01-07;planned;/cart;;4.1.2;'+ button;keyboard;;;;open;2027-01-11;2027-01-04;",
    "2027-01-07;planned;/cart;;4.1.2;Go;keyboard;;;;open;2027-02-04;2027-01-05;",
    "2027-01-07;planned;/cart;;4.1.2;'Go;keyboard;;;;open;2027-04-05;2027-01-05;",
    "2027-01-07;planned;/cart;;4.1.2;'+ button;screen reader;;;;open;2027-01-11;2027-01-05;",
  ])

  stderr = "Retests: 4 of 4. Pages: 1 of 1.\n"
  expect run(client_site, [log_file(rows)], "--on 2027-01-07 --plan 1 --excel")
    == CommandResult { stdout, stderr }
}
