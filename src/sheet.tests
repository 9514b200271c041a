import ./entry { Entry, Place, Subject }
import ./defect { Check, Event }
import ./register { Register }
import ./report { Report }
import ./samples { day, excel_sheet_of, minor, no_rows, plan_on, sheet_of }
import ./site { Description, Site }

expect text(plan_on(1, no_rows, 1)) == sheet_of(no_rows)
expect text(plan_on(1, no_rows, 1), for_excel: true) == excel_sheet_of(no_rows)

test "a cell is quoted only for its own separator or a quote, and a note is on one line" {
  plan = plan_on(2, [`2027-01-01,found,/,search,"=1,2","13""",keyboard,minor,,"a;` + "\r\n b\""], 1)
  expect text(plan).lines()[1]
    == `2027-01-02,planned,/,search,"=1,2","13""",keyboard,,,,open,2027-01-31,2027-01-01,a; b`
  expect text(plan, for_excel: true).lines()[1]
    == `2027-01-02;planned;/;search;'=1,2;"13""";keyboard;;;;open;2027-01-31;2027-01-01;"a; b"`
}

test "a control character is replaced in a note, but not in a name" {
  sheet = text(plan_on(1, ["2027-01-01,found,/,,1,logo\u{1b},keyboard,minor,,see\u{1b}[2J"], 1))
  expect sheet.contains(",logo\u{1b},") and sheet.ends_with(",see\u{fffd}[2J\n")
}

// Returns the sheet's entries. Checks that a spreadsheet would run none of its cells, if it's for
// one.
fn read_back(site: Site, sheet: Str, for_excel: Bool) -> List<Entry> {
  if for_excel {
    for cell in csv.rows(sheet, ';').flat_map(row => row) {
      expect ["=", "+", "-", "@"].all(start => not cell.starts_with(start))
    }
  }

  audit_log.parse(site, "sheet", sheet)
}

// Gives this name to a page, a component, a criterion, an element and a setup, and makes it a note.
// Checks that the sheet's rows are about what they were printed for, and returns the sheet.
fn round_trip(name: Text, for_excel: Bool) -> Text {
  site = Site.new(Description {
    setups: [name],
    days_to_repair: Map.of_pairs([("minor", 30)]),
    pages: [name],
    components: Map.of_pairs([(name, [name])]),
  })

  check = Check { page: site.page(name), setup: site.setup(name) }
  subjects = [
    Subject.new(:page(check.page), name, name),
    Subject.new(:component(site.component(name)), name, name),
  ]

  log: List<Entry> = subjects
    .map(subject => {
      Entry { date: day(1), subject, event: :found(check, minor()), note: name }
    })
    .list()

  report = Report.new(site, Register.of(site, log, day(1)))
  sheet = text(Plan.new(site, report, log, 1), for_excel)
  rows = read_back(site, sheet, for_excel)
  expect rows.map(row => row.subject.identity) == log.map(entry => entry.subject.identity)
  expect rows.all(row => row.event == :planned(check) and row.date == day(1))

  // They mean the same if they're copied into a log that isn't a sheet.
  (heading_row, rest) = sheet.cut('\n')
  plain = heading_row.replace("last_failed", "remark") + "\n" + (rest else panic("it has rows"))
  copied = audit_log.parse(site, "copy", plain)
  expect copied.map(row => (row.subject.identity, row.event))
    == rows.map(row => (row.subject.identity, row.event))
  sheet
}

test "a site's name keeps its spelling, and is quoted for a line break" {
  (name, cell) =
    each(("a\nb", "\"a\nb\""), ("a\rb", "\"a\rb\""), (" a", " a"), ("\u{feff}a", "\u{feff}a"))
  expect round_trip(name, false).contains(",planned,{cell},")
}

test "a name that looks like a row reads back" {
  event = each("found", "planned")
  separator = each(",", ";")
  name = each("a,,,,,,,,,,,\n2027-01-01,{event},a", "\n,{event},").replace(",", separator)
  _ = round_trip(name, separator == ";")
}

test "a name with a planned row's values is put on one line, though a log could have it on two" {
  expect round_trip("a,,,,,,,,,,,\n2027-01-01,planned,a", false).contains(", 2027-01-01,planned,a")
}

test "a name whose lines are as wide as rows reads back, whatever they say" {
  separator = each(",", ";")
  first = each(0..=13)
  name = "a{separator.repeat(first)}\n{separator.repeat(each(13 - first, 13))}b"
  _ = round_trip(name, separator == ";")
}

// What a name may be made of.
table Piece       | text: Str {
  letter          | "Ș"
  accent          | "\u{326}"
  comma           | ","
  semicolon       | ";"
  tab             | "\t"
  bar             | "|"
  quote           | "\""
  line_feed       | "\n"
  carriage_return | "\r"
  space           | " "
  no_break_space  | "\u{a0}"
  direction_mark  | "\u{200e}"
  byte_order_mark | "\u{feff}"
  escape          | "\u{1b}"
  formula         | "="
  plus            | "+"
  minus           | "-"
  at_sign         | "@"
  stroke          | "\u{338}"  // With =, this makes ≠.
  apostrophe      | "'"
}

test "any name reads back" (pieces: List<Piece>, other: Text, for_excel: Bool) {
  for name in [pieces.map(piece => piece.text).join(""), other] {
    // A site refuses a blank name.
    if not names.key(name).is_empty() { _ = round_trip(name, for_excel) }
  }
}

test "a name that's also a heading reads back" { _ = round_trip("last_failed", each(false, true)) }

test "a name is marked in every column, and reads back" {
  name = each("=a", "+ Add", "-20%", "@home", "=\u{338}")
  expect round_trip(name, true).contains(";planned;{"'{name};".repeat(5)};")
  expect round_trip(name, false).contains(",planned,{"{name},".repeat(5)},")
}

test "a name that's put on one line is marked after that" {
  expect round_trip("\n=a;;;;;;;;;;;\n2027-01-01;found;a", true).contains(`;planned;"'=a;`)
}

// These are as easy to mix up as names can be.
table Alike    | text: Str {
  bare         | "+a"
  marked       | "'+A"
  marked_twice | "''+a"
  word         | "a"
  quoted_word  | "'a"
  stroked      | "=\u{338}"
  quoted_sign  | "'≠"
}

data Finding { page: Alike, component: Alike?, criterion: Alike, element: Alike, setup: Alike }

// Returns one spelling of each name, since a site can't list a name twice.
fn declared(written: [Alike]) -> List<Text> {
  Map.of(written, name => (names.key(name.text), Text(name.text))).values()
}

// Checks that each row is about what it was printed for, on a site that has just the findings'
// names.
fn expect_no_mix_up(findings: [Finding], for_excel: Bool) {
  components = declared(findings.filter_map(finding => finding.component))
  site = Site.new(Description {
    setups: declared(findings.map(finding => finding.setup)),
    days_to_repair: Map.of_pairs([("minor", 30)]),
    pages: declared(findings.map(finding => finding.page)),
    components: Map.of(components, name => (name, List<Text>())),
  })

  log = findings.map(finding => {
    check = Check { page: site.page(finding.page.text), setup: site.setup(finding.setup.text) }
    place: Place = if finding.component is some(name) {
      :component(site.component(name.text))
    } else {
      :page(check.page)
    }

    subject = Subject.new(place, finding.criterion.text, finding.element.text)
    Entry { date: day(1), subject, event: :found(check, minor()) }
  })

  plan = Plan.new(site, Report.new(site, Register.of(site, log, day(1))), log, Alike.all.size)
  rows = read_back(site, text(plan, for_excel), for_excel)
  expect rows.map(row => row.subject.identity) == plan.retests.map(retest => retest.identity)
  expect rows.map(row => row.event) == plan.retests.map(retest => Event.planned(retest.check))
}

test "no row reads back as a similar name's" (findings: List<Finding>, for_excel: Bool) {
  expect_no_mix_up(findings, for_excel)

  // In one place, the defects are likelier to be mixed up.
  expect_no_mix_up(findings.map(finding => Finding { ..finding, component: :word }), for_excel)
}
