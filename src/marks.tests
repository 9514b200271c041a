import ./audit_log
import ./entry { Refused }
import ./register { Register }
import ./site { NameError, Site }
import ./samples { day, log_of, sheet_of, shop }

test "only a first =, +, - or @ is marked" {
  formula = each("=1+1", "+40", "- no label", "-", "@home")
  expect add(formula) == "'{formula}"

  other = each("", "1.4.3", "2027-01-07", "a=b", "– pale", "−1", "'Buy'", "'=1", " =1")
  expect add(other) == other
}

fn found(n: Int, element: Str) -> Text { "{day(n)},found,/,,1,{element},keyboard,minor,," }

fn sheet_row(n: Int, event: Str, element: Str) -> Text {
  "{day(n)},{event},/,,1,{element},keyboard,minor,,,open,2027-01-31,2027-01-01,"
}

// Returns the element of the defect that each of the sheet's rows is about, or fails if one is
// refused. Every test is run with the sheet given after the log, and before it.
fn elements(log_rows: [Text], sheet_rows: [Text]) -> List<Text> {
  log = audit_log.parse(shop(), "log", log_of(log_rows))
  sheet = audit_log.parse(shop(), "sheet", sheet_of(sheet_rows))
  register = Register.of(shop(), each(log + sheet, sheet + log), day(9))
  sheet.map(entry => register.records[entry.subject.identity].subject.element)
}

test "a row's mark doesn't count, whatever the row is changed to" {
  event = each("planned", "passed", "failed", "found", "claimed")
  expect elements([found(1, "+ Add")], [sheet_row(5, event, "'+ Add")]) == ["+ Add"]
}

test "a defect is shown as it was first spelled, with a mark or without" {
  (first, second) = each(("+1", "'+1"), ("'+1", "+1"))
  log = [found(1, first), found(each(3, 5, 7), second)]
  expect elements(log, [sheet_row(5, "passed", each("+1", "'+1"))]) == [first]
}

test "an old sheet's zero-width space still reads back" {
  log = [found(1, "+1"), found(1, "'+1")]
  rows = ["\u{200b}+1", "'+1"].map(cell => sheet_row(5, "passed", cell))
  expect elements(log, rows) == ["+1", "+1"]
}

test "an apostrophe that no sheet could have put there is still a mistake" {
  (name, cell) =
    each(("Add", "'Add"), ("+1", "''+1"), ("+1", "' +1"), ("+1", "’+1"), ("a+1", "a'+1"))
  expect elements([found(1, name)], [sheet_row(5, "passed", cell)]) fails Refused {
    source: "sheet:2",
    ..,
  }
}

test "a defect that was first found on a sheet is known to the next" {
  rows = [sheet_row(2, "found", "+1"), sheet_row(5, "passed", "'+1")]
  expect elements([], rows) == ["+1", "+1"]
}

test "a mark doesn't count in a site's names, in the site or in any log" {
  site = Site.from_json(
    `{"setups": ["+zoom"], "days_to_repair": {"'=1": 1}, "pages": ["-a"], "components": {"@ui": ["'-a"]}}`
  )

  log = log_of(["2027-01-02,found,'-a,'@ui,1,,'+zoom,=1,,"])
  [entry] = audit_log.parse(site, "log", log) else panic("one row")
  expect entry.subject.identity.place == :component("@ui")
  expect entry.event is :found(check, severity)
    and check.page == "-a"
    and check.setup == "+zoom"
    and severity.name == "'=1"
  expect site.pages_using("@ui").keys() == ["-a"]
  expect site.page(each("'=c", "''-a", "'@ui")) fails NameError.unknown(:page, _)
}
