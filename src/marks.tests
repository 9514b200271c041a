import ./audit_log
import ./entry { Refused }
import ./register { Register }
import ./samples { day, log_of, shop }

test "only a first =, +, - or @ is marked" {
  formula = each("=1+1", "+40", "- no label", "-", "@home")
  expect add(formula) == "'{formula}"

  other = each("", "1.4.3", "2027-01-07", "a=b", "– pale", "−1", "'Buy'", "'=1", " =1")
  expect add(other) == other
}

const sheet_header =
  "date,event,page,component,criterion,element,setup,severity,until,note,last_failed"

fn found(n: Int, element: Str) -> Text { "{day(n)},found,/,,1,{element},keyboard,minor,," }

fn sheet_row(n: Int, event: Str, element: Str, last_failed: Str) -> Text {
  "{day(n)},{event},/,,1,{element},keyboard,minor,,,{last_failed}"
}

// Returns the element that each of the sheet's rows is taken to be about, or fails if one is
// refused. Every test is run with the sheet given after the log, and before it.
fn elements(log_rows: [Text], sheet_rows: [Text]) -> List<Text> {
  log = audit_log.parse(shop(), "log", log_of(log_rows.map(row => row[..])))
  sheet = audit_log.parse(shop(), "sheet", "{sheet_header}\n{sheet_rows.join("\n")}")
  var entries = each(log + sheet, sheet + log)
  take_off(edit entries)
  _ = Register.of(shop(), entries, day(9))
  expect entries.filter(entry => entry.source.starts_with("log")) == log
  entries.filter(entry => entry.source.starts_with("sheet")).map(entry => entry.subject.element)
}

test "a sheet's row loses its mark, whatever it's changed to" {
  event = each("planned", "passed", "failed", "found", "claimed")
  last_failed = each("2027-01-01", "01.01.2027")
  expect elements([found(1, "+ Add")], [sheet_row(5, event, "'+ Add", last_failed)]) == ["+ Add"]
}

test "a row that has no mark keeps its spelling" {
  expect elements([found(1, "@Home")], [sheet_row(5, "passed", "@home", "2027-01-01")]) == ["@home"]
}

test "a name keeps an apostrophe of its own" {
  log = [found(1, "'+' button"), found(1, "+' button"), found(1, "'-' button")]
  for at in 0..log.size {
    name = log[at].split(',').list()[5]
    expect elements(log, [sheet_row(5, "passed", name, "2027-01-01")]) == [name]
  }
}

test "an apostrophe that no sheet could have put there is still a mistake" {
  (name, cell, last_failed) =
    each(("Add", "'Add", "2027-01-01"), ("+1", "''+1", "2027-01-01"), ("+1", "'+1", ""))
  expect elements([found(1, name)], [sheet_row(5, "passed", cell, last_failed)]) fails Refused {
    source: "sheet:2",
    ..,
  }
}

test "an apostrophe that's typed in a log or a new row makes another defect" {
  expect elements([found(1, "+1"), found(2, "'+1")], []) == []
  expect elements([found(1, "+1")], [sheet_row(5, "found", "'+1", "")]) == ["'+1"]
}

test "a twin that's found after the sheet was printed doesn't take its row" {
  log = [found(1, "+1"), found(each(3, 5, 7), "'+1")]
  expect elements(log, [sheet_row(5, "passed", "'+1", "2027-01-01")]) == ["+1"]
}

test "a row that's dated before its defect was found is refused, and not given to a twin" {
  expect elements(
    [found(1, "+1"), found(4, "'+1")],
    [sheet_row(2, "passed", "'+1", "2027-01-04")],
  ) fails Refused { source: "sheet:2", .. }
}

test "a defect that was first found on a sheet is known to the next" {
  rows = [sheet_row(2, "found", "+1", "2027-01-04"), sheet_row(5, "passed", "'+1", "2027-01-02")]
  expect elements([], rows) == ["+1", "+1"]
}

test "a site's names lose their marks too, but only in a sheet's row" {
  site = Site.from_json(
    `{"setups": ["+zoom"], "days_to_repair": {}, "pages": ["-a", "=b", "'=b"], "components": {"@ui": []}}`
  )

  row = "2027-01-02,passed,'-a,'@ui,1,,'+zoom,,,,"
  [entry] = audit_log.parse(site, "sheet", "{sheet_header}\n{row}2027-01-01") else panic("one row")
  expect entry.subject.identity.place == :component("@ui")
  expect entry.event is :passed(check) and check.page == "-a" and check.setup == "+zoom"
  expect audit_log.parse(site, "sheet", "{sheet_header}\n{row}") fails Refused { .. }

  for cell in ["'=b", "'=c", "''-a", "'@ui"] { expect site_name(site, :page, cell) == cell }
}
