import ./samples { day, no_rows, report_on }
import ./site { Setup }

expect text(report_on(1, no_rows)) == """
  0 defects on 2027-01-01: 0 open, 0 unverified, 0 waived, 0 fixed
  Of those, 0 overdue and 0 back again

  """

test "a report gives each defect's state, history, pages and setups" {
  rows = [
    "2027-01-01,found,/,header,2.1.1,Menu,keyboard,critical,,",
    "2027-01-01,found,/,header,2.1.1,Menu,screen reader,critical,,",
    "2027-01-02,passed,/,header,2.1.1,Menu,keyboard,,,",
    "2027-01-03,passed,/,header,2.1.1,Menu,screen reader,,,",
    "2027-01-10,failed,/help,header,2.1.1,Menu,keyboard,,,",
    "2027-01-10,failed,/cart,header,2.1.1,Menu,keyboard,,,",
    "2027-01-11,waived,,header,2.1.1,Menu,,,2027-01-12,Holidays",
    "2027-01-01,found,/cart,,2.4.2,,screen reader,minor,,",
    "2027-01-02,waived,/cart,,2.4.2,,,,,Being retired",
    "2027-01-19,passed,/cart,,2.4.2,,screen reader,,,",
  ]

  expect text(report_on(18, rows)) == """
    2 defects on 2027-01-18: 1 open, 0 unverified, 1 waived, 0 fixed
    Of those, 1 overdue and 1 back again
    Left out: 1 entry with a later date

    Component header: 2.1.1, Menu
      open, 1 day overdue, back again
      critical, first found 2027-01-01, came back 2027-01-10, due 2027-01-17
      pages: /, /cart, /help
      keyboard: open, back again since 2027-01-10; retest /cart, /help; waiver ended 2027-01-12 (Holidays)
      screen reader: fixed 2027-01-03

    Page /cart: 2.4.2
      waived
      minor, first found 2027-01-01, due 2027-01-31
      screen reader: waived; retest /cart; waiver has no end date (Being retired)

    """
  expect text(report_on(12, rows)).contains("waiver ends 2027-01-12 (Holidays)\n")
  expect text(report_on(19, rows)).contains("  fixed\n  minor, first found 2027-01-01\n")
}

test "every return is printed, even once the defect is fixed again" {
  var rows: List<Text> = ["2027-01-01,found,/,,2.4.2,,keyboard,critical,,"]
  for n in [2, 4, 6] {
    rows.push("{day(n)},passed,/,,2.4.2,,keyboard,,,")
    rows.push("{day(n + 1)},failed,/,,2.4.2,,keyboard,,,")
  }

  history = "  critical, first found 2027-01-01, came back 2027-01-03, came back 2027-01-05"
  expect text(report_on(6, rows)).contains("\n  fixed\n{history}\n")
  expect text(report_on(7, rows))
    .contains("\n  open, back again\n{history}, came back 2027-01-07, due 2027-01-14\n")
}

test "every setup and every page to retest is printed" {
  pages = List.filled_by(12, n => Page("/{n}"))
  var report = report_on(1, ["2027-01-01,found,/,header,2.1.1,,keyboard,minor,,"])
  edit defect = report.defects[0]
  setup = defect.setups[0]
  defect.pages = pages
  defect.setups = List.filled_by(5, n => {
    SetupReport { ..setup, setup: Setup("setup {n}"), pages_to_retest: pages }
  })

  listed = "/0, /1, /2, /3, /4, /5, /6, /7, /8, /9, /10, /11"
  setup_lines = List.filled_by(5, n => "  setup {n}: open; retest {listed}\n")
  expect text(report).ends_with("\n  pages: {listed}\n{setup_lines.join("")}")
}

// No two of the counts are the same, so none can be printed in place of another.
test "each total is printed under its own name" {
  var report = report_on(1, ["2027-01-01,found,/,,2.4.2,,keyboard,minor,,"])
  defect = replace(edit report.defects, [])[0]
  report.defects += List.filled(1, DefectReport { ..defect, status: :open, is_overdue: true })
  report.defects += List.filled(2, DefectReport { ..defect, status: :fixed })
  report.defects += List.filled(3, DefectReport { ..defect, status: :waived, is_back: true })
  report.defects += List.filled(4, DefectReport { ..defect, status: :unverified, is_overdue: true })
  report.defects += List.filled(6, DefectReport { ..defect, status: :open, is_back: true })
  report.later_entries = 8
  expect text(report).lines()[..3] == [
    "16 defects on 2027-01-01: 7 open, 4 unverified, 3 waived, 2 fixed",
    "Of those, 5 overdue and 9 back again",
    "Left out: 8 entries with a later date",
  ]
}

test "a control character in the log doesn't reach the terminal" {
  report = report_on(1, ["2027-01-01,found,/,,1.1.1,logo\u{1b}[2J,keyboard,minor,,"])
  expect text(report).contains("logo\u{fffd}[2J")
}

expect counted(40_010, "defect", "defects") == "40010 defects"
