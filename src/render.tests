import ./samples { report_on }

expect text(report_on(1, [])) == """
  0 defects on 2027-01-01: 0 open, 0 unverified, 0 waived, 0 fixed
  Of those, 0 overdue and 0 back again

  """

test "a report gives each defect's state, history, pages and setups" {
  rows = [
    "2027-01-01,found,/,header,2.1.1,Menu,keyboard,critical,,",
    "2027-01-01,found,/,header,2.1.1,Menu,screen reader,critical,,",
    "2027-01-02,passed,/,header,2.1.1,Menu,keyboard,,,",
    "2027-01-03,passed,/,header,2.1.1,Menu,screen reader,,,",
    "2027-01-10,failed,/help,header,2.1.1,Menu,keyboard,,,",
    "2027-01-10,failed,/cart,header,2.1.1,Menu,keyboard,,,",
    "2027-01-11,waived,,header,2.1.1,Menu,,,2027-01-12,Holidays",
    "2027-01-01,found,/cart,,2.4.2,,screen reader,minor,,",
    "2027-01-02,waived,/cart,,2.4.2,,,,,Being retired",
    "2027-01-19,passed,/cart,,2.4.2,,screen reader,,,",
  ]

  expect text(report_on(18, rows)) == """
    2 defects on 2027-01-18: 1 open, 0 unverified, 1 waived, 0 fixed
    Of those, 1 overdue and 1 back again
    Left out: 1 entry with a later date

    Component header: 2.1.1, Menu
      open, 1 day overdue, back again
      critical, first found 2027-01-01, came back 2027-01-10, due 2027-01-17
      pages: /, /cart, /help
      keyboard: open, back again; retest /cart, /help; waiver ended 2027-01-12 (Holidays)
      screen reader: fixed 2027-01-03

    Page /cart: 2.4.2
      waived
      minor, first found 2027-01-01, due 2027-01-31
      screen reader: waived; retest /cart; waiver has no end date (Being retired)

    """
  expect text(report_on(12, rows)).contains("waiver ends 2027-01-12 (Holidays)\n")
  expect text(report_on(19, rows)).contains("  fixed\n  minor, first found 2027-01-01\n")
}

test "a control character in the log doesn't reach the terminal" {
  report = report_on(1, ["2027-01-01,found,/,,1.1.1,logo\u{1b}[2J,keyboard,minor,,"])
  expect text(report).contains("logo\u{fffd}[2J")
}

expect counted(40_010, "defect", "defects") == "40010 defects"
