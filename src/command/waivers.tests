// What a waiver covers, and when a waiver or a claimed fix is refused.

import server/scenarios { CommandResult }
import ../main { client_site, log_file, refused, run }

test "a more urgent finding drops the waiver of its own setup" with scenarios {
  rows = [
    "2026-10-05,found,/contact,header,2.1.1,Menu button,keyboard,minor,,",
    "2026-10-05,found,/contact,header,2.1.1,Menu button,screen reader,minor,,",
    "2026-10-12,waived,,header,2.1.1,Menu button,,,,Low impact",
    "2026-12-01,found,/cart,header,2.1.1,Menu button,keyboard,critical,,Blocks the checkout",
    "2026-12-01,failed,/contact,header,2.1.1,Menu button,screen reader,,,",
  ]

  stdout = """
    1 defect on 2027-01-07: 1 open, 0 unverified, 0 waived, 0 fixed
    Of those, 1 overdue and 0 back again

    Component header: 2.1.1, Menu button
      open, 30 days overdue
      critical, first found 2026-10-05, due 2026-12-08
      pages: /, /cart, /contact
      keyboard: open; retest /cart, /contact
      screen reader: waived; retest /contact; waiver has no end date (Low impact)

    """
  expect run(client_site, [log_file(rows)], "--on 2027-01-07") == CommandResult { stdout }
}

test "a new waiver covers the severity that dropped the old one, but just in its own setup"
    with scenarios {
  rows = [
    "2026-10-05,found,/cart,,3.3.2,Coupon field,keyboard,minor,,",
    "2026-10-05,found,/cart,,3.3.2,Coupon field,screen reader,minor,,",
    "2026-10-12,waived,/cart,,3.3.2,Coupon field,,,2027-06-30,Low impact",
    "2027-01-04,failed,/cart,,3.3.2,Coupon field,keyboard,critical,,",
    "2027-01-04,waived,/cart,,3.3.2,Coupon field,keyboard,,2027-01-31,Waiting for the vendor",
    "2027-01-05,failed,/cart,,3.3.2,Coupon field,screen reader,serious,,",
    "2027-01-06,failed,/cart,,3.3.2,Coupon field,keyboard,critical,,",
  ]

  stdout = """
    1 defect on 2027-01-07: 1 open, 0 unverified, 0 waived, 0 fixed
    Of those, 1 overdue and 0 back again

    Page /cart: 3.3.2, Coupon field
      open, 4 days overdue
      critical, first found 2026-10-05, due 2027-01-03
      keyboard: waived; retest /cart; waiver ends 2027-01-31 (Waiting for the vendor)
      screen reader: open; retest /cart

    """
  expect run(client_site, [log_file(rows)], "--on 2027-01-07") == CommandResult { stdout }
}

test "a waiver outlasts findings that are no more urgent, and those after the report's day"
    with scenarios {
  rows = [
    "2026-10-05,found,/,,1.4.3,Banner,keyboard,serious,,",
    "2026-10-12,waived,/,,1.4.3,Banner,keyboard,,,Brand colours",
    "2026-11-02,found,/,,1.4.3,Banner,keyboard,major,,",
    "2026-12-01,failed,/,,1.4.3,Banner,keyboard,minor,,",
    "2027-01-08,failed,/,,1.4.3,Banner,keyboard,critical,,",
  ]

  stdout = """
    1 defect on 2027-01-07: 0 open, 0 unverified, 1 waived, 0 fixed
    Of those, 0 overdue and 0 back again
    Left out: 1 entry with a later date

    Page /: 1.4.3, Banner
      waived
      serious, first found 2026-10-05, due 2026-11-04
      keyboard: waived; retest /; waiver has no end date (Brand colours)

    """
  expect run(client_site, [log_file(rows)], "--on 2027-01-07") == CommandResult { stdout }
}

test "a waiver covers its own setup's severity, though another setup's is more urgent"
    with scenarios {
  rows = [
    "2026-10-01,found,/cart,,2.1.1,Pay,keyboard,critical,,",
    "2026-10-01,found,/cart,,2.1.1,Pay,screen reader,minor,,",
    "2026-10-05,passed,/cart,,2.1.1,Pay,keyboard,,,",
    "2026-10-05,failed,/cart,,2.1.1,Pay,screen reader,,,",
    "2026-10-06,waived,/cart,,2.1.1,Pay,screen reader,minor,,Only minor",
    "2026-12-01,failed,/cart,,2.1.1,Pay,screen reader,critical,,",
    "2026-11-02,found,/,,4.1.2,Search,keyboard,critical,,",
    "2026-11-02,found,/,,4.1.2,Search,screen reader,minor,,",
    "2026-11-03,waived,/,,4.1.2,Search,,,,Being replaced",
    "2026-12-01,failed,/,,4.1.2,Search,keyboard,critical,,",
    "2026-12-01,failed,/,,4.1.2,Search,screen reader,serious,,",
  ]

  stdout = """
    2 defects on 2027-01-07: 2 open, 0 unverified, 0 waived, 0 fixed
    Of those, 2 overdue and 0 back again

    Page /cart: 2.1.1, Pay
      open, 91 days overdue
      critical, first found 2026-10-01, due 2026-10-08
      keyboard: fixed 2026-10-05
      screen reader: open; retest /cart

    Page /: 4.1.2, Search
      open, 59 days overdue
      critical, first found 2026-11-02, due 2026-11-09
      keyboard: waived; retest /; waiver has no end date (Being replaced)
      screen reader: open; retest /

    """
  expect run(client_site, [log_file(rows)], "--on 2027-01-07") == CommandResult { stdout }
}

test "a setup that has no severity of its own is waived for the defect's" with scenarios {
  rows = [
    "2026-12-01,found,/cart,,2.1.1,Pay,keyboard,critical,,",
    "2026-12-02,failed,/cart,,2.1.1,Pay,screen reader,,,",
    "2026-12-04,waived,/cart,,2.1.1,Pay,,,,Vendor",
    "2026-12-05,failed,/cart,,2.1.1,Pay,screen reader,serious,,",
    "2026-12-01,found,/,,4.1.2,Search,keyboard,critical,,",
    "2026-12-02,failed,/,,4.1.2,Search,screen reader,,,",
    "2026-12-03,failed,/,,4.1.2,Search,screen reader,minor,,",
    "2026-12-04,waived,/,,4.1.2,Search,,,,Vendor",
    "2026-12-05,failed,/,,4.1.2,Search,screen reader,serious,,",
  ]

  stdout = """
    2 defects on 2027-01-07: 1 open, 0 unverified, 1 waived, 0 fixed
    Of those, 1 overdue and 0 back again

    Page /: 4.1.2, Search
      open, 30 days overdue
      critical, first found 2026-12-01, due 2026-12-08
      keyboard: waived; retest /; waiver has no end date (Vendor)
      screen reader: open; retest /

    Page /cart: 2.1.1, Pay
      waived
      critical, first found 2026-12-01, due 2026-12-08
      keyboard: waived; retest /cart; waiver has no end date (Vendor)
      screen reader: waived; retest /cart; waiver has no end date (Vendor)

    """
  expect run(client_site, [log_file(rows)], "--on 2027-01-07") == CommandResult { stdout }
}

test "a waiver's own severity isn't checked against a setup that has just passed" with scenarios {
  rows = [
    "2026-12-01,found,/cart,,2.1.1,Pay,keyboard,critical,,",
    "2026-12-04,passed,/cart,,2.1.1,Pay,keyboard,,,",
    "2026-12-04,waived,/cart,,2.1.1,Pay,keyboard,minor,,Only minor",
    "2026-12-04,failed,/cart,,2.1.1,Pay,keyboard,critical,,",
  ]

  expect run(client_site, [log_file(rows)], "--on 2027-01-07").stdout.lines()[4] == "  waived"
}

test "a minor waiver is refused once a critical failure before it is handed in" with scenarios {
  rows = [
    "2026-10-01,found,/cart,,2.1.1,Pay,screen reader,minor,,",
    "2026-10-06,waived,/cart,,2.1.1,Pay,screen reader,minor,,Only minor",
  ]

  late = log_file(["2026-10-05,failed,/cart,,2.1.1,Pay,screen reader,critical,,"], "late.csv")
  expect run(client_site, [log_file(rows), late], "--on 2027-01-07") == refused(
    `log.csv:3: the waiver says "minor", but the defect is "critical" in "screen reader"`
  )
}

test "a waiver for a setup where the defect has never failed is refused" with scenarios {
  rows = [
    "2026-10-05,found,/cart,,3.3.2,Coupon field,keyboard,serious,,",
    "2026-10-12,waived,/cart,,3.3.2,Coupon field,screen reader,,,Agreed with the client",
  ]

  expect run(client_site, [log_file(rows)], "--on 2027-01-07")
    == refused(`log.csv:3: no earlier entry has this defect failing in "screen reader"`)
}

test "a claim that comes before its setup's first failure is refused, even after the day"
    with scenarios {
  rows = [
    "2026-10-05,found,/,header,2.1.1,Menu button,keyboard,serious,,",
    "2026-10-05,passed,/,header,2.1.1,Menu button,screen reader,,,",
    "2027-02-01,claimed,,header,2.1.1,Menu button,screen reader,,,",
    "2027-02-01,found,/,header,2.1.1,Menu button,screen reader,serious,,",
  ]

  expect run(client_site, [log_file(rows)], "--on 2027-01-07")
    == refused(`log.csv:4: no earlier entry has this defect failing in "screen reader"`)
}

test "a needless pass is accepted, and so are a claim and a waiver after the fix" with scenarios {
  rows = [
    "2026-10-05,found,/cart,,3.3.2,Coupon field,keyboard,serious,,",
    "2026-10-20,passed,/cart,,3.3.2,Coupon field,keyboard,,,",
    "2026-10-20,passed,/cart,,3.3.2,Coupon field,screen reader,,,",
    "2026-10-21,claimed,/cart,,3.3.2,Coupon field,keyboard,,,",
    "2026-10-22,waived,/cart,,3.3.2,Coupon field,keyboard,,,Signed late",
  ]

  stdout = """
    1 defect on 2027-01-07: 0 open, 0 unverified, 0 waived, 1 fixed
    Of those, 0 overdue and 0 back again

    Page /cart: 3.3.2, Coupon field
      fixed
      serious, first found 2026-10-05
      keyboard: fixed 2026-10-20

    """
  expect run(client_site, [log_file(rows)], "--on 2027-01-07") == CommandResult { stdout }
}
