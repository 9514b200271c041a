// Defects and setups that come back, and the severity that they come back with.

import server/scenarios { CommandResult }
import ../main { client_site, log_file, run }

test "a defect that returns in one setup is back again, though it's waived in another"
    with scenarios {
  rows = [
    "2026-01-05,found,/cart,,3.3.2,Coupon field,keyboard,serious,,",
    "2026-01-05,found,/cart,,3.3.2,Coupon field,screen reader,serious,,",
    "2026-01-12,waived,/cart,,3.3.2,Coupon field,screen reader,,,Vendor widget",
    "2026-01-20,passed,/cart,,3.3.2,Coupon field,keyboard,,,",
    "2027-01-04,failed,/cart,,3.3.2,Coupon field,keyboard,,,",
  ]

  stdout = """
    1 defect on 2027-01-07: 1 open, 0 unverified, 0 waived, 0 fixed
    Of those, 1 overdue and 1 back again

    Page /cart: 3.3.2, Coupon field
      open, 337 days overdue, back again
      serious, first found 2026-01-05, due 2026-02-04
      keyboard: open, back again since 2027-01-04; retest /cart
      screen reader: waived; retest /cart; waiver has no end date (Vendor widget)

    """
  expect run(client_site, [log_file(rows)], "--on 2027-01-07 --only back")
    == CommandResult { stdout }
}

test "each setup says when it last came back, and the defect counts once" with scenarios {
  rows = [
    "2027-01-01,found,/,,1.1.1,Logo,keyboard,minor,,",
    "2027-01-01,found,/,,1.1.1,Logo,screen reader,minor,,",
    "2027-01-02,passed,/,,1.1.1,Logo,keyboard,,,",
    "2027-01-03,failed,/,,1.1.1,Logo,keyboard,,,",
    "2027-01-04,passed,/,,1.1.1,Logo,keyboard,,,",
    "2027-01-05,passed,/,,1.1.1,Logo,screen reader,,,",
    "2027-01-05,failed,/,,1.1.1,Logo,screen reader,,,",
    "2027-01-01,found,/,header,2.1.1,Menu button,keyboard,serious,,",
    "2027-01-01,found,/,header,2.1.1,Menu button,screen reader,serious,,",
    "2027-01-02,passed,/,header,2.1.1,Menu button,keyboard,,,",
    "2027-01-02,passed,/,header,2.1.1,Menu button,screen reader,,,",
    "2027-01-03,failed,/cart,header,2.1.1,Menu button,keyboard,,,",
    "2027-01-04,failed,/,header,2.1.1,Menu button,screen reader,,,",
    "2027-01-05,passed,/cart,header,2.1.1,Menu button,keyboard,,,",
    "2027-01-06,failed,/contact,header,2.1.1,Menu button,keyboard,,,",
    "2027-01-07,failed,/cart,header,2.1.1,Menu button,screen reader,,,",
  ]

  stdout = """
    2 defects on 2027-01-07: 2 open, 0 unverified, 0 waived, 0 fixed
    Of those, 0 overdue and 1 back again

    Component header: 2.1.1, Menu button
      open, back again
      serious, first found 2027-01-01, came back 2027-01-03, due 2027-02-02
      pages: /, /cart, /contact
      keyboard: open, back again since 2027-01-06; retest /contact
      screen reader: open, back again since 2027-01-04; retest /, /cart

    Page /: 1.1.1, Logo
      open
      minor, first found 2027-01-01, due 2027-04-01
      keyboard: fixed 2027-01-04
      screen reader: open; retest /

    """
  expect run(client_site, [log_file(rows)], "--on 2027-01-07") == CommandResult { stdout }
}

test "a blocker that fails again with no severity is still critical" with scenarios {
  rows = [
    "2026-10-01,found,/cart,,2.1.1,Pay,keyboard,critical,,",
    "2026-10-05,passed,/cart,,2.1.1,Pay,keyboard,,,",
    "2026-12-01,found,/cart,,2.1.1,Pay,screen reader,minor,,",
    "2026-12-01,failed,/cart,,2.1.1,Pay,keyboard,,,",
    "2026-10-01,found,/,,4.1.2,Search,keyboard,critical,,",
    "2026-10-05,passed,/,,4.1.2,Search,keyboard,,,",
    "2026-12-01,found,/,,4.1.2,Search,screen reader,minor,,",
    "2026-12-02,failed,/,,4.1.2,Search,keyboard,,,",
    "2026-10-01,found,/,,2.4.7,Logo,keyboard,critical,,",
    "2026-10-05,passed,/,,2.4.7,Logo,keyboard,,,",
    "2026-12-01,found,/,,2.4.7,Logo,keyboard,minor,,",
    "2026-12-02,failed,/,,2.4.7,Logo,keyboard,,,",
  ]

  stdout = """
    3 defects on 2027-01-07: 3 open, 0 unverified, 0 waived, 0 fixed
    Of those, 2 overdue and 3 back again

    Page /cart: 2.1.1, Pay
      open, 30 days overdue, back again
      critical, first found 2026-10-01, came back 2026-12-01, due 2026-12-08
      keyboard: open, back again since 2026-12-01; retest /cart
      screen reader: open; retest /cart

    Page /: 4.1.2, Search
      open, 29 days overdue, back again
      critical, first found 2026-10-01, came back 2026-12-01, due 2026-12-09
      keyboard: open, back again since 2026-12-02; retest /
      screen reader: open; retest /

    Page /: 2.4.7, Logo
      open, back again
      minor, first found 2026-10-01, came back 2026-12-01, due 2027-03-01
      keyboard: open, back again since 2026-12-01; retest /

    """
  expect run(client_site, [log_file(rows)], "--on 2027-01-07") == CommandResult { stdout }
}
