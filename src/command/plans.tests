// Printing a sheet of retests, and handing it back.

import server/scenarios { CommandResult }
import ../main { log_file, refused, run, sheet_file }
import ../samples { excel_sheet_of, no_rows, sheet_of }

const larger_site = """
  \{
    "setups": ["keyboard", "screen reader"],
    "days_to_repair": \{"critical": 7, "serious": 30, "minor": 90},
    "pages": ["/", "/cart", "/contact", "/help", "/search"],
    "components": \{
      "header": ["/", "/cart", "/contact", "/help", "/search"],
      "chat": ["/cart", "/contact"]
    }
  }
  """

const autumn: [Str] = [
  "2026-10-05,found,/,header,2.1.1,Menu button,keyboard,critical,,Can't be reached by Tab",
  "2026-10-05,found,/help,Header,2.1.1,menu button,keyboard,critical,,",
  "2026-10-05,found,/cart,,3.3.2,Coupon field,screen reader,serious,,No label",
  "2026-10-05,found,/cart,,3.3.2,Coupon field,keyboard,serious,,",
  "2026-10-05,found,/contact,chat,4.1.3,New message,screen reader,serious,,Isn't announced",
  "2026-10-12,found,/search,,2.4.2,,screen reader,minor,,No title",
  "2026-10-20,waived,,chat,4.1.3,New message,,,2027-03-31,Waiting for the vendor",
  "2026-11-02,passed,/search,,2.4.2,,screen reader,,,Has a title now",
  "2026-11-16,failed,/search,,2.4.2,,screen reader,,,",
  `2026-11-16,failed,/,header,2.1.1,Menu button,keyboard,,,"Reached now, but Enter does nothing"`,
  "2026-12-01,claimed,/cart,,3.3.2,Coupon field,screen reader,,,Release 41",
  "2026-12-14,claimed,/search,,2.4.2,,,,,",
  "2026-12-15,found,/cart,,2.4.7,Pay button,keyboard,critical,,No focus ring",
]

const first_sheet: [Str] = [
  "2027-01-07,planned,/cart,,3.3.2,Coupon field,keyboard,,,,open,2026-11-04,2026-10-05,No label",
  "2027-01-07,planned,/cart,,2.4.7,Pay button,keyboard,,,,open,2026-12-22,2026-12-15,No focus ring",
  "2027-01-07,planned,/cart,,3.3.2,Coupon field,screen reader,,,,unverified,2026-11-04,2026-10-05,No label",
  "2027-01-07,planned,/search,,2.4.2,,screen reader,,,,unverified,2027-02-14,2026-11-16,No title",
  `2027-01-07,planned,/help,header,2.1.1,Menu button,keyboard,,,,open,2026-10-12,2026-10-05,"Reached now, but Enter does nothing"`,
]

const filled_sheet: [Str] = [
  "2027-01-07,passed,/cart,,3.3.2,Coupon field,keyboard,,,,open,2026-11-04,2026-10-05,No label",
  "2027-01-07,planned,/cart,,2.4.7,Pay button,keyboard,,,,open,2026-12-22,2026-12-15,No focus ring",
  "2027-01-07,failed,/cart,,3.3.2,Coupon field,screen reader,,,Reads as just edit text,unverified,2026-11-04,2026-10-05,No label",
  "2027-01-07,planned,/search,,2.4.2,,screen reader,,,,unverified,2027-02-14,2026-11-16,No title",
  `2027-01-07,passed,/help,header,2.1.1,Menu button,keyboard,,,,open,2026-10-12,2026-10-05,"Reached now, but Enter does nothing"`,
]

test "--plan prints a sheet for the most pressing pages" with scenarios {
  expect run(larger_site, [log_file(autumn)], "--on 2027-01-07 --plan 3")
    == CommandResult { stdout: sheet_of(first_sheet), stderr: "Retests: 5 of 6. Pages: 3 of 4.\n" }
}

test "a plan goes by the waivers, the claims and the entries of its own day" with scenarios {
  rows = [
    "2026-09-01,found,/cart,,1.4.3,Price,keyboard,minor,,",
    "2026-09-01,found,/contact,,1.3.1,Address,screen reader,minor,,",
    "2026-09-01,found,/,,1.1.1,Logo,screen reader,minor,,",
    "2026-09-02,found,/,,2.4.1,,keyboard,minor,,",
    "2026-09-10,waived,/cart,,1.4.3,Price,,,,Brand colour",
    "2026-09-10,waived,/contact,,1.3.1,Address,,,2027-01-06,Until the redesign",
    "2026-09-10,waived,/,,1.1.1,Logo,,,2027-01-07,Until the redesign",
    "2026-10-01,found,/search,,2.1.2,Filters,keyboard,critical,,Traps the focus",
    "2026-10-02,claimed,/search,,2.1.2,Filters,,,,",
    "2026-12-01,claimed,/cart,,1.4.3,Price,,,,",
    "2027-01-08,failed,/search,,2.1.2,Filters,keyboard,,,Still a trap",
  ]

  stdout = sheet_of([
    "2027-01-07,planned,/search,,2.1.2,Filters,keyboard,,,,unverified,2026-10-08,2026-10-01,Traps the focus",
    "2027-01-07,planned,/cart,,1.4.3,Price,keyboard,,,,unverified,2026-11-30,2026-09-01,",
    "2027-01-07,planned,/contact,,1.3.1,Address,screen reader,,,,open,2026-11-30,2026-09-01,",
    "2027-01-07,planned,/,,2.4.1,,keyboard,,,,open,2026-12-01,2026-09-02,",
  ])

  stderr = "Retests: 4 of 4. Pages: 4 of 4.\nLeft out: 1 entry with a later date\n"
  expect run(larger_site, [log_file(rows)], "--on 2027-01-07 --plan 4")
    == CommandResult { stdout, stderr }
}

test "--setup keeps one setup, and --excel writes for a spreadsheet" with scenarios {
  rows = [
    `2026-10-05,found,/cart,chat,2.1.2,"Butonul ""Închide"", sus",keyboard,serious,,"Focus stays inside;`,
    `Esc does nothing"`,
    `2026-10-05,found,/contact,chat,2.1.2,"butonul ""închide"", sus",keyboard,serious,,Same here`,
    `2026-10-05,found,/contact,chat,2.1.2,"Butonul ""Închide"", sus",screen reader,serious,,`,
    `2026-10-05,found,/cart,,1.4.3,"Preț, cu TVA",keyboard,minor,,`,
    `2026-12-01,claimed,,chat,2.1.2,"Butonul ""Închide"", sus",screen reader,,,`,
  ]

  stdout = excel_sheet_of([
    `2027-01-07;planned;/cart;chat;2.1.2;"Butonul ""Închide"", sus";keyboard;;;;open;2026-11-04;2026-10-05;"Focus stays inside; Esc does nothing"`,
    "2027-01-07;planned;/cart;;1.4.3;Preț, cu TVA;keyboard;;;;open;2027-01-03;2026-10-05;",
  ])

  stderr = "Retests: 2 of 3. Pages: 1 of 2.\n"
  options = "--on 2027-01-07 --plan 1 --setup Keyboard --excel"
  expect run(larger_site, [log_file(rows)], options) == CommandResult { stdout, stderr }
}

test "a waived retest is planned with --only waived" with scenarios {
  stdout = sheet_of([
    "2027-01-07,planned,/contact,chat,4.1.3,New message,screen reader,,,,waived,2026-11-04,2026-10-05,Isn't announced",
  ])

  stderr = "Retests: 1 of 1. Pages: 1 of 1.\n"
  expect run(larger_site, [log_file(autumn)], "--on 2027-01-07 --plan 2 --only waived")
    == CommandResult { stdout, stderr }
}

test "with nothing to retest, the sheet is just its header" with scenarios {
  expect run(larger_site, [log_file(autumn)], "--on 2027-01-07 --plan 2 --page /contact")
    == CommandResult { stdout: sheet_of(no_rows), stderr: "Retests: 0 of 0. Pages: 0 of 0.\n" }
}

test "a sheet that's filled in is read as one more log" with scenarios {
  stdout = """
    5 defects on 2027-01-07: 3 open, 1 unverified, 1 waived, 0 fixed
    Of those, 3 overdue and 1 back again

    Component header: 2.1.1, Menu button
      open, 87 days overdue
      critical, first found 2026-10-05, due 2026-10-12
      pages: /, /cart, /contact, /help, /search
      keyboard: open; retest /

    Page /cart: 3.3.2, Coupon field
      open, 64 days overdue
      serious, first found 2026-10-05, due 2026-11-04
      screen reader: open; retest /cart
      keyboard: fixed 2027-01-07

    Page /cart: 2.4.7, Pay button
      open, 16 days overdue
      critical, first found 2026-12-15, due 2026-12-22
      keyboard: open; retest /cart

    Page /search: 2.4.2
      unverified, back again
      minor, first found 2026-10-12, came back 2026-11-16, due 2027-02-14
      screen reader: unverified, back again since 2026-11-16; retest /search

    Component chat: 4.1.3, New message
      waived
      serious, first found 2026-10-05, due 2026-11-04
      pages: /cart, /contact
      screen reader: waived; retest /contact; waiver ends 2027-03-31 (Waiting for the vendor)

    """
  logs = [log_file(autumn), sheet_file(sheet_of(filled_sheet))]
  expect run(larger_site, logs, "--on 2027-01-07") == CommandResult { stdout }
}

test "the next plan has what failed and what wasn't reached" with scenarios {
  stdout = sheet_of([
    "2027-01-14,planned,/search,,2.4.2,,screen reader,,,,unverified,2027-02-14,2026-11-16,No title",
    `2027-01-14,planned,/,header,2.1.1,Menu button,keyboard,,,,open,2026-10-12,2026-11-16,"Reached now, but Enter does nothing"`,
    "2027-01-14,planned,/cart,,2.4.7,Pay button,keyboard,,,,open,2026-12-22,2026-12-15,No focus ring",
    "2027-01-14,planned,/cart,,3.3.2,Coupon field,screen reader,,,,open,2026-11-04,2027-01-07,Reads as just edit text",
  ])

  stderr = "Retests: 4 of 4. Pages: 3 of 3.\n"
  logs = [log_file(autumn), sheet_file(sheet_of(filled_sheet))]
  expect run(larger_site, logs, "--on 2027-01-14 --plan 10") == CommandResult { stdout, stderr }
}

test "a planned row for an unknown defect is refused" with scenarios {
  returned = sheet_file(sheet_of(first_sheet).replace("Pay button", "Buy button"))
  expect run(larger_site, [log_file(autumn), returned], "--on 2027-01-07 --plan 3")
    == refused("sheet.csv:3: no earlier finding has this page or component, criterion and element")
}

test "a result that's typed under status is refused" with scenarios {
  rows = [
    "2027-01-05,found,/,,1.1.1,Logo,keyboard,minor,,",
    "2027-01-05,found,/cart,,3.3.2,Coupon,keyboard,critical,,",
  ]

  returned = [
    "2027-01-07,planned,/,,1.1.1,Logo,keyboard,,,,Open,2027-04-05,2027-01-05,",
    "2027-01-07,planned,/cart,,3.3.2,Coupon,keyboard,,,,passed,2027-01-12,2027-01-05,",
  ]

  reason = `a planned row can't have the status "passed": a result goes under "event"`
  expect run(larger_site, [log_file(rows), sheet_file(sheet_of(returned))], "--on 2027-01-07")
    == refused("sheet.csv:3: {reason}")
}
