// Cells that a spreadsheet would run, and the apostrophes that mark them.

import server/scenarios { CommandResult }
import ../main { client_site, log_file, run, sheet_file }
import ../samples { excel_sheet_of, sheet_of, site_json }

const zoom_site = """
  \{
    "setups": ["screen reader", "zoom", "keyboard"],
    "days_to_repair": \{"critical": 7, "serious": 30},
    "pages": ["/", "/cart"],
    "components": \{"header": ["/", "/cart"]}
  }
  """

test "a note that starts like a formula is marked, but only with --excel" with scenarios {
  rows = [
    "2027-01-04,found,/cart,,3.3.2,Coupon field,keyboard,serious,,- no label",
    "2027-01-04,found,/cart,,3.3.2,Coupon field,screen reader,serious,,=1+1 is read as its name",
    "2027-01-04,found,/cart,,1.4.4,Phone number,zoom,serious,,+40 is cut off",
    "2027-01-04,found,/,,2.4.4,Profile link,screen reader,critical,,@ is all that's read",
  ]

  marked = excel_sheet_of([
    "2027-01-07;planned;/;;2.4.4;Profile link;screen reader;;;;open;2027-01-11;2027-01-04;'@ is all that's read",
    "2027-01-07;planned;/cart;;3.3.2;Coupon field;screen reader;;;;open;2027-02-03;2027-01-04;'=1+1 is read as its name",
    "2027-01-07;planned;/cart;;1.4.4;Phone number;zoom;;;;open;2027-02-03;2027-01-04;'+40 is cut off",
    "2027-01-07;planned;/cart;;3.3.2;Coupon field;keyboard;;;;open;2027-02-03;2027-01-04;'- no label",
  ])

  plain = sheet_of([
    "2027-01-07,planned,/,,2.4.4,Profile link,screen reader,,,,open,2027-01-11,2027-01-04,@ is all that's read",
    "2027-01-07,planned,/cart,,3.3.2,Coupon field,screen reader,,,,open,2027-02-03,2027-01-04,=1+1 is read as its name",
    "2027-01-07,planned,/cart,,1.4.4,Phone number,zoom,,,,open,2027-02-03,2027-01-04,+40 is cut off",
    "2027-01-07,planned,/cart,,3.3.2,Coupon field,keyboard,,,,open,2027-02-03,2027-01-04,- no label",
  ])

  (options, stdout) = each(("--plan 2 --excel", marked), ("--plan 2", plain))
  expect run(zoom_site, [log_file(rows)], "--on 2027-01-07 {options}")
    == CommandResult { stdout, stderr: "Retests: 4 of 4. Pages: 2 of 2.\n" }
}

test "a mark needs no quotes, and goes inside any that the cell needs" with scenarios {
  rows = [
    `2027-01-04,found,/,,1.1.1,Logo,screen reader,serious,,"=IF(A1=""x"";1;2)"`,
    `2027-01-04,found,/,,1.4.4,Title,zoom,serious,,"- cut off, and overlaps"`,
    "2027-01-04,found,/,,2.4.7,Search,keyboard,serious,,- no outline; no underline",
  ]

  stdout = excel_sheet_of([
    `2027-01-07;planned;/;;1.1.1;Logo;screen reader;;;;open;2027-02-03;2027-01-04;"'=IF(A1=""x"";1;2)"`,
    "2027-01-07;planned;/;;1.4.4;Title;zoom;;;;open;2027-02-03;2027-01-04;'- cut off, and overlaps",
    `2027-01-07;planned;/;;2.4.7;Search;keyboard;;;;open;2027-02-03;2027-01-04;"'- no outline; no underline"`,
  ])

  expect run(zoom_site, [log_file(rows)], "--on 2027-01-07 --plan 1 --excel")
    == CommandResult { stdout, stderr: "Retests: 3 of 3. Pages: 1 of 1.\n" }
}

test "a note is put on one line before it's marked" with scenarios {
  rows = [
    `2027-01-04,found,/cart,header,4.1.2,Menu button,screen reader,serious,,"`,
    "  - no name",
    `  - no role"`,
    "2027-01-05,found,/,header,4.1.2,Menu button,screen reader,serious,,",
    "2027-01-05,found,/,,2.4.2,,screen reader,serious,,-",
  ]

  stdout = excel_sheet_of([
    "2027-01-07;planned;/cart;header;4.1.2;Menu button;screen reader;;;;open;2027-02-03;2027-01-04;'- no name - no role",
    "2027-01-07;planned;/;header;4.1.2;Menu button;screen reader;;;;open;2027-02-03;2027-01-05;'- no name - no role",
    "2027-01-07;planned;/;;2.4.2;;screen reader;;;;open;2027-02-04;2027-01-05;'-",
  ])

  expect run(zoom_site, [log_file(rows)], "--on 2027-01-07 --plan 2 --excel")
    == CommandResult { stdout, stderr: "Retests: 3 of 3. Pages: 2 of 2.\n" }
}

test "later characters, other dashes and apostrophes aren't marked" with scenarios {
  rows = [
    "2027-01-04,found,/cart,,3.3.2,E-mail field,screen reader,serious,,tabindex=-1 and no @ hint",
    "2027-01-04,found,/cart,,1.4.3,Total,zoom,serious,,– too pale",
    "2027-01-04,found,/cart,,2.1.1,Buy button,keyboard,serious,,'Buy' can't be reached",
  ]

  stdout = excel_sheet_of([
    "2027-01-07;planned;/cart;;3.3.2;E-mail field;screen reader;;;;open;2027-02-03;2027-01-04;tabindex=-1 and no @ hint",
    "2027-01-07;planned;/cart;;1.4.3;Total;zoom;;;;open;2027-02-03;2027-01-04;– too pale",
    "2027-01-07;planned;/cart;;2.1.1;Buy button;keyboard;;;;open;2027-02-03;2027-01-04;'Buy' can't be reached",
  ])

  expect run(zoom_site, [log_file(rows)], "--on 2027-01-07 --plan 1 --excel")
    == CommandResult { stdout, stderr: "Retests: 3 of 3. Pages: 1 of 1.\n" }
}

const waived_with_dashes: [Str] = [
  "2027-01-04,found,/cart,,3.3.2,Coupon field,keyboard,serious,,- no label",
  "2027-01-04,found,/cart,,3.3.2,Coupon field,screen reader,serious,,- not read",
  "2027-01-04,found,/cart,,1.4.4,Total,zoom,serious,,-20% is cut off",
  "2027-01-05,waived,/cart,,3.3.2,Coupon field,keyboard,,,- until the redesign",
  "2027-01-05,waived,/cart,,1.4.4,Total,,,2027-03-31,=same as the old cart",
]

test "nothing is marked in the report" with scenarios {
  stdout = """
    2 defects on 2027-01-07: 1 open, 0 unverified, 1 waived, 0 fixed
    Of those, 0 overdue and 0 back again

    Page /cart: 3.3.2, Coupon field
      open
      serious, first found 2027-01-04, due 2027-02-03
      keyboard: waived; retest /cart; waiver has no end date (- until the redesign)
      screen reader: open; retest /cart

    Page /cart: 1.4.4, Total
      waived
      serious, first found 2027-01-04, due 2027-02-03
      zoom: waived; retest /cart; waiver ends 2027-03-31 (=same as the old cart)

    """
  expect run(zoom_site, [log_file(waived_with_dashes)], "--on 2027-01-07")
    == CommandResult { stdout }
}

test "--only waived alone leaves out a defect that's open in another setup" with scenarios {
  stdout = excel_sheet_of([
    "2027-01-07;planned;/cart;;1.4.4;Total;zoom;;;;waived;2027-02-03;2027-01-04;'-20% is cut off",
  ])

  stderr = "Retests: 1 of 1. Pages: 1 of 1.\n"
  expect run(
    zoom_site,
    [log_file(waived_with_dashes)],
    "--on 2027-01-07 --plan 1 --only waived --excel",
  ) == CommandResult { stdout, stderr }
}

// `cells` are the criterion and the element of each row that --excel prints for these defects. Each
// row is handed back in turn as passed, and has to fix just its own defect.
fn expect_round(defects: [(Str, Str)], cells: [Str]) {
  rows = defects.map(((criterion, element)) => {
    "2027-01-04,found,/,,{criterion},{element},zoom,serious,,"
  })

  printed = cells.map(names => "2027-01-07;planned;/;;{names};zoom;;;;open;2027-02-03;2027-01-04;")
  stdout = excel_sheet_of(printed)
  expect run(zoom_site, [log_file(rows)], "--on 2027-01-07 --plan 1 --excel").stdout == stdout

  for at, (criterion, element) in defects {
    filled = stdout.replace(printed[at], printed[at].replace("planned", "passed"))

    // A spreadsheet may save it with commas.
    for saved in [filled, filled.replace(";", ",")] {
      logs = [log_file(rows), sheet_file(saved)]
      fixed = run(zoom_site, logs, "--on 2027-01-07 --only fixed").stdout
      expect fixed.starts_with("1 defect ") and fixed.lines()[3] == "Page /: {criterion}, {element}"
    }
  }
}

test "a marked name is handed back as the defect that it was printed for" with scenarios {
  expect_round(
    [("1.1.1", "+ button"), ("1.1.1", "'-' button"), ("-", "@home"), ("4.1.2", "'+ button")],
    ["1.1.1;'+ button", "1.1.1;'-' button", "'-;'@home", "4.1.2;'+ button"],
  )
}

test "a name with two apostrophes isn't taken for a marked one" with scenarios {
  expect_round(
    [("1.1.1", "+ button"), ("1.1.1", "''+ button"), ("-", "'=1"), ("''-", "=1")],
    ["1.1.1;'+ button", "1.1.1;''+ button", "'-;'=1", "''-;'=1"],
  )
}

test "a mark doesn't count in an option" with scenarios {
  site = site_json.replace("/help", "-help").replace("screen reader", "+zoom")
  rows = ["2027-01-01,found,-help,,2.4.2,,+zoom,minor,,"]
  options = `--on 2027-01-07 --plan 1 --page "'-help" --setup "'+zoom"`
  expect run(site, [log_file(rows)], options).stderr == "Retests: 1 of 1. Pages: 1 of 1.\n"
}

test "a name that's copied from a sheet, with its mark, is the same defect" with scenarios {
  copied = `2027-01-07,found,/cart,,4.1.2,'+ button,keyboard,critical,,"No name.`
  sheet = excel_sheet_of([
    "2027-01-12;passed;/cart;;4.1.2;'+ button;keyboard;;;;done;2027-01-14;2027-01-07;",
    "2027-01-12;found;/cart;;4.1.2;'+ button;screen reader;critical;;;;;;",
  ])

  stdout = """
    1 defect on 2027-01-20: 1 open, 0 unverified, 0 waived, 0 fixed
    Of those, 1 overdue and 0 back again

    Page /cart: 4.1.2, + button
      open, 6 days overdue
      critical, first found 2027-01-07, due 2027-01-14
      keyboard: fixed 2027-01-12
      screen reader: open; retest /cart

    """
  logs = [
    log_file(["2027-01-07,found,/cart,,4.1.2,+ button,keyboard,critical,,"], "a.csv"),
    log_file([copied, `Seen twice, by two auditors"`], "b.csv"),
    sheet_file(sheet),
  ]

  expect run(site_json, logs, "--on 2027-01-20") == CommandResult { stdout }
}

test "an apostrophe before a sign doesn't count in a name, but others do" with scenarios {
  rows = [
    "2027-01-04,found,/cart,,4.1.2,+ button,keyboard,critical,,",
    "2027-01-05,found,/cart,,4.1.2,'+ button,screen reader,critical,,",
    "2027-01-05,found,/cart,,4.1.2,Go,keyboard,serious,,",
    "2027-01-05,found,/cart,,4.1.2,'Go,keyboard,minor,,",
  ]

  stdout = excel_sheet_of([
    "2027-01-07;planned;/cart;;4.1.2;'+ button;keyboard;;;;open;2027-01-11;2027-01-04;",
    "2027-01-07;planned;/cart;;4.1.2;Go;keyboard;;;;open;2027-02-04;2027-01-05;",
    "2027-01-07;planned;/cart;;4.1.2;'Go;keyboard;;;;open;2027-04-05;2027-01-05;",
    "2027-01-07;planned;/cart;;4.1.2;'+ button;screen reader;;;;open;2027-01-11;2027-01-05;",
  ])

  stderr = "Retests: 4 of 4. Pages: 1 of 1.\n"
  expect run(client_site, [log_file(rows)], "--on 2027-01-07 --plan 1 --excel")
    == CommandResult { stdout, stderr }
}
