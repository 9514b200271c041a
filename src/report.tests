import ./samples { day, report_on }

test "a component's defect is traced to pages that nobody audited" {
  report = report_on(2, ["2027-01-01,found,/cart,header,2.1.1,menu,keyboard,minor,,"])
  expect report.defects.map(defect => defect.pages) == [["/", "/cart", "/help"]]
  expect report.defects[0].setups[0].pages_to_retest == ["/cart"]
}

test "a page that the site doesn't list for a component is affected until it passes" {
  rows = [
    "2027-01-01,found,/help,search,2.1.1,box,keyboard,minor,,",
    "2027-01-03,passed,/help,search,2.1.1,box,keyboard,,,",
  ]

  expect report_on(2, rows).defects[0].pages == ["/", "/help"]
  expect report_on(3, rows).defects[0].pages == ["/"]
}

test "a defect can be back in one setup without ever having closed" {
  rows = [
    "2027-01-01,found,/,,2.1.1,,keyboard,minor,,",
    "2027-01-01,found,/,,2.1.1,,screen reader,minor,,",
    "2027-01-02,passed,/,,2.1.1,,keyboard,,,",
    "2027-01-03,failed,/,,2.1.1,,keyboard,,,",
  ]

  expect report_on(2, rows).defects[0].setups.map(setup => setup.fixed_on) == [day(2), none]
  defect = report_on(3, rows).defects[0]
  expect defect.is_back and defect.setups.map(setup => setup.back_since) == [day(3), none]
  expect defect.returns.is_empty() and defect.due == day(31)
}

// Each criterion says how its defect stands on day 20.
const one_of_each: [Str] = [
  "2027-01-01,found,/,,fixed,,keyboard,critical,,",
  "2027-01-02,passed,/,,fixed,,keyboard,,,",
  "2027-01-01,found,/,,waived,,keyboard,critical,,",
  "2027-01-02,waived,/,,waived,,,,,redesign",
  "2027-01-01,found,/,,back,,keyboard,minor,,",
  "2027-01-02,passed,/,,back,,keyboard,,,",
  "2027-01-05,failed,/,,back,,keyboard,,,",
  "2027-01-03,found,/,,open,,keyboard,minor,,",
  "2027-01-03,found,/,,late,,keyboard,critical,,",
  "2027-01-04,claimed,/,,late,,,,,",
  "2072-01-04,found,/,,mistyped year,,keyboard,minor,,",
]

test "overdue defects come first, and each defect is counted under one status" {
  report = report_on(20, one_of_each)
  expect report.defects.map(defect => defect.criterion)
    == ["late", "open", "back", "waived", "fixed"]
  expect report.totals()
    == Totals { defects: 5, open: 2, unverified: 1, waived: 1, fixed: 1, overdue: 1, back: 1 }
  expect report.later_entries == 1
}

test "defects are listed by status, then by deadline, then as they were found" {
  report = report_on(5, [
    "2027-01-01,found,/,,waived,,keyboard,critical,,",
    "2027-01-01,waived,/,,waived,,,,,redesign",
    "2027-01-02,found,/,,unverified,,keyboard,critical,,",
    "2027-01-02,claimed,/,,unverified,,,,,",
    "2027-01-03,found,/,,tied first,,keyboard,minor,,",
    "2027-01-03,found,/,,also tied,,keyboard,minor,,",
    "2027-01-04,found,/,,due sooner,,keyboard,critical,,",
  ])

  expect report.defects.map(defect => defect.criterion)
    == ["due sooner", "tied first", "also tied", "unverified", "waived"]
}

test "pages are sorted by name, whichever was seen first" {
  report = report_on(1, [
    "2027-01-01,found,/help,search,2.1.1,,keyboard,minor,,",
    "2027-01-01,found,/cart,search,2.1.1,,keyboard,minor,,",
  ])

  expect report.defects[0].pages == ["/", "/cart", "/help"]
  expect report.defects[0].setups[0].pages_to_retest == ["/cart", "/help"]
}

test "a report can be narrowed to some views" {
  (views, criteria): (List<View>, List<Text>) = each(
    ([:open], ["open", "back"]),
    ([:overdue], ["late"]),
    ([:unverified, :overdue], ["late"]),
    ([:unverified, :back], ["late", "back"]),
    ([:waived], ["waived"]),
    ([:fixed], ["fixed"]),
  )

  var report = report_on(20, one_of_each)
  report.keep_only(views)
  expect report.defects.map(defect => defect.criterion) == criteria
}

test "a page has its own defects, and those of its components" {
  var report = report_on(1, [
    "2027-01-01,found,/,header,1,,keyboard,minor,,",
    "2027-01-01,found,/,search,2,,keyboard,minor,,",
    "2027-01-01,found,/,,3,,keyboard,minor,,",
    "2027-01-01,found,/cart,,4,,keyboard,minor,,",
  ])

  report.keep_page("/cart")
  expect report.defects.map(defect => defect.criterion) == ["1", "4"]
}

// On day 20, each of these is in two states at once, or has been in another.
const mixed: [Str] = [
  "2027-01-01,found,/,,back and late,,keyboard,critical,,",
  "2027-01-02,passed,/,,back and late,,keyboard,,,",
  "2027-01-03,failed,/,,back and late,,keyboard,,,",
  "2027-01-01,found,/cart,,fixed twice,,keyboard,critical,,",
  "2027-01-02,passed,/cart,,fixed twice,,keyboard,,,",
  "2027-01-03,failed,/cart,,fixed twice,,keyboard,,,",
  "2027-01-04,passed,/cart,,fixed twice,,keyboard,,,",
  "2027-01-01,found,/,header,half waived,,keyboard,minor,,",
  "2027-01-01,found,/,header,half waived,,screen reader,minor,,",
  "2027-01-02,waived,,header,half waived,,keyboard,,,redesign",
  "2027-01-01,found,/,search,back and waived,,keyboard,critical,,",
  "2027-01-02,passed,/,search,back and waived,,keyboard,,,",
  "2027-01-03,failed,/,search,back and waived,,keyboard,,,",
  "2027-01-04,waived,,search,back and waived,,,,,redesign",
]

test "a view goes by how the whole defect stands today" {
  (view, criteria): (View, List<Text>) = each(
    (:open, ["back and late", "half waived"]),
    (:overdue, ["back and late"]),
    (:unverified, []),
    (:back, ["back and late", "back and waived"]),
    (:waived, ["back and waived"]),
    (:fixed, ["fixed twice"]),
  )

  var report = report_on(20, mixed)
  report.keep_only([view])
  expect report.defects.map(defect => defect.criterion) == criteria
}

test "a page keeps its defects whatever their status" {
  (page, criteria): (Page, List<Text>) = each(
    ("/", ["back and late", "half waived", "back and waived"]),
    ("/cart", ["half waived", "fixed twice"]),
  )

  var report = report_on(20, mixed)
  report.keep_page(page)
  expect report.defects.map(defect => defect.criterion) == criteria
}

test "a fix that's claimed for just one setup is in the unverified view" {
  report = report_on(2, [
    "2027-01-01,found,/,,2.1.1,,keyboard,minor,,",
    "2027-01-01,found,/,,2.1.1,,screen reader,minor,,",
    "2027-01-02,claimed,/,,2.1.1,,keyboard,,,",
  ])

  expect report.defects[0].is_in(:unverified) and report.defects[0].is_in(:open)
}
