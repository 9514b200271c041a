import sim
import tasks
import ./audit_log
import ./samples { day, keyboard, log_of, report_on, screen_reader, shop }

fn wanted_on(n: Int, rows: [Str], filter: Filter = Filter {}) -> List<Retest> {
  wanted(report_on(n, rows), audit_log.parse(shop(), "log", log_of(rows)), filter)
}

test "there's a retest just where a failure stands, spelled as in the report" {
  rows = [
    "2027-01-01,found,/,header,2.1.1,Menu,keyboard,minor,,",
    "2027-01-02,found,/cart,header,2.1.1,MENU,screen reader,critical,,",
    "2027-01-03,passed,/,header,2.1.1,menu,keyboard,,,",
    "2027-01-03,claimed,,header,2.1.1,menu,,,,",
  ]

  expect wanted_on(3, rows) == [
    Retest {
      identity: Identity { place: :component("header"), criterion: "2.1.1", element: "menu" },
      criterion: "2.1.1",
      element: "Menu",
      check: screen_reader("/cart"),
      status: :unverified,
      due: day(9),
      last_failed: day(2),
      last_note: "",
    },
  ]
}

test "a filter picks defects, and then keeps pages and setups" {
  rows = [
    "2027-01-01,found,/,header,mixed,,keyboard,minor,,",
    "2027-01-01,found,/cart,header,mixed,,keyboard,minor,,",
    "2027-01-01,found,/,header,mixed,,screen reader,minor,,",
    "2027-01-01,waived,,header,mixed,,screen reader,,,why",
    "2027-01-01,found,/help,,waived,,keyboard,minor,,",
    "2027-01-01,waived,/help,,waived,,,,,why",
  ]

  open: List<Check> = [keyboard("/"), keyboard("/cart")]
  (filter, checks): (Filter, List<Check>) = each(
    (Filter {}, open),
    (Filter { only: [:open] }, open),
    (Filter { only: [:overdue, :fixed] }, []),
    (Filter { only: [:waived] }, [keyboard("/help")]),
    (Filter { only: [:open, :waived] }, open + [screen_reader("/"), keyboard("/help")]),
    (Filter { page: "/cart" }, [keyboard("/cart")]),
    (Filter { page: "/help" }, []),
    (Filter { setups: ["screen reader"] }, []),
    (Filter { setups: ["screen reader", "keyboard", "keyboard"] }, open),
    (Filter { only: [:open, :waived], setups: ["screen reader"] }, [screen_reader("/")]),
  )

  expect wanted_on(2, rows, filter).map(retest => retest.check) == checks
}

test "the last failure and the last note go by date, and then as written" {
  rows = [
    "2027-01-05,failed,/,header,1,,keyboard,,,",
    "2027-01-02,failed,/,header,1,,keyboard,,,Second",
    "2027-01-02,failed,/,header,1,,keyboard,,,Third",
    "2027-01-01,found,/,header,1,,keyboard,minor,,First",
    "2027-01-03,passed,/,header,1,,keyboard,,,A pass",
    "2027-01-03,found,/cart,header,1,,keyboard,minor,,",
    "2027-01-04,found,/help,header,1,,screen reader,minor,,Elsewhere",
    "2027-01-05,passed,/help,header,1,,screen reader,,,",
    "2027-01-06,claimed,,header,1,,,,,A claim",
    "2027-01-06,planned,/cart,header,1,,keyboard,,,A plan",
    "2027-01-07,failed,/cart,header,1,,keyboard,,,Too late",
  ]

  expect wanted_on(6, rows).map(retest => (retest.last_failed, retest.last_note))
    == [(day(5), "Third"), (day(3), "Elsewhere")]
}

test "a report that was made from other entries isn't given made-up dates" {
  sim.allow_panics(1)
  report = report_on(1, ["2027-01-01,found,/,,1,,keyboard,minor,,"])
  expect tasks.isolated(() => wanted(report, [], Filter {})) fails tasks.StopReport { .. }
}
