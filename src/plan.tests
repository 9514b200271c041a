import ./samples { day, plan_on }

// These defects are the pages' own, and are all for the keyboard.
fn found(n: Int, page: Str, criterion: Str, severity: Str) -> Text {
  "{day(n)},found,{page},,{criterion},,keyboard,{severity},,"
}

fn claimed(page: Str, criterion: Str) -> Text { "{day(9)},claimed,{page},,{criterion},,,,," }

fn pages_of(rows: [Text]) -> List<Page> { plan_on(10, rows, 3).pages }

test "pages go by their oldest failure, and then by name, whatever their deadlines" {
  expect pages_of([
    found(2, "/cart", "1", "critical"),
    found(2, "/", "1", "minor"),
    found(5, "/help", "1", "minor"),
    found(1, "/help", "2", "minor"),
  ]) == ["/help", "/", "/cart"]
}

test "pages with an unverified retest come first, by the deadlines of just those retests" {
  expect pages_of([
    found(1, "/", "1", "critical"),
    found(1, "/cart", "1", "critical"),
    found(2, "/cart", "2", "minor"),
    claimed("/cart", "2"),
    found(3, "/help", "1", "minor"),
    found(4, "/help", "2", "serious"),
    claimed("/help", "1"),
    claimed("/help", "2"),
  ]) == ["/help", "/cart", "/"]
}

test "a tie of deadlines goes by the oldest failure, even one that's still open" {
  expect pages_of([
    found(2, "/", "1", "minor"),
    found(2, "/cart", "1", "minor"),
    found(2, "/help", "1", "minor"),
    found(1, "/help", "2", "minor"),
    claimed("/cart", "1"),
    claimed("/help", "1"),
    claimed("/", "1"),
  ]) == ["/help", "/", "/cart"]
}

const two_pages: [Str] = [
  "2027-01-01,found,/cart,,a,,screen reader,minor,,",
  "2027-01-02,found,/,header,b,,screen reader,critical,,",
  "2027-01-03,found,/cart,,a,,keyboard,minor,,",
  "2027-01-02,found,/,header,b,,keyboard,critical,,",
  "2027-01-03,found,/cart,header,b,,keyboard,critical,,",
]

test "a page is taken with all its retests, by setup and then in the report's order" {
  plan = plan_on(3, two_pages, 1)
  expect plan.retests.map(retest => (retest.check.page, retest.check.setup, retest.criterion))
    == [("/cart", "keyboard", "b"), ("/cart", "keyboard", "a"), ("/cart", "screen reader", "a")]
  expect plan.pages == ["/cart"] and plan.wanted_pages == 2 and plan.wanted_retests == 5
  expect plan_on(3, two_pages, each(2, Int.max_value())).retests.size == 5
}

test "a retest that isn't wanted neither ranks its page nor counts" {
  plan = plan_on(3, two_pages, 1, Filter { setups: ["keyboard"] })
  expect plan.pages == ["/"] and plan.wanted_pages == 2 and plan.wanted_retests == 3
}
