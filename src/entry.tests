import sim
import tasks
import ./samples { day, keyboard, minor }

fn identity_of(place: Place, criterion: Str, element: Str) -> Identity {
  Subject.new(place, criterion, element).identity
}

test "the spelling of a criterion or an element doesn't split a defect" {
  criterion = each("WCAG 1.4.3", "wcag 1.4.3", " Wcag \t1.4.3 ")
  element = each("Preț total", "PREȚ  TOTAL", "preţ total", "pret\u{326} total")
  expect identity_of(:page("/"), criterion, element)
    == identity_of(:page("/"), "WCAG 1.4.3", "Preț total")
}

test "another place, criterion or element is another defect" {
  identities = [
    identity_of(:component("cart"), "1.4.3", "total"),
    identity_of(:page("cart"), "1.4.3", "total"),
    identity_of(:component("header"), "1.4.3", "total"),
    identity_of(:component("cart"), "WCAG 1.4.3", "total"),
    identity_of(:component("cart"), "1.4.3", "totals"),
    identity_of(:component("cart"), "1.4.3", ""),
    identity_of(:component("cart"), "1.4.3 total", ""),
  ]

  expect Set.of(identities).size == identities.size
}

fn entry_about_cart(event: Event) -> Entry {
  Entry { date: day(1), subject: Subject.new(:page("/cart"), "2.1.1", ""), event }
}

test "a page's own defect can't be tested on another page" {
  sim.allow_panics(1)
  check = keyboard("/")
  event: Event = each(:found(check, minor()), :failed(check, none), :passed(check), :planned(check))
  expect tasks.isolated(() => entry_about_cart(event)) fails tasks.StopReport { .. }
  expect entry_about_cart(:passed(keyboard("/cart"))).date == day(1)
}
