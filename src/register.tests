import ./defect { Event }
import ./entry { Place }
import ./samples { day, keyboard, minor, screen_reader, shop }
import ./site { Setup, Severity }
import ./track { Waiver }

fn entry_on(n: Int, place: Place, event: Event, element: Str = "menu") -> Entry {
  Entry { date: day(n), subject: Subject.new(place, "2.1.1", element), event, source: "day {n}" }
}

fn statuses(entries: [Entry], n: Int) -> List<Str> {
  Register.of(shop(), entries, day(n)).records.map((_, record) => record.defect.status(day(n)).name)
}

test "a component's defect counts once, and a page's own counts for each page" {
  entries = [
    entry_on(1, :component("header"), :found(keyboard("/"), minor())),
    entry_on(1, :component("header"), :found(keyboard("/cart"), minor())),
    entry_on(1, :page("/"), :found(keyboard("/"), minor())),
    entry_on(1, :page("/cart"), :found(keyboard("/cart"), minor())),
  ]

  expect statuses(entries, 1) == ["open", "open", "open"]
}

test "an audit of one page leaves the others as they were" {
  entries = [
    entry_on(1, :page("/"), :found(keyboard("/"), minor())),
    entry_on(1, :page("/cart"), :found(keyboard("/cart"), minor())),
    entry_on(2, :page("/"), :passed(keyboard("/"))),
  ]

  expect statuses(entries, 2) == ["fixed", "open"]
}

test "a defect that's found again under another spelling is the original" {
  entries = [
    entry_on(1, :component("header"), :found(keyboard("/"), minor()), "Coș  link"),
    entry_on(2, :component("header"), :passed(keyboard("/")), "coş link"),
    entry_on(3, :component("header"), :found(keyboard("/help"), minor()), "COȘ LINK "),
  ]

  [record] = Register.of(shop(), entries, day(3)).records.values() else panic("there should be one")
  expect record.subject.element == "Coș link"
  expect record.defect.is_back() and record.defect.first_found == day(1)
}

test "entries are taken by date, up to the day asked for" {
  entries = [
    entry_on(5, :page("/"), :passed(keyboard("/"))),
    entry_on(2, :page("/"), :found(keyboard("/"), minor())),
  ]

  expect statuses(entries, 1).is_empty() and statuses([], 1).is_empty()
  expect statuses(entries, 4) == ["open"]
  expect statuses(entries, 5) == ["fixed"]
}

test "every entry after the day is counted as left out" {
  entries = [3, 1, 2, 3].map(n => entry_on(n, :page("/"), :found(keyboard("/"), minor())))
  expect [0, 1, 2, 3].map(n => Register.of(shop(), entries, day(n)).later_entries) == [4, 3, 2, 0]
}

test "a deadline past the end of the calendar is refused, whatever day is asked for" {
  found = entry_on(1, :page("/"), :found(keyboard("/"), minor()))
  far = Entry { ..found, date: Date { year: 9999, month: 12, day: 2 }, source: "far" }
  expect statuses([far, found], 1) fails Refused { source: "far", .. }
}

test "of two results on one day, the one written last stands" {
  found = entry_on(1, :page("/"), :found(keyboard("/"), minor()))
  passed = entry_on(2, :page("/"), :passed(keyboard("/")))
  failed = entry_on(2, :page("/"), :failed(keyboard("/"), none))
  expect statuses([passed, failed, found], 2) == ["open"]
  expect statuses([failed, passed, found], 2) == ["fixed"]
}

test "an entry about a defect that nobody has found is refused, whatever day is asked for" {
  event: Event = each(
    :passed(keyboard("/")),
    :failed(keyboard("/"), minor()),
    :claimed(none),
    :planned(keyboard("/")),
  )
  entries = [
    entry_on(1, :page("/"), :found(keyboard("/"), minor())),
    entry_on(2, :page("/"), event, "mneu"),
  ]

  expect statuses(entries, each(1, 2)) fails Refused { source: "day 2", .. }
}

test "a defect comes back as itself when its name was pasted with a soft hyphen" {
  entries = [
    entry_on(1, :component("header"), :found(keyboard("/"), minor()), "Autentificare"),
    entry_on(2, :component("header"), :passed(keyboard("/")), "Autentificare"),
    entry_on(3, :component("header"), :found(keyboard("/"), minor()), "Auten\u{ad}tificare"),
  ]

  expect statuses(entries, 3) == ["open"]
}

test "an entry that a caller builds is refused if the site hasn't got its component" {
  entries = [entry_on(1, :component("Header"), :found(keyboard("/"), minor()))]
  expect statuses(entries, 1) fails Refused {
    source: "day 1",
    reason: `the site has no component "Header"`,
  }
}

// Returns entries for day 2 that each have one mistake. A name may be unknown, blank or respelled.
fn mistaken_entries() -> List<Entry> {
  waiver = Waiver { reason: "redesign" }
  var events: List<Event> = [
    :waived(none, Waiver { ..waiver, until: day(1) }),
    :waived(none, Waiver { reason: " " }),
  ]

  for check in [keyboard("/basket"), keyboard("/CART"), Check { page: "/", setup: "mouse" }] {
    events.append([:found(check, minor()), :failed(check, none), :passed(check), :planned(check)])
  }

  for severity in [
    Severity { ..minor(), name: "huge" },
    Severity { ..minor(), days_to_repair: 9 },
  ] {
    events.append([:found(keyboard("/"), severity), :failed(keyboard("/"), severity)])
    events.push(:waived(none, Waiver { ..waiver, stated_severity: severity }))
  }

  for setup in [Setup("mouse"), Setup("Keyboard"), Setup("")] {
    events.append([:claimed(setup), :waived(setup, waiver)])
  }

  found = entry_on(2, :component("header"), :found(keyboard("/"), minor()))
  events.map(event => Entry { ..found, event }) + [
    Entry { ..found, subject: Subject.new(:component("footer"), "2.1.1", "menu") },
    Entry { ..found, subject: Subject.new(:component("header"), " ", "menu") },
    entry_on(2, :page("/CART"), :found(keyboard("/CART"), minor())),
  ]
}

test "a mistake in any part of any kind of entry is refused, whatever day is asked for" {
  first = entry_on(1, :component("header"), :found(keyboard("/"), minor()))
  mistaken = each(mistaken_entries())
  expect statuses([first, mistaken], each(1, 2)) fails Refused { source: "day 2", .. }
}

test "a caller's claim or waiver is accepted just where the defect has failed before" {
  setup: Setup = each("keyboard", "screen reader")
  event: Event = each(:claimed(setup), :waived(setup, Waiver { reason: "redesign" }))
  entries = [
    entry_on(1, :page("/"), :found(keyboard("/"), minor())),
    entry_on(2, :page("/"), :found(screen_reader("/"), minor()), "another element"),
    entry_on(2, :page("/"), :passed(each(keyboard("/"), screen_reader("/")))),
    entry_on(3, :page("/"), event),
    entry_on(each(3, 4), :page("/"), :failed(screen_reader("/"), none)),
  ]

  today = each(2, 4)
  if setup == "keyboard" {
    expect statuses(entries, today).size == 2
  } else {
    expect statuses(entries, today) fails Refused { source: "day 3", .. }
  }
}

test "the refusal of a claim or a waiver gives its setup, even if the defect is unknown" {
  event: Event = each(:claimed("keyboard"), :waived("keyboard", Waiver { reason: "redesign" }))
  expect statuses([entry_on(1, :page("/"), event)], 1) fails Refused {
    source: "day 1",
    reason: `no earlier finding has this page or component, criterion and element, in "keyboard" or any other setup`,
  }
}

test "a planned retest changes nothing, but is counted if it's left out" {
  entries = [
    entry_on(1, :page("/"), :found(keyboard("/"), minor())),
    entry_on(2, :page("/"), each(Event.claimed(none), :passed(keyboard("/")))),
  ]

  planned = entry_on(3, :page("/"), :planned(each(keyboard("/"), screen_reader("/"))))
  expect Register.of(shop(), entries + [planned], day(3)) == Register.of(shop(), entries, day(3))
  expect Register.of(shop(), entries + [planned], day(2)).later_entries == 1
}
