// What the auditors declare about a client's site: its pages, which of them use each shared
// component, the testing setups, and the days allowed to repair a defect of each severity.

import json { Json }
import ./names

// Each of these holds a name as the site spells it. Get one from a Site, as in `site.page("/")`.
pub type Page = distinct Text
pub type Component = distinct Text
pub type Setup = distinct Text

pub data Severity { name: Text, days_to_repair: Size }

pub fn Severity.is_more_urgent_than(self, other: Severity) -> Bool {
  @days_to_repair < other.days_to_repair
}

// The first wins a tie.
pub fn more_urgent(first: Severity?, second: Severity?) -> Severity? {
  some(kept) = first else return second
  if second is some(other) and other.is_more_urgent_than(kept) { other } else { kept }
}

// A site as it's written in JSON.
pub data Description {
  setups: List<Text>,
  days_to_repair: Map<Text, Size>,
  pages: List<Text>,
  components: Map<Text, List<Text>> = Map(),
}

Description is Json

pub type NameKind = page | component | setup | severity
pub type NameError = blank(NameKind) | repeated(NameKind, Text) | unknown(NameKind, Text)

NameError is Shown {
  fn text(self) -> Text {
    match self {
      :blank(kind) => "the {kind.name} is blank"
      :repeated(kind, name) => "the {kind.name} \"{name}\" is listed twice"
      :unknown(kind, name) => "the site has no {kind.name} \"{name}\""
    }
  }
}

// The declared names of one kind, which can be looked up however they're spelled.
type Declared { kind: NameKind, written: Set<Text>, spellings: Map<Text, Text> = Map() }

// Each of these names is found under its own key, and nothing else is there.
spec fn Declared.has_just(self, written: [Text]) -> Bool {
  (every name in written {
    not names.key(name).is_empty() and @spellings.get(names.key(name)) == name
  }) and every key, name in @spellings { written.has(name) and key == names.key(name) }
}

fn Declared.of(kind: NameKind, written: [Text]) -> Declared {
  claim if succeeds { result.has_just(written) }

  var declared = Declared { kind, written: Set.of(written) }
  for name in written {
    key = names.key(name)
    if key.is_empty() { fail NameError.blank(kind) }
    if declared.spellings.has(key) { fail NameError.repeated(kind, name) }
    declared.spellings[key] = name
  }

  declared
}

// These are the pages that the names stand for, and no others.
spec fn Declared.are_named(self, pages: Set<Page>, listed: [Text]) -> Bool {
  (every name in listed {
    not names.key(name).is_empty()
      and @spellings.get(names.key(name)) is some(page)
      and pages.has(Page(page))
  })
    and every page in pages {
      any name in listed { @spellings.get(names.key(name)) == Text(page) }
    }
}

fn Declared.spelling(self, name: Str) -> Text {
  claim succeeds == (not names.key(name).is_empty() and @spellings.has(names.key(name)))
  claim if succeeds { @spellings.get(names.key(name)) == result }

  key = names.key(name)
  if key.is_empty() { fail NameError.blank(@kind) }
  @spellings.get(key) else fail NameError.unknown(@kind, name)
}

fn Declared.check(self, spelling: Str) {
  if not @written.has(spelling) { fail NameError.unknown(@kind, spelling) }
}

pub type Site {
  pages: Declared,
  components: Declared,
  setups: Declared,
  severities: Declared,
  days_to_repair: Map<Text, Size>,
  users: Map<Component, Set<Page>>,
}

pub fn Site.new(description: Description) -> Site {
  // `pages_using` has an answer for each component.
  claim if succeeds {
    every component, _ in description.components { result.users.has(Component(component)) }
  }

  // A component is used by each page that the auditors listed for it, and by no other.
  claim if succeeds {
    every component, listed in description.components {
      every name in listed {
        result.pages_using(result.component(component)).has(result.page(name))
      }
    }
  }

  claim if succeeds {
    every component, listed in description.components {
      every page in result.pages_using(result.component(component)) {
        any name in listed { names.key(name) == names.key(Text(page)) }
      }
    }
  }

  // Pages and severities are as the auditors declared them.
  claim if succeeds {
    every name in description.pages { result.page(name) == Page(name) }
  }

  claim if succeeds {
    every name, days in description.days_to_repair {
      result.severity(name) == Severity { name, days_to_repair: days }
    }
  }

  pages = Declared.of(:page, description.pages)
  var users = Map<Component, Set<Page>>()
  for component, listed in description.components {
    invariant every done, its_pages in description.components {
      _rest.has(done)
        or users.get(Component(done)) is some(used) and pages.are_named(used, its_pages)
    }

    users[Component(component)] = Set.of(listed.map(name => Page(pages.spelling(name))))
  }

  Site {
    pages,
    components: Declared.of(:component, description.components.keys()),
    setups: Declared.of(:setup, description.setups),
    severities: Declared.of(:severity, description.days_to_repair.keys()),
    days_to_repair: description.days_to_repair,
    users,
  }
}

// An unknown field is refused, since a misspelled "components" would otherwise be lost.
pub fn Site.from_json(source: [u8]) -> Site { Site.new(json.decode_strict<Description>(source)) }

pub fn Site.page(self, name: Str) -> Page { Page(@pages.spelling(name)) }
pub fn Site.component(self, name: Str) -> Component { Component(@components.spelling(name)) }
pub fn Site.setup(self, name: Str) -> Setup { Setup(@setups.spelling(name)) }

pub fn Site.severity(self, name: Str) -> Severity {
  spelling = @severities.spelling(name)
  Severity { name: spelling, days_to_repair: @days_to_repair[spelling] }
}

// Each of these fails unless the site's method for that kind could have returned that value.
pub fn Site.check_page(self, page: Page) { @pages.check(Text(page)) }
pub fn Site.check_component(self, component: Component) { @components.check(Text(component)) }
pub fn Site.check_setup(self, setup: Setup) { @setups.check(Text(setup)) }

pub fn Site.check_severity(self, severity: Severity) {
  if @days_to_repair.get(severity.name) != severity.days_to_repair {
    fail NameError.unknown(:severity, severity.name)
  }
}

// Returns the pages that use a component, each of them once.
pub fn Site.pages_using(self, component: Component) -> Set<Page> {
  @users.get(component) else panic("the component is one of this site's")
}

// Returns how many setups the site lists before this one.
pub fn Site.position_of(self, setup: Setup) -> Size {
  @setups.written.position(Text(setup)) else panic("the setup is one of this site's")
}
