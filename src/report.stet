// Says how each defect stands on a day, and which pages it affects.

import time { Date }
import ./defect { Check, Defect }
import ./entry { Identity, Place }
import ./register { Record, Register }
import ./site { Page, Setup, Site }
import ./track { Status, Track, Waiver }

pub data Report {
  day: Date,
  later_entries: Size,          // how many were left out, for being dated after `day`
  defects: List<DefectReport>,  // the most pressing first
}

pub data DefectReport {
  identity: Identity,  // what its entries in the log have in common
  place: Place,
  criterion: Text,
  element: Text,
  status: Status,
  is_overdue: Bool,
  is_back: Bool,
  severity: Text,
  first_found: Date,
  returns: List<Date>,
  due: Date,
  pages: List<Page>,
  setups: List<SetupReport>,
}

pub data SetupReport {
  setup: Setup,
  status: Status,
  back_since: Date?,  // the day that it last came back, unless it's fixed again
  pages_to_retest: List<Page>,
  waiver: Waiver?,  // it may have run out
  fixed_on: Date?,
}

pub data Totals {
  defects: Size,
  open: Size,
  unverified: Size,
  waived: Size,
  fixed: Size,
  overdue: Size,
  back: Size,
}

// No defect is listed twice, and nor is one of its setups, or a page to retest there.
pub spec fn Report.has_no_repeats(self) -> Bool {
  @defects.all_distinct(defect => defect.identity)
    and every defect in @defects { defect.has_no_repeats() }
}

pub spec fn DefectReport.has_no_repeats(self) -> Bool {
  @setups.all_distinct(line => line.setup)
    and every line in @setups { line.pages_to_retest.all_distinct(page => page) }
}

// It has just the register's defects, each with its deadline, its failing checks and their
// statuses.
pub spec fn Report.has_retests_of(self, register: Register) -> Bool {
  (every identity, _ in register.records {
    any defect in @defects { defect.identity == identity }
  })
    and every defect in @defects {
      register.records.get(defect.identity) is some(record)
        and defect.has_retests_of(record.defect, register.day)
    }
}

pub spec fn DefectReport.has_retests_of(self, defect: Defect, day: Date) -> Bool {
  @due == defect.due
    and (every check: Check { @asks_to_retest(check) == defect.is_failing(check) })
    and every line in @setups {
      defect.tracks.get(line.setup) is some(track) and line.status == track.status(day)
    }
}

// `site` has to be the one that the register was made with.
pub fn Report.new(site: Site, register: Register) -> Report {
  claim result.day == register.day and result.later_entries == register.later_entries

  // Each defect is listed exactly once.
  claim is_permutation(
    result.defects,
    register.records.values().map(record => describe(site, record, register.day)),
  )

  claim if register.is_keyed_by_subject() { result.has_no_repeats() }
  claim if register.is_keyed_by_subject() { result.has_retests_of(register) }

  // Overdue defects come first.
  claim every i in 1..result.defects.size {
    result.defects[i - 1].is_overdue or not result.defects[i].is_overdue
  }

  var defects = register.records.values().map(record => describe(site, record, register.day))
  defects.sort_by(defect => (not defect.is_overdue, urgency(defect.status), defect.due))
  Report { day: register.day, later_entries: register.later_entries, defects }
}

// What a reader may ask to see. A defect can be in several of these.
pub type View = open | overdue | unverified | back | waived | fixed

pub fn DefectReport.is_in(self, view: View) -> Bool {
  match view {
    :open => @status == :open
    :overdue => @is_overdue
    // A claimed fix needs a retest even while the defect is open in another setup.
    :unverified => @setups.any(setup => setup.status == :unverified)
    :back => @is_back
    :waived => @status == :waived
    :fixed => @status == :fixed
  }
}

// What a reader expects from these views. It doesn't call `is_in`, so that it can catch a slip
// there.
pub spec fn DefectReport.is_asked_for(self, views: [View]) -> Bool {
  views.has(:open) and @status == :open
    or views.has(:waived) and @status == :waived
    or views.has(:fixed) and @status == :fixed
    or views.has(:overdue) and @is_overdue
    or views.has(:back) and @is_back
    or views.has(:unverified) and any setup in @setups { setup.status == :unverified }
}

// Keeps the defects that are in any of these views.
pub fn Report.keep_only(edit self, views: [View]) {
  claim self == Report { ..old self, defects: (old @defects).filter(it => it.is_asked_for(views)) }

  @defects.retain(defect => views.any(view => defect.is_in(view)))
}

// Keeps the page's own defects, and those of the components on it.
pub fn Report.keep_page(edit self, page: Page) {
  claim self == Report { ..old self, defects: (old @defects).filter(it => it.pages.has(page)) }

  @defects.retain(defect => defect.pages.has(page))
}

table urgency(status: Status) -> Int {
  :open       => 1
  :unverified => 2
  :waived     => 3
  :fixed      => 4
}

// The four statuses add up to `defects`. An overdue or a returning defect has one of them too.
pub fn Report.totals(self) -> Totals {
  claim result.defects == @defects.size
  claim result.open + result.unverified + result.waived + result.fixed == @defects.size
  claim result.open == @defects.count(defect => defect.status == :open)
  claim result.unverified == @defects.count(defect => defect.status == :unverified)
  claim result.waived == @defects.count(defect => defect.status == :waived)
  claim result.overdue == @defects.count(defect => defect.is_overdue)
  claim result.back == @defects.count(defect => defect.is_back)

  Totals {
    defects: @defects.size,
    open: @defects.count(defect => defect.status == :open),
    unverified: @defects.count(defect => defect.status == :unverified),
    waived: @defects.count(defect => defect.status == :waived),
    fixed: @defects.count(defect => defect.status == :fixed),
    overdue: @defects.count(defect => defect.is_overdue),
    back: @defects.count(defect => defect.is_back),
  }
}

pub spec fn DefectReport.asks_to_retest(self, check: Check) -> Bool {
  any line in @setups {
    line.setup == check.setup and line.pages_to_retest.has(check.page)
  }
}

spec fn belongs_to(site: Site, place: Place, page: Page) -> Bool {
  match place {
    :page(own) => page == own
    :component(component) => site.pages_using(component).has(page)
  }
}

spec fn is_failing_on(defect: Defect, page: Page) -> Bool {
  any _, track in defect.tracks { track.failing_pages.has(page) }
}

fn describe(site: Site, record: Record, day: Date) -> DefectReport {
  claim result.identity == record.subject.identity and result.has_no_repeats()
  claim result.place == record.subject.identity.place
  claim result.criterion == record.subject.criterion and result.element == record.subject.element
  claim (result.status == :fixed) == every check: Check { not record.defect.is_failing(check) }
  claim result.is_overdue == record.defect.is_overdue(day)
  claim result.first_found == record.defect.first_found and result.returns == record.defect.returns
  claim result.due == record.defect.due and result.severity == record.defect.grade.severity?.name

  // It's back again if the whole of it came back and isn't fixed, or if any one setup is back.
  claim result.is_back
    == (result.status != :fixed and not record.defect.returns.is_empty()
      or any line in result.setups { line.back_since is not none })

  // It asks for a retest of each failing check, and of no other.
  claim every check: Check {
    result.asks_to_retest(check) == record.defect.is_failing(check)
  }

  // Each setup has its own status.
  claim result.has_retests_of(record.defect, day)

  // A setup that's still failing shows its own waiver, and a fixed one shows none.
  claim every line in result.setups {
    record.defect.tracks.get(line.setup) is some(track)
      and line.waiver == if track.failing_pages.is_empty() { none } else { track.cover?.waiver }
  }

  // It also shows the day that it last came back.
  claim every line in result.setups {
    record.defect.tracks.get(line.setup) is some(track)
      and line.back_since == if track.failing_pages.is_empty() { none } else { track.returned_on }
  }

  // It lists the pages that it belongs to and those that it's failing on, each of them once.
  claim result.pages.all_distinct(page => page)
  claim every page: Page {
    result.pages.has(page)
      == (belongs_to(site, record.subject.identity.place, page)
        or is_failing_on(record.defect, page))
  }

  Record { subject, defect } = record
  DefectReport {
    identity: subject.identity,
    place: subject.identity.place,
    criterion: subject.criterion,
    element: subject.element,
    status: defect.status(day),
    is_overdue: defect.is_overdue(day),
    is_back: defect.is_back(),
    severity: defect.severity().name,
    first_found: defect.first_found,
    returns: defect.returns,
    due: defect.due,
    pages: affected_pages(site, subject.identity.place, defect),
    setups: defect.tracks.map((setup, track) => describe_setup(setup, track, day)),
  }
}

// The site says where a component is used today, but the log goes back further. So a page where the
// defect is still failing counts too, even if the site doesn't list it for that component.
fn affected_pages(site: Site, place: Place, defect: Defect) -> List<Page> {
  claim result.all_distinct(page => page)
  claim every page: Page {
    result.has(page) == (belongs_to(site, place, page) or is_failing_on(defect, page))
  }

  var pages = match place {
    :page(page) => Set.of([page])
    :component(component) => site.pages_using(component)
  }

  for _, track in defect.tracks {
    invariant every page: Page {
      pages.has(page)
        == (belongs_to(site, place, page) or any setup, done in defect.tracks {
          not _rest.has(setup) and done.failing_pages.has(page)
        })
    }

    pages.add_all(track.failing_pages)
  }

  pages.keys().sorted()
}

fn describe_setup(setup: Setup, track: Track, day: Date) -> SetupReport {
  claim result.setup == setup and (result.status == :fixed) == track.failing_pages.is_empty()
  claim result.waiver == if track.failing_pages.is_empty() { none } else { track.cover?.waiver }
  claim result.back_since == if track.failing_pages.is_empty() { none } else { track.returned_on }
  claim result.status == track.status(day)
  claim result.pages_to_retest.all_distinct(page => page)
  claim every page: Page {
    result.pages_to_retest.has(page) == track.failing_pages.has(page)
  }

  is_fixed = track.is_fixed()
  SetupReport {
    setup,
    status: track.status(day),
    back_since: track.back_since(),
    pages_to_retest: track.failing_pages.keys().sorted(),
    waiver: if is_fixed { none } else { track.cover?.waiver },
    fixed_on: if is_fixed { track.changed_on } else { none },
  }
}
