// Compares the whole library, from CSV to the report, with a slow model. The model keeps no state,
// and answers each question by searching the log.

import csv
import time { Date }
import ./audit_log
import ./entry { Place, Refused, Subject }
import ./plan { Plan }
import ./register { Register }
import ./report { DefectReport, Report, SetupReport, View }
import ./retest { Filter }
import ./samples { day, log_of, plan_on, report_on, shop }
import ./sheet
import ./site { Component, Page, Setup, Severity }
import ./track { Status, Waiver }

// There are few of each, so that steps often meet.
type Day = Int where 1 <= it <= 12

table Kind {
  found
  failed
  passed
  claimed
  waived
  planned
}

table TestedPage | path: Str {
  home           | "/"
  cart           | "/cart"
}

table TestedSetup | title: Str {
  keyboard        | "keyboard"
  screen_reader   | "screen reader"
}

table Level | days: Int {
  critical  | 7
  blocker   | 7
  serious   | 14
  minor     | 30
}

fn Level.severity(self) -> Severity { Severity { name: @name, days_to_repair: @days } }

// The site has the header on every page, and the search box only on the home page.
table TestedComponent {
  header
  search
}

// The others each differ from the first in just one name. A spreadsheet would run the last.
table Fault       | criterion: Str | element: Str {
  cart_link       | "WCAG 2.1.1"   | "Link to coș"
  other_criterion | "WCAG 2.1.10"  | "Link to coș"
  no_element      | "WCAG 2.1.1"   | ""
  plus_button     | "WCAG 2.1.1"   | "+ în coș"
}

// How an auditor types each name in a row.
table Spelling {
  usual
  other_case
  spaced
  cedilla
  copied_from_sheet
}

fn Spelling.write(self, name: Str) -> Text {
  match self {
    :usual => name
    :other_case => if name == name.lower_ascii() { name.upper_ascii() } else { name.lower_ascii() }
    :spaced => " {name.replace(" ", " \u{a0}")} "
    :cedilla => name.replace("ș", "ş")
    :copied_from_sheet => if name.starts_with("+") { "'{name}" } else { name }
  }
}

// A report keeps the spelling, apart from its spacing.
fn Spelling.show(self, name: Str) -> Text {
  if self == :spaced { name } else { @write(name) }
}

data Step {
  date: Day,
  kind: Kind,
  component: TestedComponent?,  // none if it's about the page's own defect
  fault: Fault,
  spelling: Spelling,
  page: TestedPage,
  setup: TestedSetup,
  level: Level,
  // it leaves out what it can: a retest's severity, or a claim's or a waiver's setup
  is_brief: Bool,
  is_stated: Bool,  // as a waiver, it fills in the severity
  waived_for: Day?,
  note: u8?,  // a waiver's is always "why"
}

// Steps are four days apart, so that a dozen days span every deadline.
fn Step.day(self) -> Int { @date * 4 }

fn Step.place(self) -> Place {
  if @component is some(part) { :component(Component(part.name)) } else { :page(Page(@page.path)) }
}

fn Step.has_defect_of(self, other: Step) -> Bool {
  @place() == other.place() and @fault == other.fault
}

// Returns this step, changed to be about the other's defect.
fn Step.about(self, other: Step) -> Step {
  page = if other.component is none { other.page } else { @page }
  Step { ..self, component: other.component, fault: other.fault, page }
}

fn Step.is_failure(self) -> Bool { @kind is :found | :failed }
fn Step.is_test(self) -> Bool { @is_failure() or @kind == :passed }
fn Step.has_check(self) -> Bool { @is_test() or @kind == :planned }
fn Step.is_graded(self) -> Bool { @kind == :found or @kind == :failed and not @is_brief }

fn Step.covers(self, setup: TestedSetup) -> Bool {
  @setup == setup or @is_brief and not @has_check()
}

fn Step.last_waived_day(self) -> Int? { @waived_for.map(days => @day() + days - 1) }

fn note_text(note: u8?) -> Text {
  n = note else return ""
  starts: [Str] = ["", "=", "+", "- ", "@", "– ", "'"]
  "{starts[Int(n) % starts.size]}note {n}"
}

fn Step.row(self) -> Text {
  page = if @has_check() or @component is none { @page.path } else { "" }
  component = @component?.name else ""
  setup = if @has_check() or not @is_brief { @setup.title } else { "" }
  severity = if @is_graded() or @kind == :waived and @is_stated { @level.name } else { "" }
  until = if @kind == :waived and @last_waived_day() is some(n) { "{day(n)}" } else { "" }
  note = if @kind == :waived { "why" } else { note_text(@note) }
  names = [page, component, @fault.criterion, @fault.element, setup, severity]
  "{day(@day())},{@kind.name},{names.map(name => @spelling.write(name)).join(",")},{until},{note}"
}

// From here on, `steps` are those of one defect, in order.
fn failing_pages(steps: [Step], setup: TestedSetup) -> List<TestedPage> {
  TestedPage.all.filter(page => {
    last = steps.last_where(step => step.is_test() and step.setup == setup and step.page == page)
    last is some(step) and step.is_failure()
  })
}

fn is_clear(steps: [Step], setups: [TestedSetup]) -> Bool {
  setups.all(setup => failing_pages(steps, setup).is_empty())
}

// Returns the position of each failure that came after a night on which those setups were clear.
// The first is when the defect was found in them, and the rest are returns.
fn openings(steps: [Step], setups: [TestedSetup]) -> List<Int> {
  var positions = List<Int>()
  for at, step in steps {
    if not step.is_failure() or not setups.has(step.setup) { continue }
    is_first_today = not steps[..at].any(other => {
      other.date == step.date and other.is_failure() and setups.has(other.setup)
    })

    if is_first_today and is_clear(steps.filter(other => other.date < step.date), setups) {
      positions.push(at)
    }
  }

  positions
}

fn expected_setup(steps: [Step], setup: TestedSetup, today: Int) -> SetupReport {
  opened = openings(steps, [setup])
  since = steps[opened[opened.size - 1]..].filter(step => step.covers(setup))
  failing = failing_pages(steps, setup)
  is_fixed = failing.is_empty()
  is_claimed =
    since.last_where(step => step.is_failure() or step.kind == :claimed)?.kind == :claimed
  waiver: Waiver? = if is_fixed { none } else { expected_waiver(steps, setup) }

  status: Status = if is_fixed {
    :fixed
  } else if is_claimed {
    :unverified
  } else if is_in_force(waiver, today) {
    :waived
  } else {
    :open
  }

  // It was fixed by the first of the steps after which it has stayed clear.
  var fixed_at = steps.size - 1
  while is_fixed and is_clear(steps[..fixed_at], [setup]) { fixed_at -= 1 }

  SetupReport {
    setup: Setup(setup.title),
    status,
    back_since: if opened.size > 1 and not is_fixed { day(since[0].day()) } else { none },
    pages_to_retest: failing.map(page => Page(page.path)),
    waiver,
    fixed_on: if is_fixed { day(steps[fixed_at].day()) } else { none },
  }
}

// It's the last one that was logged for the setup, unless the setup has come back since then, or
// has been given a severity with fewer days than it had.
fn expected_waiver(steps: [Step], setup: TestedSetup) -> Waiver? {
  at = try steps.find_last_where(step => step.kind == :waived and step.covers(setup))
  is_outgrown = steps[at..].any(later => {
    later.is_graded()
      and later.setup == setup
      and later.level.days < level_in(steps[..at], setup).days
  })

  if is_outgrown or openings(steps, [setup]).any(opened => opened > at) { return none }
  step = steps[at]
  stated_severity: Severity? = if step.is_stated { step.level.severity() } else { none }
  Waiver { reason: "why", until: step.last_waived_day().map(day), stated_severity }
}

fn is_in_force(waiver: Waiver?, today: Int) -> Bool {
  waiver is some(given) and (given.until else day(today)) >= day(today)
}

// Returns the day and the severity of each failure since the defect was found or last came back. A
// retest that gives none has the more urgent of the defect's and its setup's from the day before.
// The defect's is only news on the day of a return.
fn latest_spell(steps: [Step]) -> List<(Int, Level)> {
  start = openings(steps, TestedSetup.all).last() else panic("a defect starts with a finding")
  old_level: Level? = if start == 0 { none } else { most_urgent(before_day_of(steps, start)) }
  var failures = List<(Int, Level)>()
  for at in start..steps.size {
    step = steps[at]
    if step.is_graded() {
      failures.push((step.day(), step.level))
    } else if step.is_failure() {
      if step.date == steps[start].date and old_level is some(level) {
        failures.push((step.day(), level))
      }

      if own_level(before_day_of(steps, at), step.setup) is some(level) {
        failures.push((step.day(), level))
      }
    }
  }

  failures
}

// Of two that are equally urgent, it's the one that was given first.
fn most_urgent(steps: [Step]) -> Level {
  levels = latest_spell(steps).map(((_, level)) => level)
  levels.first_where(level => levels.all(other => level.days <= other.days)) else panic("it failed")
}

fn before_day_of(steps: [Step], at: Int) -> List<Step> {
  steps.filter(step => step.date < steps[at].date)
}

// It's the most urgent that the setup's rows have given since it last came back. A row that gives
// none repeats the day before's, which is only news on the day of a return.
fn own_level(steps: [Step], setup: TestedSetup) -> Level? {
  start = try openings(steps, [setup]).last()
  repeated = own_level(before_day_of(steps, start), setup)
  failures = steps[start..].filter(step => step.is_failure() and step.setup == setup)
  levels = failures.filter_map(step => {
    if step.is_graded() {
      step.level
    } else if step.date == steps[start].date {
      repeated
    } else {
      none
    }
  })

  levels.min_by(level => level.days)
}

fn level_in(steps: [Step], setup: TestedSetup) -> Level {
  own_level(steps, setup) else most_urgent(steps)
}

fn expected_pages(first: Step, setups: [SetupReport]) -> List<Page> {
  is_cart_failing = setups.any(setup => setup.pages_to_retest.has("/cart"))
  match first.component {
    none => [Page(first.page.path)]
    some(:header) => ["/", "/cart", "/help"]
    some(:search) => if is_cart_failing { ["/", "/cart"] } else { ["/"] }
  }
}

// Returns the first step that's written about each defect.
fn one_for_each_defect(steps: [Step]) -> List<Step> {
  var firsts = List<Step>()
  for step in steps {
    if not firsts.any(first => step.has_defect_of(first)) { firsts.push(step) }
  }

  firsts
}

fn expected_defect(steps: [Step], today: Int) -> DefectReport {
  first = steps[0]
  var failed_in = List<TestedSetup>()
  for step in steps {
    if step.is_failure() { _ = failed_in.push_unique(step.setup) }
  }

  setups = failed_in.map(setup => expected_setup(steps, setup, today))
  status =
    [Status.open, :unverified, :waived].first_where(s => setups.any(each => each.status == s))
  returns = openings(steps, TestedSetup.all)[1..].map(at => day(steps[at].day()))
  due = latest_spell(steps).map(((date, level)) => date + level.days).min() else panic("it failed")
  is_owed = setups.any(setup => setup.status != :fixed and not is_in_force(setup.waiver, today))
  DefectReport {
    identity: Subject.new(first.place(), first.fault.criterion, first.fault.element).identity,
    place: first.place(),
    criterion: first.spelling.show(first.fault.criterion),
    element: first.spelling.show(first.fault.element),
    status: status else :fixed,
    is_overdue: today > due and is_owed,
    is_back: status is not none and not returns.is_empty()
      or setups.any(setup => setup.back_since is not none),
    severity: most_urgent(steps).name,
    first_found: day(first.day()),
    returns,
    due: day(due),
    pages: expected_pages(first, setups),
    setups,
  }
}

fn taken_before(steps: [Step], at: Int) -> List<Step> {
  steps[..at].filter(other => other.date == steps[at].date)
    + steps.filter(other => other.date < steps[at].date)
}

// Returns true if the step at this position is a claim or a waiver that names a setup, and no step
// that's taken before it has that defect failing there.
fn is_for_wrong_setup(steps: [Step], at: Int) -> Bool {
  step = steps[at]
  not step.has_check() and not step.is_brief and not taken_before(steps, at).any(other => {
    other.is_failure() and other.has_defect_of(step) and other.setup == step.setup
  })
}

// Returns true if the step at this position is a waiver whose severity allows more days than that
// of a failing setup that it covers.
fn is_too_mild(steps: [Step], at: Int) -> Bool {
  step = steps[at]
  if step.kind != :waived or not step.is_stated { return false }
  past = taken_before(steps, at).filter(it => it.has_defect_of(step)).sorted_by(it => it.date)
  TestedSetup.all.any(setup => {
    step.covers(setup)
      and not is_clear(past, [setup])
      and step.level.days > level_in(past, setup).days
  })
}

// Leaves blank each claim's or waiver's setup, and then each waiver's severity, that's refused.
fn mended(steps: [Step]) -> List<Step> {
  scoped = List.filled_by(steps.size, at => {
    Step { ..steps[at], is_brief: steps[at].is_brief or is_for_wrong_setup(steps, at) }
  })

  List.filled_by(scoped.size, at => {
    Step { ..scoped[at], is_stated: scoped[at].is_stated and not is_too_mild(scoped, at) }
  })
}

fn refusal_on(today: Int, rows: [Text]) -> Text? {
  _ = report_on(today, rows) catch Refused(refusal) { return "{refusal}" }
  none
}

// Checks the report on each day, from before the first step until every deadline has passed.
fn expect_agreement(steps: [Step]) {
  histories = one_for_each_defect(steps).map(first => {
    steps.filter(step => step.has_defect_of(first)).sorted_by(step => step.date)
  })

  rows = steps.map(step => step.row())
  if histories.any(history => history[0].kind != :found) {
    expect report_on(1, rows) fails Refused { .. }
    return
  }

  positions = List.filled_by(steps.size, at => at)
  wrong = positions.filter(at => is_for_wrong_setup(steps, at) or is_too_mild(steps, at))
  if wrong.min_by(at => (steps[at].date, at)) is some(first) {
    step = steps[first]
    named = if is_for_wrong_setup(steps, first) { step.setup.title } else { step.level.name }
    for today in [1, 80] {
      message = refusal_on(today, rows) else "it's accepted"
      expect message.starts_with("log:{first + 2}: ") and message.contains(named)
    }

    // With those cells left blank, the log is accepted, and still has a report to check.
    expect_agreement(mended(steps))
    return
  }

  for today in 3..=80 {
    so_far = histories.map(history => history.filter(step => step.day() <= today))
    expected = so_far.filter(each => not each.is_empty()).map(each => expected_defect(each, today))
    report = report_on(today, rows)
    expect report.defects.size == expected.size
    for defect in expected {
      name = (defect.place, defect.criterion, defect.element)
      expect report.defects.first_where(it => (it.place, it.criterion, it.element) == name)
        == defect
    }
  }
}

test "any log is refused or reported as the model says" (steps: List<Step>) {
  expect_agreement(steps)
}

// Most random logs are refused, so these begin with a finding of each defect.
test "several defects are recognized and kept apart as the model says" (later: List<Step>) {
  findings = one_for_each_defect(later).map(step => Step { ..step, date: 1, kind: :found })
  expect_agreement(findings + later)
}

// Keeping to one defect gives it a longer history.
test "one defect's life is reported as the model says" (first: Step, later: List<Step>) {
  steps = [Step { ..first, date: 1, kind: :found }] + later
  expect_agreement(steps.map(step => step.about(first)))
}

// With several pages and setups a defect seldom closes, so here there's just one of each.
test "fixes and returns are reported as the model says" (first: Step, later: List<Step>) {
  steps = [Step { ..first, date: 1, kind: :found }] + later
  expect_agreement(steps.map(step => {
    Step { ..step.about(first), page: first.page, setup: first.setup }
  }))
}

// Here the other setup never passes, so only a single setup can come back.
test "returns in one setup are reported as the model says" (first: Step, later: List<Step>) {
  findings = TestedSetup.all.map(setup => Step { ..first, date: 1, kind: :found, setup })
  expect_agreement(
    findings + later.map(step => {
      setup = if step.kind == :passed { first.setup } else { step.setup }
      Step { ..step.about(first), page: first.page, setup }
    })
  )
}

// A defect soon gets the most urgent severity, which no waiver can outgrow. So this one is minor in
// both setups when it's first waived.
test "waivers are kept and dropped as the model says" (first: Step, later: List<Step>) {
  found = Step { ..first, date: 1, kind: :found, level: :minor }
  findings = TestedSetup.all.map(setup => Step { ..found, setup })
  waiver = Step { ..found, kind: :waived }
  expect_agreement(findings + [waiver] + later.map(step => step.about(first)))
}

// Here the defect is critical when it's waived, but one of its setups is only minor.
test "each setup's own severity is waived as the model says" (first: Step, later: List<Step>) {
  found = Step { ..first, date: 1, kind: :found, setup: :screen_reader, level: :minor }
  blocked = Step { ..found, setup: :keyboard, level: :critical }
  waiver = Step { ..found, kind: :waived, is_stated: false }
  expect_agreement([blocked, found, waiver] + later.map(step => step.about(first)))
}

// One day's audit of a page's own defect. Its failures come first, and then the setups that passed.
data Audit { failures: List<(TestedSetup, Level?)>, keyboard_passes: Bool, reader_passes: Bool }

// Unlike random steps, these often fix the whole defect, and often fail it twice in a day.
fn steps_of(first: Step, audits: [Audit]) -> List<Step> {
  found = Step { ..first, date: 1, kind: :found }
  var steps: List<Step> = [found]
  for at, audit in audits {
    step = Step { ..found, date: at % 12 + 1, kind: :failed }
    for (setup, level) in audit.failures {
      steps.push(Step { ..step, setup, level: level else step.level, is_brief: level is none })
    }

    if audit.keyboard_passes { steps.push(Step { ..step, kind: :passed, setup: :keyboard }) }
    if audit.reader_passes {
      steps.push(Step { ..step, kind: :passed, setup: :screen_reader })
    }
  }

  steps
}

test "a returning defect's severity is as the model says" (first: Step, audits: List<Audit>) {
  fixed = Audit { failures: [(:keyboard, :critical)], keyboard_passes: true, reader_passes: true }
  expect_agreement(steps_of(first, [fixed] + audits))
}

// From here on, the model is of plans.
data Request {
  only: List<View>,
  page: TestedPage?,
  setups: List<TestedSetup>,
  takes_both_pages: Bool,
  for_excel: Bool,
}

fn Request.limit(self) -> Int {
  if @takes_both_pages { 2 } else { 1 }
}

fn Request.wants(self, defect: DefectReport, line: SetupReport, page: TestedPage) -> Bool {
  (@only.is_empty() or @only.any(view => defect.is_in(view)))
    and (line.status != :waived or @only.has(:waived))
    and (@page else page) == page
    and (@setups.is_empty() or @setups.any(setup => Setup(setup.title) == line.setup))
}

// `failure` is the last step in which the retest failed.
data Wanted { failure: Step, defect: DefectReport, status: Status, note: u8? }

// Returns the retests of one page, in the sheet's order.
fn wanted_on(page: TestedPage, steps: [Step], today: Int, request: Request) -> List<Wanted> {
  so_far = steps.filter(step => step.day() <= today).sorted_by(step => step.date)
  histories = one_for_each_defect(so_far)
    .map(first => so_far.filter(step => step.has_defect_of(first)))
    .sorted_by(history => {
      defect = expected_defect(history, today)
      (not defect.is_overdue, Int(defect.status), defect.due)
    })

  var wanted = List<Wanted>()
  for setup in TestedSetup.all {
    for history in histories {
      if not failing_pages(history, setup).has(page) { continue }
      defect = expected_defect(history, today)
      line = expected_setup(history, setup, today)
      if not request.wants(defect, line, page) { continue }

      failures = history.filter(step => step.is_failure())
      own = failures.filter(step => step.page == page and step.setup == setup)
      note = (failures + own).filter_map(step => step.note).last()
      wanted.push(Wanted { failure: own[own.size - 1], defect, status: line.status, note })
    }
  }

  wanted
}

// Returns the earliest day of these, or with none, one that's later than any other.
fn earliest(days: [Date]) -> Date { days.min() else day(999) }

fn Wanted.cells(self, today: Int, for_excel: Bool) -> List<Text> {
  step = @failure
  names = "{step.page.path},{step.component?.name else ""},{@defect.criterion},{@defect.element}"
  standing = "{@status.name},{@defect.due},{day(step.day())},{note_text(@note)}"
  "{day(today)},planned,{names},{step.setup.title},,,,{standing}".split(',').map(cell => {
    is_marked = for_excel and ["=", "+", "-", "@"].any(start => cell.starts_with(start))
    if is_marked { "'{cell}" } else { "{cell}" }
  })
}

// Makes a finding of each defect's first step, and leaves out each cell that would be refused.
fn accepted(steps: [Step]) -> List<Step> {
  found = List.filled_by(steps.size, at => {
    is_known = taken_before(steps, at).any(other => other.has_defect_of(steps[at]))
    if is_known { steps[at] } else { Step { ..steps[at], kind: :found } }
  })

  mended(found)
}

// Checks the plan and its sheet, and returns the retests that the sheet has.
fn expect_plan(steps: [Step], today: Int, request: Request) -> List<Wanted> {
  pages = TestedPage.all
    .map(page => wanted_on(page, steps, today, request))
    .filter(retests => not retests.is_empty())
    .sorted_by(
      retests => (
        earliest(retests.filter(it => it.status == :unverified).map(it => it.defect.due)),
        earliest(retests.map(it => day(it.failure.day()))),
        retests[0].failure.page.path,
      )
    )
  expected = pages.first_items(request.limit()).flat_map(retests => retests)

  rows = steps.map(step => step.row())
  plan = plan_on(today, rows, request.limit(), Filter {
    only: request.only,
    page: request.page.map(page => Page(page.path)),
    setups: request.setups.map(setup => Setup(setup.title)),
  })

  printed = csv.rows(sheet.text(plan, request.for_excel), if request.for_excel { ';' } else { ',' })
  expect printed[1..] == expected.map(wanted => wanted.cells(today, request.for_excel))
  expect plan.pages.size == min(pages.size, request.limit()) and plan.wanted_pages == pages.size
  expect plan.wanted_retests == pages.sum(retests => retests.size)
  expect plan.later_entries == steps.count(step => step.day() > today)
  expected
}

fn expect_plans(steps: [Step], request: Request) {
  unfiltered = Request { ..request, only: [], page: none, setups: [] }
  for today in 4..=80 by 4 {
    for asked in [request, unfiltered, Request { ..unfiltered, only: request.only }] {
      _ = expect_plan(steps, today, asked)
    }
  }
}

test "retests are planned as the model says" (steps: List<Step>, request: Request) {
  expect_plans(accepted(steps), request)
}

// With just the header's two defects, claims and waivers meet failures on both pages.
test "a few defects' retests are planned as the model says" (steps: List<Step>, request: Request) {
  few = steps.map(step => {
    Step {
      ..step,
      component: :header,
      fault: if step.fault == :cart_link { :cart_link } else { :no_element },
    }
  })

  expect_plans(accepted(few), request)
}

type Outcome = planned | passed | failed

// The outcomes are written in the sheet's first rows, and any rows after them stay planned.
test "a sheet that's handed back does what the auditor filled in, and nothing else" (
  drawn: List<Step>,
  date: Day,
  for_excel: Bool,
  drawn_outcomes: List<Outcome>,
) {
  (steps, today, site) = (accepted(drawn), date * 4, shop())
  request = Request { only: View.all, page: none, setups: [], takes_both_pages: true, for_excel }
  wanted = expect_plan(steps, today, request)
  rows = steps.map(step => step.row())
  plan = plan_on(today, rows, 2, Filter { only: View.all })

  for outcomes in [[], drawn_outcomes] {
    var lines = sheet.text(plan, for_excel).lines().map(line => "{line}"), typed = copy rows
    for at, outcome in outcomes.first_items(wanted.size) {
      if outcome == :planned { continue }
      lines[at + 1] = lines[at + 1].replace("planned", outcome.name)
      kind: Kind = if outcome == :passed { :passed } else { :failed }
      typed.push(Step { ..wanted[at].failure, date, kind, is_brief: true, note: none }.row())
    }

    entries =
      audit_log.parse(site, "log", log_of(rows)) + audit_log.parse(site, "sheet", lines.join("\n"))
    for later in [today, today + 4, 80] {
      report = Report.new(site, Register.of(site, entries, day(later)))
      expect report == report_on(later, typed)
      expect Plan.new(site, report, entries, 1) == plan_on(later, typed, 1)
    }
  }
}
