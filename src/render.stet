// Writes a report for people. It has no table, so that it reads well in a screen reader too.

import printf
import time { Date }
import ./plan { Plan }
import ./report { DefectReport, Report, SetupReport }
import ./site { Page }

pub fn text(report: Report) -> Text {
  var lines = summary_lines(report)
  for defect in report.defects {
    lines.push("")
    lines.append(defect_lines(defect, report.day))
  }

  // Names and notes are other people's text, and mustn't be able to drive the terminal.
  lines.map(line => printf.replace_control_chars(line) + "\n").join("")
}

fn summary_lines(report: Report) -> List<Text> {
  totals = report.totals()
  lines: List<Text> = [
    "{counted(totals.defects, "defect", "defects")} on {report.day}: {totals.open} open, "
      + "{totals.unverified} unverified, {totals.waived} waived, {totals.fixed} fixed",
    "Of those, {totals.overdue} overdue and {totals.back} back again",
  ]

  lines + left_out_lines(report.later_entries)
}

// Compares a plan with all that was wanted.
pub fn plan_summary(plan: Plan) -> Text {
  totals = "Retests: {plan.retests.size} of {plan.wanted_retests}. "
    + "Pages: {plan.pages.size} of {plan.wanted_pages}."
  ([totals] + left_out_lines(plan.later_entries)).join("\n")
}

fn left_out_lines(later_entries: Size) -> List<Text> {
  if later_entries == 0 { return [] }
  ["Left out: {counted(later_entries, "entry", "entries")} with a later date"]
}

fn defect_lines(defect: DefectReport, day: Date) -> List<Text> {
  var title = match defect.place {
    :page(page) => "Page {page}: {defect.criterion}"
    :component(component) => "Component {component}: {defect.criterion}"
  }

  if not defect.element.is_empty() { title += ", {defect.element}" }

  var state = "  {defect.status.name}"
  if defect.is_overdue {
    state += ", {counted(time.days_between(defect.due, day), "day", "days")} overdue"
  }

  if defect.is_back { state += ", back again" }

  var history = "  {defect.severity}, first found {defect.first_found}"
  for date in defect.returns { history += ", came back {date}" }
  if defect.status != :fixed { history += ", due {defect.due}" }

  var lines: List<Text> = [title, state, history]
  if defect.place is :component(_) { lines.push("  pages: {list_or_none(defect.pages)}") }
  lines + defect.setups.map(setup => setup_line(setup, day))
}

fn setup_line(setup: SetupReport, day: Date) -> Text {
  if setup.fixed_on is some(date) { return "  {setup.setup}: fixed {date}" }

  var line = "  {setup.setup}: {setup.status.name}"
  if setup.back_since is some(date) { line += ", back again since {date}" }
  line += "; retest {list_or_none(setup.pages_to_retest)}"
  if setup.waiver is some(waiver) {
    term = match waiver.until {
      none => "has no end date"
      some(last_day) => if waiver.holds_on(day) { "ends {last_day}" } else { "ended {last_day}" }
    }

    line += "; waiver {term} ({waiver.reason})"
  }

  line
}

fn list_or_none(pages: [Page]) -> Text {
  if pages.is_empty() { "none" } else { pages.map(page => Text(page)).join(", ") }
}

// Unlike `with_noun`, this doesn't group digits by commas, which a Romanian reads as decimal marks.
fn counted(count: Int, one: Str, many: Str) -> Text {
  "{count} {if count == 1 { one } else { many }}"
}
