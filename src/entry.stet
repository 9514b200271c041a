// One entry of the log, and what makes two entries be about the same defect.

import time { Date }
import ./defect { Event }
import ./names
import ./site { Component, Page, Site }

// Where a defect has to be repaired. A component's defect belongs to none of the pages that show
// it.
pub type Place = page(Page) | component(Component)

// The criterion and the element are keys, so that their spelling doesn't split a defect in two.
pub data Identity { place: Place, criterion: Text, element: Text }

// A defect as an auditor named it.
pub type Subject {
  pub readonly identity: Identity,
  pub readonly criterion: Text,
  pub readonly element: Text,  // empty for a defect of the whole page or component
}

pub fn Subject.new(place: Place, criterion: Str, element: Str) -> Subject {
  claim result.identity.place == place
  claim result.identity.criterion == names.key(criterion)
  claim result.identity.element == names.key(element)

  Subject {
    identity: Identity { place, criterion: names.key(criterion), element: names.key(element) },
    criterion: names.tidy(criterion),
    element: names.tidy(element),
  }
}

// Get its pages, components, setups and severities from the site, as in `site.page("/")`. `source`
// says where the entry was written, for a message about it. A failure's `note` is shown to whoever
// retests it.
pub data Entry { date: Date, subject: Subject, event: Event, source: Text = "", note: Text = "" }
  where can_be_tested_so(subject.identity.place, event)

// A page's own defect can only be tested on that page.
fn can_be_tested_so(place: Place, event: Event) -> Bool {
  :page(page) = place else return true
  match event {
    :found(check, _) | :failed(check, _) | :passed(check) | :planned(check) => check.page == page
    :claimed(_) | :waived(_, _) => true
  }
}

pub type EntryError = no_criterion | no_reason | waiver_ends_first

EntryError is Shown {
  fn text(self) -> Text {
    match self {
      :no_criterion => "the criterion is blank"
      :no_reason => "the waiver has no reason"
      :waiver_ends_first => "the waiver ends before its own date"
    }
  }
}

// Fails if the entry has a mistake that shows without looking at the rest of the log.
pub fn Entry.check(self, site: Site) {
  match @subject.identity.place {
    :page(page) => site.check_page(page)
    :component(component) => site.check_component(component)
  }

  if @subject.identity.criterion.is_empty() { fail EntryError.no_criterion }

  if @event is :found(check, _) | :failed(check, _) | :passed(check) | :planned(check) {
    site.check_page(check.page)
    site.check_setup(check.setup)
  }

  if @event is :found(_, severity) | :failed(_, some(severity)) { site.check_severity(severity) }
  if @event is :claimed(some(setup)) | :waived(some(setup), _) { site.check_setup(setup) }
  if @event is :waived(_, waiver) {
    if names.trim(waiver.reason).is_empty() { fail EntryError.no_reason }
    if not waiver.holds_on(@date) { fail EntryError.waiver_ends_first }
    if waiver.stated_severity is some(severity) { site.check_severity(severity) }
  }
}

// Why an entry can't be accepted, and where it is.
pub data Refused { source: Text, reason: Text }

Refused is Shown {
  fn text(self) -> Text { "{@source}: {@reason}" }
}
