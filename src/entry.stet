// One entry of the log, and what makes two entries be about the same defect.

import time { Date }
import ./defect { Event }
import ./names
import ./site { Component, Page }

// Where a defect has to be repaired. A component's defect belongs to none of the pages that show
// it.
pub type Place = page(Page) | component(Component)

// The criterion and the element are keys, so that their spelling doesn't split a defect in two.
pub data Identity { place: Place, criterion: Text, element: Text }

// A defect as an auditor named it.
pub type Subject {
  pub readonly identity: Identity,
  pub readonly criterion: Text,
  pub readonly element: Text,  // empty for a defect of the whole page or component
}

pub fn Subject.new(place: Place, criterion: Str, element: Str) -> Subject {
  claim result.identity.place == place
  claim result.identity.criterion == names.key(criterion)
  claim result.identity.element == names.key(element)

  Subject {
    identity: Identity { place, criterion: names.key(criterion), element: names.key(element) },
    criterion: names.tidy(criterion),
    element: names.tidy(element),
  }
}

// `source` says where the entry was written, for a message about it.
pub data Entry { date: Date, subject: Subject, event: Event, source: Text = "" }
  where can_be_tested_so(subject.identity.place, event)

// A page's own defect can only be tested on that page.
fn can_be_tested_so(place: Place, event: Event) -> Bool {
  :page(page) = place else return true
  match event {
    :found(check, _) | :failed(check, _) | :passed(check) => check.page == page
    :claimed(_) | :waived(_, _) => true
  }
}

// Why an entry can't be accepted, and where it is.
pub data Refused { source: Text, reason: Text }

Refused is Shown {
  fn text(self) -> Text { "{@source}: {@reason}" }
}
