// Folds a log into a register, which holds each defect once.

import time { Date }
import ./defect { Check, Defect, is_failing_after }
import ./entry { Entry, Identity, Refused, Subject }

// `subject` is spelled as it was in the first finding.
pub data Record { subject: Subject, defect: Defect }

// The defects as they stood at the end of a day, in the order that they were first found.
pub type Register { pub readonly day: Date, pub readonly records: Map<Identity, Record> = Map() }

pub spec fn Register.is_failing(self, identity: Identity, check: Check) -> Bool {
  @records.get(identity) is some(record) and record.defect.is_failing(check)
}

// Returns the register as it stood at the end of `day`. The entries may be in any order, but those
// of one day are taken in the order given.
pub fn Register.of(entries: [Entry], day: Date) -> Register {
  in_order = entries.sorted_by(entry => entry.date)

  // Later entries are left out, but a mistake in one is still refused.
  if in_order.last() is some(last) and last.date > day { _ = replay(in_order, last.date) }
  replay(in_order, day)
}

fn replay(in_order: [Entry], day: Date) -> Register {
  var register = Register { day }
  for entry in in_order {
    if entry.date <= day { register.record(entry) }
  }

  register
}

fn Register.record(edit self, entry: Entry) {
  spec named = entry.subject.identity

  // An entry changes no other defect, so what an audit leaves out stays as it was.
  claim every other: Identity {
    other == named or identical(@records.get(other), (old @records).get(other))
  }

  claim if succeeds {
    every check: Check {
      @is_failing(named, check)
        == is_failing_after(entry.event, check, (old self).is_failing(named, check))
    }
  }

  // A known defect, even a fixed one, is never entered a second time.
  claim if succeeds { @records.has(named) }
  claim if (old @records).get(named) is some(before) {
    @records.size == (old @records).size
      and @records.get(named) is some(after)
      and after.subject == before.subject
      and after.defect.first_found == before.defect.first_found
  }

  identity = entry.subject.identity
  {
    if edit @records.get(identity) is some(known) {
      known.defect.apply(entry.event, entry.date)
    } else {
      // Anything but a finding is likely to be a known defect with a slip in its name.
      :found(check, severity) = entry.event else fail NotFound {}
      defect = Defect.new(check, severity, entry.date)
      @records[identity] = Record { subject: entry.subject, defect }
    }
  } catch e {
    fail Refused { source: entry.source, reason: "{e}" }
  }
}

data NotFound {}

NotFound is Shown {
  fn text(self) -> Text {
    "no earlier finding has this page or component, criterion and element"
  }
}
