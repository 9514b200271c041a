// Folds a log into a register, which holds each defect once.

part proofs/register

import time { Date }
import ./defect { Check, Defect, is_failing_after }
import ./entry { Entry, Identity, Refused, Subject }
import ./history { History }
import ./site { Setup, Site }

// `subject` is spelled as it was in the first finding.
pub data Record { subject: Subject, defect: Defect }

// The defects as they stood at the end of a day, in the order that they were first found.
pub type Register {
  pub readonly day: Date,
  pub readonly records: Map<Identity, Record> = Map(),
  pub readonly later_entries: Size,  // how many were left out, for being dated after `day`
}

pub spec fn Register.is_failing(self, identity: Identity, check: Check) -> Bool {
  @records.get(identity) is some(record) and record.defect.is_failing(check)
}

pub spec fn Register.is_keyed_by_subject(self) -> Bool {
  every identity, record in @records { record.subject.identity == identity }
}

spec fn is_failure(entry: Entry, identity: Identity, check: Check) -> Bool {
  entry.subject.identity == identity
    and entry.event is :found(tested, _) | :failed(tested, _)
    and tested == check
}

spec fn is_pass(entry: Entry, identity: Identity, check: Check) -> Bool {
  entry.subject.identity == identity and entry.event is :passed(tested) and tested == check
}

// Every failure stands until that defect passes that check, on the same day or a later one.
pub spec fn Register.closes_nothing_untested(self, entries: [Entry]) -> Bool {
  every identity: Identity, check: Check {
    every failure in entries {
      if failure.date <= @day and is_failure(failure, identity, check) {
        @is_failing(identity, check) or any retest in entries {
          is_pass(retest, identity, check) and failure.date <= retest.date <= @day
        }
      }
    }
  }
}

// Whatever is failing has a failure that no later day's pass has answered.
pub spec fn Register.honors_every_pass(self, entries: [Entry]) -> Bool {
  every identity: Identity, check: Check {
    if @is_failing(identity, check) {
      any failure in entries {
        failure.date <= @day and is_failure(failure, identity, check) and every retest in entries {
          not (is_pass(retest, identity, check) and failure.date < retest.date <= @day)
        }
      }
    }
  }
}

// It has the defects that the log has named so far, and no others.
pub spec fn Register.has_just_those_of(self, entries: [Entry]) -> Bool {
  every identity: Identity {
    @records.has(identity)
      == any entry in entries { entry.date <= @day and entry.subject.identity == identity }
  }
}

// Each defect is named as in its first entry, and is in the state that its own entries lead to.
pub spec fn Register.follows(self, in_order: [Entry]) -> Bool {
  every identity: Identity { @follows_for(identity, history.of(in_order, identity, @day)) }
}

pub spec fn Register.follows_for(self, identity: Identity, past: [Entry]) -> Bool {
  if @records.get(identity) is some(record) { record.follows(past) } else { past.size == 0 }
}

pub spec fn Record.follows(self, past: [Entry]) -> Bool {
  past.size > 0 and @subject == past[0].subject and history.leads_to(past, @defect)
}

// Each claim or waiver that names a setup comes after a failure of its defect in that setup.
pub spec fn names_only_failed_setups(in_order: [Entry]) -> Bool {
  every at in 0..in_order.size { names_a_failed_setup(in_order, at) }
}

spec fn names_a_failed_setup(in_order: [Entry], at: Int) -> Bool {
  entry = in_order.get(at) else return true
  if entry.event is :claimed(some(setup)) | :waived(some(setup), _) {
    any earlier in in_order[..at] {
      earlier.subject.identity == entry.subject.identity
        and history.is_failure_in(earlier.event, setup)
    }
  } else {
    true
  }
}

// Returns the register as it stood at the end of `day`. The entries may be in any order, but those
// of one day are taken in the order given.
pub fn Register.of(site: Site, entries: [Entry], day: Date) -> Register {
  claim if succeeds { result.day == day and result.has_just_those_of(entries) }
  claim if succeeds { result.closes_nothing_untested(entries) }
  claim if succeeds { result.honors_every_pass(entries) }
  claim if succeeds { result.follows(by_date(entries)) }
  claim if succeeds { names_only_failed_setups(by_date(entries)) }

  for entry in entries {
    entry.check(site) catch e { fail Refused { source: entry.source, reason: "{e}" } }
  }

  in_order = by_date(entries)

  // Later entries are left out, but a mistake in one is still refused.
  if in_order.last() is some(last) and last.date > day { _ = replay(in_order, last.date) }
  replay(in_order, day)
}

// Returns the entries in the order that they're taken.
pub fn by_date(entries: [Entry]) -> List<Entry> {
  claim is_in_order(result)

  // It has the same entries, and those of one day stay in the order given.
  claim keeps_ties(result, entries, (a, b) => a.date < b.date)

  entries.sorted_by(entry => entry.date)
}

pub spec fn is_in_order(log: [Entry]) -> Bool {
  every i in 0..log.size {
    every j in i..log.size { log[i].date <= log[j].date }
  }
}

fn replay(in_order: [Entry], day: Date) -> Register {
  proved require is_in_order(in_order)

  claim if succeeds { result.day == day and result.has_just_those_of(in_order) }
  claim if succeeds { result.closes_nothing_untested(in_order) }
  claim if succeeds { result.honors_every_pass(in_order) }
  claim if succeeds { result.follows(in_order) }
  claim if succeeds {
    every at, entry in in_order { entry.date > day or names_a_failed_setup(in_order, at) }
  }

  var register = Register { day, later_entries: in_order.count(entry => entry.date > day) }
  for at, entry in in_order {
    invariant register.closes_nothing_untested(in_order[..at])
    invariant register.honors_every_pass(in_order[..at])

    // Each defect is in the state that its entries so far lead to.
    invariant register.follows(in_order[..at])

    spec before = register
    spec past = History { entries: history.of(in_order[..at], entry.subject.identity, day) }
    prove history.is_next(past.entries, entry, entry.event, entry.date)
    if entry.date <= day { register.record(entry) }
    proof follows_next(in_order, at, before, register)
    proof failure_came_first(in_order, at, before)
  }

  register
}

// If the entry is a claim or a waiver that names a setup, its defect is tracked in that setup.
spec fn Register.has_setup_for(self, entry: Entry) -> Bool {
  if entry.event is :claimed(some(setup)) | :waived(some(setup), _) {
    @records.get(entry.subject.identity) is some(record) and record.defect.tracks.has(setup)
  } else {
    true
  }
}

fn Register.record(edit self, entry: Entry) {
  spec named = entry.subject.identity

  // An entry changes no other defect, so what an audit leaves out stays as it was.
  claim every other: Identity {
    other == named or identical(@records.get(other), (old @records).get(other))
  }

  claim if succeeds {
    every check: Check {
      @is_failing(named, check)
        == is_failing_after(entry.event, check, (old self).is_failing(named, check))
    }
  }

  claim if succeeds and not (old @records).has(named) {
    @records.get(named) is some(added)
      and added.subject == entry.subject
      and added.defect.first_found == entry.date
  }

  claim if succeeds { (old self).has_setup_for(entry) }

  // A planned retest changes nothing, and is refused just when its defect is unknown.
  claim if entry.event is :planned(_) {
    identical(self, old self) and succeeds == (old @records).has(named)
  }

  // A known defect, even a fixed one, is never entered a second time.
  claim if succeeds { @records.has(named) }
  claim if (old @records).get(named) is some(before) {
    @records.size == (old @records).size
      and @records.get(named) is some(after)
      and after.subject == before.subject
      and after.defect.first_found == before.defect.first_found
  }

  // Whatever history the defect followed before, it now follows that and this entry.
  claim every past: History {
    if succeeds
        and (old self).follows_for(named, past.entries)
        and history.is_next(past.entries, entry, entry.event, entry.date) {
      @follows_for(named, past.entries + [entry])
    }
  }

  identity = entry.subject.identity
  {
    if edit @records.get(identity) is some(known) {
      known.defect.apply(entry.event, entry.date)
    } else {
      // Anything but a finding is likely to be a known defect with a slip in its name.
      :found(check, severity) = entry.event else fail NotFound { scope: entry.event.scope() }
      defect = Defect.new(check, severity, entry.date)
      @records[identity] = Record { subject: entry.subject, defect }
    }
  } catch e {
    fail Refused { source: entry.source, reason: "{e}" }
  }
}

data NotFound { scope: Setup? }

NotFound is Shown {
  fn text(self) -> Text {
    reason = "no earlier finding has this page or component, criterion and element"
    if @scope is some(setup) { "{reason}, in \"{setup}\" or any other setup" } else { reason }
  }
}
