part of register

// An entry adds to the history of the defect that it names, and to no other.
proof fn follows_next(in_order: [Entry], at: Int, before: Register, after: Register) {
  require is_in_order(in_order), 0 <= at < in_order.size
  require before.follows(in_order[..at]), after.day == before.day
  require if in_order[at].date <= before.day {
    named = in_order[at].subject.identity
    after.follows_for(named, history.of(in_order[..at], named, before.day) + [in_order[at]])
  }

  require every other: Identity {
    other == in_order[at].subject.identity and in_order[at].date <= before.day
      or identical(after.records.get(other), before.records.get(other))
  }

  claim after.follows(in_order[..at + 1])
}

// A defect is only tracked in a setup once an entry has it failing there.
proof fn failure_came_first(in_order: [Entry], at: Int, before: Register) {
  require 0 <= at < in_order.size, before.follows(in_order[..at])

  claim if before.has_setup_for(in_order[at]) { names_a_failed_setup(in_order, at) }

  named = in_order[at].subject.identity
  past = history.of(in_order[..at], named, before.day)
  prove before.follows_for(named, past)
  prove every entry in past {
    in_order[..at].has(entry) and entry.subject.identity == named
  }
}
