part of register

// An entry adds to the history of the defect that it names, and to no other.
proof fn follows_next(in_order: [Entry], at: Int, before: Register, after: Register) {
  require is_in_order(in_order), 0 <= at < in_order.size
  require before.follows(in_order[..at]), after.day == before.day
  require if in_order[at].date <= before.day {
    named = in_order[at].subject.identity
    after.follows_for(named, history.of(in_order[..at], named, before.day) + [in_order[at]])
  }

  require every other: Identity {
    other == in_order[at].subject.identity and in_order[at].date <= before.day
      or identical(after.records.get(other), before.records.get(other))
  }

  claim after.follows(in_order[..at + 1])
}
