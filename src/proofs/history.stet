part of history

// If the next entry changes the defect as the rules for one event say, the defect is where the
// longer history leads.
pub proof fn agree_on_next(history: [Entry], next: Entry, before: Defect, after: Defect) {
  require leads_to(history, before), every entry in history { entry.date <= next.date }
  require not before.is_understated(next.event)
  require after.first_found == before.first_found
  require after.checks_follow(before, next.event)
  require after.returns_follow(before, next.event, next.date)
  require after.each_setup_follows(before, next.event, next.date)
  require after.terms_follow(before, next.event, next.date)

  claim leads_to(history + [next], after)

  agree_on_return(history, before, next.date)
  stays_clear(history, next)
  waivers_stay_fair(history, next, before)
  agree_on_next_terms(history, next, before, after)
  agree_on_next_tracks(history, next, before, after)
}

// A defect and its history agree on whether a failure on this day would be a return.
proof fn agree_on_return(history: [Entry], defect: Defect, day: Date) {
  require leads_to(history, defect), every entry in history { entry.date <= day }

  claim defect.is_settled_before(day) == was_clear_before(history, day)
  claim defect.is_unchanged_after(day)

  // Each page that a setup still fails on is a failing check.
  prove every setup, track in defect.tracks {
    track.failing_pages.is_empty()
      or is_failing(history, Check { page: track.failing_pages.key_at(0), setup })
  }
}

// Only a failure disturbs a defect that was fixed on an earlier day.
proof fn stays_clear(history: [Entry], next: Entry) {
  claim was_clear_before(history + [next], next.date)
    == (was_clear_before(history, next.date) and next.event is not :found(_, _) | :failed(_, _))

  match next.event {
    :found(check, _) | :failed(check, _) => prove is_failing(history + [next], check)
    else => {}
  }
}

// A setup and its history agree on whether a failure on this day would be a return.
proof fn agree_on_return_in(history: [Entry], defect: Defect, setup: Setup, day: Date) {
  require leads_to(history, defect), every entry in history { entry.date <= day }

  claim defect.is_settled_in(setup, day) == was_fixed_in(history, setup, day)

  track = defect.tracks.get(setup) else return

  // A page that the setup still fails on is a failing check.
  prove track.failing_pages.is_empty()
    or is_failing(history, Check { page: track.failing_pages.key_at(0), setup })
}

// Only its own failure disturbs a setup that was fixed on an earlier day.
proof fn stays_fixed_in(history: [Entry], next: Entry, setup: Setup) {
  claim was_fixed_in(history + [next], setup, next.date)
    == (was_fixed_in(history, setup, next.date) and not is_failure_in(next.event, setup))

  match next.event {
    :found(check, _) | :failed(check, _) => prove is_failing(history + [next], check)
    else => {}
  }
}

// A setup and its history agree on its severity, both now and on the day before.
proof fn agree_on_severity_in(history: [Entry], defect: Defect, setup: Setup, day: Date) {
  require leads_to(history, defect), every entry in history { entry.date <= day }

  claim defect.tracks.get(setup)?.grade.severity == severity_in(history, setup)
  claim remembered_before(defect.tracks.get(setup)?.grade, day)
    == severity_in(eve_of(history, day), setup)
}

// If the next entry changes the defect's terms as it should, they're where the longer history
// leads.
proof fn agree_on_next_terms(history: [Entry], next: Entry, before: Defect, after: Defect) {
  require leads_to(history, before), every entry in history { entry.date <= next.date }
  require after.terms_follow(before, next.event, next.date)

  claim terms(history + [next]) == after.terms()
  claim knows_the_day_before(history + [next], after)

  agree_on_return(history, before, next.date)
  prove remembered_before(before.grade, next.date) == terms(eve_of(history, next.date))?.severity
  prove identical(eve_of(history + [next], next.date), eve_of(history, next.date))
  if next.event is :failed(check, _) {
    agree_on_severity_in(history, before, check.setup, next.date)
  }
}

// A waiver that the defect accepts is fair by its history too.
proof fn waivers_stay_fair(history: [Entry], next: Entry, before: Defect) {
  require leads_to(history, before), not before.is_understated(next.event)

  claim has_fair_waivers(history + [next])

  // The defect and its history agree on the severity that each setup goes by.
  prove every setup: Setup {
    before.severity_in(setup) == (severity_in(history, setup) else terms(history)?.severity)
  }

  // The earlier waivers are known to be fair, which leaves this entry.
  prove is_fair(history, next.event)
}

// If the next entry changes each setup as it should, each is where the longer history leads.
proof fn agree_on_next_tracks(history: [Entry], next: Entry, before: Defect, after: Defect) {
  require leads_to(history, before), every entry in history { entry.date <= next.date }
  require every setup: Setup { after.setup_follows(before, setup, next.event, next.date) }
  require every setup: Setup { after.severity_follows(before, setup, next.event, next.date) }

  claim every setup, track in after.tracks { leads_to_track(history + [next], setup, track) } by {
    agree_on_return_in(history, before, setup, next.date)
    stays_fixed_in(history, next, setup)
    agree_on_severity_in(history, before, setup, next.date)
    prove identical(eve_of(history + [next], next.date), eve_of(history, next.date))
    prove after.setup_follows(before, setup, next.event, next.date)
    prove after.severity_follows(before, setup, next.event, next.date)
  }
}
