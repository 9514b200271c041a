part of promises

proof fn history_is_in_order(log: [Entry], identity: Identity, day: Date) {
  require is_in_order(log)

  claim is_in_order(history.of(log, identity, day))
}

proof fn history_is_overdue(past: [Entry], defect: Defect, finding: Entry, today: Date) {
  require is_in_order(past), history.leads_to(past, defect)
  require past.has(finding), is_neglected(past, finding, today)
  require every entry in past {
    entry.subject.identity == finding.subject.identity and entry.date <= today
  }

  claim defect.is_overdue(today)

  :found(check, severity) = finding.event else return
  last_day = finding.date.plus_days(severity.days_to_repair) else return
  failure_stands(past, finding, check, last_day)
  prove defect.due < today
  prove defect.is_failing(check)
  track = defect.tracks.get(check.setup) else return
  prove not track.failing_pages.is_empty()
  if track.waiver is some(waiver) {
    prove history.has_waiver(past, check.setup, waiver)
    prove waiver.until is some(until) and until < today
  }

  prove track.is_owed(today)
}

// Until its check passes, a finding keeps the defect from closing, and so from getting new terms.
proof fn failure_stands(past: [Entry], finding: Entry, check: Check, last_day: Date) {
  require is_in_order(past), past.has(finding)
  require finding.event is :found(tested, severity)
    and tested == check
    and finding.date.plus_days(severity.days_to_repair) == last_day
  require every entry in past { entry.event != :passed(check) or entry.date < finding.date }

  claim history.is_failing(past, check)
  claim if history.terms(past) is some(terms) { terms.due <= last_day }

  if past[past.size - 1] != finding {
    failure_stands(past[..past.size - 1], finding, check, last_day)
  }
}
