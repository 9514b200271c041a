// A spreadsheet would run a cell such as "- no label" as a formula, so a sheet that's written for
// one puts a mark in front. A name's mark has to come off again when the sheet is handed back, but
// a name can also have an apostrophe of its own, as "'+' button" does.

import ./entry { Entry, Identity, Subject }
import ./names
import ./retest { Retest }
import ./site { NameKind, Site }

const apostrophe = "'"
const zero_width_space = "\u{200b}"  // This doesn't count in a name, so it needn't come off.

fn is_formula(cell: Str) -> Bool { cell.get(0) is some('=' | '+' | '-' | '@') }

// The harm that marks rule out. It doesn't use `is_formula`, so that it can catch a slip there.
pub spec fn would_run(cell: Str) -> Bool {
  cell.size > 0 and (cell[0] == '=' or cell[0] == '+' or cell[0] == '-' or cell[0] == '@')
}

// Returns the cell with a mark in front, if it needs one.
pub fn add(cell: Str, has_twin: Bool = false) -> Text {
  claim not would_run(result)
  claim if not would_run(cell) { result == cell }
  claim if would_run(cell) and not has_twin { result == "'" + cell }

  mark = if has_twin { zero_width_space } else { apostrophe }
  if is_formula(cell) { mark + cell } else { cell }
}

// Returns the name that a sheet's cell stands for, or else the cell, for the site to refuse.
pub fn site_name(site: Site, kind: NameKind, cell: Str) -> Str {
  name = cell.strip_prefix(apostrophe) else return cell
  if is_formula(name) and site.has(kind, name) and not site.has(kind, cell) { name } else { cell }
}

// Returns what a defect's names read as once they're marked with apostrophes.
fn as_marked(subject: Subject) -> Identity {
  Subject.new(subject.identity.place, add(subject.criterion), add(subject.element)).identity
}

// If this is false, the defect gets no mark, and doesn't look as if it had one.
fn may_be_confused(subject: Subject) -> Bool {
  is_formula(subject.criterion)
    or is_formula(subject.element)
    or subject.identity.criterion.starts_with(apostrophe)
    or subject.identity.element.starts_with(apostrophe)
}

// Gives each row of a sheet the defect that it was printed for, if its criterion or its element was
// marked. `entries` are those of all the logs, since only they say which defects there are.
pub fn take_off(edit entries: List<Entry>) {
  // Only a sheet's row can change, and only in the defect that it names.
  claim entries.size == (old entries).size
  claim every at, before in old entries {
    entries[at] == Entry { ..before, subject: entries[at].subject }
      and (before.last_failed is not none or entries[at].subject == before.subject)
  }

  if entries.all(entry => entry.last_failed is none) { return }

  var positions = List<Size>()
  for at, entry in entries {
    if may_be_confused(entry.subject) { positions.push(at) }
  }

  // A row's defect had been found by its `last_failed`, so none that's found later can take its
  // row.
  positions.sort_by(at => {
    entry = entries[at]
    if entry.event is :found(_, _) {
      (entry.date, 0)
    } else {
      (entry.last_failed else entry.date, 1)
    }
  })

  var meanings = Map<Identity, Subject>()
  for at in positions {
    edit entry = entries[at]
    if entry.last_failed is not none and meanings.get(entry.subject.identity) is some(meant) {
      if meant.identity != entry.subject.identity { entry.subject = meant }
    }

    // A defect's own name outranks another's that's marked.
    if entry.event is :found(_, _) {
      meanings[entry.subject.identity] = entry.subject
      _ = meanings.get_or_insert(as_marked(entry.subject), entry.subject)
    }
  }
}

// The names that have a twin, which they'd read back as if they were marked with an apostrophe.
pub data Twins { site_names: Set<(NameKind, Text)> = Set(), defects: Set<Identity> = Set() }

pub fn Twins.of(site: Site, entries: [Entry], retests: [Retest]) -> Twins {
  var twins = Twins {}
  for retest in retests {
    twins.look_up(site, :page, Text(retest.check.page))
    twins.look_up(site, :setup, Text(retest.check.setup))
    if retest.identity.place is :component(name) { twins.look_up(site, :component, Text(name)) }
  }

  var meanings = Map<Identity, Set<Identity>>()
  for entry in entries {
    if entry.event is :found(_, _) and may_be_confused(entry.subject) {
      for written in [entry.subject.identity, as_marked(entry.subject)] {
        _ = meanings.get_or_insert(written, Set()).add(entry.subject.identity)
      }
    }
  }

  for _, defects in meanings {
    if defects.size > 1 { twins.defects.add_all(defects) }
  }

  twins
}

fn Twins.look_up(edit self, site: Site, kind: NameKind, name: Str) {
  // A sheet may put the name on one line before it's marked.
  trimmed = names.trim(name)
  if is_formula(trimmed) and site.has(kind, add(trimmed)) { _ = @site_names.add((kind, name)) }
}
