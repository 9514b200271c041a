// A spreadsheet would run a cell such as "- no label" as a formula, so a sheet that's written for
// one puts a mark in front. A name's mark has to come off again when the sheet is handed back, but
// a name can also have an apostrophe of its own, as "'+' button" does.

import ./entry { Entry, Identity, Subject }
import ./site { NameKind, Site }

pub const apostrophe = "'"

fn is_formula(cell: Str) -> Bool { cell.get(0) is some('=' | '+' | '-' | '@') }

// Returns the cell with the mark in front, if it needs one.
pub fn add(cell: Str, mark: Str = apostrophe) -> Text {
  if is_formula(cell) { mark + cell } else { cell }
}

// Returns the name that a sheet's cell stands for, or else the cell, for the site to refuse.
pub fn site_name(site: Site, kind: NameKind, cell: Str) -> Str {
  name = cell.strip_prefix(apostrophe) else return cell
  if is_formula(name) and site.has(kind, name) and not site.has(kind, cell) { name } else { cell }
}

// Returns what a defect's names read as once they're marked with apostrophes.
fn as_marked(subject: Subject) -> Identity {
  Subject.new(subject.identity.place, add(subject.criterion), add(subject.element)).identity
}

// If this is false, the defect gets no mark, and doesn't look as if it had one.
fn may_be_confused(subject: Subject) -> Bool {
  is_formula(subject.criterion)
    or is_formula(subject.element)
    or subject.identity.criterion.starts_with(apostrophe)
    or subject.identity.element.starts_with(apostrophe)
}

// Gives each row of a sheet the defect that it was printed for, if its criterion or its element was
// marked. `entries` are those of all the logs, since only they say which defects there are.
pub fn take_off(edit entries: List<Entry>) {
  var positions = List<Size>()
  for at, entry in entries {
    if may_be_confused(entry.subject) { positions.push(at) }
  }

  // A row's defect had been found by its `last_failed`, so none that's found later can take its
  // row.
  positions.sort_by(at => {
    entry = entries[at]
    if entry.event is :found(_, _) {
      (entry.date, 0)
    } else {
      (entry.last_failed else entry.date, 1)
    }
  })

  var meanings = Map<Identity, Subject>()
  for at in positions {
    edit entry = entries[at]
    if entry.last_failed is not none and meanings.get(entry.subject.identity) is some(meant) {
      entry.subject = meant
    }

    // A defect's own name outranks another's that's marked.
    if entry.event is :found(_, _) {
      meanings[entry.subject.identity] = entry.subject
      _ = meanings.get_or_insert(as_marked(entry.subject), entry.subject)
    }
  }
}
