// A spreadsheet would run a cell such as "- no label" as a formula, so a sheet that's written for
// one puts a mark in front.

pub const apostrophe = "'"

fn is_formula(cell: Str) -> Bool { cell.get(0) is some('=' | '+' | '-' | '@') }

// Returns the cell with the mark in front, if it needs one.
pub fn add(cell: Str, mark: Str = apostrophe) -> Text {
  if is_formula(cell) { mark + cell } else { cell }
}
