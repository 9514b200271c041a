// A spreadsheet would run a cell such as "- no label" as a formula, so a sheet that's written for
// one puts an apostrophe in front. That mark doesn't count in a name, wherever it's copied to.

const apostrophe = "'"

fn is_formula(cell: Str) -> Bool { cell.get(0) is some('=' | '+' | '-' | '@') }

// The harm that marks rule out. It doesn't use `is_formula`, so that it can catch a slip there.
pub spec fn would_run(cell: Str) -> Bool {
  cell.size > 0 and (cell[0] == '=' or cell[0] == '+' or cell[0] == '-' or cell[0] == '@')
}

// Returns the cell with a mark in front, if it needs one.
pub fn add(cell: Str) -> Text {
  claim not would_run(result)
  claim if not would_run(cell) { result == cell }
  claim if would_run(cell) { result == "'" + cell }

  if is_formula(cell) { apostrophe + cell } else { cell }
}

// Returns the name without its mark, if it has one. Any other apostrophe is part of the name.
pub fn strip(name: Str) -> Str {
  claim result
    == if name.size > 0 and name[0] == '\'' and would_run(name[1..]) { name[1..] } else { name }

  if name.strip_prefix(apostrophe) is some(rest) and is_formula(rest) { rest } else { name }
}

// Marking a name never turns it into another.
pub proof fn mark_comes_off(name: Str) { claim strip(add(name)) == strip(name) }
