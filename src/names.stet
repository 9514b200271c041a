// Decides when two auditors have written the same name.

import unicode
import ./marks

// Returns a key that two names share if they differ only in case, in spacing, in invisible
// characters, in a sheet's mark, or in how an accent was typed. That includes ş and ţ, which older
// Romanian keyboards type in place of ș and ț.
pub fn key(name: Str) -> Text {
  unicode.name_key(marks.strip(tidy(visible(name)))).replace("ş", "ș").replace("ţ", "ț")
}

// Returns the name on one line, with single spaces between its words and none around them.
pub fn tidy(name: Str) -> Text { unicode.words(name).join(" ") }

// Returns the text without the spaces and the invisible characters around it.
pub fn trim(text: Str) -> Str {
  unicode.trim_where(text, c => c.is_space() or unicode.is_default_ignorable(c))
}

// Text that's pasted from a web page can hold soft hyphens, zero-width spaces and direction marks.
fn visible(text: Str) -> Text {
  unicode.split_where(text, unicode.is_default_ignorable).join("")
}
