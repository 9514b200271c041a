// Decides when two auditors have written the same name.

import unicode

// Returns a key that two names share if they differ only in case, in spacing, or in how an accent
// was typed. That includes ş and ţ, which older Romanian keyboards type in place of ș and ț.
pub fn key(name: Str) -> Text {
  unicode.name_key(tidy(name)).replace("ş", "ș").replace("ţ", "ț")
}

// Returns the name on one line, with single spaces between its words and none around them.
pub fn tidy(name: Str) -> Text { unicode.words(name).join(" ") }
