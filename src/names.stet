// Decides when two names of wells, contaminants, units, qualifiers, sample types or columns are the
// same.
import unicode

// Names are the same if their keys are. Case, invisible characters, and the kind and length of each
// run of white space don't count.
pub fn key(name: Str) -> Text {
  // Most names need no cleaning, and a file has several on each row.
  if name.bytes.all(byte => byte is ' '..='~') and not name.contains("  ") {
    return unicode.name_key(name)
  }

  // These go first, since one may be inside a run of spaces, or between a letter and its accent.
  var visible = ""
  for character in name.chars {
    if not is_invisible(character) { visible.push_char(character) }
  }

  unicode.name_key(unicode.words(visible).join(" "))
}

// Whether nothing is left of it in its key.
pub fn is_empty(name: Str) -> Bool {
  name.chars.all(each => each.is_space() or is_invisible(each))
}

// Whether it's empty as a name, or blank as a text. Neither covers the other: only a name ignores
// soft hyphens and direction marks, and only Str.is_blank ignores the joiners U+200C and U+200D.
pub fn is_empty_or_blank(text: Str) -> Bool { text.is_blank() or is_empty(text) }

// A soft hyphen, a zero-width space, the two direction marks, a word joiner or a byte-order mark.
fn is_invisible(character: Char) -> Bool {
  character is '\u{ad}' | '\u{200b}' | '\u{200e}' | '\u{200f}' | '\u{2060}' | '\u{feff}'
}
