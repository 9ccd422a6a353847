// Says when two spellings are the same name, be it of a library, a holding or a column.
import unicode

const dot_above = '\u{307}'

// These can't be seen, and are often pasted in with a name.
fn is_ignored(c: Char) -> Bool {
  c is '\u{ad}' | '\u{200b}'..='\u{200f}' | '\u{202a}'..='\u{202e}' | '\u{2060}' | '\u{feff}'
}

pub fn is_blank(name: Str) -> Bool { name.chars.all(c => c.is_space() or is_ignored(c)) }

// Two names match just if their keys are equal.
pub fn key(name: Str) -> Text {
  var visible = ""
  for c in name.chars {
    if not is_ignored(c) { visible.push_char(c) }
  }

  with_one_i(unicode.name_key(unicode.words(visible).join(" ")))
}

// Once a name is in lower case and its accents are split off, İ is an i and a dot above.
fn with_one_i(lower: Str) -> Text {
  if lower.is_ascii() { return lower }

  var text = ""
  for c in unicode.nfd(lower).chars {
    if c == dot_above and would_dot_an_i(text) { continue }
    text.push_char(if c == 'ı' { 'i' } else { c })
  }

  text
}

// Says whether a dot above that came after `text` would sit directly on an i. An accent below the
// i doesn't get in the way, and Unicode lets just such marks change places with the dot.
fn would_dot_an_i(text: Str) -> Bool {
  (_, some(between)) = text.cut_last('i') else return false
  unicode.nfd("{between}{dot_above}") == unicode.nfd("{dot_above}{between}")
}
