// Other ways to type a name, which README.md says are the same name.
import random
import unicode

const letters_i: [Str] = ["i", "I", "İ", "ı", "I\u{307}", "i\u{307}"]
const spaces = " \t\n\r\u{85}\u{a0}\u{1680}\u{2003}\u{2007}\u{202f}\u{3000}"

const invisibles = "\u{ad}\u{200b}\u{200c}\u{200d}\u{200e}\u{200f}"
  + "\u{202a}\u{202b}\u{202c}\u{202d}\u{202e}\u{2060}\u{feff}"

fn one_of(edit rng: random.Rng, choices: Str) -> Text {
  "{choices.char_list()[rng.below(choices.char_count())]}"
}

// Often returns nothing.
fn some_of(edit rng: random.Rng, choices: Str) -> Text {
  var text = ""
  while rng.below(3) == 0 { text.add(one_of(edit rng, choices)) }
  text
}

// Returns the name as a CSV cell, in a random spelling. An empty name stays blank.
pub fn respelled(edit rng: random.Rng, name: Str) -> Text {
  var text = some_of(edit rng, spaces + invisibles)
  for c in unicode.nfd(name).chars {
    text.add(match c {
      'i' => letters_i[rng.below(letters_i.size)]
      ' ' => one_of(edit rng, spaces) + some_of(edit rng, spaces + invisibles)
      else => if rng.below(2) == 0 { "{c}" } else { unicode.upper("{c}") }
    })

    text.add(some_of(edit rng, invisibles))
  }

  text.add(some_of(edit rng, spaces + invisibles))
  "\"{if rng.below(2) == 0 { text } else { unicode.nfc(text) }}\""
}
