import random

const a_and_b: [Column] = [Column { heading: "a", has_names: true }, Column { heading: "b" }]

// Each row's line number, and its cells for the columns "a" and "b".
type Rows = List<(Int, List<Text>)>

fn rows_of(text: Str) -> Rows {
  var rows = Rows()
  each_row(text, a_and_b, (line, cells) => rows.push((line, cells)))
  rows
}

fn pick(edit rng: random.Rng, choices: [Str]) -> Text { copy choices[rng.below(choices.size)] }

fn add_blank_rows(edit rng: random.Rng, edit lines: List<Text>) {
  while rng.below(3) == 0 {
    var cells = List<Text>()
    for _ in 0..rng.below(9) {
      cells.push(pick(edit rng, ["", " ", "\t", "\"\"", "\"\n\""]))
    }

    lines.push(cells.join(","))
  }
}

test "the same rows are read, whatever other columns and blank rows a file has" (seed: u64) {
  var rng = random.new(seed), headings: List<Text> = ["a", " B"]
  for _ in 0..rng.below(5) {
    headings.push(pick(edit rng, ["notes", "Notes", "ab", " ", "", "\"my\nnotes\""]))
  }

  var order = List.filled_by(headings.size, at => at)
  rng.shuffle(edit order)

  var lines = List<Text>(), expected = Rows()
  add_blank_rows(edit rng, edit lines)
  lines.push(order.map(at => headings[at]).join(","))
  for row in 0..rng.below(5) {
    add_blank_rows(edit rng, edit lines)
    var cells: List<Text> = ["H{row}", pick(edit rng, ["", "1-4"])]
    expected.push((lines.size + 1, cells))
    for _ in 2..headings.size {
      cells.push(pick(edit rng, ["", "a", "\"damp, foxed\"", "\"a\n\r\nb\""]))
    }

    lines.push(order.map(at => cells[at]).join(","))
  }

  add_blank_rows(edit rng, edit lines)
  expect rows_of(lines.join(pick(edit rng, ["\n", "\r\n"]))) == expected
}

test "any mistake in valid CSV is reported at its row of the spreadsheet" (seed: u64) {
  var rng = random.new(seed), lines = List<Text>()
  (headings, mistaken) = each(
    ("a,b,\"my\nnotes\"", "bad,\"1\n\","),
    ("a,b,\"my\nnotes\"", "\"one\ncell\""),
    ("", "a,\"c\n\""),
    ("", "a,b,\"b\n\""),
  )
  add_blank_rows(edit rng, edit lines)
  if not headings.is_empty() {
    lines.push(headings)
    for _ in 0..rng.below(5) {
      lines.push("H,,{pick(edit rng, ["", "\"a\nb\"", "\"a\r\n\r\nb\"", "\"a\rb\""])}")
      add_blank_rows(edit rng, edit lines)
    }
  }

  lines.push(mistaken)
  text = lines.join(pick(edit rng, ["\n", "\r\n"]))
  expect each_row(text, a_and_b, (_, cells) => {
    if cells[0] == "bad" { fail BadRow { message: "it's bad" } }
  }) fails Mistake { line, .. } and line == lines.size
}

test "an invisible character is blank just in a column of names, wherever that's listed" {
  columns = [Column { heading: "a" }, Column { heading: "b", has_names: true }]
  var lines = List<Int>()
  each_row("a,b\n,\u{200b}\n\u{200b},\n", columns, (line, _) => lines.push(line))
  expect lines == [3]
}
