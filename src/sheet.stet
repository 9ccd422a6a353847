// Reads the rows of a CSV file that came from a spreadsheet.
import csv
import unicode
import ./names
import ./volumes { Volumes }

// A mistake in an input file. Here and everywhere, a line is a row of the spreadsheet, though a
// cell may have line breaks. Only a file that isn't valid CSV is counted by its lines of text.
pub data Mistake { line: Int, message: Text }

// What's wrong with the row that's being read.
pub data BadRow { message: Text }

// A cell that lists volumes, and has no comma that could be inside one of them.
//
// It's made first and parsed later, since a doubtful comma anywhere in a row is reported before any
// other mistake in the row's ranges.
pub type RangesCell { column: Str, pub readonly text: Str }

pub fn RangesCell.new(column: Str, text: Str, journal: Volumes) -> RangesCell {
  volumes.check_commas(text, journal) catch e { fail BadRow { message: "{column}: {e.message()}" } }
  RangesCell { column, text }
}

pub fn RangesCell.parse(self) -> Volumes {
  volumes.parse(@text) catch e { fail BadRow { message: "{@column}: {e.message()}" } }
}

// A cell in a column of names is blank even if it has invisible characters.
pub data Column { heading: Str, has_names: Bool = false }

// Calls `handle` with each row's line number and its cells for `columns`, in that order. Other
// columns and blank rows are ignored.
pub fn each_row(text: Str, columns: [Column], handle: fn(Int, List<Text>) fails BadRow) {
  var reader = csv.reader(text, ',')
  has_headings = next_filled_row(edit reader, _ => true)
  headings = if has_headings { reader.row.map(cell => names.key(cell)) } else { [] }
  places = columns.map(column => place_of(column.heading, headings, reader.row_number))
  name_places = columns
    .filter(column => column.has_names)
    .map(column => place_of(column.heading, headings, reader.row_number))

  while next_filled_row(edit reader, place => name_places.has(place)) {
    if reader.row.size != headings.size {
      fail Mistake {
        line: reader.row_number,
        message: "a row has a different number of cells than the header "
          + "(a cell with a comma needs quotes)",
      }
    }

    handle(reader.row_number, places.map(place => copy unicode.trim(reader.row[place]))) catch e {
      fail Mistake { line: reader.row_number, message: e.message }
    }
  }
}

// Moves to the next row that isn't blank. Returns false if there's none.
fn next_filled_row(edit reader: csv.Reader, holds_a_name: fn(Size) -> Bool) -> Bool {
  loop {
    has_row = reader.next() catch e { fail Mistake { line: e.line, message: "{e.kind.message()}" } }

    if not has_row { return false }
    for place, cell in reader.row {
      is_blank = if holds_a_name(place) { names.is_blank(cell) } else { unicode.trim(cell) == "" }
      if not is_blank { return true }
    }
  }
}

// The column has to be there, so that a misspelled heading such as "gap" can't pass for a column
// with nothing in it. It can't be there twice, since one of the two would go unread.
fn place_of(column: Str, headings: [Text], line: Int) -> Size {
  if headings.count(heading => heading == column) > 1 {
    fail Mistake { line, message: "two columns are called \"{column}\"" }
  }

  headings.find_where(heading => heading == column)
    else fail Mistake { line, message: "there's no column called \"{column}\"" }
}
