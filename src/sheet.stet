// Reads the rows of a CSV file that came from a spreadsheet.
import csv
import unicode
import ./volumes

// A mistake in an input file.
pub data Mistake { line: Int, message: Text }

// What's wrong with the row that's being read.
pub data BadRow { message: Text }

pub fn volumes_cell(column: Str, text: Str) -> volumes.Volumes {
  volumes.parse(text) catch e { fail BadRow { message: "{column}: {e.message()}" } }
}

// Calls `handle` with each row's line number and its cells for `columns`, in that order. Other
// columns are ignored. All of `columns` have to be there, so that a misspelled heading such as
// "gap" can't pass for a column with nothing in it.
pub fn each_row(text: Str, columns: [Str], handle: fn(Int, List<Text>) fails BadRow) {
  {
    var reader = csv.named_reader(text, ',')
    reader.rename_columns(name => unicode.name_key(name))
    places = columns.map(column => {
      reader.names.find_where(name => name == column)
        else fail Mistake { line: 1, message: "there's no column called \"{column}\"" }
    })

    while reader.next() {
      if reader.row.all(cell => unicode.trim(cell).is_empty()) { continue }
      handle(reader.line, places.map(place => copy unicode.trim(reader.row[place]))) catch e {
        fail Mistake { line: reader.line, message: e.message }
      }
    }
  } catch csv.ParseError(e) {
    hint = if e.kind is :wrong_cell_count { " (a cell with a comma needs quotes)" } else { "" }
    fail Mistake { line: e.line, message: "{e.kind.message()}{hint}" }
  }
}
