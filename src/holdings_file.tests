import ./model
import ./sheet { Mistake }

const heading = "holding,library,volumes,gaps,bound,grade\n"

// The journal runs from 1 to 9, and volume 5 was never published.
fn read_text(text: Str) -> Collection { read(text, volumes.parse("1-9"), volumes.parse("5")) }

fn books_of(row: Str) -> Text { "{read_text(heading + row).books.map(book => book.volumes)}" }

fn mistake_in(text: Str) -> Text {
  _ = read_text(text) catch Mistake(e) { return "{e.line}: {e.message}" }
  "no mistake"
}

test "a holding is divided into loose volumes and bound books" {
  expect books_of("A1,Ash,1-4,,,good") == "[[1], [2], [3], [4]]"
  expect books_of("A1,Ash,1-9,8,\"6-7, 1-3\",good") == "[[1, 2, 3], [4], [6, 7], [9]]"
  expect books_of("A1,Ash,1-4,,1+3-4,good") == "[[1, 3, 4], [2]]"
}

test "a book lacks its holding's gaps, and the volumes that were never published" {
  expect books_of("A1,Ash,1-6,2,1-3;4-6,good") == "[[1, 3], [4, 6]]"
  expect books_of("A1,Ash,1-3,2-3,2-3,good") == "[[1]]"
}

test "a book keeps all its volumes, and knows which of them are wanted" {
  collection = model.collection_of("A1,Ash,1-7,,1-3;4-6,good", "1-9", "5", only: "3-5,9")
  expect collection.wanted.text() == "3-4, 9"
  expect "{collection.books.map(book => book.volumes)}" == "[[1, 2, 3], [4, 6], [7]]"
  expect "{collection.books.map(book => book.wanted())}" == "[[3], [4], []]"
}

test "a volume that was never published isn't a gap, however it's entered" {
  row = each("A1,Ash,1-9,,,good", "A1,Ash,1-9,5,,good", "A1,Ash,1-4;6-9,5,4-6,good")
  collection = read_text(heading + row)
  expect collection.missing(collection.graded_at_least(:poor)).is_empty()
}

test "a volume that isn't wanted isn't a gap" {
  collection = model.collection_of("A1,Ash,1-7,2;6,,good", "1-9", only: "3-8")
  expect collection.missing(collection.graded_at_least(:poor)).text() == "6, 8"
}

test "a holding below the lowest grade fills no gap" {
  collection = read_text(heading + "A1,Ash,1-7,2,,good\nB1,Bay,1-8,,,fair")
  expect collection.missing(collection.graded_at_least(:fair)).text() == "9"
  expect collection.missing(collection.graded_at_least(:good)).text() == "2, 8-9"
  expect collection.missing(collection.graded_at_least(:fine)).text() == "1-4, 6-9"
}

test "reads what a spreadsheet saves, and knows a library whatever its case" {
  collection = read_text(
    "\u{feff}Library, Holding ,Grade,Notes,Volumes,Gaps,Bound\r\n"
      + "École,E1,Fine,damp,1,,\r\n,,,,,,\r\n éCOLE ,E2,poor,,2,,\r\n"
  )
  expect collection.libraries == ["École"]
  expect collection.holdings.map(holding => holding.grade) == [:fine, :poor]
}

test "a mistake is refused with its line" {
  expect mistake_in("") == "1: there's no column called \"holding\""
  expect mistake_in("holding,library,volumes,gap,bound,grade")
    == "1: there's no column called \"gaps\""
  expect mistake_in("Gaps,{heading}") == "1: two columns are called \"gaps\""
  (row, message) = each(
    (",Bay,1,,,good", "the holding has no name"),
    ("B1,,1,,,good", "the holding has no library"),
    ("a1,Bay,1,,,good", "line 2 already has a holding a1"),
    ("B1,Bay,8-12,,,good", "volumes: the journal's --volumes don't include 10-12"),
    ("B1,Bay,5,,,good", "the holding has no published volume"),
    ("B1,Bay,1-3,4,,good", "gaps: the holding's volumes don't include 4"),
    ("B1,Bay,1-3,,3-4,good", "bound: the holding's volumes don't include 4"),
    ("B1,Bay,1-3,,1-2;2-3,good", "bound: volume 2 is in two books"),
    ("B1,Bay,1-3,x,,good", "gaps: \"x\" isn't a volume such as 7, or a rising range such as 1-12"),
    ("B1,Bay,1-3,,1+,good", "bound: \"\" isn't a volume such as 7, or a rising range such as 1-12"),
    ("B1,Bay,1,,,", "grade: \"\" isn't poor, fair, good or fine"),
    (
      "B1,Bay,1,3,,,good",
      "a row has a different number of cells than the header (a cell with a comma needs quotes)",
    ),
  )
  expect mistake_in("{heading}A1,Ash,1,,,good\n{row}") == "3: {message}"
}

test "no cell can crash the reader" (listed: Text, gaps: Text, bound: Text) {
  _ = mistake_in("{heading}A1,Ash,{listed},,,good")
  _ = mistake_in("{heading}A1,Ash,1-9,{gaps},{bound},good")
}

test "reads the books that a random file was written from" (seed: u64) {
  world = model.random_world(seed, each(model.Scope.all))
  collection = world.collection
  expect collection.books.size == world.books.size
  for id, plain in world.books {
    book = collection.books[id]
    expect book.volumes.map(volume => Int(volume)) == plain.volumes
    expect book.wanted() == book.volumes.filter(volume => world.wanted.has(volume))
    expect book.holding == plain.holding and collection.holdings[book.holding].books.has(id)
    expect collection.libraries[book.library] == "L{plain.library}"
    expect Int(collection.holdings[book.holding].grade) == plain.grade
  }
}

test "other columns are ignored, even if they share a heading" {
  others = each("notes,notes", "Notes,notes", " , ")
  text = "holding,library,volumes,gaps,bound,grade,{others}\nA1,Ash,1,,,good,damp,foxed"
  expect mistake_in(text) == "no mistake"
}

test "a blank row is skipped, wherever it is and however many cells it has" {
  blank = each("  ", ",,", ",,,,,", ",,,,,,,,")
  expect mistake_in("{heading}A1,Ash,1,,,good\n{blank}\n") == "no mistake"
  expect mistake_in("{blank}\n{heading}A1,Ash,1,,,good\n") == "no mistake"
  expect mistake_in("{blank}\n\nholding,volumes\n") == "3: there's no column called \"library\""
}

test "a file is refused just if its rows hold too many volumes, at the row that passes the limit" (
  seed: u64,
) {
  world = model.random_world(seed, each(model.Scope.all))
  collection = world.collection
  only = world.only.map(named => volumes.parse(model.ranges(named)))
  holding_of_each_volume = world.books.flat_map(book => book.volumes.map(_ => book.holding))
  for limit in 0..=holding_of_each_volume.size {
    var refused_at: Int? = none
    _ = read(
      heading + world.rows,
      collection.journal(),
      collection.unpublished,
      only,
      limit,
    ) catch Mistake(e) {
      refused_at = e.line
      expect e.message == "with this row, the file holds more than {limit} volumes"
    }

    expect refused_at == holding_of_each_volume.get(limit).map(holding => holding + 2)
  }
}

test "a row with every possible volume is refused" {
  all = "0-{Int.max_value()}"
  expect read("{heading}A,Ash,{all},,,good", volumes.parse(all), volumes.parse("")) fails Mistake {
    line: 2,
    ..,
  }
}
