// Reads the holdings file, and divides each holding into its books.
import ./collection { Collection, Grade, LibraryId }
import ./names
import ./sheet { BadRow, Column, RangesCell }
import ./volumes { Volume, Volumes }

const columns: [Column] = [
  Column { heading: "holding", has_names: true },
  Column { heading: "library", has_names: true },
  Column { heading: "volumes" },
  Column { heading: "gaps" },
  Column { heading: "bound" },
  Column { heading: "grade" },
]

// A file's rows may hold this many volumes in all. Each takes memory, though a range doesn't.
const max_volumes = 10_000_000

// How many volumes a file may hold, and how many its rows have held so far.
type Allowance { limit: Int, used: Int = 0 }

fn Allowance.spend(edit self, held: Volumes) {
  if held.count() > @limit - @used {
    fail BadRow {
      message: "with this row, the file holds more than {@limit.with_commas()} volumes",
    }
  }

  @used += Int(held.count())
}

// `journal` is every volume number that the journal spans, including the `unpublished` ones. With
// no `only`, all the published ones are wanted.
pub fn read(
  text: Str,
  journal: Volumes,
  unpublished: Volumes,
  only: Volumes? = none,
  limit: Int = max_volumes,
) -> Collection {
  claim if succeeds {
    every volume: Int {
      result.published.has(volume) == (journal.has(volume) and not unpublished.has(volume))
    }
  }

  claim if succeeds {
    every volume: Int {
      result.wanted.has(volume)
        == (result.published.has(volume)
          and if only is some(named) { named.has(volume) } else { true })
    }
  }

  var collection = Collection.new(journal, unpublished, only)
  var first_lines = Map<Text, Int>(), library_ids = Map<Text, LibraryId>()
  var allowance = Allowance { limit }
  sheet.each_row(text, columns, (line, cells) => {
    [name, library_name, listed, gaps, bound, grade] = cells else panic("one for each column")
    if names.is_blank(name) { fail BadRow { message: "the holding has no name" } }
    if names.is_blank(library_name) { fail BadRow { message: "the holding has no library" } }
    first_line = first_lines.get_or_insert(names.key(name), line)
    if first_line != line {
      fail BadRow { message: "line {first_line} already has a holding {name}" }
    }

    library = library_ids.get_or_insert(names.key(library_name), collection.libraries.size)
    if library == collection.libraries.size { collection.libraries.push(library_name) }

    add_row(edit collection, edit allowance, Row {
      name,
      library,
      listed: RangesCell.new("volumes", listed, journal),
      gaps: RangesCell.new("gaps", gaps, journal),
      bound: RangesCell.new("bound", bound, journal),
      grade,
    })
  })

  collection
}

// A row of the file, once its names have been checked.
data Row {
  name: Str,
  library: LibraryId,
  listed: RangesCell,
  gaps: RangesCell,
  bound: RangesCell,
  grade: Str,
}

fn add_row(edit collection: Collection, edit allowance: Allowance, row: Row) {
  // The new holding's books are the ones that its row describes, and no other book changes.
  claim (old collection.books).is_prefix_of(collection.books)
  claim if succeeds {
    added = collection.books[old collection.books.size..]
    are_books_of(
      added.map(book => book.volumes),
      Shelf {
        listed: volumes.parse(row.listed.text),
        gaps: volumes.parse(row.gaps.text),
        bindings: parse_bindings(row.bound),
      },
      collection.unpublished,
    ) and every book in added { book.holding == old collection.holdings.size }
  }

  // The holding has the row's name, library, ranges and grade.
  claim if succeeds {
    collection.holdings.size == old collection.holdings.size + 1
      and collection.holdings.last() is some(holding)
      and holding.name == row.name
      and holding.library == row.library
      and holding.listed == volumes.parse(row.listed.text)
      and holding.grade == parse_grade(row.grade)
  }

  listed = row.listed.parse()
  require_within(
    "volumes",
    listed,
    collection.published,
    collection.unpublished,
    "the journal's --volumes",
  )
  shelf = Shelf { listed, gaps: row.gaps.parse(), bindings: parse_bindings(row.bound) }

  held = shelf.held(collection.unpublished)
  allowance.spend(held)  // This has to come before `divide` lists the volumes.
  contents = divide(shelf, held, collection.unpublished)
  collection.add_holding(row.name, row.library, parse_grade(row.grade), shelf.listed, contents)
}

fn parse_grade(text: Str) -> Grade {
  Grade.from_name(text.lower_ascii())
    else fail BadRow { message: "grade: \"{text}\" isn't poor, fair, good or fine" }
}

// What a row says that its holding has.
data Shelf { listed: Volumes, gaps: Volumes, bindings: List<Volumes> }

spec fn Shelf.holds(self, volume: Int, unpublished: Volumes) -> Bool {
  @listed.has(volume) and not @gaps.has(volume) and not unpublished.has(volume)
}

// Refuses gaps that are outside the holding, or that leave nothing of it.
fn Shelf.held(self, unpublished: Volumes) -> Volumes {
  claim if succeeds {
    every volume: Int { result.has(volume) == @holds(volume, unpublished) }
  }

  require_within("gaps", @gaps, @listed, unpublished, "the holding's volumes")
  held = @listed.without(@gaps.spans).without(unpublished.spans)
  if held.is_empty() {
    fail BadRow { message: "the holding has no published volume" }
  }

  held
}

// `inside` is all the volumes of `binding` that are held.
spec fn fills(inside: [Volume], binding: Volumes, shelf: Shelf, unpublished: Volumes) -> Bool {
  every volume: Volume {
    inside.has(volume) == (binding.has(volume) and shelf.holds(volume, unpublished))
  }
}

// `inside` is one of the bound books, or else one volume that's in none of them.
spec fn is_book_of(inside: [Volume], shelf: Shelf, unpublished: Volumes) -> Bool {
  is_bound = any binding in shelf.bindings { fills(inside, binding, shelf, unpublished) }
  is_loose = inside.size == 1 and every binding in shelf.bindings { not binding.has(inside[0]) }
  inside.size > 0
    and volumes.is_rising(inside)
    and (every volume in inside { shelf.holds(volume, unpublished) })
    and (is_bound or is_loose)
}

// A binding makes one book, unless none of its volumes is held.
spec fn is_kept(
  binding: Volumes,
  books: [List<Volume>],
  shelf: Shelf,
  unpublished: Volumes,
) -> Bool {
  fills([], binding, shelf, unpublished)
    or any inside in books { fills(inside, binding, shelf, unpublished) }
}

// Each volume that's held is in exactly one of the books, and they're bound as the row says.
spec fn are_books_of(books: [List<Volume>], shelf: Shelf, unpublished: Volumes) -> Bool {
  (every inside in books { is_book_of(inside, shelf, unpublished) })
    and (every binding in shelf.bindings { is_kept(binding, books, shelf, unpublished) })
    and every volume: Volume {
      books.count(inside => inside.has(volume)) == Int(shelf.holds(volume, unpublished))
    }
}

// Returns the volumes in each book of one holding, in order of their first volumes.
fn divide(shelf: Shelf, held: Volumes, unpublished: Volumes) -> List<List<Volume>> {
  proved require every volume: Int { held.has(volume) == shelf.holds(volume, unpublished) }
  claim if succeeds { are_books_of(result, shelf, unpublished) }

  var books = List<List<Volume>>(), in_a_binding = Set<Volume>()
  for done, binding in shelf.bindings {
    invariant every at in 0..done { is_kept(shelf.bindings[at], books, shelf, unpublished) }
    invariant every inside in books { is_book_of(inside, shelf, unpublished) }
    invariant every volume: Volume {
      books.count(inside => inside.has(volume)) == Int(in_a_binding.has(volume))
    }

    invariant every volume: Volume {
      in_a_binding.has(volume)
        == (shelf.holds(volume, unpublished)
          and any at in 0..done { shelf.bindings[at].has(volume) })
    }

    require_within("bound", binding, shelf.listed, unpublished, "the holding's volumes")
    contents = binding.without(shelf.gaps.spans).without(unpublished.spans).list()
    if contents.first_where(volume => in_a_binding.has(volume)) is some(volume) {
      fail BadRow { message: "bound: volume {volume} is in two books" }
    }

    in_a_binding.extend(contents)
    if not contents.is_empty() { books.push(contents) }
  }

  all = held.list()
  for done, loose in all {
    invariant every binding in shelf.bindings { is_kept(binding, books, shelf, unpublished) }
    invariant every inside in books { is_book_of(inside, shelf, unpublished) }
    invariant every volume: Volume {
      books.count(inside => inside.has(volume))
        == Int(in_a_binding.has(volume) or all[..done].has(volume))
    }

    if not in_a_binding.has(loose) { books.push([loose]) }
  }

  books.sort_by_int(contents => contents[0])
  books
}

fn parse_bindings(cell: RangesCell) -> List<Volumes> {
  volumes.list_items(cell.text).map(item => parse_binding(item))
}

// Reads one bound book: "3-5", or "3-5+9" if its volumes aren't consecutive.
fn parse_binding(text: Str) -> Volumes {
  Volumes.of(text.split('+').map(part => volumes.parse_span(part))) catch e {
    fail BadRow { message: "bound: {e.message()}" }
  }
}

// A cell may name a volume that was never published, but no other that's outside `allowed`.
fn require_within(column: Str, named: Volumes, allowed: Volumes, unpublished: Volumes, what: Str) {
  claim if succeeds {
    every volume: Int {
      if named.has(volume) { allowed.has(volume) or unpublished.has(volume) }
    }
  }

  outside = named.without(allowed.spans).without(unpublished.spans)
  if not outside.is_empty() {
    fail BadRow { message: "{column}: {what} don't include {outside.text()}" }
  }
}
