// Reads the holdings file, and divides each holding into its books.
import unicode
import ./collection { Book, BookId, Collection, Grade, Holding, LibraryId }
import ./sheet { BadRow }
import ./volumes { Volume, Volumes }

const columns: [Str] = ["holding", "library", "volumes", "gaps", "bound", "grade"]

// `journal` is every volume number that the journal spans, including the `unpublished` ones.
pub fn read(text: Str, journal: Volumes, unpublished: Volumes) -> Collection {
  claim if succeeds {
    every volume: Int {
      result.published.has(volume) == (journal.has(volume) and not unpublished.has(volume))
    }
  }

  var collection = Collection { published: journal.without(unpublished.spans), unpublished }
  var first_lines = Map<Text, Int>(), library_ids = Map<Text, LibraryId>()
  sheet.each_row(text, columns, (line, cells) => {
    [name, library_name, listed_text, gaps, bound, grade] = cells else panic("one for each column")
    if name.is_empty() { fail BadRow { message: "the holding has no name" } }
    if library_name.is_empty() { fail BadRow { message: "the holding has no library" } }
    first_line = first_lines.get_or_insert(unicode.name_key(name), line)
    if first_line != line {
      fail BadRow { message: "line {first_line} already has a holding {name}" }
    }

    library = library_ids.get_or_insert(unicode.name_key(library_name), collection.libraries.size)
    if library == collection.libraries.size { collection.libraries.push(library_name) }

    listed = sheet.volumes_cell("volumes", listed_text)
    require_within("volumes", listed, journal, unpublished, "the journal's --volumes")
    var books = List<BookId>()
    for contents in divide(listed, sheet.volumes_cell("gaps", gaps), bound, unpublished) {
      books.push(collection.books.size)
      collection.books.push(Book { holding: collection.holdings.size, library, volumes: contents })
    }

    collection.holdings.push(Holding { name, library, grade: parse_grade(grade), listed, books })
  })

  collection
}

fn parse_grade(text: Str) -> Grade {
  Grade.from_name(text.lower_ascii())
    else fail BadRow { message: "grade: \"{text}\" isn't poor, fair, good or fine" }
}

// Returns the volumes in each book of one holding, in order of their first volumes.
fn divide(listed: Volumes, gaps: Volumes, bound: Str, unpublished: Volumes) -> List<List<Volume>> {
  require_within("gaps", gaps, listed, unpublished, "the holding's volumes")
  held = listed.without(gaps.spans).without(unpublished.spans)
  if held.is_empty() {
    fail BadRow { message: "the holding has no published volume" }
  }

  var books = List<List<Volume>>(), in_a_binding = Set<Volume>()
  for item in volumes.list_items(bound) {
    binding = parse_binding(item)
    require_within("bound", binding, listed, unpublished, "the holding's volumes")
    contents = binding.without(gaps.spans).without(unpublished.spans).list()
    for volume in contents {
      if not in_a_binding.add(volume) {
        fail BadRow { message: "bound: volume {volume} is in two books" }
      }
    }

    if not contents.is_empty() { books.push(contents) }
  }

  for volume in held.list() {
    if not in_a_binding.has(volume) { books.push([volume]) }
  }

  books.sort_by_int(contents => contents[0])
  books
}

// Reads one bound book: "3-5", or "3-5+9" if its volumes aren't consecutive.
fn parse_binding(text: Str) -> Volumes {
  Volumes.of(text.split('+').map(part => volumes.parse_span(part))) catch e {
    fail BadRow { message: "bound: {e.message()}" }
  }
}

// A cell may name a volume that was never published, but no other that's outside `allowed`.
fn require_within(column: Str, named: Volumes, allowed: Volumes, unpublished: Volumes, what: Str) {
  outside = named.without(allowed.spans).without(unpublished.spans)
  if not outside.is_empty() {
    fail BadRow { message: "{column}: {what} don't include {outside.text()}" }
  }
}
