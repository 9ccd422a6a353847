// What the libraries of a consortium hold of one journal.
import ./volumes { Volume, Volumes }

// Condition grades, from worst to best.
pub type Grade = poor | fair | good | fine

// Positions in a Collection's lists.
pub type LibraryId = Size
pub type HoldingId = Size
pub type BookId = Size

// One row of the holdings file. `listed` is its ranges as written, before any gaps are taken out.
pub data Holding {
  name: Text,
  library: LibraryId,
  grade: Grade,
  listed: Volumes,
  books: List<BookId>,
}

// One thing on a shelf: a loose volume, or several bound together.
pub type Book {
  pub readonly holding: HoldingId,
  pub readonly library: LibraryId,
  pub readonly volumes: List<Volume>,
  // The wanted ones, or none if the whole journal is wanted. There can be millions of books, and
  // giving each a second list made `count` a third slower. The box keeps this field small.
  cut_down: Box<List<Volume>>?,
}
  claim @volumes.size > 0 and volumes.is_rising(@volumes)
  claim if @cut_down is some(fewer) { volumes.is_rising(fewer) }

// Returns those of the book's volumes that a run needs. There may be none.
pub fn Book.wanted(self) -> [Volume] {
  if @cut_down is some(fewer) { fewer[..] } else { @volumes[..] }
}

// It needn't be wanted. Books are trimmed and blamed in this order, whatever --only says.
pub fn Book.first_volume(self) -> Volume { @volumes[0] }

// This is where a run starts to use the book. One with no wanted volume is in no run.
pub fn Book.first_wanted(self) -> Volume? { @wanted().first() }

// The volume is wanted, and the book has it.
pub fn Book.supplies(self, volume: Int) -> Bool {
  claim result == any own in @wanted() { own == volume }

  wanted = @wanted()
  wanted.get(wanted.partition_point(own => own < volume)) is some(own) and own == volume
}

pub type Collection {
  pub readonly published: Volumes,
  pub readonly unpublished: Volumes,
  pub readonly wanted: Volumes,    // the published volumes that are asked about
  pub readonly is_narrowed: Bool,  // whether they were named, as they are by --only
  pub libraries: List<Text> = [],
  pub readonly holdings: List<Holding> = [],
  pub readonly books: List<Book> = [],
}
  claim every volume: Int { not (@published.has(volume) and @unpublished.has(volume)) }
  claim every book in @books {
    every volume in book.volumes { @published.has(volume) }
  }
  claim every volume: Int {
    if @wanted.has(volume) { @published.has(volume) }
  }
  claim @is_narrowed or @wanted == @published
  // A book's `wanted()` has all of its volumes that are wanted, and no others.
  claim every book in @books {
    every volume in book.wanted() { @wanted.has(volume) and book.volumes.has(volume) }
  }
  claim every book in @books {
    every volume in book.volumes { book.wanted().has(volume) or not @wanted.has(volume) }
  }
  // Each book belongs to a holding, is in its library, and is within its ranges.
  claim every book in @books {
    book.holding < @holdings.size
      and book.library == @holdings[book.holding].library
      and every volume in book.volumes { @holdings[book.holding].listed.has(volume) }
  }
  // A holding lists all of its books, and no others.
  claim every id, holding in @holdings {
    every book: BookId {
      holding.books.has(book) == (book < @books.size and @books[book].holding == id)
    }
  }

// There's such a book, and it has the volume, which is wanted.
pub spec fn Collection.supplies(self, id: Int, volume: Int) -> Bool {
  0 <= id < @books.size and any own in @books[id].wanted() { own == volume }
}

// There's such a book, and none of its volumes is wanted.
pub spec fn Collection.is_unwanted(self, id: Int) -> Bool {
  0 <= id < @books.size and every volume in @books[id].volumes { not @wanted.has(volume) }
}

// The two books have a wanted volume in common.
pub spec fn Collection.overlap(self, id: Int, other: Int) -> Bool {
  0 <= id < @books.size and any volume in @books[id].wanted() { @supplies(other, volume) }
}

// `journal` is every volume number that the journal spans, including the `unpublished` ones. With
// no `only`, all the published ones are wanted.
pub fn Collection.new(journal: Volumes, take unpublished: Volumes, only: Volumes?) -> Collection {
  published = journal.without(unpublished.spans)
  wanted = if only is some(named) { published.among(named) } else { published }
  Collection { published, unpublished, wanted, is_narrowed: only is not none }
}

// Returns every volume number, whether or not it was published.
pub fn Collection.journal(self) -> Volumes {
  Volumes.of((copy @published.spans) + @unpublished.spans)
}

// Adds a holding, with a book for each item of `contents`.
pub fn Collection.add_holding(
  edit self,
  take name: Text,
  library: LibraryId,
  grade: Grade,
  take listed: Volumes,
  contents: [List<Volume>],
) {
  proved require every inside in contents {
    inside.size > 0
      and volumes.is_rising(inside)
      and every volume in inside { @published.has(volume) and listed.has(volume) }
  }

  claim @holdings.size == old @holdings.size + 1 and (old @holdings).is_prefix_of(@holdings)
  claim @holdings.last() is some(added)
    and added.name == old name
    and added.library == library
    and added.grade == grade
    and added.listed == old listed
  claim @books.size == old @books.size + contents.size and (old @books).is_prefix_of(@books)
  claim every at, inside in contents {
    book = @books[old @books.size + at]
    book.holding == old @holdings.size and book.volumes == inside
  }

  first = @books.size
  holding = @holdings.size
  @books.append(contents.map(inside => Book {
    holding,
    library,
    volumes: inside,
    cut_down: if @is_narrowed {
      Box.of(inside.filter(volume => @wanted.has(volume)))
    } else {
      none
    },
  }))

  books = List.filled_by(contents.size, at => BookId(first + at))
  prove every book in first..@books.size { books[book - first] == book }
  @holdings.push(Holding { name, library, grade, listed, books })
}

// For each book of a collection, whether a run may use it.
pub type Usable = List<Bool>

// The books that would be usable without those in `group`.
pub spec fn without(usable: [Bool], group: [BookId]) -> [Bool] {
  claim result.size == usable.size
  claim every id in 0..usable.size {
    result[id] == (usable[id] and not any book in group { book == id })
  }

  range_list(0, usable.size).map(id => usable[id] and not any book in group { book == id })
}

pub fn take_away(edit usable: Usable, group: [BookId]) {
  claim usable == without(old usable, group)

  for book in group { usable[book] = false }
}

pub fn Collection.graded_at_least(self, lowest: Grade) -> Usable {
  claim result.size == @books.size
  claim every id, book in @books {
    result[id] == (Int(@holdings[book.holding].grade) >= Int(lowest))
  }

  @books.map(book => Int(@holdings[book.holding].grade) >= Int(lowest))
}

pub fn Collection.volumes_in(self, books: [BookId]) -> Volumes {
  Volumes.of_list(books.flat_map(id => @books[id].volumes))
}

// Returns the lowest volume in these books, wanted or not. It's for sorting by, so with no books
// any volume will do.
pub fn Collection.first_volume_in(self, books: [BookId]) -> Volume {
  books.map(id => @books[id].first_volume()).min() else 0
}

// Returns the lowest wanted volume in these books, if they have any.
pub fn Collection.first_wanted_in(self, books: [BookId]) -> Volume? {
  books.filter_map(id => @books[id].first_wanted()).min()
}

// Returns the consortium's gaps: the wanted volumes that no usable book has.
pub fn Collection.missing(self, usable: Usable) -> Volumes {
  require usable.size == @books.size

  // A volume that was never published, or isn't wanted, is never a gap.
  claim every volume: Int {
    if result.has(volume) { @published.has(volume) and @wanted.has(volume) }
  }

  // Every other volume is one, unless a usable book has it.
  claim every volume: Volume {
    if @wanted.has(volume) {
      result.has(volume)
        == every id, book in @books { not (usable[id] and book.volumes.has(volume)) }
    }
  }

  var held = List<Volume>()
  for id, book in @books {
    invariant every volume: Volume {
      held.has(volume)
        == any earlier in 0..id { usable[earlier] and @books[earlier].volumes.has(volume) }
    }

    if usable[id] { held.extend(book.volumes) }
  }

  @wanted.without(Volumes.of_list(held).spans)
}
