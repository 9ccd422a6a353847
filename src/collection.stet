// What the libraries of a consortium hold of one journal.
import ./volumes { Volume, Volumes }

// Condition grades, from worst to best.
pub type Grade = poor | fair | good | fine

// Positions in a Collection's lists.
pub type LibraryId = Size
pub type HoldingId = Size
pub type BookId = Size

// One row of the holdings file. `listed` is its ranges as written, before any gaps are taken out.
pub data Holding {
  name: Text,
  library: LibraryId,
  grade: Grade,
  listed: Volumes,
  books: List<BookId>,
}

// One thing on a shelf: a loose volume, or several bound together. Its volumes are in order.
pub data Book { holding: HoldingId, library: LibraryId, volumes: List<Volume> }

pub data Collection {
  published: Volumes,
  unpublished: Volumes,
  libraries: List<Text> = [],
  holdings: List<Holding> = [],
  books: List<Book> = [],
}

// For each book of a collection, whether a run may use it.
pub type Usable = List<Bool>

pub fn Collection.graded_at_least(self, lowest: Grade) -> Usable {
  claim result.size == @books.size
  claim every id, book in @books {
    result[id] == (Int(@holdings[book.holding].grade) >= Int(lowest))
  }

  @books.map(book => Int(@holdings[book.holding].grade) >= Int(lowest))
}

pub fn Collection.volumes_in(self, books: [BookId]) -> Volumes {
  Volumes.of_list(books.flat_map(id => @books[id].volumes))
}

// Returns the consortium's gaps: the published volumes that no usable book has.
pub fn Collection.missing(self, usable: Usable) -> Volumes {
  require usable.size == @books.size

  // A volume that was never published is never a gap.
  claim every volume: Int {
    if result.has(volume) { @published.has(volume) }
  }

  // Every other volume is one, unless a usable book has it.
  claim every volume: Volume {
    if @published.has(volume) {
      result.has(volume)
        == every id, book in @books { not (usable[id] and book.volumes.has(volume)) }
    }
  }

  var held = List<Volume>()
  for id, book in @books {
    invariant every volume: Volume {
      held.has(volume)
        == any earlier in 0..id { usable[earlier] and @books[earlier].volumes.has(volume) }
    }

    if usable[id] { held.extend(book.volumes) }
  }

  @published.without(Volumes.of_list(held).spans)
}
