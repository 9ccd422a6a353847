// The lemmas that say how withdrawing books can make a volume short.
part of agreement

// Each book that's usable in `fewer`, and has the volume, is usable in `more`.
proof fn fewer_books_fewer_libraries(
  collection: Collection,
  fewer: [Bool],
  more: [Bool],
  volume: Volume,
) {
  require fewer.size == more.size,
    every id, book in collection.books {
      if id < fewer.size and fewer[id] and book.volumes.has(volume) { more[id] }
    }

  claim libraries_with(collection, fewer, volume) <= libraries_with(collection, more, volume)
}

// Withdrawing more never ends a shortage.
pub proof fn Agreement.stays_short(self, before: [Bool], after: [Bool]) {
  require before.size == after.size,
    every id in 0..after.size {
      if after[id] { before[id] }
    }

  claim every volume: Volume {
    if @is_short(before, volume) { @is_short(after, volume) }
  } by {
    fewer_books_fewer_libraries(@survey.collection, after, before, volume)
  }
}

// If no other book is withdrawn, only a volume of these `books` can become short.
pub proof fn Agreement.only_what_goes_is_short(
  self,
  before: [Bool],
  after: [Bool],
  books: [BookId],
) {
  require before.size == after.size
  require every id in 0..after.size {
    if before[id] and not after[id] { books.has(id) }
  }

  claim every volume: Volume {
    if @is_short(after, volume) and not is_in(volume, books, @survey.collection) {
      @is_short(before, volume)
    }
  } by {
    fewer_books_fewer_libraries(@survey.collection, before, after, volume)
  }
}

proof fn one_library_counts(collection: Collection, usable: [Bool], library: Int, volume: Volume) {
  require 0 <= library < collection.libraries.size, holds(collection, usable, library, volume)
  claim libraries_with(collection, usable, volume) >= 1

  spec libraries = range_list(0, collection.libraries.size)
  prove libraries[library] == library
}

// A run has a copy of every wanted volume.
pub proof fn Agreement.a_run_is_one_copy(self, run: Run, usable: [Bool]) {
  require @copies == 1, run.is_complete(@survey.collection, usable)
  claim not @has_shortage(usable)

  spec collection = @survey.collection
  prove every pick in run.picks { libraries_with(collection, usable, pick.volume) >= 1 } by {
    one_library_counts(collection, usable, collection.books[pick.book].library, pick.volume)
  }
}
