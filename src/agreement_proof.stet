// The lemmas that say how withdrawing books can make a volume short.
part of agreement

// Each book that's usable in `fewer`, and has the volume, is usable in `more`.
proof fn fewer_books_fewer_libraries(
  collection: Collection,
  fewer: [Bool],
  more: [Bool],
  volume: Volume,
) {
  require fewer.size == more.size,
    every id, book in collection.books {
      if id < fewer.size and fewer[id] and book.volumes.has(volume) { more[id] }
    }

  claim libraries_with(collection, fewer, volume) <= libraries_with(collection, more, volume)

  prove every library in 0..collection.libraries.size {
    if holds(collection, fewer, library, volume) { holds(collection, more, library, volume) }
  }
}

// Withdrawing more never ends a shortage.
pub proof fn Agreement.stays_short(self, before: [Bool], after: [Bool]) {
  require before.size == after.size,
    every id in 0..after.size {
      if after[id] { before[id] }
    }

  claim every volume: Volume {
    if @is_short(before, volume) { @is_short(after, volume) }
  } by {
    fewer_books_fewer_libraries(@survey.collection, after, before, volume)
  }
}

// If no other book is withdrawn, only a volume of these `books` can become short.
pub proof fn Agreement.only_what_goes_is_short(
  self,
  before: [Bool],
  after: [Bool],
  books: [BookId],
) {
  require before.size == after.size
  require every id in 0..after.size {
    if before[id] and not after[id] { books.has(id) }
  }

  claim every volume: Volume {
    if @is_short(after, volume) and not is_in(volume, books, @survey.collection) {
      @is_short(before, volume)
    }
  } by {
    fewer_books_fewer_libraries(@survey.collection, before, after, volume)
  }
}
