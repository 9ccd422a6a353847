// A shared-print agreement, which keeps each wanted volume in several libraries, as well as a run.
part agreement_proof

import ./collection { BookId, Collection, LibraryId, Usable }
import ./run { Run }
import ./survey { Survey }
import ./volumes { Volume, Volumes }

// A book that has some volume. Its library is kept beside it, since these are read very often.
data Holder { book: BookId, library: LibraryId }

pub type Agreement {
  pub readonly survey: Survey,
  pub readonly copies: Int,  // how many libraries should have each volume
  holders: Map<Volume, List<Holder>>,
}
  claim @copies >= 1 and are_indexed(@holders, @survey.collection, @survey.collection.books.size)
  // So counting the libraries that are listed leaves none out.
  claim every book in @survey.collection.books { book.library < @survey.collection.libraries.size }

// For each volume, `holders` has those of the first `count` books that have it.
spec fn are_indexed(
  holders: Map<Volume, List<Holder>>,
  collection: Collection,
  count: Int,
) -> Bool {
  every volume: Volume, holder: Holder {
    (holders.get(volume) else []).has(holder)
      == (holder.book < count and is_holder(holder, collection, volume))
  }
}

spec fn is_holder(holder: Holder, collection: Collection, volume: Volume) -> Bool {
  collection.books.get(holder.book) is some(book)
    and book.library == holder.library
    and book.volumes.has(volume)
}

pub fn Agreement.new(take survey: Survey, copies: Int) -> Agreement {
  require copies >= 1
  require survey.collection.books.all(book => book.library < survey.collection.libraries.size)
  claim identical(result.survey, old survey) and result.copies == copies

  var holders = Map<Volume, List<Holder>>()
  for id, book in survey.collection.books {
    invariant are_indexed(holders, survey.collection, id)

    for done, volume in book.volumes {
      invariant every other: Volume, holder: Holder {
        (holders.get(other) else []).has(holder)
          == (holder.book < id and is_holder(holder, survey.collection, other)
            or holder.book == id
              and holder.library == book.library
              and book.volumes[..done].has(other))
      }

      holders.get_or_insert(volume, []).push(Holder { book: id, library: book.library })
    }
  }

  Agreement { survey, copies, holders }
}

// The library has the volume in a usable book.
pub spec fn holds(collection: Collection, usable: [Bool], library: Int, volume: Volume) -> Bool {
  any id, book in collection.books {
    id < usable.size and usable[id] and book.library == library and book.volumes.has(volume)
  }
}

pub spec fn libraries_with(collection: Collection, usable: [Bool], volume: Volume) -> Int {
  opaque

  range_list(0, collection.libraries.size)
    .count(library => holds(collection, usable, library, volume))
}

// The volume is wanted. With only the `usable` books it's in too few libraries, and in fewer than
// today.
pub spec fn Agreement.is_short(self, usable: [Bool], volume: Volume) -> Bool {
  left = libraries_with(@survey.collection, usable, volume)
  @survey.collection.wanted.has(volume)
    and left < @copies
    and left < libraries_with(@survey.collection, @survey.usable, volume)
}

pub spec fn Agreement.has_shortage(self, usable: [Bool]) -> Bool {
  any volume: Volume { @is_short(usable, volume) }
}

// A volume of one of these books is short.
pub spec fn Agreement.has_shortage_in(self, usable: [Bool], books: [BookId]) -> Bool {
  any volume: Volume {
    @is_short(usable, volume) and is_in(volume, books, @survey.collection)
  }
}

pub spec fn is_in(volume: Volume, books: [BookId], collection: Collection) -> Bool {
  any id in books {
    id < collection.books.size and collection.books[id].volumes.has(volume)
  }
}

fn Agreement.count_libraries(self, usable: Usable, volume: Volume) -> Int {
  claim result == libraries_with(@survey.collection, usable, volume)

  var has_it = List.filled(@survey.collection.libraries.size, false)
  no_holders = List<Holder>()
  holders = @holders.get(volume) else no_holders
  for done, holder in holders {
    invariant has_it.size == @survey.collection.libraries.size
    invariant every earlier in holders[..done] { earlier.book < usable.size }
    invariant every library in 0..has_it.size {
      has_it[library]
        == any earlier in holders[..done] { usable[earlier.book] and earlier.library == library }
    }

    if usable[holder.book] { has_it[holder.library] = true }
  }

  prove every id, book in @survey.collection.books {
    holders.has(Holder { book: id, library: book.library }) == book.volumes.has(volume)
  }

  prove has_it
    == range_list(0, has_it.size).map(library => holds(@survey.collection, usable, library, volume))
  has_it.count(has => has)
}

fn Agreement.falls_short(self, usable: Usable, volume: Volume) -> Bool {
  claim result == @is_short(usable, volume)

  left = @count_libraries(usable, volume)
  left < @copies
    and @survey.collection.wanted.has(volume)
    and left < @count_libraries(@survey.usable, volume)
}

// Returns the volumes of these books that are short, with only the `usable` books.
pub fn Agreement.short_volumes(self, usable: Usable, books: [BookId]) -> Volumes {
  claim every volume: Volume {
    result.has(volume) == (@is_short(usable, volume) and is_in(volume, books, @survey.collection))
  }

  inside = Set.of(books.flat_map(id => @survey.collection.books[id].volumes))
  prove every volume: Volume {
    inside.has(volume) == is_in(volume, books, @survey.collection)
  }

  short = inside.keys().filter(volume => @falls_short(usable, volume))
  prove every volume: Volume {
    short.has(volume) == (inside.has(volume) and @is_short(usable, volume))
  }

  Volumes.of_list(short)
}

// Says whether there are any of those, which is quicker.
pub fn Agreement.is_any_short(self, usable: Usable, books: [BookId]) -> Bool {
  claim result == @has_shortage_in(usable, books)

  books.any(id => @survey.collection.books[id].volumes.any(volume => @falls_short(usable, volume)))
}

// Returns the wanted volumes that are in too few libraries today. It goes through them all, so
// only call it if there's a run, which keeps them from being far too many.
pub fn Agreement.scarce_volumes(self) -> Volumes {
  claim every volume: Volume {
    result.has(volume)
      == (@survey.collection.wanted.has(volume)
        and libraries_with(@survey.collection, @survey.usable, volume) < @copies)
  }

  wanted = @survey.collection.wanted.list()
  Volumes.of_list(wanted.filter(volume => @count_libraries(@survey.usable, volume) < @copies))
}
