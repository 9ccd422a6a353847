// What a complete run is. Every run that the search finds is checked here before anyone sees it.
import ./all_runs
import ./collection { Book, BookId, Collection, Usable }
import ./volumes { Volume, Volumes }

// One volume of a run, and the book that it comes from.
pub data Pick { volume: Volume, book: BookId }

pub data Run { picks: List<Pick> }

pub spec fn Run.is_complete(self, collection: Collection, usable: [Bool]) -> Bool {
  @covers_once(collection.wanted) and @takes_whole_books(collection.books, usable)
}

// The run has each wanted volume exactly once, in order, and no other.
pub spec fn Run.covers_once(self, wanted: Volumes) -> Bool {
  (every at in 1..@picks.size { @picks[at - 1].volume < @picks[at].volume }) and every volume: Int {
    wanted.has(volume) == any pick in @picks { pick.volume == volume }
  }
}

// Each volume comes from a usable book that has it, and so do all of that book's other wanted ones.
pub spec fn Run.takes_whole_books(self, books: [Book], usable: [Bool]) -> Bool {
  every pick in @picks {
    pick.book < books.size
      and pick.book < usable.size
      and usable[pick.book]
      and books[pick.book].volumes.has(pick.volume)
      and every volume in books[pick.book].wanted() { @picks.has(Pick { volume, book: pick.book }) }
  }
}

pub spec fn Run.books(self) -> [Int] { @picks.map(pick => Int(pick.book)) }

pub spec fn Run.switch_count(self, collection: Collection) -> Int {
  all_runs.switches(@books(), collection)
}

// The two definitions were written separately, and whatever is a run here is counted there.
pub proof fn Run.is_counted(self, collection: Collection, usable: [Bool]) {
  require @is_complete(collection, usable)
  claim all_runs.within(collection, usable, @switch_count(collection)) > 0

  spec wanted = collection.wanted.in_order()
  spec taken = @picks.map(pick => Int(pick.volume))
  prove every later in 0..@picks.size {
    every earlier in 0..later { @picks[earlier].volume < @picks[later].volume }
  }

  prove every volume in taken { wanted.has(volume) }

  same_members_sorted(taken, wanted, (a, b) => a < b)
  prove every pick in @picks {
    every other in @picks {
      pick.book == other.book or not collection.overlap(pick.book, other.book)
    }
  }

  all_runs.counts_each_run(@books(), collection, usable, @switch_count(collection))
}

pub fn Run.passes_check(self, collection: Collection, usable: Usable) -> Bool {
  claim if result { @is_complete(collection, usable) }

  for at in 1..@picks.size {
    if @picks[at - 1].volume >= @picks[at].volume { return false }
  }

  taken = Set.of(@picks)
  Volumes.of_list(@picks.map(pick => pick.volume)) == collection.wanted and @picks.all(pick => {
    book = collection.books[pick.book]
    usable[pick.book]
      and book.volumes.has(pick.volume)
      and book.wanted().all(volume => taken.has(Pick { volume, book: pick.book }))
  })
}

// How often one volume and the next wanted one come from different libraries.
pub fn Run.switches(self, collection: Collection) -> Int {
  claim result == range_list(1, @picks.size).count(at => {
    collection.books[@picks[at - 1].book].library != collection.books[@picks[at].book].library
  })

  claim result == @switch_count(collection)

  var count = 0
  for at in 1..@picks.size {
    invariant count == all_runs.switches(@books()[..min(at, @picks.size)], collection)

    before = collection.books[@picks[at - 1].book].library
    if collection.books[@picks[at].book].library != before { count += 1 }
  }

  count
}
