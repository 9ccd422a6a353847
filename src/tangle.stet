// The limit on how tangled a file's bindings may be, which README.md explains to users.
//
// While a bound book skips a volume, other books can be started. So the combinations of open books
// multiply, and choices.stet needs a junction for each. They're paid for as they're found, which
// stops the work before it takes much memory. As in choices.stet, only wanted volumes count.
import ./collection { Book, BookId, Collection }
import ./volumes { Volume }

// At worst a point is a kilobyte, for `depends -k 15`.
pub const max_points = 3_500_000

// A junction's own tallies take about as much memory as those of four steps.
const points_for_a_junction = 4

// With this many volumes in its open books, a junction is about twice as costly to lay out.
const volumes_to_pay_again = 100

// Has one of the books that are to blame.
pub data TooTangled { holding: Text, volumes: List<Volume> }

pub fn TooTangled.message(self) -> Text {
  "too many bound books skip over other volumes, so number each supplement next to its volume. "
    + "For example, {@holding} has {volumes.Volumes.of_list(@volumes).phrase()} bound together"
}

fn skips(book: Book, volume: Int) -> Bool {
  book.wanted()[0] < volume < book.wanted()[book.wanted().size - 1] and not book.supplies(volume)
}

pub spec fn skips_a_wanted_volume(book: Book, collection: Collection) -> Bool {
  any volume: Volume {
    collection.wanted.has(volume)
      and not book.volumes.has(volume)
      and (any earlier in book.wanted() { earlier < volume })
      and any later in book.wanted() { later > volume }
  }
}

pub type Budget {
  points_left: Int,
  starts: Map<Volume, Int>,  // how many books start at each volume
  blame: List<Int>,          // for each book, the points that were paid while it skipped a volume
}

pub fn Budget.new(collection: Collection, points: Int) -> Budget {
  var starts = Map<Volume, Int>()
  for book in collection.books {
    if book.first_wanted() is some(first) { starts.increment(first) }
  }

  Budget { points_left: points, starts, blame: List.filled(collection.books.size, 0) }
}

// Pays for the junction that has these books open after volume `done`, and for the steps that will
// be tried from it. That's free unless one of the books skips the next volume.
pub fn Budget.pay(edit self, collection: Collection, done: Volume, open: [BookId]) {
  claim if fails {
    any book in collection.books { skips_a_wanted_volume(book, collection) }
  }

  volume = collection.wanted.first_after(done) else return
  skipping = open.filter(id => skips(collection.books[id], volume))
  if skipping.is_empty() { return }

  // If an open book has the volume, no other is tried.
  tries = if skipping.size < open.size { 0 } else { @starts.get(volume) else 0 }
  times = 1 + open.sum(id => collection.books[id].wanted().size) / volumes_to_pay_again
  points = (points_for_a_junction + tries) * times
  for id in skipping { @blame[id] += points }
  @points_left -= points
  if @points_left < 0 {
    book = collection.books[@most_to_blame(collection)]
    fail TooTangled { holding: collection.holdings[book.holding].name, volumes: book.volumes }
  }
}

// A book that has the only copy of its first wanted volume is open at every junction that it
// reaches, so it multiplies nothing. Such a book is only named if there's no other.
fn Budget.most_to_blame(self, collection: Collection) -> BookId {
  var copies = Map<Volume, Int>()
  for book in collection.books {
    for volume in book.wanted() { copies.increment(volume) }
  }

  ids = List.filled_by(@blame.size, id => BookId(id)).filter(id => @blame[id] > 0)
  ids.max_by(id => {
    first = collection.books[id].first_wanted() else panic("a book that skips has wanted volumes")
    (copies[first] > 1, @blame[id])
  }) else panic("a book was blamed for each point")
}
