// Lays out every way to assemble a run as a graph, with one layer of steps for each published
// volume. A step takes that volume from one book, and each path through all the layers is one run.
//
// Steps meet at junctions. A junction stands for the bound books that have been started but not
// finished, so a path has to take the rest of their volumes, and can't take those from anywhere
// else.
import ./collection { BookId, Collection, LibraryId }
import ./volumes { Volume }

// Junctions are numbered afresh between each two layers.
pub type Junction = Size

// A junction, and either one library or, with none, all of them.
pub type Source = (Junction, LibraryId?)

pub data Step { from: Junction, to: Junction, book: BookId, library: LibraryId }
pub data Layer { volume: Volume, steps: List<Step> }

// Returns the layers in order of volume. If no path can reach some volume, its layer is empty and
// is the last one.
pub fn lay_out(collection: Collection) -> List<Layer> {
  var starting_at = Map<Volume, List<BookId>>()
  for id, book in collection.books { starting_at.get_or_insert(book.volumes[0], []).push(id) }

  var layers = List<Layer>(), junctions: List<List<BookId>> = [[]]
  for span in collection.published.spans {
    for volume in span.first..=span.last {
      var steps = List<Step>(), next = Map<List<BookId>, Junction>()
      for from, open in junctions {
        for book in candidates(collection, volume, open, starting_at.get_or_insert(volume, [])) {
          to = next.get_or_insert(still_open(collection, volume, open, book), next.size)
          steps.push(Step { from, to, book, library: collection.books[book].library })
        }
      }

      layers.push(Layer { volume, steps })
      if next.is_empty() { return layers }
      junctions = next.keys()
    }
  }

  layers
}

// Returns the books that can supply `volume`: the open book that has it, or else any that starts
// there and shares no volume with an open one.
fn candidates(
  collection: Collection,
  volume: Volume,
  open: [BookId],
  starting: [BookId],
) -> List<BookId> {
  books = collection.books
  if open.first_where(id => books[id].volumes.has(volume)) is some(id) { return [id] }
  starting.filter(id => {
    not open.any(other => books[id].volumes.any(its_volume => books[other].volumes.has(its_volume)))
  })
}

// Returns the books that are unfinished once `volume` has been taken from `book`.
fn still_open(
  collection: Collection,
  volume: Volume,
  open: [BookId],
  book: BookId,
) -> List<BookId> {
  var unfinished = copy open
  unfinished.push_unique(book)
  unfinished.retain(id => collection.books[id].volumes.last() != volume)
  unfinished
}
