// Lays out every way to assemble a run as a graph, with one layer of steps for each wanted
// volume. A step takes that volume from one book, and each path through all the layers is one run.
//
// Steps meet at junctions. A junction stands for the bound books that have been started but not
// finished, so a path has to take the rest of their volumes, and can't take those from anywhere
// else. Only wanted volumes count here, so a book starts at the first of those that it has.
part choices_proof

import ./collection { BookId, Collection, LibraryId }
import ./tangle { Budget }
import ./volumes { Volume }

// Junctions are numbered afresh between each two layers.
pub type Junction = Size

// A junction, and either one library or, with none, all of them.
pub type Source = (Junction, LibraryId?)

pub data Step { from: Junction, to: Junction, book: BookId, library: LibraryId }

// For each junction, the books that are open there.
type Junctions = List<List<BookId>>

pub data Layer {
  volume: Volume,
  steps: List<Step>,
  before: ProofOnly<Junctions>,
  after: ProofOnly<Junctions>,
}

// Returns the layers in order of volume. If no path can reach some volume, its layer is empty and
// is the last one. Fails if the bindings are too tangled.
pub fn lay_out(collection: Collection, max_points: Int = tangle.max_points) -> List<Layer> {
  require not collection.wanted.is_empty()
  claim if succeeds { are_laid_out(result, collection) }

  // If no book skips a wanted volume, the collection is accepted, whatever its size.
  claim if fails {
    any book in collection.books { tangle.skips_a_wanted_volume(book, collection) }
  }

  starting_at = by_first_wanted(collection)
  no_books = List<BookId>()
  var layers = List<Layer>(), junctions: Junctions = [[]]
  var budget = Budget.new(collection, max_points)
  for done, span in collection.wanted.spans {
    invariant follow(layers, collection.wanted.in_first_spans(done))

    for volume in span.first..=span.last {
      invariant lead_to(layers, junctions, collection)
      invariant follow(
        layers,
        collection.wanted.in_first_spans(done) + range_list(span.first, volume),
      )

      (layer, next) = next_layer(
        collection,
        volume,
        junctions,
        starting_at.get(volume) else no_books,
        edit budget,
      )
      proof one_more_layer(layers, junctions, layer, collection)
      layers.push(layer)
      if next.is_empty() {
        proof collection.wanted.first_spans_come_first(done + 1, collection.wanted.spans.size)
        return layers
      }

      junctions = next
    }
  }

  layers
}

fn by_first_wanted(collection: Collection) -> Map<Volume, List<BookId>> {
  claim every volume: Volume {
    start_at(result.get(volume) else [], collection, volume, collection.books.size)
  }

  var starting_at = Map<Volume, List<BookId>>()
  for id, book in collection.books {
    invariant every volume: Volume {
      start_at(starting_at.get(volume) else [], collection, volume, id)
    }

    if book.first_wanted() is some(first) { starting_at.get_or_insert(first, []).push(id) }
  }

  starting_at
}

// Returns the layer for `volume`, and the junctions that it leads to.
fn next_layer(
  collection: Collection,
  volume: Volume,
  junctions: Junctions,
  starting: [BookId],
  edit budget: Budget,
) -> (Layer, Junctions) {
  proved require start_at(starting, collection, volume, collection.books.size)
  claim if succeeds { is_right(result.0, collection) and result.0.volume == volume }
  claim if succeeds { result.0.before == junctions and result.0.after == result.1 }
  claim if fails {
    any book in collection.books { tangle.skips_a_wanted_volume(book, collection) }
  }

  var steps = List<Step>(), next = Map<List<BookId>, Junction>()
  for from, open in junctions {
    invariant every step in steps {
      step.from < from and is_move(step, collection, volume, junctions, next.keys())
    }

    // The junctions so far have one step for each book that a run could take there.
    invariant every earlier in 0..from {
      has_all_moves(steps, collection, volume, earlier, junctions[earlier])
    }

    books = candidates(collection, volume, open, starting)
    for done, book in books {
      invariant is_numbered(next)
      invariant every step in steps {
        step.from <= from and is_move(step, collection, volume, junctions, next.keys())
      }

      invariant every earlier in 0..from {
        has_all_moves(steps, collection, volume, earlier, junctions[earlier])
      }

      invariant every id: BookId { moves(steps, from, id) == books[..done].count_of(id) }

      unfinished = still_open(collection, volume, open, book)
      fresh = next.size
      to = next.get_or_insert(unfinished, fresh)
      if to == fresh { budget.pay(collection, volume, unfinished) }
      steps.push(Step { from, to, book, library: collection.books[book].library })
    }
  }

  after = next.keys()
  (Layer { volume, steps, before: proof_only(junctions), after: proof_only(after) }, after)
}

// Returns the books that can supply `volume`: the open book that has it, or else any that starts
// there and shares no volume with an open one.
fn candidates(
  collection: Collection,
  volume: Volume,
  open: [BookId],
  starting: [BookId],
) -> List<BookId> {
  proved require start_at(starting, collection, volume, collection.books.size)
  claim every id: BookId {
    result.count_of(id) == Int(can_supply(id, collection, volume, open))
  }

  books = collection.books
  if open.first_where(id => books[id].supplies(volume)) is some(id) { return [id] }
  starting.filter(id => {
    is_loose = books[id].wanted().size == 1
    is_loose
      or not open.any(
        other => books[other].wanted().any(its_volume => books[id].supplies(its_volume))
      )
  })
}

// Returns the books that are unfinished once `volume` has been taken from `book`.
fn still_open(
  collection: Collection,
  volume: Volume,
  open: [BookId],
  book: BookId,
) -> List<BookId> {
  claim stay_open(result, collection, volume, open, book)

  var unfinished = copy open
  unfinished.push_unique(book)
  unfinished.retain(id => collection.books[id].wanted().last() != volume)
  unfinished
}
