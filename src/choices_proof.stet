// The terms that say what each layer has to hold, given the books that are open at its junctions.
part of choices

// With these books open, `volume` can be taken from book `id`.
pub spec fn can_supply(id: Int, collection: Collection, volume: Int, open: [BookId]) -> Bool {
  if open.first_where(other => collection.supplies(other, volume)) is some(owner) {
    return id == owner
  }

  starts_at(id, collection, volume) and every other in open { not collection.overlap(id, other) }
}

pub spec fn starts_at(id: Int, collection: Collection, volume: Int) -> Bool {
  0 <= id < collection.books.size
    and collection.books[id].wanted().first() is some(first)
    and first == volume
}

pub spec fn ends_at(id: Int, collection: Collection, volume: Int) -> Bool {
  0 <= id < collection.books.size
    and collection.books[id].wanted().last() is some(last)
    and last == volume
}

// Of the first `count` books, `ids` has each that starts at `volume`, once.
spec fn start_at(ids: [BookId], collection: Collection, volume: Int, count: Int) -> Bool {
  every id: BookId {
    ids.count_of(id) == Int(id < count and starts_at(id, collection, volume))
  }
}

// `unfinished` is the books that are open once `volume` has been taken from `book`.
pub spec fn stay_open(
  unfinished: [BookId],
  collection: Collection,
  volume: Int,
  open: [BookId],
  book: BookId,
) -> Bool {
  every id: BookId {
    unfinished.has(id) == ((open.has(id) or id == book) and not ends_at(id, collection, volume))
  }
}

spec fn is_numbered(junctions: Map<List<BookId>, Junction>) -> Bool {
  every at, entry in junctions.entry_list() { entry.value == at }
}

// The step is one that a run may take, and it leads to the right junction.
pub spec fn is_move(
  step: Step,
  collection: Collection,
  volume: Int,
  before: [List<BookId>],
  after: [List<BookId>],
) -> Bool {
  step.from < before.size
    and step.to < after.size
    and step.book < collection.books.size
    and step.library == collection.books[step.book].library
    and can_supply(step.book, collection, volume, before[step.from])
    and stay_open(after[step.to], collection, volume, before[step.from], step.book)
}

// How many of the steps leave this junction by this book.
pub spec fn moves(steps: [Step], from: Int, id: Int) -> Int {
  steps.count(step => step.from == from and step.book == id)
}

// There's exactly one step from this junction for each book that a run could take there.
pub spec fn has_all_moves(
  steps: [Step],
  collection: Collection,
  volume: Int,
  from: Int,
  open: [BookId],
) -> Bool {
  every id: BookId {
    moves(steps, from, id) == Int(can_supply(id, collection, volume, open))
  }
}

pub spec fn is_right(layer: Layer, collection: Collection) -> Bool {
  opaque

  (every step in layer.steps {
    is_move(step, collection, layer.volume, layer.before, layer.after)
  })
    and every from, open in layer.before {
      has_all_moves(layer.steps, collection, layer.volume, from, open)
    }
}

// Each layer is right, and starts where the one before it ends. No book is open at the start.
pub spec fn are_linked(layers: [Layer], collection: Collection) -> Bool {
  every at, layer in layers {
    is_right(layer, collection)
      and if at == 0 {
        layer.before.size == 1 and layer.before[0].size == 0
      } else {
        layer.before == layers[at - 1].after
      }
  }
}

spec fn lead_to(layers: [Layer], junctions: [List<BookId>], collection: Collection) -> Bool {
  are_linked(layers, collection)
    and if layers.last() is some(last) {
      junctions == last.after
    } else {
      junctions.size == 1 and junctions[0].size == 0
    }
}

proof fn one_more_layer(
  layers: [Layer],
  junctions: [List<BookId>],
  layer: Layer,
  collection: Collection,
) {
  require lead_to(layers, junctions, collection),
    is_right(layer, collection),
    layer.before == junctions
  claim are_linked(layers + [layer], collection)
  claim if layer.after.size == 0 { layer.steps.size == 0 }
}

spec fn follow(layers: [Layer], volumes: [Int]) -> Bool {
  layers.size == volumes.size and every at, layer in layers { layer.volume == volumes[at] }
}

// There's a layer for each wanted volume, unless they stop early at one that has no steps.
pub spec fn are_laid_out(layers: [Layer], collection: Collection) -> Bool {
  wanted = collection.wanted.in_order()
  0 < layers.size <= wanted.size
    and (every at, layer in layers { layer.volume == wanted[at] })
    and (layers.size == wanted.size or layers[layers.size - 1].steps.size == 0)
    and are_linked(layers, collection)
}
