import ./choices
import ./model { PlainBook, World }

fn passes_over(book: PlainBook, volume: Int) -> Bool {
  book.volumes.any(own => own < volume)
    and book.volumes.any(own => own > volume)
    and not book.volumes.has(volume)
}

// Adds up the points as README.md describes them, by listing every way to begin a run. The random
// worlds are too short for a combination to have 100 volumes.
fn plain_points(world: World) -> Int {
  cut_down = world.books.map(book => PlainBook {
    ..book,
    volumes: book.volumes.filter(volume => world.wanted.has(volume)),
  })

  var points = 0, beginnings: List<List<PlainBook>> = [[]]
  for volume in world.wanted {
    starting = cut_down.filter(book => book.volumes.first() == volume)
    combinations = Set.of(beginnings.map(books => {
      books.filter(book => book.volumes.any(own => own >= volume))
    }))

    for books in combinations {
      if not books.any(book => passes_over(book, volume)) { continue }
      points += 4 + if books.any(book => book.volumes.has(volume)) { 0 } else { starting.size }
    }

    beginnings = beginnings.flat_map(books => {
      taken = books.flat_map(book => book.volumes)
      if taken.has(volume) { return [books] }
      starting
        .filter(book => not book.volumes.any(own => taken.has(own)))
        .map(book => books + [book])
    })
  }

  points
}

test "a file is refused just if it's over the limit, and for a book that skips" (seed: u64) {
  world = model.random_world(seed, each(model.Scope.all))
  points = plain_points(world)
  expect choices.lay_out(world.collection, points) succeeds
  if points == 0 { return }

  expect choices.lay_out(world.collection, points - 1) fails TooTangled(blamed)
    and world.books.any(book => {
      "H{book.holding}" == blamed.holding
        and book.volumes == blamed.volumes.map(volume => Int(volume))
        and world.wanted.any(volume => passes_over(book, volume))
    })
}

test "a combination pays again for each 100 volumes in its books" {
  (last, points) = each((100, 5), (101, 10), (200, 10), (201, 15))
  collection = model.collection_of("A,Ash,1-{last},2,1-{last},good\nB,Bay,2,,,good", "1-{last}")
  expect choices.lay_out(collection, points) succeeds
  expect choices.lay_out(collection, points - 1) fails TooTangled { .. }
}

test "a book that only skips volumes that were never published costs nothing" {
  collection = model.collection_of("A,Ash,1-9,,1+9,good\nB,Bay,1-9,,1-9,good", "1-9", "2-8")
  expect choices.lay_out(collection, 0) succeeds
}

test "a supplement that isn't wanted costs nothing, and nor does skipping what isn't" {
  only = each("1-8", "2-9", "1,9")
  collection = model.collection_of("A,Ash,1-9,,1+9,good\nB,Bay,1-9,,,good", "1-9", only: only)
  expect choices.lay_out(collection, 0) succeeds
}

test "a book is blamed by all of its volumes, wanted or not" {
  collection = model.collection_of("A,Ash,1-9,,1-2+9,good", "1-9", only: "2-9")
  expect choices.lay_out(collection, 0) fails TooTangled { holding: "A", volumes: [1, 2, 9] }
}

test "neither a sole copy nor a small hole is blamed, wherever the points run out" {
  rows = "S,Ash,1;30,,1+30,good\nA,Ash,2-29,24,2+20;23-25,good\nB,Bay,2-29,,,good"
  collection = model.collection_of(rows, "1-30")
  expect choices.lay_out(collection, 280) succeeds

  // The first 6 points are paid before A's books have cost anything.
  for points in 6..280 {
    expect choices.lay_out(collection, points) fails TooTangled { holding: "A", volumes: [2, 20] }
  }
}
