import random
import ./collection { Grade }
import ./model

test "the runs that use a holding, or any set of books, agree with the model" (seed: u64) {
  world = model.random_world(seed, each(model.Scope.all))
  survey = Survey.new(world.collection, Grade.all[world.lowest_grade], world.max_switches)
  runs = world.runs()

  by_holding = runs_using(survey, world.collection.holdings.map(holding => holding.books))
  expect by_holding.size == world.holdings.size
  for holding, count in by_holding {
    expect count.to_int()
      == runs.count(run => run.books.any(id => world.books[id].holding == holding))
  }

  var rng = random.new(seed +% 1), group = List<BookId>()
  for id in reverse 0..world.books.size {
    if rng.below(4) == 0 { group.push(id) }
  }

  expect runs_using(survey, [group])[0].to_int()
    == runs.count(run => run.books.any(id => group.has(id)))
}

test "on a long journal, a holding's runs are those that are lost without it" {
  collection = model.collection_of(
    "A,Ash,1-90,40,1-9;38-42,good\nB,Bay,1-120,7,5-8,good\nB2,Bay,30-100,,,good\nC,Cove,60-120,,61+99,good",
    "1-120",
    "50-52",
  )
  survey = Survey.new(collection, :poor, 12)
  counts = runs_using(survey, collection.holdings.map(holding => holding.books))
  for id, count in counts {
    left = survey.count(collection.books.map(book => book.holding != id))
    expect count.add(left) == survey.count(survey.usable)
    expect count.to_int() is none  // It's beyond 64 bits.
  }
}
