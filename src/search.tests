import ./choices
import ./model

test "finds exactly the model's runs with the fewest switches, in order" (seed: u64, limit: u8) {
  world = model.random_world(seed, each(model.Scope.all))
  layers = choices.lay_out(world.collection)
  fewest = world.all_runs().map(run => run.switches).min()
  expect fewest_switches(layers, world.usable()) == fewest

  expected = world.runs().filter(run => fewest == run.switches).map(run => run.books).sorted()
  found = best_runs(world.collection, layers, world.usable(), world.max_switches, limit)
  expect found.map(run => run.picks.map(pick => Int(pick.book))) == expected.first_items(limit)
  expect found.all(run => run.picks.map(pick => Int(pick.volume)) == world.wanted)
}

test "the longest first stretch isn't always the best start" {
  collection =
    model.collection_of("A,Ash,1-3,,1-3,good\nB,Bay,1-2,,,good\nC,Cove,3-5,,3-4,good", "1-5")
  runs = best_runs(collection, choices.lay_out(collection), collection.graded_at_least(:poor), 4, 9)
  expect runs.map(run => run.picks.map(pick => collection.books[pick.book].holding))
    == [[1, 1, 2, 2, 2]]
}

test "lists a few of a vast number of runs at once" {
  collection = model.collection_of("A,Ash,1-200,,,good\nA2,Ash,1-200,,,good", "1-200")
  expect best_runs(
    collection,
    choices.lay_out(collection),
    collection.graded_at_least(:poor),
    0,
    3,
  ).size == 3
}

test "stays in one library, though there are far more libraries than books of a volume" {
  rows = List.filled_by(40, at => "H{at},L{at},{2 * at + 1}-{2 * at + 3},,,good").join("\n")
  collection = model.collection_of(rows, "1-81")
  expect fewest_switches(choices.lay_out(collection), collection.graded_at_least(:poor)) == 39
}
