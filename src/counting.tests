import ./choices
import ./collection { Grade }
import ./model

fn counts(
  rows: Str,
  journal: Str,
  max_switches: Int,
  unpublished: Str = "",
  only: Str = "",
) -> Text {
  collection = model.collection_of(rows, journal, unpublished, only)
  usable = collection.graded_at_least(:poor)
  count_runs(choices.lay_out(collection), usable, max_switches).map(runs => "{runs}").join(" ")
}

test "counts the runs with each number of switches" {
  expect counts("A,Ash,1-3,,,good\nB,Bay,1-3,,,good", "1-3", 2) == "2 4 2"
  expect counts("A,Ash,1-3,,,good\nB,Bay,1-3,,,good", "1-3", 1) == "2 4"
  expect counts("A,Ash,1-3,,,good\nB,Bay,1-3,,,good", "1-3", Int.max_value()) == "2 4 2"
}

test "a second copy makes another run, but no switch" {
  expect counts("A,Ash,1-2,,,good\nA2,Ash,2,,,good", "1-2", 1) == "2 0"
}

test "bound books that overlap can't be joined" {
  expect counts("A,Ash,1-2,,1-2,good\nB,Bay,2-3,,2-3,good", "1-3", 2) == "0 0 0"
}

test "a hole in a bound book is filled from elsewhere" {
  expect counts("A,Ash,1-3,2,1-3,good\nB,Bay,2,,,good", "1-3", 2) == "0 0 1"
  expect counts("A,Ash,1-3,2,1-3,good\nB,Bay,2-4,3,2-4,good", "1-4", 3) == "0 0 0 1"
}

test "a run passes over volumes that were never published" {
  expect counts("A,Ash,1,,,good\nB,Bay,4,,,good", "1-4", 1, unpublished: "2-3") == "0 1"
}

test "a run switches across volumes that aren't wanted" {
  expect counts("A,Ash,1-2,,,good\nB,Bay,4,,,good", "1-4", 1, only: "1,4") == "0 1"
}

test "bound books can be joined if they only overlap where they aren't wanted" {
  rows = "A,Ash,1-3,,1-3,good\nB,Bay,3-5,,3-5,good"
  expect counts(rows, "1-5", 1, only: "1-2,4-5") == "0 1"
  expect counts(rows, "1-5", 1, only: "2-4") == "0 0"
}

test "a journal far longer than its holdings has no run" {
  expect counts("A,Ash,1-3,,,good", "1-9223372036854775807", 0) == "0"
  expect counts("", "1-3", 5) == "0"
}

test "a count too large for 64 bits is exact" {
  collection = model.collection_of("A,Ash,1-100,,,good\nB,Bay,1-100,,,good", "1-100")
  runs = count_runs(choices.lay_out(collection), collection.graded_at_least(:poor), 99)
  expect total(runs) == Integer.from_int(2).pow(100)
}

test "the counts agree with the model" (seed: u64) {
  world = model.random_world(seed, each(model.Scope.all))
  usable = world.collection.graded_at_least(Grade.all[world.lowest_grade])
  expect usable == world.usable()

  expected = world.runs()
  runs = count_runs(choices.lay_out(world.collection), usable, world.max_switches)
  expect total(runs).to_int() == expected.size
  for switches, ways in runs {
    expect ways.to_int() == expected.count(run => run.switches == switches)
  }
}

test "the random consortia include long ones that have runs" {
  worlds = List.filled_by(200, seed => model.random_world(u64(seed)))
  long = worlds.filter(world => world.published.size > 10 and world.holdings.size > 6)
  expect long.count(world => not world.runs().is_empty()) >= 3
}
