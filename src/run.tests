import ./model

// Books 0 and 1 are Ash's 1-2 and 4. Books 2 to 4 are Bay's 1, 2 and 4.
fn sample() -> Collection {
  model.collection_of("A,Ash,1-4,,1-2,good\nB,Bay,1-4,,,good", "1-4", "3")
}

fn run_of(picks: [(Int, Int)]) -> Run {
  Run { picks: picks.map(((volume, book)) => Pick { volume, book }) }
}

fn passes(picks: [(Int, Int)]) -> Bool {
  run_of(picks).passes_check(sample(), List.filled(5, true))
}

test "the check passes a complete run, and no other" {
  expect passes([(1, 0), (2, 0), (4, 4)])
  expect not passes([(1, 0), (2, 3), (4, 4)])          // splits a bound book
  expect not passes([(1, 0), (2, 0)])                  // lacks a volume
  expect not passes([(1, 0), (2, 0), (4, 1), (4, 4)])  // has one twice
  expect not passes([(1, 0), (2, 0), (3, 1), (4, 1)])  // has one that was never published
  expect not passes([(1, 2), (2, 2), (4, 4)])          // takes one from a book that lacks it
  expect not run_of([(1, 0), (2, 0), (4, 4)])
    .passes_check(sample(), [true, true, true, true, false])
}

test "counts each change of library" {
  expect run_of([(1, 0), (2, 0), (4, 1)]).switches(sample()) == 0
  expect run_of([(1, 0), (2, 0), (4, 4)]).switches(sample()) == 1
}
