import random
import ./collection { Grade }
import ./model { PlainWithdrawal, Scope }

fn flagged_in(advice: Advice) -> List<Group> { advice.fatal_groups.map(group => group.members) }

// Proposes withdrawing each of the named holdings whole, and returns the fatal groups and the
// advice.
fn judged(rows: Str, journal: Str, max_switches: Int, holdings: [Size], copies: Int = 1) -> Text {
  survey = Survey.new(model.collection_of(rows, journal), :poor, max_switches)
  batch = holdings.map(holding => Withdrawal {
    line: 0,
    listed: Volumes.of([]),
    holding,
    books: survey.collection.holdings[holding].books,
  })

  match judge(Agreement.new(survey, copies), batch) {
    :no_run_to_lose => "no run"
    :safe(_) => "safe"
    :unsafe(Danger { advice, .. }) => "{flagged_in(advice)}, cancel {advice.to_cancel}"
  }
}

const two_copies = "A,Ash,1-3,,,good\nB,Bay,1-3,,,good"

test "two withdrawals that are harmless separately are flagged together" {
  expect judged(two_copies, "1-3", 0, [0]) == "safe"
  expect judged(two_copies, "1-3", 0, [1]) == "safe"
  expect judged(two_copies, "1-3", 0, [0, 1]) == "[[0, 1]], cancel [1]"
}

test "three withdrawals are flagged, though any two are harmless" {
  expect judged("{two_copies}\nC,Cove,1-3,,,good", "1-3", 0, [0, 1, 2]) == "[[0, 1, 2]], cancel [2]"
}

test "every fatal pair is flagged, even if one cancellation mends them all" {
  expect judged("A,Ash,1-2,,,good\nB,Bay,1,,,good\nC,Cove,2,,,good", "1-2", 1, [1, 2, 0])
    == "[[0, 2], [1, 2]], cancel [2]"
}

test "no larger group is shown for a cancellation that a pair explains" {
  rows = "A,Ash,1,,,good\nB,Bay,1,,,good\nC,Cove,2,,,good\nD,Dun,1-2,,,good"
  expect judged(rows, "1-2", 1, [0, 1, 2, 3]) == "[[2, 3]], cancel [3]"
}

test "a batch that leaves only runs with too many switches is flagged" {
  rows = "A,Ash,1-2,,,good\nB,Bay,1,,,good\nC,Cove,2,,,good"
  expect judged(rows, "1-2", 0, [0]) == "[[0]], cancel [0]"
  expect judged(rows, "1-2", 1, [0]) == "safe"
}

test "an empty or repeated batch, and a collection that has no run" {
  expect judged(two_copies, "1-3", 0, []) == "safe"
  expect judged(two_copies, "1-3", 0, [0, 0]) == "safe"
  expect judged(two_copies, "1-4", 3, []) == "no run"
  expect judged(two_copies, "1-4", 3, [0]) == "no run"
}

test "a group is fatal once it leaves a volume in too few libraries" {
  rows = "{two_copies}\nC,Cove,1-3,,,good\nD,Dun,1-3,,,good"
  expect judged(rows, "1-3", 0, [0, 1], copies: 2) == "safe"
  expect judged(rows, "1-3", 0, [0, 1, 2], copies: 2) == "[[0, 1, 2]], cancel [2]"
  expect judged(rows, "1-3", 0, [0, 1, 2], copies: 3) == "[[0, 1], [0, 2], [1, 2]], cancel [1, 2]"
  expect judged(rows, "1-3", 0, [0, 1], copies: Int.max_value()) == "[[0], [1]], cancel [0, 1]"
}

test "a pair that destroys the last run is shown, even if both are fatal alone" {
  expect judged(two_copies, "1-3", 0, [0, 1], copies: 2) == "[[0], [1], [0, 1]], cancel [0, 1]"
}

fn withdrawal_of(plain: PlainWithdrawal) -> Withdrawal {
  Withdrawal {
    line: plain.line,
    holding: HoldingId(plain.holding),
    listed: Volumes.of_list(plain.listed.map(volume => Volume(volume))),
    books: plain.books.map(id => BookId(id)),
  }
}

// Returns the size of the largest fatal group, or 0.
fn compare_with_model(seed: u64, scope: Scope) -> Int {
  world = model.random_world(seed, scope)
  batch = model.random_batch(world, seed).drawn.map(plain => withdrawal_of(plain))
  runs = world.runs().map(run => run.books)
  all = List.filled_by(batch.size, at => Size(at))
  survey = Survey.new(world.collection, Grade.all[world.lowest_grade], world.max_switches)
  match judge(Agreement.new(survey, 1), batch) {
    :no_run_to_lose => expect runs.is_empty()
    :safe(run) => expect left_after(runs, batch, all).has(books_of(run))
    :unsafe(Danger { advice, .. }) => {
      flagged = flagged_in(advice)
      expect not runs.is_empty() and left_after(runs, batch, all).is_empty()
      for group in flagged {
        expect is_minimal_and_fatal(runs, batch, group)
          and flagged.count(other => other == group) == 1
      }

      for second in all {
        expect flagged.has([second]) == is_minimal_and_fatal(runs, batch, [second])
        for first in 0..second {
          expect flagged.has([first, second]) == is_minimal_and_fatal(runs, batch, [first, second])
        }
      }

      rest = all.filter(at => not advice.to_cancel.has(at))
      expect left_after(runs, batch, rest).has(books_of(advice.survivor))
      for canceled in advice.to_cancel {
        expect flagged.any(group => group.all(at => at == canceled or rest.has(at)))
      }

      return flagged.map(group => group.size).max() else panic("an unsafe batch has a fatal group")
    }
  }

  0
}

fn books_of(run: Run) -> List<Int> { run.picks.map(pick => Int(pick.book)) }

fn left_after(runs: [List<Int>], batch: [Withdrawal], group: [Size]) -> List<List<Int>> {
  runs.filter(books => not group.any(at => batch[at].books.any(book => books.has(book))))
}

fn is_minimal_and_fatal(runs: [List<Int>], batch: [Withdrawal], group: [Size]) -> Bool {
  left_after(runs, batch, group).is_empty()
    and group.all(
      spared => not left_after(runs, batch, group.filter(at => at != spared)).is_empty()
    )
}

test "the verdict agrees with the model" (seed: u64) {
  _ = compare_with_model(seed, each(Scope.all))
}

test "the verdict agrees with the model for fatal groups of each size" {
  scope = each(Scope.all)
  var sizes = Set<Int>()
  for seed in 0..1_000 { sizes.add(compare_with_model(u64(seed), scope)) }
  expect sizes.has_all(Set.of([0, 1, 2, 3, 4]))
}

test "in a batch with a row for each book, just the ruinous rows and pairs are found" (seed: u64) {
  var rng = random.new(seed), rows = "A,A,1-16,,,good"
  for library in 0..1 + rng.below(4) {
    var held: List<Int> = [1 + rng.below(16)]
    for volume in 1..=16 {
      if rng.below(3) > 0 { held.push(volume) }
    }

    rows.add("\nH{library},L{library},{held.map(volume => "{volume}").join(";")},,,good")
  }

  survey = Survey.new(model.collection_of(rows, "1-16"), :poor, rng.below(6))
  var batch = List<Withdrawal>()
  for id, book in survey.collection.books.first_items(24) {
    batch.push(Withdrawal { line: id, holding: book.holding, listed: Volumes.of([]), books: [id] })
  }

  rng.shuffle(edit batch)
  is_single = everything_in(batch).map(at => survivor(survey, batch, [at]) is none)
  var expected = List<Group>()
  for second in 0..batch.size {
    if is_single[second] { expected.push([second]) }
    for first in 0..second {
      if is_single[first] or is_single[second] { continue }
      if survivor(survey, batch, [first, second]) is none { expected.push([first, second]) }
    }
  }

  today = survivor(survey, batch, []) else panic("A is a run")
  expect ruinous_singles_and_pairs(survey, batch, today).sorted() == expected.sorted()
}
