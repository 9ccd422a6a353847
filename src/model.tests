// A slow, plain model of SPEC.md, and small random consortia to compare it with the program on.
// The model tries sets of books one by one, and calls none of the code that it checks.
import random
import ./collection { Collection }
import ./holdings_file
import ./volumes

pub data PlainBook { holding: Int, library: Int, grade: Int, volumes: List<Int> }

// A run's books are listed by volume, so a bound book appears once for each of its volumes.
pub data PlainRun { books: List<Int>, switches: Int }

pub data World {
  published: List<Int>,
  holding_count: Int,
  books: List<PlainBook>,
  lowest_grade: Int,
  max_switches: Int,
  collection: Collection,  // what the program read from the same holdings, written as a file
}

const grade_names: [Str] = ["poor", "fair", "good", "fine"]

fn numbers(list: [Int], separator: Str) -> Text { list.map(n => "{n}").join(separator) }

pub fn collection_of(rows: Str, journal: Str, unpublished: Str = "") -> Collection {
  text = "holding,library,volumes,gaps,bound,grade\n{rows}"
  holdings_file.read(text, volumes.parse(journal), volumes.parse(unpublished))
}

// Makes up to 6 volumes, 3 libraries and 6 holdings, with gaps, second copies, volumes that were
// never published, and bound books whose volumes needn't be consecutive.
pub fn random_world(seed: u64) -> World {
  var rng = random.new(seed)
  last = 1 + rng.below(6)
  anchor = 1 + rng.below(last)  // This one is always published.
  var published = List<Int>(), unpublished = List<Int>()
  for volume in 1..=last {
    if volume != anchor and rng.below(6) == 0 {
      unpublished.push(volume)
    } else {
      published.push(volume)
    }
  }

  var rows = "", books = List<PlainBook>(), holding = 0
  for _ in 0..2 + rng.below(5) {
    library = rng.below(3)
    grade = rng.below(4)
    first = if rng.below(2) == 0 { 1 } else { 1 + rng.below(last) }
    end = if rng.below(2) == 0 { last } else { first + rng.below(last - first + 1) }
    var gaps = List<Int>(), contents = List<List<Int>>()
    for volume in first..=end {
      if rng.below(6) == 0 {
        gaps.push(volume)
      } else if published.has(volume) {
        if contents.is_empty() or rng.below(3) > 0 {
          contents.push([volume])
        } else {
          contents[rng.below(contents.size)].push(volume)
        }
      }
    }

    if contents.is_empty() { continue }
    for inside in contents {
      books.push(PlainBook { holding, library, grade, volumes: inside })
    }

    bound = contents.filter(inside => inside.size > 1).map(inside => numbers(inside, "+")).join(";")
    rows.add(
      "H{holding},L{library},{first}-{end},{numbers(gaps, ";")},{bound},{grade_names[grade]}\n"
    )
    holding += 1
  }

  World {
    collection: collection_of(rows, "1-{last}", numbers(unpublished, ",")),
    published,
    holding_count: holding,
    books,
    lowest_grade: if rng.below(3) == 0 { rng.below(4) } else { 0 },
    max_switches: rng.below(last + 1),
  }
}

pub fn World.usable(self) -> List<Bool> { @books.map(book => book.grade >= @lowest_grade) }

// Returns every complete run, however often it switches.
pub fn World.all_runs(self) -> List<PlainRun> {
  // Every set of good enough books in which no volume appears twice.
  var sets: List<List<Int>> = [[]]
  for id, book in @books {
    if book.grade < @lowest_grade { continue }
    with_room =
      sets.filter(set => not set.any(other => @books[other].volumes.any(v => book.volumes.has(v))))
    for set in with_room { sets.push(set + [id]) }
  }

  var runs = List<PlainRun>()
  for set in sets {
    books = @published.flat_map(volume => set.filter(id => @books[id].volumes.has(volume)))
    if books.size < @published.size { continue }
    var switches = 0
    for at in 1..books.size {
      if @books[books[at - 1]].library != @books[books[at]].library { switches += 1 }
    }

    runs.push(PlainRun { books, switches })
  }

  runs
}

pub fn World.runs(self) -> List<PlainRun> {
  @all_runs().filter(run => run.switches <= @max_switches)
}
