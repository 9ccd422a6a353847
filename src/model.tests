// A slow, plain model of SPEC.md, and random consortia and batches to compare it with the
// program on. The model lists the runs one by one, and calls none of the code that it checks.
import random
import ./collection { Collection }
import ./holdings_file
import ./volumes

pub data PlainHolding { library: Int, grade: Int, listed: List<Int> }
pub data PlainBook { holding: Int, library: Int, grade: Int, volumes: List<Int> }

// A run's books are listed by volume, so a bound book appears once for each wanted one in it.
pub data PlainRun { books: List<Int>, switches: Int }

// Whether a question is about the whole journal, or is narrowed by --only.
pub type Scope = whole | narrowed

pub data World {
  published: List<Int>,
  unpublished: List<Int>,
  only: List<Int>?,
  wanted: List<Int>,
  holdings: List<PlainHolding>,
  books: List<PlainBook>,
  lowest_grade: Int,
  max_switches: Int,
  rows: Text,              // the same holdings, written as a file
  collection: Collection,  // what the program read from that
}

pub const grade_names: [Str] = ["poor", "fair", "good", "fine"]

// Writes rising numbers as ranges, such as "1-3, 7".
pub fn ranges(numbers: [Int], separator: Str = ", ") -> Text {
  var parts = List<Text>()
  for first in numbers {
    if numbers.has(first - 1) { continue }
    var last = first
    while numbers.has(last + 1) { last += 1 }
    parts.push(if first == last { "{first}" } else { "{first}-{last}" })
  }

  parts.join(separator)
}

pub fn collection_of(rows: Str, journal: Str, unpublished: Str = "", only: Str = "") -> Collection {
  text = "holding,library,volumes,gaps,bound,grade\n{rows}"
  named = if only.is_empty() { none } else { some(volumes.parse(only)) }
  holdings_file.read(text, volumes.parse(journal), volumes.parse(unpublished), named)
}

// A holding is left out if the model might then have to list more runs than this.
const max_runs = 6.pow(6)

fn most_runs(wanted: [Int], books: [PlainBook]) -> Int {
  starts = books.map(book => book.volumes.filter(own => wanted.has(own)).min())
  var product = 1
  for volume in wanted { product *= max(starts.count(start => start == volume), 1) }
  product
}

// Picks either a stretch of the journal, or volumes here and there. Both include `anchor`.
fn random_only(edit rng: random.Rng, journal: [Int], anchor: Int) -> List<Int> {
  if rng.below(2) == 0 {
    reach = rng.below(journal.size)
    return journal.filter(volume => (volume - anchor).abs() * 2 <= reach + 1)
  }

  var only = List<Int>()
  for volume in journal {
    if volume == anchor or rng.below(3) > 0 { only.push(volume) }
  }

  only
}

// Makes a consortium with gaps, second copies, volumes that were never published, and bound books
// whose volumes needn't be consecutive. Most have up to 6 volumes, 3 libraries and 6 holdings. One
// in four has up to 18 volumes, 5 libraries and 14 holdings, and longer books.
pub fn random_world(seed: u64, scope: Scope = :whole) -> World {
  var rng = random.new(seed)
  is_large = rng.below(4) == 0
  length = if is_large { 7 + rng.below(12) } else { 1 + rng.below(6) }
  start = [0, 1, 1, 97][rng.below(4)]
  last = start + length - 1
  anchor = start + rng.below(length)  // This one is always published.
  var published = List<Int>(), unpublished = List<Int>()
  for volume in start..=last {
    if volume != anchor and rng.below(6) == 0 {
      unpublished.push(volume)
    } else {
      published.push(volume)
    }
  }

  journal = List.filled_by(length, at => start + at)
  only = if scope is :narrowed { some(random_only(edit rng, journal, anchor)) } else { none }
  wanted = published.filter(volume => (only else journal).has(volume))

  var rows = "", holdings = List<PlainHolding>(), books = List<PlainBook>()
  for _ in 0..2 + rng.below(if is_large { 13 } else { 5 }) {
    library = rng.below(if is_large { 5 } else { 3 })
    grade = rng.below(4)
    first = if rng.below(2) == 0 { start } else { start + rng.below(length) }
    end = if rng.below(2) == 0 { last } else { first + rng.below(last - first + 1) }
    var listed = List<Int>(), gaps = List<Int>(), bindings = List<List<Int>>()
    for volume in first..=end {
      if rng.below(6) == 0 {
        if rng.below(3) == 0 { continue }  // The ranges leave it out, so it needn't be a gap.
        gaps.push(volume)
      }

      listed.push(volume)
      if bindings.is_empty() or rng.below(3) >= (if is_large { 2 } else { 1 }) {
        bindings.push([volume])
      } else if is_large and rng.below(4) > 0 {
        bindings[bindings.size - 1].push(volume)
      } else {
        bindings[rng.below(bindings.size)].push(volume)
      }
    }

    added = bindings
      .map(binding => binding.filter(volume => published.has(volume) and not gaps.has(volume)))
      .filter(inside => not inside.is_empty())
      .sorted()
      .map(inside => PlainBook { holding: holdings.size, library, grade, volumes: inside })
    if added.is_empty() or most_runs(wanted, (copy books) + added) > max_runs { continue }

    rng.shuffle(edit bindings)
    bound = bindings.filter(inside => inside.size > 1).map(inside => ranges(inside, "+")).join(";")
    rows.add("H{holdings.size},L{library},\"{ranges(listed)}\",{ranges(gaps, ";")},")
    rows.add("{bound},{grade_names[grade]}\n")
    holdings.push(PlainHolding { library, grade, listed })
    books.append(added)
  }

  World {
    collection: collection_of(rows, "{start}-{last}", ranges(unpublished), ranges(only else [])),
    published,
    unpublished,
    only,
    wanted,
    holdings,
    books,
    lowest_grade: if rng.below(3) == 0 { rng.below(4) } else { 0 },
    max_switches: rng.below((only else journal).size + 1),
    rows,
  }
}

pub data PlainWithdrawal { line: Int, holding: Int, listed: List<Int>, books: List<Int> }

pub data Batch {
  drawn: List<PlainWithdrawal> = [],        // one for each row, even if it takes no book
  withdrawals: List<PlainWithdrawal> = [],  // those that take some. The others' rows are blank.
  file: Text,
}

// Up to 8 withdrawals, which may overlap. Each takes a whole holding, or some of its books, and
// its ranges may pass over gaps and volumes that were never published.
pub fn random_batch(world: World, seed: u64) -> Batch {
  var rng = random.new(seed +% 1), batch = Batch { file: "volumes,holding\n" }
  if world.holdings.is_empty() { return batch }
  for line in 2..2 + rng.below(9) {
    holding = rng.below(world.holdings.size)
    is_whole = rng.below(3) == 0
    var listed = copy world.holdings[holding].listed, books = List<Int>()
    for id, book in world.books {
      if book.holding != holding { continue }
      if is_whole or rng.below(3) > 0 {
        books.push(id)
      } else {
        listed.retain(volume => not book.volumes.has(volume))
      }
    }

    withdrawal = PlainWithdrawal { line, holding, listed, books }
    batch.drawn.push(withdrawal)
    if books.is_empty() {
      batch.file.add(",\n")  // A blank row is skipped, but still has a line number.
    } else {
      cell = if is_whole { "" } else { ranges(listed, ";") }
      batch.file.add("{cell},{["H", " h"][rng.below(2)]}{holding}\n")
      batch.withdrawals.push(withdrawal)
    }
  }

  batch
}

pub fn World.usable(self) -> List<Bool> { @books.map(book => book.grade >= @lowest_grade) }

// Returns every complete run, however often it switches.
pub fn World.all_runs(self) -> List<PlainRun> {
  // Every set of good enough books that has each wanted volume so far, and no wanted one twice.
  var sets: List<List<Int>> = [[]]
  for volume in @wanted {
    var larger = sets.filter(set => set.any(id => @books[id].volumes.has(volume)))
    for id, book in @books {
      if book.grade < @lowest_grade or not book.volumes.has(volume) { continue }
      clashes = @books.map(other => other.volumes.any(v => book.volumes.has(v) and @wanted.has(v)))
      for set in sets {
        if not set.any(other => clashes[other]) { larger.push(set + [id]) }
      }
    }

    sets = larger
  }

  var runs = List<PlainRun>()
  for set in sets {
    books = @wanted.flat_map(volume => set.filter(id => @books[id].volumes.has(volume)))
    var switches = 0
    for at in 1..books.size {
      if @books[books[at - 1]].library != @books[books[at]].library { switches += 1 }
    }

    runs.push(PlainRun { books, switches })
  }

  runs
}

pub fn World.runs(self) -> List<PlainRun> {
  @all_runs().filter(run => run.switches <= @max_switches)
}

// How many libraries have a good enough copy of the volume, once the `gone` books are withdrawn.
fn World.libraries_with(self, volume: Int, gone: [Int]) -> Int {
  var libraries = Set<Int>()
  for id, book in @books {
    if book.grade >= @lowest_grade and book.volumes.has(volume) and not gone.has(id) {
      libraries.add(book.library)
    }
  }

  libraries.size
}

pub fn World.scarce(self, copies: Int) -> List<Int> {
  @wanted.filter(volume => @libraries_with(volume, []) < copies)
}

pub fn World.short_without(self, gone: [Int], copies: Int) -> List<Int> {
  @wanted.filter(volume => {
    left = @libraries_with(volume, gone)
    left < copies and left < @libraries_with(volume, [])
  })
}
