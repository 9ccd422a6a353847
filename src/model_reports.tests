// What each command should print, worked out from the model's list of runs. A table's cells are
// separated by one space here, so compare these with output that has been through `unaligned`.
import ./model { Batch, PlainRun, World, grade_names, ranges }

pub data Expected { exit_code: Int, lines: List<Text> }

pub fn unaligned(output: Str) -> List<Text> {
  output.lines().map(line => line.words().list().join(" "))
}

pub fn options(world: World) -> Text {
  journal = ranges(((copy world.published) + world.unpublished).sorted(), ",")
  unpublished = if world.unpublished.is_empty() {
    ""
  } else {
    " --unpublished {ranges(world.unpublished, ",")}"
  }

  only = if world.only is some(named) { " --only {ranges(named, ",")}" } else { "" }
  grade = grade_names[world.lowest_grade]
  "--volumes {journal}{unpublished}{only} -k {world.max_switches} --min-grade {grade}"
}

fn switches(number: Int) -> Text {
  if number == 1 { "1 switch" } else { "{number} switches" }
}

fn grade_rule(world: World) -> Text {
  if world.lowest_grade == 0 { "" } else { " graded {grade_names[world.lowest_grade]} or better" }
}

fn headline(world: World, runs: Int) -> Text {
  noun = if world.wanted.size == 1 { "volume" } else { "volumes" }
  scope = if world.only is none { "" } else { " of {noun} {ranges(world.wanted)}" }
  limit = switches(world.max_switches)
  "Complete runs{scope}{grade_rule(world)} with at most {limit}: {runs.with_commas()}"
}

// Why no run is acceptable, if the `gone` books are withdrawn. `left` is the complete runs without
// them, however often they switch.
fn obstacle(world: World, gone: [Int], left: [PlainRun]) -> Text {
  var missing = copy world.wanted
  for id, book in world.books {
    if book.grade >= world.lowest_grade and not gone.has(id) {
      missing.retain(volume => not book.volumes.has(volume))
    }
  }

  if not missing.is_empty() {
    noun = if missing.size == 1 { "volume" } else { "volumes" }
    "no library has a copy{grade_rule(world)} of {noun} {ranges(missing)}"
  } else if left.map(run => run.switches).min() is some(fewest) {
    "a complete run takes at least {switches(fewest)}"
  } else {
    "every volume is held, but any complete run would split a bound book"
  }
}

fn no_run(world: World) -> Expected {
  Expected {
    exit_code: 1,
    lines: [headline(world, 0), "Why: {obstacle(world, [], world.all_runs())}."],
  }
}

fn run_table(world: World, run: PlainRun) -> List<Text> {
  var lines = List<Text>(), stretch = List<Int>()
  for at, id in run.books {
    book = world.books[id]
    stretch.push(world.wanted[at])
    if run.books.get(at + 1) is some(next) and world.books[next].holding == book.holding {
      continue
    }

    lines.push("{ranges(stretch)} L{book.library} H{book.holding} {grade_names[book.grade]}")
    stretch.clear()
  }

  lines
}

// The runs that tie for the fewest switches, in the order that they're listed.
fn best_of(runs: [PlainRun]) -> List<PlainRun> {
  fewest = runs.map(run => run.switches).min()
  runs.filter(run => fewest == run.switches).sorted_by(run => run.books[..])
}

pub fn count(world: World) -> Expected {
  runs = world.runs()
  if runs.is_empty() { return no_run(world) }

  var lines: List<Text> = [headline(world, runs.size), "", "Switches Runs"]
  for number in 0..=world.max_switches {
    ways = runs.count(run => run.switches == number)
    if ways > 0 { lines.push("{number} {ways.with_commas()}") }
  }

  Expected { exit_code: 0, lines }
}

pub fn list(world: World, top: Int) -> Expected {
  runs = world.runs()
  if runs.is_empty() { return no_run(world) }

  best = best_of(runs)
  var lines: List<Text> = [
    headline(world, runs.size),
    "With the fewest, {switches(best[0].switches)}: {best.size.with_commas()}",
  ]
  for at, run in best.first_items(top) {
    lines.append(["", "Run {at + 1}"])
    lines.append(run_table(world, run))
  }

  if best.size > top {
    lines.append(["", "... and {(best.size - top).with_commas()} more. Raise --top to see them."])
  }

  Expected { exit_code: 0, lines }
}

pub fn depends(world: World) -> Expected {
  runs = world.runs()
  if runs.is_empty() { return no_run(world) }

  var rows = List<(Int, Text)>()
  for id, holding in world.holdings {
    lost = runs.count(run => run.books.any(book => world.books[book].holding == id))
    percent = 100 * lost / runs.size
    var row = "H{id} L{holding.library} {ranges(holding.listed)} {grade_names[holding.grade]} "
    row.add(
      if lost > 0 and percent == 0 { "{lost} <1%" } else { "{lost.with_commas()} {percent}%" }
    )
    if lost == runs.size { row.add(" essential") }
    if holding.grade < world.lowest_grade { row.add(" below --min-grade") }
    rows.push((lost, row))
  }

  var lines: List<Text> = [
    headline(world, runs.size),
    "",
    "Holding Library Volumes Grade Runs Share",
  ]
  for (_, row) in rows.sorted_by(((lost, _)) => -lost) { lines.push(row) }
  Expected { exit_code: 0, lines }
}

// A group is some of a batch's withdrawals, by their positions in it.
fn books_in(batch: Batch, group: [Int]) -> List<Int> {
  group.flat_map(at => batch.withdrawals[at].books)
}

fn left_after(runs: [PlainRun], batch: Batch, group: [Int]) -> List<PlainRun> {
  gone = books_in(batch, group)
  runs.filter(run => not run.books.any(book => gone.has(book)))
}

fn destroys_the_last(runs: [PlainRun], batch: Batch, group: [Int]) -> Bool {
  gone = books_in(batch, group)
  runs.all(run => run.books.any(book => gone.has(book)))
}

fn is_fatal(world: World, copies: Int, runs: [PlainRun], batch: Batch, group: [Int]) -> Bool {
  destroys_the_last(runs, batch, group)
    or not world.short_without(books_in(batch, group), copies).is_empty()
}

// The two fail the test together, though neither does alone.
fn only_together(first: Int, second: Int, fails_test: fn([Int]) -> Bool) -> Bool {
  fails_test([first, second]) and not fails_test([first]) and not fails_test([second])
}

data Advice { approved: List<Int>, canceled: List<Int>, fatal_groups: List<List<Int>> }

fn advise(world: World, copies: Int, runs: [PlainRun], batch: Batch) -> Advice {
  var advice = Advice { approved: [], canceled: [], fatal_groups: [] }
  for at in 0..batch.withdrawals.size {
    if is_fatal(world, copies, runs, batch, [at]) { advice.fatal_groups.push([at]) }
    for earlier in 0..at {
      if only_together(earlier, at, some_of => is_fatal(world, copies, runs, batch, some_of))
          or only_together(earlier, at, some_of => destroys_the_last(runs, batch, some_of)) {
        advice.fatal_groups.push([earlier, at])
      }
    }

    var group = (copy advice.approved) + [at]
    if not is_fatal(world, copies, runs, batch, group) {
      advice.approved.push(at)
      continue
    }

    advice.canceled.push(at)
    if advice.fatal_groups.any(known => known.all(other => group.has(other))) { continue }

    // The cancellation is blamed on the earliest volumes, and then rows, that explain it.
    suspects = advice.approved.sorted_by(other => {
      batch.withdrawals[other].books.map(id => world.books[id].volumes[0]).min() else 0
    })

    for spared in suspects.reversed() {
      rest = group.filter(other => other != spared)
      if is_fatal(world, copies, runs, batch, rest) { group = rest }
    }

    advice.fatal_groups.push(group)
  }

  advice.fatal_groups.sort_by(group => (group.size, group[..]))
  advice
}

fn ranges_or(numbers: [Int], if_empty: Str) -> Text {
  if numbers.is_empty() { if_empty } else { ranges(numbers) }
}

fn scarce_line(world: World, copies: Int) -> Text {
  "Volumes in fewer than {copies} libraries today: {ranges_or(world.scarce(copies), "none")}"
}

fn line_numbers(batch: Batch, group: [Int]) -> Text {
  noun = if group.size == 1 { "line" } else { "lines" }
  "{noun} {group.map(at => "{batch.withdrawals[at].line}").join(", ")}"
}

fn effects(
  world: World,
  copies: Int,
  runs: [PlainRun],
  batch: Batch,
  advice: Advice,
) -> List<Text> {
  all = List.filled_by(batch.withdrawals.size, at => Int(at))
  left = left_after(runs, batch, all)
  var lines: List<Text> = [
    headline(world, runs.size),
    "Left after the whole batch: {left.size.with_commas()}",
  ]
  if copies > 1 {
    short = world.short_without(books_in(batch, all), copies)
    lines.push(scarce_line(world, copies))
    lines.push("Volumes that the batch leaves short: {ranges_or(short, "none")}")
  }

  lines.append(["", "Line Holding Library Volumes Runs left if alone"])
  for at, withdrawal in batch.withdrawals {
    alone = left_after(runs, batch, [at]).size
    library = world.holdings[withdrawal.holding].library
    var row = "{withdrawal.line} H{withdrawal.holding} L{library} {ranges(withdrawal.listed)}"
    row.add(" {alone.with_commas()}")
    if is_fatal(world, copies, runs, batch, [at]) {
      row.add(" fatal alone")
    } else if advice.fatal_groups.any(group => group.has(at)) {
      row.add(" fatal with others")
    }

    lines.push(row)
  }

  lines
}

fn not_judged(world: World) -> Expected {
  var lines: List<Text> = ["NOT JUDGED: there's no complete run even before these withdrawals."]
  lines.append(no_run(world).lines)
  Expected { exit_code: 1, lines }
}

pub fn withdraw(world: World, copies: Int, batch: Batch) -> Expected {
  runs = world.runs()
  if runs.is_empty() { return not_judged(world) }

  advice = advise(world, copies, runs, batch)
  remaining = run_table(world, best_of(left_after(runs, batch, advice.approved))[0])
  var lines = effects(world, copies, runs, batch, advice)
  if advice.canceled.is_empty() {
    lines.insert(0, "SAFE: a complete run survives all of these withdrawals together.")
    lines.append(["", "This run would remain:"])
    return Expected { exit_code: 0, lines: lines + remaining }
  }

  if destroys_the_last(runs, batch, (copy advice.approved) + advice.canceled) {
    lines.insert(0, "UNSAFE: these withdrawals would destroy the last complete run.")
  } else {
    lines.insert(0, "UNSAFE: these withdrawals would leave too few copies.")
  }

  lines.append([
    "",
    if copies > 1 { "What makes it unsafe:" } else { "What destroys the last run:" },
  ])
  all_runs = world.all_runs()
  for group in advice.fatal_groups {
    how = if group.size == 1 { "alone" } else { "together" }
    short = world.short_without(books_in(batch, group), copies)
    why = if destroys_the_last(runs, batch, group) {
      obstacle(world, books_in(batch, group), left_after(all_runs, batch, group))
    } else {
      "too few libraries have {if short.size == 1 { "volume" } else { "volumes" }} {ranges(short)}"
    }

    lines.push("After {line_numbers(batch, group)} {how}, {why}.")
  }

  cancel = line_numbers(batch, advice.canceled)
  lines.append(["", "Cancel {cancel}, and any others can go ahead. This run would remain:"])
  Expected { exit_code: 1, lines: lines + remaining }
}

fn volumes_in(world: World, books: [Int]) -> List<Int> {
  books.flat_map(id => world.books[id].volumes).sorted()
}

// The books that are first named by one withdrawal, by what becomes of them.
pub data Sorted { going: List<Int> = [], for_copies: List<Int> = [], for_the_run: List<Int> = [] }

pub fn sort_out(world: World, copies: Int, batch: Batch) -> List<Sorted> {
  var lines = List<Sorted>(), offered = List<Int>(), gone = List<Int>(), left = world.runs()
  for withdrawal in batch.withdrawals {
    var line = Sorted {}
    for id in withdrawal.books.sorted_by(id => world.books[id].volumes[0]) {
      if offered.has(id) { continue }
      offered.push(id)
      if not world.short_without((copy gone) + [id], copies).is_empty() {
        line.for_copies.push(id)
      } else if left.all(run => run.books.has(id)) {
        line.for_the_run.push(id)
      } else {
        line.going.push(id)
        gone.push(id)
        left.retain(run => not run.books.has(id))
      }
    }

    lines.push(line)
  }

  lines
}

pub fn trim(world: World, copies: Int, batch: Batch) -> Expected {
  runs = world.runs()
  if runs.is_empty() { return not_judged(world) }

  sorted = sort_out(world, copies, batch)
  gone = sorted.flat_map(line => line.going)
  offered = Set.of(batch.withdrawals.flat_map(withdrawal => withdrawal.books)).keys()
  var lines: List<Text> = [
    headline(world, runs.size),
    "Volumes that can go: {volumes_in(world, gone).size} of {volumes_in(world, offered).size}",
  ]
  if copies > 1 { lines.push(scarce_line(world, copies)) }

  lines.append(["", "Line Holding Library Can go Stays for copies Stays for the run"])
  for at, withdrawal in batch.withdrawals {
    cells = [sorted[at].going, sorted[at].for_copies, sorted[at].for_the_run].map(
      books => ranges_or(volumes_in(world, books), "-")
    )
    library = world.holdings[withdrawal.holding].library
    lines.push("{withdrawal.line} H{withdrawal.holding} L{library} {cells.join(" ")}")
  }

  left = runs.filter(run => not run.books.any(book => gone.has(book)))
  lines.append(["", "This run would remain:"])
  Expected { exit_code: 0, lines: lines + run_table(world, best_of(left)[0]) }
}

// Returns a row of a withdrawals file for these books, which are from one holding.
pub fn withdrawal_row(world: World, books: [Int]) -> Text {
  "H{world.books[books[0]].holding},{ranges(volumes_in(world, books), "; ")}\n"
}
