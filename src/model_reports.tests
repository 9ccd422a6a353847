// What each command should print, worked out from the model's list of runs. A table's cells are
// separated by one space here, so compare these with output that has been through `unaligned`.
import ./model { PlainRun, World, grade_names, ranges }

pub data Expected { exit_code: Int, lines: List<Text> }

pub fn unaligned(output: Str) -> List<Text> {
  output.lines().map(line => line.words().list().join(" "))
}

pub fn options(world: World) -> Text {
  journal = ranges(((copy world.published) + world.unpublished).sorted(), ",")
  unpublished = if world.unpublished.is_empty() {
    ""
  } else {
    " --unpublished {ranges(world.unpublished, ",")}"
  }

  "--volumes {journal}{unpublished} -k {world.max_switches} --min-grade {grade_names[world.lowest_grade]}"
}

fn switches(number: Int) -> Text {
  if number == 1 { "1 switch" } else { "{number} switches" }
}

fn grade_rule(world: World) -> Text {
  if world.lowest_grade == 0 { "" } else { " graded {grade_names[world.lowest_grade]} or better" }
}

fn headline(world: World, runs: Int) -> Text {
  "Complete runs{grade_rule(world)} with at most {switches(world.max_switches)}: {runs.with_commas()}"
}

// Why no run is acceptable, if the `gone` books are withdrawn. `left` is the complete runs without
// them, however often they switch.
fn obstacle(world: World, gone: [Int], left: [PlainRun]) -> Text {
  var missing = copy world.published
  for id, book in world.books {
    if book.grade >= world.lowest_grade and not gone.has(id) {
      missing.retain(volume => not book.volumes.has(volume))
    }
  }

  if not missing.is_empty() {
    noun = if missing.size == 1 { "volume" } else { "volumes" }
    "no library has a copy{grade_rule(world)} of {noun} {ranges(missing)}"
  } else if left.map(run => run.switches).min() is some(fewest) {
    "a complete run takes at least {switches(fewest)}"
  } else {
    "every volume is held, but any complete run would split a bound book"
  }
}

fn no_run(world: World) -> Expected {
  Expected {
    exit_code: 1,
    lines: [headline(world, 0), "Why: {obstacle(world, [], world.all_runs())}."],
  }
}

fn run_table(world: World, run: PlainRun) -> List<Text> {
  var lines = List<Text>(), stretch = List<Int>()
  for at, id in run.books {
    book = world.books[id]
    stretch.push(world.published[at])
    if run.books.get(at + 1) is some(next) and world.books[next].holding == book.holding {
      continue
    }

    lines.push("{ranges(stretch)} L{book.library} H{book.holding} {grade_names[book.grade]}")
    stretch.clear()
  }

  lines
}

// The runs that tie for the fewest switches, in the order that they're listed.
fn best_of(runs: [PlainRun]) -> List<PlainRun> {
  fewest = runs.map(run => run.switches).min()
  runs.filter(run => fewest == run.switches).sorted_by(run => run.books[..])
}

pub fn count(world: World) -> Expected {
  runs = world.runs()
  if runs.is_empty() { return no_run(world) }

  var lines: List<Text> = [headline(world, runs.size), "", "Switches Runs"]
  for number in 0..=world.max_switches {
    ways = runs.count(run => run.switches == number)
    if ways > 0 { lines.push("{number} {ways.with_commas()}") }
  }

  Expected { exit_code: 0, lines }
}

pub fn list(world: World, top: Int) -> Expected {
  runs = world.runs()
  if runs.is_empty() { return no_run(world) }

  best = best_of(runs)
  var lines: List<Text> = [
    headline(world, runs.size),
    "With the fewest, {switches(best[0].switches)}: {best.size.with_commas()}",
  ]
  for at, run in best.first_items(top) {
    lines.append(["", "Run {at + 1}"])
    lines.append(run_table(world, run))
  }

  if best.size > top {
    lines.append(["", "... and {(best.size - top).with_commas()} more. Raise --top to see them."])
  }

  Expected { exit_code: 0, lines }
}

pub fn depends(world: World) -> Expected {
  runs = world.runs()
  if runs.is_empty() { return no_run(world) }

  var rows = List<(Int, Text)>()
  for id, holding in world.holdings {
    lost = runs.count(run => run.books.any(book => world.books[book].holding == id))
    percent = 100 * lost / runs.size
    var row = "H{id} L{holding.library} {ranges(holding.listed)} {grade_names[holding.grade]} "
    row.add(
      if lost > 0 and percent == 0 { "{lost} <1%" } else { "{lost.with_commas()} {percent}%" }
    )
    if lost == runs.size { row.add(" essential") }
    if holding.grade < world.lowest_grade { row.add(" below --min-grade") }
    rows.push((lost, row))
  }

  var lines: List<Text> = [
    headline(world, runs.size),
    "",
    "Holding Library Volumes Grade Runs Share",
  ]
  for (_, row) in rows.sorted_by(((lost, _)) => -lost) { lines.push(row) }
  Expected { exit_code: 0, lines }
}
