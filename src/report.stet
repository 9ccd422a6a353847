// Words the answer to each command.
import big { Integer, Nat }
import unicode
import ./collection { Usable }
import ./counting
import ./dependence
import ./run { Run }
import ./search
import ./survey { Survey }
import ./volumes { Volumes }

// `has_run` is true if an acceptable run exists, after any withdrawals.
pub data Report { text: Text, has_run: Bool }

fn with_commas(number: Integer) -> Text {
  digits = "{number}"
  var text = ""
  for at, digit in digits.bytes {
    if at > 0 and (digits.size - at) % 3 == 0 { text.add(",") }
    text.push_char(Char(digit))
  }

  text
}

fn switches(count: Int) -> Text { count.with_noun("switch", "switches") }

fn grade_rule(survey: Survey) -> Text {
  if survey.lowest_grade is :poor { "" } else { " graded {survey.lowest_grade.name} or better" }
}

fn headline(survey: Survey, runs: Integer) -> Text {
  "Complete runs{grade_rule(survey)} with at most {switches(survey.max_switches)}: {with_commas(runs)}\n"
}

// Explains why the `usable` books make no acceptable run.
fn obstacle(survey: Survey, usable: Usable) -> Text {
  missing = survey.collection.missing(usable)
  if not missing.is_empty() {
    return "No library has a copy{grade_rule(survey)} of {missing.phrase()}.\n"
  }

  if search.fewest_switches(survey.layers, usable) is some(fewest) {
    return "A complete run takes at least {switches(fewest)}.\n"
  }

  "Every volume is held, but any complete run would split a bound book.\n"
}

fn no_run(survey: Survey) -> Report {
  Report {
    text: headline(survey, Integer.from_int(0)) + obstacle(survey, survey.usable),
    has_run: false,
  }
}

pub fn count(survey: Survey) -> Report {
  tally = counting.count_runs(survey.layers, survey.usable, survey.max_switches)
  runs = counting.total(tally)
  if runs.is_zero() { return no_run(survey) }

  var rows: List<List<Text>> = [["Switches", "Runs"]]
  for number, ways in tally {
    if not ways.is_zero() { rows.push(["{number}", with_commas(ways)]) }
  }

  Report {
    text: "{headline(survey, runs)}\n{unicode.format_table(rows, [:right, :right])}",
    has_run: true,
  }
}

// Shows a run with a line for each stretch that comes from one holding.
fn run_table(survey: Survey, run: Run) -> Text {
  collection = survey.collection
  var rows = List<List<Text>>()
  for stretch in run.picks.chunks_by(pick => collection.books[pick.book].holding) {
    holding = collection.holdings[collection.books[stretch[0].book].holding]
    taken = Volumes.of_list(stretch.map(pick => pick.volume))
    rows.push([
      "  {taken.text()}",
      collection.libraries[holding.library],
      holding.name,
      holding.grade.name,
    ])
  }

  unicode.format_table(rows, [])
}

pub fn list(survey: Survey, limit: Int) -> Report {
  runs =
    search.best_runs(survey.collection, survey.layers, survey.usable, survey.max_switches, limit)
  best = runs.first() else return no_run(survey)
  fewest = best.switches(survey.collection)
  tally = counting.count_runs(survey.layers, survey.usable, survey.max_switches)

  var text = headline(survey, counting.total(tally))
  text.add("With the fewest, {switches(fewest)}: {with_commas(tally[fewest])}\n")
  for at, run in runs { text.add("\nRun {at + 1}\n{run_table(survey, run)}") }

  unlisted = tally[fewest].sub(Integer.from_int(runs.size))
  if not unlisted.is_zero() {
    text.add("\n... and {with_commas(unlisted)} more. Raise --top to see them.\n")
  }

  Report { text, has_run: true }
}

// Returns `part` as a share of `whole`, rounded down. Only none is "0%", and only all is "100%".
fn share(part: Integer, whole: Integer) -> Text {
  division =
    part.magnitude.mul(Nat.from_u64(100)).div_rem(whole.magnitude) else panic("there are runs")
  if division.quotient.is_zero() and not part.is_zero() { "<1%" } else { "{division.quotient}%" }
}

pub fn depends(survey: Survey) -> Report {
  runs = survey.count(survey.usable)
  if runs.is_zero() { return no_run(survey) }

  collection = survey.collection
  using = dependence.runs_using(survey, collection.holdings.map(holding => holding.books))
  var order = List.filled_by(using.size, id => id)
  order.sort_with((a, b) => using[a].compare(using[b]) > 0)

  var rows: List<List<Text>> = [["Holding", "Library", "Volumes", "Grade", "Runs", "Share"]]
  for id in order {
    holding = collection.holdings[id]
    var row: List<Text> = [
      holding.name,
      collection.libraries[holding.library],
      collection.volumes_in(holding.books).text(),
      holding.grade.name,
      with_commas(using[id]),
      share(using[id], runs),
    ]
    if using[id] == runs { row.push("essential") }
    if not holding.books.any(book => survey.usable[book]) { row.push("below --min-grade") }
    rows.push(row)
  }

  columns = unicode.format_table(rows, [:left, :left, :left, :left, :right, :right])
  Report { text: "{headline(survey, runs)}\n{columns}", has_run: true }
}
