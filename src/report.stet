// Words the answer to each command.
import big { Integer, Nat }
import csv
import unicode
import ./agreement { Agreement }
import ./collection { Collection, Usable }
import ./counting
import ./dependence
import ./run { Run }
import ./survey { Survey }
import ./trimming { Fate }
import ./volumes { Volumes }
import ./withdrawals { Advice, FatalGroup, Group, Withdrawal }

pub type Stream = standard_output | standard_error

// `passes` is true if an acceptable run exists, and any batch that was judged is safe.
pub data Report { text: Text, passes: Bool, stream: Stream = :standard_output }

fn with_commas(number: Integer) -> Text {
  digits = "{number}"
  var text = ""
  for at, digit in digits.bytes {
    if at > 0 and (digits.size - at) % 3 == 0 { text.add(",") }
    text.push_char(Char(digit))
  }

  text
}

fn switches(count: Int) -> Text { count.with_noun("switch", "switches") }

fn grade_rule(survey: Survey) -> Text {
  if survey.lowest_grade is :poor { "" } else { " graded {survey.lowest_grade.name} or better" }
}

fn headline(survey: Survey, runs: Integer) -> Text {
  scope = if survey.collection.is_narrowed { " of {survey.collection.wanted.phrase()}" } else { "" }
  limit = switches(survey.max_switches)
  "Complete runs{scope}{grade_rule(survey)} with at most {limit}: {with_commas(runs)}\n"
}

// Explains why the `usable` books make no acceptable run.
fn obstacle(survey: Survey, usable: Usable) -> Text {
  missing = survey.collection.missing(usable)
  if not missing.is_empty() {
    return "no library has a copy{grade_rule(survey)} of {missing.phrase()}"
  }

  if survey.fewest_switches(usable) is some(fewest) {
    return "a complete run takes at least {switches(fewest)}"
  }

  "every volume is held, but any complete run would split a bound book"
}

fn no_run(survey: Survey) -> Report {
  Report {
    text: headline(survey, Integer.from_int(0)) + "Why: {obstacle(survey, survey.usable)}.\n",
    passes: false,
  }
}

pub fn count(survey: Survey) -> Report {
  claim result.passes == (survey.runs(survey.usable) > 0)

  tally = survey.tally(survey.usable)
  runs = counting.total(tally)
  if runs.is_zero() { return no_run(survey) }

  var rows: List<List<Text>> = [["Switches", "Runs"]]
  for number, ways in tally {
    if not ways.is_zero() { rows.push(["{number}", with_commas(ways)]) }
  }

  Report {
    text: "{headline(survey, runs)}\n{unicode.format_table(rows, [:right, :right])}",
    passes: true,
  }
}

// Shows a run with a line for each stretch that comes from one holding.
fn run_table(survey: Survey, run: Run) -> Text {
  collection = survey.collection
  var rows = List<List<Text>>()
  for stretch in run.picks.chunks_by(pick => collection.books[pick.book].holding) {
    holding = collection.holdings[collection.books[stretch[0].book].holding]
    taken = Volumes.of_list(stretch.map(pick => pick.volume))
    rows.push([
      "  {taken.text()}",
      collection.libraries[holding.library],
      holding.name,
      holding.grade.name,
    ])
  }

  unicode.format_table(rows, [])
}

pub fn list(survey: Survey, limit: Int) -> Report {
  claim result.passes == any run: Run { survey.accepts(run, survey.usable) }

  runs = survey.best_runs(survey.usable, limit)
  best = runs.first() else return no_run(survey)
  fewest = best.switches(survey.collection)
  tally = survey.tally(survey.usable)

  var text = headline(survey, counting.total(tally))
  text.add("With the fewest, {switches(fewest)}: {with_commas(tally[fewest])}\n")
  for at, run in runs { text.add("\nRun {at + 1}\n{run_table(survey, run)}") }

  unlisted = tally[fewest].sub(Integer.from_int(runs.size))
  if not unlisted.is_zero() {
    text.add("\n... and {with_commas(unlisted)} more. Raise --top to see them.\n")
  }

  Report { text, passes: true }
}

// Returns `part` as a share of `whole`, rounded down. Only none is "0%", and only all is "100%".
fn share(part: Integer, whole: Integer) -> Text {
  division =
    part.magnitude.mul(Nat.from_u64(100)).div_rem(whole.magnitude) else panic("there are runs")
  if division.quotient.is_zero() and not part.is_zero() { "<1%" } else { "{division.quotient}%" }
}

pub fn depends(survey: Survey) -> Report {
  claim result.passes == (survey.runs(survey.usable) > 0)

  runs = survey.count(survey.usable)
  if runs.is_zero() { return no_run(survey) }

  collection = survey.collection
  using = dependence.runs_using(survey, collection.holdings.map(holding => holding.books))
  var order = List.filled_by(using.size, id => id)
  order.sort_with((a, b) => using[a].compare(using[b]) > 0)

  var rows: List<List<Text>> = [["Holding", "Library", "Volumes", "Grade", "Runs", "Share"]]
  for id in order {
    holding = collection.holdings[id]
    var row: List<Text> = [
      holding.name,
      collection.libraries[holding.library],
      holding.listed.text(),
      holding.grade.name,
      with_commas(using[id]),
      share(using[id], runs),
    ]
    if using[id] == runs { row.push("essential") }
    if not holding.books.any(book => survey.usable[book]) { row.push("below --min-grade") }
    rows.push(row)
  }

  columns = unicode.format_table(rows, [:left, :left, :left, :left, :right, :right])
  Report { text: "{headline(survey, runs)}\n{columns}", passes: true }
}

fn not_judged(survey: Survey) -> Report {
  verdict = "NOT JUDGED: there's no complete run even before these withdrawals.\n"
  Report { text: verdict + no_run(survey).text, passes: false }
}

pub fn withdraw(agreement: Agreement, batch: [Withdrawal]) -> Report {
  // It passes just if some acceptable run needs no book that any row withdraws, and no volume is
  // left short.
  claim result.passes
    == ((any run: Run {
      agreement.survey.accepts(run, agreement.survey.usable) and every withdrawal in batch {
        every pick in run.picks { not withdrawal.books.has(pick.book) }
      }
    }) and not withdrawals.leaves_short(agreement, batch, withdrawals.everything_in(batch)))

  survey = agreement.survey
  match withdrawals.judge(agreement, batch) {
    :no_run_to_lose => not_judged(survey)
    :safe(survivor) => {
      text = "SAFE: a complete run survives all of these withdrawals together.\n"
        + effects(agreement, batch, [])
        + "\nThis run would remain:\n{run_table(survey, survivor)}"
      Report { text, passes: true }
    }
    :unsafe(danger) => {
      harm = if danger.is_ruinous {
        "destroy the last complete run"
      } else {
        "leave too few copies"
      }

      text = "UNSAFE: these withdrawals would {harm}.\n"
        + effects(agreement, batch, danger.advice.fatal_groups)
        + advice_text(agreement, batch, danger.advice)
      Report { text, passes: false }
    }
  }
}

fn volumes_or(volumes: Volumes, if_empty: Str) -> Text {
  if volumes.is_empty() { if_empty } else { volumes.text() }
}

fn scarcity(agreement: Agreement) -> Text {
  libraries = agreement.copies.with_noun("library", "libraries")
  "Volumes in fewer than {libraries} today: {volumes_or(agreement.scarce_volumes(), "none")}\n"
}

// Returns a table with a row for each withdrawal. It starts with the columns that say which one
// that is, and then has `headings`, whose cells come from the withdrawal's position in the batch.
fn batch_rows(
  collection: Collection,
  batch: [Withdrawal],
  headings: [Text],
  cells: fn(Size) -> List<Text>,
) -> List<List<Text>> {
  var rows: List<List<Text>> = [["Line", "Holding", "Library"]]
  rows[0].extend(headings)
  for at, withdrawal in batch {
    holding = collection.holdings[withdrawal.holding]
    var row: List<Text> = ["{withdrawal.line}", holding.name, collection.libraries[holding.library]]
    row.append(cells(at))
    rows.push(row)
  }

  rows
}

// Shows what the whole batch would leave, and what each withdrawal would if it were the only one.
fn effects(agreement: Agreement, batch: [Withdrawal], fatal_groups: [FatalGroup]) -> Text {
  survey = agreement.survey
  all = withdrawals.everything_in(batch)
  runs = survey.count(survey.usable)
  left = survey.count(withdrawals.usable_after(survey, batch, all))
  lost = dependence.runs_using(survey, batch.map(withdrawal => withdrawal.books))
  var flags = Map<Size, Str>()
  for group in fatal_groups {
    for at in group.members {
      edit flag = flags.get_or_insert(at, "fatal with others")
      if group.members.size == 1 { flag = "fatal alone" }
    }
  }

  rows = batch_rows(survey.collection, batch, ["Volumes", "Runs left if alone"], at => {
    var cells: List<Text> = [batch[at].listed.text(), with_commas(runs.sub(lost[at]))]
    if flags.get(at) is some(flag) { cells.push(flag) }
    cells
  })

  var text = "{headline(survey, runs)}Left after the whole batch: {with_commas(left)}\n"
  if agreement.copies > 1 {
    short = withdrawals.short_volumes(agreement, batch, all)
    text.add(
      "{scarcity(agreement)}Volumes that the batch leaves short: {volumes_or(short, "none")}\n"
    )
  }

  "{text}\n{unicode.format_table(rows, [:right, :left, :left, :left, :right])}"
}

// Returns a phrase such as "line 3" or "lines 3, 5".
fn lines(batch: [Withdrawal], group: Group) -> Text {
  numbers = group.map(at => "{batch[at].line}").join(", ")
  if group.size == 1 { "line {numbers}" } else { "lines {numbers}" }
}

fn advice_text(agreement: Agreement, batch: [Withdrawal], advice: Advice) -> Text {
  survey = agreement.survey
  heading = if agreement.copies > 1 { "What makes it unsafe" } else { "What destroys the last run" }
  var text = "\n{heading}:\n"
  for fatal in advice.fatal_groups {
    group = fatal.members
    how = if group.size == 1 { "alone" } else { "together" }
    consequence = if fatal.is_ruinous {
      obstacle(survey, withdrawals.usable_after(survey, batch, group))
    } else {
      "too few libraries have {withdrawals.short_volumes(agreement, batch, group).phrase()}"
    }

    text.add("  After {lines(batch, group)} {how}, {consequence}.\n")
  }

  text.add(
    "\nCancel {lines(batch, advice.to_cancel)}, and any others can go ahead. This run would remain:\n"
  )
  text + run_table(survey, advice.survivor)
}

pub fn trim(agreement: Agreement, batch: [Withdrawal]) -> Report {
  survey = agreement.survey
  trimmed = trimming.trim(agreement, batch) else return not_judged(survey)
  collection = survey.collection
  columns = Fate.all.map(fate => trimmed.books_that(fate, batch))
  rows = batch_rows(collection, batch, ["Can go", "Stays for copies", "Stays for the run"], at => {
    columns.map(books => volumes_or(collection.volumes_in(books[at]), "-"))
  })

  going = columns[Int(Fate.goes)].sum(books => books.sum(id => collection.books[id].volumes.size))
  offered = trimmed.offers.sum(offer => collection.books[offer.book].volumes.size)
  var text = headline(survey, survey.count(survey.usable))
  text.add("Volumes that can go: {going.with_commas()} of {offered.with_commas()}\n")
  if agreement.copies > 1 { text.add(scarcity(agreement)) }
  text.add("\n{unicode.format_table(rows, [:right])}")
  text.add("\nThis run would remain:\n{run_table(survey, trimmed.survivor)}")
  Report { text, passes: true }
}

// Gives a withdrawals file of what can go. Names go in unaltered, so that it can be read back.
pub fn trim_as_csv(agreement: Agreement, batch: [Withdrawal]) -> Report {
  // Where a withdrawals file is expected, nothing else may be printed.
  trimmed = trimming.trim(agreement, batch)
    else return Report { ..not_judged(agreement.survey), stream: :standard_error }
  collection = agreement.survey.collection
  var file = csv.Writer.for_programs(',', line_ending: :lf)
  file.write_row(["holding", "volumes"])
  for at, books in trimmed.books_that(:goes, batch) {
    if books.is_empty() { continue }  // A blank cell would withdraw the whole holding.
    name = collection.holdings[batch[at].holding].name
    file.write_row([name, collection.volumes_in(books).text("; ")])
  }

  Report { text: file.take_text(), passes: true }
}
