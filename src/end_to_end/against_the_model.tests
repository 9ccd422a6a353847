// Compares each command's whole output and exit code with the model's, on random files.
import random
import unicode
import server/scenarios { CommandResult, run_command, write_file }
import /src/main { with_tool, write_holdings }
import /src/model { Scope }
import /src/model_reports { Expected }
import /src/spellings { respelled }

fn outcome_of(command: Str) -> Expected {
  outcome = run_command(command)
  expect outcome.stderr == ""
  Expected { exit_code: outcome.exit_code, lines: model_reports.unaligned(outcome.stdout) }
}

type Top = Int where 1 <= it <= 5

test "count, list and depends print the model's answers" (seed: u64, top: Top) with scenarios {
  world = model.random_world(seed, each(Scope.all))
  options = model_reports.options(world)
  with_tool(() => {
    write_holdings(world.rows)
    expect outcome_of("count h.csv {options}") == model_reports.count(world)
    expect outcome_of("list h.csv {options} --top {top}") == model_reports.list(world, top)
    expect outcome_of("depends h.csv {options}") == model_reports.depends(world)
  })
}

type BatchCommand = withdraw | trim

// Gives the command a random batch, and expects the model's answer. Returns what was printed.
fn compare(command: BatchCommand, seed: u64, scope: Scope, copies: Int = 1) -> Text {
  world = model.random_world(seed, scope)
  batch = model.random_batch(world, seed)
  write_holdings(world.rows)
  write_file("w.csv", batch.file)
  expected = match command {
    :withdraw => model_reports.withdraw(world, copies, batch)
    :trim => model_reports.trim(world, copies, batch)
  }

  outcome =
    outcome_of("{command.name} h.csv w.csv {model_reports.options(world)} --copies {copies}")
  expect outcome == expected
  outcome.lines.join("\n")
}

test "withdraw prints the model's answer" (seed: u64) with scenarios {
  scope = each(Scope.all)
  with_tool(() => { _ = compare(:withdraw, seed, scope) })
}

test "withdraw prints the model's answer for each verdict, flag and reason" with scenarios {
  set_time_limit(120s)
  scope = each(Scope.all)
  with_tool(() => {
    var output = ""
    for seed in 0..300 { output.add("\n{compare(:withdraw, u64(seed), scope)}") }
    phrases: [Str] = [
      "\nSAFE",
      "\nUNSAFE",
      "fatal alone",
      "fatal with others",
      "Cancel lines",
      "Why: no library has a copy graded",
      "Why: a complete run takes",
      "Why: every volume is held",
      "together, no library has a copy",
      "together, a complete run takes",
      "together, every volume is held",
    ]
    for phrase in phrases { expect output.contains(phrase) }
  })
}

type FewCopies = Int where 1 <= it <= 4

test "withdraw --copies prints the model's answer" (seed: u64, copies: FewCopies) with scenarios {
  scope = each(Scope.all)
  with_tool(() => { _ = compare(:withdraw, seed, scope, copies) })
}

test "withdraw --copies prints the model's answer for each way of being short" with scenarios {
  set_time_limit(120s)
  scope = each(Scope.all)
  with_tool(() => {
    var output = ""
    for seed in 0..300 {
      output.add("\n{compare(:withdraw, u64(seed), scope, 2 + seed % 3 / 2)}")
    }

    phrases: [Str] = [
      "\nSAFE",
      "would leave too few copies",
      "would destroy the last",
      "alone, too few libraries",
      "alone, a complete run takes",
      "together, no library has a copy",
    ]
    for phrase in phrases { expect output.contains(phrase) }

    // These are groups of two and of three.
    short_groups = output.lines().filter(line => line.contains("together, too few libraries"))
    for size in [2, 3] {
      expect short_groups.any(line => line.cut_text("together").0.count(",") == size - 1)
    }
  })
}

test "trim prints the model's answer" (seed: u64, copies: FewCopies) with scenarios {
  scope = each(Scope.all)
  with_tool(() => { _ = compare(:trim, seed, scope, copies) })
}

test "trim prints the model's answer where books stay for the run" with scenarios {
  set_time_limit(120s)
  scope = each(Scope.all)
  with_tool(() => {
    var output = ""
    for seed in 0..500 {
      output.add("\n{compare(:trim, u64(seed), scope, 1 + seed % 3 / 2)}")
    }

    // Only a row of the table has a holding for its second word, and its last cell is for the run.
    rows = output.lines().filter(line => (line.words().get(1) else "").starts_with("H"))
    expect rows.count(row => row[0].is_digit() and not row.ends_with("-")) >= 10
  })
}

test "withdraw calls trim's file safe, but not with any one book that stays" (
  seed: u64,
  copies: FewCopies,
) with scenarios {
  world = model.random_world(seed, each(Scope.all))
  if world.runs().is_empty() { return }

  batch = model.random_batch(world, seed)
  sorted = model_reports.sort_out(world, copies, batch)
  rows = sorted
    .filter(line => not line.going.is_empty())
    .map(line => model_reports.withdrawal_row(world, line.going))
  options = "{model_reports.options(world)} --copies {copies}"
  with_tool(() => {
    write_holdings(world.rows)
    write_file("w.csv", batch.file)
    file = "holding,volumes\n{rows.join("")}"
    expect run_command("trim h.csv w.csv {options} --csv")
      == CommandResult { exit_code: 0, stdout: file }

    write_file("trimmed.csv", file)
    expect outcome_of("withdraw h.csv trimmed.csv {options}").lines[0].starts_with("SAFE")
    for book in sorted.flat_map(line => (copy line.for_copies) + line.for_the_run) {
      write_file("more.csv", file + model_reports.withdrawal_row(world, [book]))
      expect outcome_of("withdraw h.csv more.csv {options}").lines[0].starts_with("UNSAFE")
    }
  })
}

// Writes the model's files with longer names, and spells each name and heading afresh.
fn write_respelled(world: model.World, batch: model.Batch, seed: u64) {
  var rng = random.new(seed +% 2)
  headings = "holding,library,volumes,gaps,bound,grade".split(',')
  var holdings = headings.map(heading => respelled(edit rng, heading)).join(",")
  for id, row in world.rows.lines() {
    library = respelled(edit rng, "Boğaziçi Straße {world.holdings[id].library}")
    rest = row.split(',').list()[2..].join(",")
    holdings.add("\n{respelled(edit rng, "Périodique {id}")},{library},{rest}")
  }

  var withdrawals = "volumes,{respelled(edit rng, "holding")}"
  for row in batch.file.lines()[1..] {
    (listed, holding) = row.cut(',')
    name = (holding else panic("a row has two cells")).upper_ascii().replace("H", "Périodique ")
    withdrawals.add("\n{listed},{respelled(edit rng, name)}")
  }

  write_file("h.csv", holdings)
  write_file("w.csv", withdrawals)
}

// The exit code, the first line and every number, including the one that ends each name.
fn gist(outcome: Expected) -> (Int, Text, List<Text>) {
  numbers = outcome.lines.map(line => {
    // A name is shown as it was typed, so there may be an invisible character inside its number.
    ascii = line.bytes.filter(byte => byte < 128).utf8_lossy()
    unicode
      .split_where(ascii, c => not c.is_digit())
      .filter(digits => not digits.is_empty())
      .join(" ")
  })

  (outcome.exit_code, outcome.lines[0], numbers)
}

test "respelling the names changes no count or verdict" (seed: u64, copies: FewCopies)
    with scenarios {
  world = model.random_world(seed)
  batch = model.random_batch(world, seed)
  options = model_reports.options(world)
  with_tool(() => {
    write_respelled(world, batch, seed)
    expect gist(outcome_of("depends h.csv {options}")) == gist(model_reports.depends(world))
    expect gist(outcome_of("withdraw h.csv w.csv {options} --copies {copies}"))
      == gist(model_reports.withdraw(world, copies, batch))
    expect gist(outcome_of("trim h.csv w.csv {options} --copies {copies}"))
      == gist(model_reports.trim(world, copies, batch))
  })
}
