// The command line. This is the only module that reads files or prints.
import cli
import io
import ./agreement { Agreement }
import ./collection { Grade }
import ./holdings_file
import ./report { Report }
import ./sheet { Mistake }
import ./survey { Survey }
import ./volumes { Volumes }
import ./withdrawals { Withdrawal }
import ./withdrawals_file

// Joins libraries' partial holdings of a journal into complete runs.
data Options {
  volumes: Required,          // the journal's volumes, such as 1-40
  unpublished: List<Text>,    // those that were never published, such as 15-18,22
  only: List<Text>,           // ask about just these volumes, such as 1-20
  max_switches: SwitchLimit,  // how often a run may change library
  min_grade: Grade = :poor,   // leave out holdings in worse condition
  command: Command,
}

type Command =
  | count(holdings: cli.File)  // count the complete runs
  | list(holdings: cli.File, Listing)  // list the runs with the fewest switches
  | depends(holdings: cli.File)  // show how many runs depend on each holding
  | withdraw(holdings: cli.File, withdrawals: cli.File, Judging)  // check a batch of withdrawals
  // show which of a batch's books can go
  | trim(holdings: cli.File, withdrawals: cli.File, Trimming)

data Listing {
  top: RunLimit = 10,  // list at most N runs
}

data Judging {
  copies: Copies = 1,  // keep each volume in at least N libraries
}

data Trimming {
  copies: Copies = 1,  // keep each volume in at least N libraries
  csv: Bool,           // print just a withdrawals file of what can go
}

type Required = List<Text> where it.size > 0, "give the journal's range, such as 1-40"
type SwitchLimit = Int where it >= 0
type RunLimit = Int where it >= 1
type Copies = Int where it >= 1

Options is cli.Cli {
  volumes as "--volumes RANGES",
  unpublished as "--unpublished RANGES",
  only as "--only RANGES",
  max_switches as "-k --max-switches N",
  min_grade as "--min-grade",
  command as "COMMAND"
}

Listing is cli.Cli { top as "--top N" }
Judging is cli.Cli { copies as "--copies N" }
Trimming is cli.Cli { copies as "--copies N" }

// Why the command couldn't give an answer.
data Refusal { message: Text }

// An option that's given several times names all of their volumes. `journal` shows which commas are
// doubtful, and is none for --volumes itself, where a comma always separates.
fn volumes_option(name: Str, uses: [Text], journal: Volumes?) -> Volumes {
  // Joining them with a comma could make a doubtful one.
  text = uses.filter(one_use => not one_use.is_blank()).join(";")
  named = volumes.parse(text) catch e { fail Refusal { message: "{name}: {e.message()}" } }
  if journal is some(known) {
    volumes.check_commas(text, known) catch e { fail Refusal { message: "{name}: {e.message()}" } }
  }

  named
}

// Returns none if --only wasn't given. Like any range, it may name an unpublished volume.
fn only_option(uses: [Text], journal: Volumes, unpublished: Volumes) -> Volumes? {
  if uses.is_empty() { return none }
  only = volumes_option("--only", uses, journal)
  wanted = only.without(unpublished.spans)
  outside = wanted.without(journal.spans)
  if not outside.is_empty() {
    fail Refusal { message: "--only: the journal's --volumes don't include {outside.text()}" }
  }

  if wanted.is_empty() { fail Refusal { message: "--only has no published volume" } }
  only
}

// Reads a file and parses it, and names the file in any failure.
fn read_file<T: Owned>(file: cli.File, parse: fn(Str) -> T fails Mistake) -> T {
  text = io.read_text(file.path()) catch e { fail Refusal { message: e.unquoted() } }
  parse(text) catch e {
    fail Refusal { message: "{file}: line {e.line}: {e.message}" }
  }
}

fn read_survey(options: Options, holdings: cli.File) -> Survey {
  journal = volumes_option("--volumes", options.volumes, journal: none)
  unpublished = volumes_option("--unpublished", options.unpublished, journal)
  if journal.without(unpublished.spans).is_empty() {
    fail Refusal { message: "--volumes has no published volume" }
  }

  only = only_option(options.only, journal, unpublished)
  collection = read_file(holdings, text => holdings_file.read(text, journal, unpublished, only))
  Survey.new(collection, options.min_grade, options.max_switches) catch e {
    fail Refusal { message: "{holdings}: {e.message()}" }
  }
}

fn read_batch(survey: Survey, withdrawals: cli.File) -> List<Withdrawal> {
  read_file(withdrawals, text => withdrawals_file.read(text, survey.collection))
}

fn answer(options: Options) -> Report {
  match options.command {
    :count(holdings) => report.count(read_survey(options, holdings))
    :list(holdings, listing) => report.list(read_survey(options, holdings), listing.top)
    :depends(holdings) => report.depends(read_survey(options, holdings))
    :withdraw(holdings, withdrawals, judging) => {
      survey = read_survey(options, holdings)
      batch = read_batch(survey, withdrawals)
      report.withdraw(Agreement.new(survey, judging.copies), batch)
    }
    :trim(holdings, withdrawals, trimming) => {
      survey = read_survey(options, holdings)
      batch = read_batch(survey, withdrawals)
      agreement = Agreement.new(survey, trimming.copies)
      if trimming.csv {
        report.trim_as_csv(agreement, batch)
      } else {
        report.trim(agreement, batch)
      }
    }
  }
}

// io.print_error spells out every code but those for colors and styles, one of which hides text.
fn print_message(text: Str) { io.print_error(text.replace("\u{1b}", "\\x1b")) }

fn main() -> u8 {
  options = cli.read<Options>("runs") catch e { return cli.report(e) }
  outcome = answer(options) catch refusal {
    print_message("runs: {refusal.message}")
    return 2
  }

  match outcome.stream {
    :standard_error => print_message(outcome.text.trim_end())
    :standard_output => io.write_stdout(outcome.text) catch e {
      return io.report(3, "runs: output was lost: {e}")
    }
  }

  if outcome.passes { 0 } else { 1 }
}
