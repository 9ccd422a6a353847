// These tests run the real main on a simulated machine.
import csv
import server/scenarios { CommandResult, run_command, write_file }

const example_holdings: [u8] = embed "../examples/holdings.csv"
const example_withdrawals: [u8] = embed "../examples/withdrawals.csv"
pub const example = "holdings.csv --volumes 1-30 --unpublished 15-18"

pub fn with_tool(scene: fn()) {
  files: [(Str, [u8])] = [
    ("holdings.csv", example_holdings),
    ("withdrawals.csv", example_withdrawals),
  ]
  scenarios.run(main, autostart: false, files: files, scene)
}

pub fn write_holdings(rows: Str) {
  write_file("h.csv", "holding,library,volumes,gaps,bound,grade\n{rows}")
}

pub fn printed(exit_code: u8, text: Str) -> CommandResult {
  CommandResult { exit_code, stdout: "{text}\n" }
}

pub fn refused(message: Str) -> CommandResult {
  CommandResult { exit_code: 2, stderr: "runs: {message}\n" }
}

test "withdraw approves nothing if any run would split a bound book" with scenarios {
  with_tool(() => {
    write_holdings("A,Ash,1-2,,1-2,good\nB,Bay,2-3,,2-3,good\n")
    write_file("w.csv", "holding,volumes\nA,\n")
    expect run_command("withdraw h.csv w.csv --volumes 1-3 -k 2") == printed(1, """
      NOT JUDGED: there's no complete run even before these withdrawals.
      Complete runs with at most 2 switches: 0
      Why: every volume is held, but any complete run would split a bound book.
      """)
  })
}

test "withdraw flags two withdrawals that jointly destroy the last run" with scenarios {
  with_tool(() => {
    expect run_command("withdraw {example} withdrawals.csv -k 3") == printed(1, """
      UNSAFE: these withdrawals would destroy the last complete run.
      Complete runs with at most 3 switches: 165
      Left after the whole batch: 0

      Line  Holding  Library  Volumes  Runs left if alone
         2  B2       Bayview  1-3                     165
         3  C1       Corwin   25-30                    45  fatal with others
         4  B1       Bayview  7-10                     91
         5  D1       Dunmore  28-30                    49  fatal with others

      What destroys the last run:
        After lines 3, 5 together, no library has a copy of volumes 28-30.

      Cancel line 5, and any others can go ahead. This run would remain:
        1-10          Ashford  A1  good
        11-14, 19-20  Bayview  B1  fine
        21-30         Dunmore  D1  fair
      """)
  })
}

test "a line break in a note doesn't move the line to cancel" with scenarios {
  with_tool(() => {
    write_file(
      "w.csv",
      "holding,volumes,note\nB2,,\"two\nlines\"\nC1,25-30,\nD1,28-30,\nB1,7-10,\n",
    )
    expect run_command("withdraw {example} w.csv -k 3") == printed(1, """
      UNSAFE: these withdrawals would destroy the last complete run.
      Complete runs with at most 3 switches: 165
      Left after the whole batch: 0

      Line  Holding  Library  Volumes  Runs left if alone
         2  B2       Bayview  1-3                     165
         3  C1       Corwin   25-30                    45  fatal with others
         4  D1       Dunmore  28-30                    49  fatal with others
         5  B1       Bayview  7-10                     91

      What destroys the last run:
        After lines 3, 4 together, no library has a copy of volumes 28-30.

      Cancel line 4, and any others can go ahead. This run would remain:
        1-10          Ashford  A1  good
        11-14, 19-20  Bayview  B1  fine
        21-30         Dunmore  D1  fair
      """)
  })
}

test "withdraw judges by the switch limit and the lowest grade" with scenarios {
  with_tool(() => {
    write_holdings("A,Ash,1-2,,,good\nB,Bay,1,,,poor")
    write_file("w.csv", "holding,volumes\nA,1")
    expect run_command("withdraw h.csv w.csv --volumes 1-2 -k 1") == printed(0, """
      SAFE: a complete run survives all of these withdrawals together.
      Complete runs with at most 1 switch: 2
      Left after the whole batch: 1

      Line  Holding  Library  Volumes  Runs left if alone
         2  A        Ash      1                         1

      This run would remain:
        1  Bay  B  poor
        2  Ash  A  good
      """)

    (options, why) = each(
      ("-k 0", "a complete run takes at least 1 switch"),
      ("-k 1 --min-grade fair", "no library has a copy graded fair or better of volume 1"),
    )
    stricter = run_command("withdraw h.csv w.csv --volumes 1-2 {options}")
    expect stricter.exit_code == 1 and stricter.stdout.contains("0  fatal alone\n")
    expect stricter.stdout.contains("  After line 2 alone, {why}.\n")
  })
}

test "withdraw approves nothing if there's no run to begin with" with scenarios {
  with_tool(() => {
    expect run_command("withdraw {example} withdrawals.csv -k 1") == printed(1, """
      NOT JUDGED: there's no complete run even before these withdrawals.
      Complete runs with at most 1 switch: 0
      Why: a complete run takes at least 2 switches.
      """)
  })
}

const spare_copies = """
  A1,Ashford,1-12,,1-3,good
  A2,Ashford,1-4,,,fair
  B1,Bayview,1-10,4,9-10,fine
  C1,Corwin,5-11,,,good
  """

test "withdraw --copies flags what leaves a volume short, though a run survives" with scenarios {
  with_tool(() => {
    write_holdings(spare_copies)
    write_file("w.csv", "holding,volumes\nB1,1-2\nA2,\nB1,5-8\nC1,7-8\n")
    expect run_command("withdraw h.csv w.csv --volumes 1-12 -k 2 --copies 2") == printed(1, """
      UNSAFE: these withdrawals would leave too few copies.
      Complete runs with at most 2 switches: 188
      Left after the whole batch: 11
      Volumes in fewer than 2 libraries today: 4, 12
      Volumes that the batch leaves short: 1-2, 7-8

      Line  Holding  Library  Volumes  Runs left if alone
         2  B1       Bayview  1-2                     178  fatal alone
         3  A2       Ashford  1-4                      45
         4  B1       Bayview  5-8                     132  fatal with others
         5  C1       Corwin   7-8                     112  fatal with others

      What makes it unsafe:
        After line 2 alone, too few libraries have volumes 1-2.
        After lines 4, 5 together, too few libraries have volumes 7-8.

      Cancel lines 2, 5, and any others can go ahead. This run would remain:
        1-12  Ashford  A1  good
      """)
  })
}

test "a volume that has too few copies today doesn't make a batch unsafe" with scenarios {
  with_tool(() => {
    write_holdings(spare_copies)
    write_file("w.csv", "holding,volumes\nA2,\nC1,5-10\n")
    expect run_command("withdraw h.csv w.csv --volumes 1-12 --unpublished 6-7 -k 2 --copies 2")
      == printed(0, """
        SAFE: a complete run survives all of these withdrawals together.
        Complete runs with at most 2 switches: 100
        Left after the whole batch: 9
        Volumes in fewer than 2 libraries today: 4, 12
        Volumes that the batch leaves short: none

        Line  Holding  Library  Volumes  Runs left if alone
           2  A2       Ashford  1-4                      23
           3  C1       Corwin   5-10                     44

        This run would remain:
          1-5, 8-12  Ashford  A1  good
        """)
  })
}

test "--copies still shows a pair that destroys the last run" with scenarios {
  with_tool(() => {
    write_holdings("""
      A1,Ashford,1-8,,,good
      B1,Bayview,1-5,,,good
      C1,Corwin,4-8,,,fine
      D1,Dunmore,1-8,,,poor
      E1,Elmhurst,1-2; 7-8,,,good
      """)
    write_file("w.csv", "holding,volumes\nD1,\nB1,1\nA1,3\nC1,8\nE1,7-8\n")
    expect run_command("withdraw h.csv w.csv --volumes 1-8 -k 1 --min-grade fair --copies 2")
      == printed(1, """
        UNSAFE: these withdrawals would destroy the last complete run.
        Complete runs graded fair or better with at most 1 switch: 18
        Left after the whole batch: 0
        Volumes in fewer than 2 libraries today: none
        Volumes that the batch leaves short: 3, 8

        Line  Holding  Library   Volumes  Runs left if alone
           2  D1       Dunmore   1-8                      18
           3  B1       Bayview   1                        10  fatal with others
           4  A1       Ashford   3                         6  fatal alone
           5  C1       Corwin    8                        10  fatal with others
           6  E1       Elmhurst  7-8                      16  fatal with others

        What makes it unsafe:
          After line 4 alone, too few libraries have volume 3.
          After lines 3, 4 together, a complete run takes at least 2 switches.
          After lines 5, 6 together, too few libraries have volume 8.

        Cancel lines 4, 6, and any others can go ahead. This run would remain:
          1-8  Ashford  A1  good
        """)
  })
}

test "--copies is at least 1, and only for a batch of withdrawals" with scenarios {
  with_tool(() => {
    withdraw = "withdraw {example} withdrawals.csv -k 3"
    expect run_command("{withdraw} --copies 1") == run_command(withdraw)
    expect run_command("{withdraw} --copies 0")
      == refused("--copies must be at least 1 (see --help)")
    expect run_command("{each("count", "list", "depends")} {example} -k 3 --copies 2").exit_code
      == 2
  })
}

test "trim shows which books can go, and why the others stay" with scenarios {
  with_tool(() => {
    write_file("w.csv", "holding,volumes\nB2,\nC1,\nB1,\nD1,\n")
    expect run_command("trim holdings.csv w.csv --volumes 1-30 --unpublished 15-18 -k 2")
      == printed(0, """
        Complete runs with at most 2 switches: 16
        Volumes that can go: 26 of 42

        Line  Holding  Library  Can go       Stays for copies  Stays for the run
           2  B2       Bayview  1-3          -                 -
           3  C1       Corwin   19-30        -                 -
           4  B1       Bayview  7-10, 22-24  20                11-14, 19
           5  D1       Dunmore  12-14, 19    21-30             -

        This run would remain:
          1-10          Ashford  A1  good
          11-14, 19-20  Bayview  B1  fine
          21-30         Dunmore  D1  fair
        """)
  })
}

const with_a_shelfmark = """
  A1,Ashford,1-12,,1-3,good
  A2,Ashford,1-4,,,fair
  B1,Bayview,1-10,4,2-3; 9-10,fine
  "Per. 12, c.1",Corwin,3-11,,,good
  """

test "trim keeps a bound book whole, and under the first line that names it" with scenarios {
  with_tool(() => {
    write_holdings(with_a_shelfmark)
    write_file("w.csv", "holding,volumes\nB1,1-3\nA1,\n\"Per. 12, c.1\",\nB1,\nA2,4\n")
    expect run_command("trim h.csv w.csv --volumes 1-12 -k 1 --copies 2") == printed(0, """
      Complete runs with at most 1 switch: 8
      Volumes that can go: 11 of 31
      Volumes in fewer than 2 libraries today: 12

      Line  Holding       Library  Can go   Stays for copies  Stays for the run
         2  B1            Bayview  -        1-3               -
         3  A1            Ashford  1-4      11-12             5-10
         4  Per. 12, c.1  Corwin   3, 5-10  4, 11             -
         5  B1            Bayview  -        5-10              -
         6  A2            Ashford  -        4                 -

      This run would remain:
        1-4   Ashford  A2  fair
        5-12  Ashford  A1  good
      """)
  })
}

test "trim takes a line's books by their first volume, and not their last" with scenarios {
  with_tool(() => {
    write_holdings("A,Ash,1-6,,2+6,good\nB,Bay,2-6,3;5,,good\n")
    write_file("w.csv", "holding,volumes\nA,2;4;6\n")
    expect run_command("trim h.csv w.csv --volumes 1-6 -k 3") == printed(0, """
      Complete runs with at most 3 switches: 3
      Volumes that can go: 2 of 3

      Line  Holding  Library  Can go  Stays for copies  Stays for the run
         2  A        Ash      2, 6    -                 4

      This run would remain:
        1    Ash  A  good
        2    Bay  B  good
        3-5  Ash  A  good
        6    Bay  B  good
      """)
  })
}

test "trim --csv prints just a withdrawals file" with scenarios {
  with_tool(() => {
    write_holdings(with_a_shelfmark)
    write_file("w.csv", "holding,volumes\nA1,12\n\"per. 12, c.1\",\nA2,\nB1,\n")
    expect run_command("trim h.csv w.csv --volumes 1-12 -k 1 --copies 2 --csv") == printed(0, """
      holding,volumes
      "Per. 12, c.1",3; 5-10
      A2,1-4
      """)

    write_file("w.csv", "holding,volumes\nA1,12")
    expect run_command("trim h.csv w.csv --volumes 1-12 -k 1 --csv")
      == printed(0, "holding,volumes")
  })
}

test "with --csv, NOT JUDGED goes to standard error" with scenarios {
  with_tool(() => {
    write_holdings(spare_copies)
    write_file("w.csv", "holding,volumes\nA2,\n")
    stderr = """
      NOT JUDGED: there's no complete run even before these withdrawals.
      Complete runs with at most 2 switches: 0
      Why: no library has a copy of volume 13.
      """
    expect run_command("trim h.csv w.csv --volumes 1-13 -k 2 --csv")
      == CommandResult { exit_code: 1, stderr: "{stderr}\n" }
  })
}

// Trims a holding whose volumes 1 and 200 can go, which "1,200" would make doubtful.
fn check_round_trip(name: Str) {
  var holdings = csv.Writer.for_programs(','), batch = csv.Writer.for_programs(',')
  holdings.write_row([name, "Ash", "1;200", "", "", "good"])
  batch.write_row([name, ""])
  write_holdings(holdings.take_text() + "the other holding,Bay,1;200;1200,,,good")
  write_file("w.csv", "holding,volumes\n{batch.take_text()}")
  options = "--volumes 1,200,1200 -k 0"
  trimmed = run_command("trim h.csv w.csv {options} --csv")
  expect trimmed.exit_code == 0 and trimmed.stdout.ends_with(",1; 200\n")
  write_file("trimmed.csv", trimmed.stdout)
  expect run_command("withdraw h.csv trimmed.csv {options}").exit_code == 0
}

test "withdraw reads back a name that CSV, a spreadsheet or a terminal treats specially"
    with scenarios {
  name = each(
    "a,b",
    "\"a\" b",
    "a\nb",
    "a\rb",
    "a\r\nb",
    "=1+1",
    "'a",
    "\u{feff}a",
    "a\u{1b}[2J",
    "a\tb",
  )
  with_tool(() => check_round_trip(name))
}

test "withdraw reads back any name that trim writes" (before: Text, after: Text) with scenarios {
  with_tool(() => check_round_trip("{before}7{after}"))
}

test "trim refuses, or doesn't judge, whatever withdraw does" with scenarios {
  (rows, options, exit_code) = each(
    ("A1,1-6", "-k 3", 2),
    ("Z9,", "-k 1", 2),
    ("A1,", "-k 3 --copies 0", 2),
    ("A1,", "-k 1 --copies 2", 1),
  )
  with_tool(() => {
    write_file("w.csv", "holding,volumes\n{rows}")
    outcome = run_command("trim {example} w.csv {options}")
    expect outcome.exit_code == exit_code
    expect outcome == run_command("withdraw {example} w.csv {options}")
  })
}
