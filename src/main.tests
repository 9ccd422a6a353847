// These tests run the real main on a simulated machine.
import csv
import server/scenarios { CommandResult, run_command, write_file }

const example_holdings: [u8] = embed "../examples/holdings.csv"
const example_withdrawals: [u8] = embed "../examples/withdrawals.csv"
pub const example = "holdings.csv --volumes 1-30 --unpublished 15-18"

pub fn with_tool(scene: fn()) {
  files: [(Str, [u8])] = [
    ("holdings.csv", example_holdings),
    ("withdrawals.csv", example_withdrawals),
  ]
  scenarios.run(main, autostart: false, files: files, scene)
}

pub fn write_holdings(rows: Str) {
  write_file("h.csv", "holding,library,volumes,gaps,bound,grade\n{rows}")
}

pub fn printed(exit_code: u8, text: Str) -> CommandResult {
  CommandResult { exit_code, stdout: "{text}\n" }
}

pub fn refused(message: Str) -> CommandResult {
  CommandResult { exit_code: 2, stderr: "runs: {message}\n" }
}

test "count gives the runs for each number of switches" with scenarios {
  with_tool(() => {
    expect run_command("count {example} -k 3") == printed(0, """
      Complete runs with at most 3 switches: 165

      Switches  Runs
             2    16
             3   149
      """)

    write_holdings("A,Ash,1-70,,,good\nA2,Ash,1-70,,,good")
    expect run_command("count h.csv --volumes 1-70 -k 0").stdout
      .starts_with("Complete runs with at most 0 switches: 1,180,591,620,717,411,303,424\n")
  })
}

test "a repeated range option adds to the earlier ones" with scenarios {
  with_tool(() => {
    in_parts = "--volumes 1-20 --volumes 21-30 --unpublished 15-16 --unpublished 17-18"
    expect run_command("count holdings.csv {in_parts} -k 3") == run_command("count {example} -k 3")
  })
}

test "list shows the runs with the fewest switches" with scenarios {
  with_tool(() => {
    expect run_command("list {example} -k 3 --top 2") == printed(0, """
      Complete runs with at most 3 switches: 165
      With the fewest, 2 switches: 16

      Run 1
        1-12   Ashford  A1  good
        13-14  Dunmore  D1  fair
        19-30  Corwin   C1  good

      Run 2
        1-12       Ashford  A1  good
        13-14, 19  Dunmore  D1  fair
        20-30      Corwin   C1  good

      ... and 14 more. Raise --top to see them.
      """)

    all = run_command("list {example} -k 3 --top 16").stdout
    expect all.contains("Run 16\n") and not all.contains("... and")
  })
}

test "list puts the higher row of the file first, where tied runs first differ" with scenarios {
  with_tool(() => {
    write_holdings("B,Bay,2-5,,,fair\nA,Ash,1-4,,,good\n")
    expect run_command("list h.csv --volumes 1-5 -k 2 --top 2") == printed(0, """
      Complete runs with at most 2 switches: 4
      With the fewest, 1 switch: 4

      Run 1
        1    Ash  A  good
        2-5  Bay  B  fair

      Run 2
        1-2  Ash  A  good
        3-5  Bay  B  fair

      ... and 2 more. Raise --top to see them.
      """)
  })
}

test "depends ranks the holdings by the runs that use them" with scenarios {
  with_tool(() => {
    expect run_command("depends {example} -k 2 --min-grade fair") == printed(0, """
      Complete runs graded fair or better with at most 2 switches: 16

      Holding  Library  Volumes  Grade  Runs  Share
      A1       Ashford  1-12     good     16   100%  essential
      C1       Corwin   19-30    good     13    81%
      B1       Bayview  7-24     fine     12    75%
      D1       Dunmore  12-30    fair      7    43%
      B2       Bayview  1-3      poor      0     0%  below --min-grade
      """)

    // Neither share is rounded to all or nothing.
    write_holdings("A,Ash,1-9,,,good\nA2,Ash,1-9,,,good\nB,Bay,1-9,,1-9,good")
    expect run_command("depends h.csv --volumes 1-9 -k 0") == printed(0, """
      Complete runs with at most 0 switches: 513

      Holding  Library  Volumes  Grade  Runs  Share
      A        Ash      1-9      good    511    99%
      A2       Ash      1-9      good    511    99%
      B        Bay      1-9      good      1    <1%
      """)
  })
}

test "depends puts a little-used holding last, though it's first in the file" with scenarios {
  with_tool(() => {
    write_holdings("B,Bay,1-8,,1-8,fine\nA,Ash,1-8,,,good\nA2,Ash,1-8,,,fair\n")
    expect run_command("depends h.csv --volumes 1-8 -k 0") == printed(0, """
      Complete runs with at most 0 switches: 257

      Holding  Library  Volumes  Grade  Runs  Share
      A        Ash      1-8      good    255    99%
      A2       Ash      1-8      fair    255    99%
      B        Bay      1-8      fine      1    <1%
      """)
  })
}

test "withdraw approves nothing if any run would split a bound book" with scenarios {
  with_tool(() => {
    write_holdings("A,Ash,1-2,,1-2,good\nB,Bay,2-3,,2-3,good\n")
    write_file("w.csv", "holding,volumes\nA,\n")
    expect run_command("withdraw h.csv w.csv --volumes 1-3 -k 2") == printed(1, """
      NOT JUDGED: there's no complete run even before these withdrawals.
      Complete runs with at most 2 switches: 0
      Why: every volume is held, but any complete run would split a bound book.
      """)
  })
}

test "withdraw flags two withdrawals that jointly destroy the last run" with scenarios {
  with_tool(() => {
    expect run_command("withdraw {example} withdrawals.csv -k 3") == printed(1, """
      UNSAFE: these withdrawals would destroy the last complete run.
      Complete runs with at most 3 switches: 165
      Left after the whole batch: 0

      Line  Holding  Library  Volumes  Runs left if alone
         2  B2       Bayview  1-3                     165
         3  C1       Corwin   25-30                    45  fatal with others
         4  B1       Bayview  7-10                     91
         5  D1       Dunmore  28-30                    49  fatal with others

      What destroys the last run:
        After lines 3, 5 together, no library has a copy of volumes 28-30.

      Cancel line 5, and any others can go ahead. This run would remain:
        1-10          Ashford  A1  good
        11-14, 19-20  Bayview  B1  fine
        21-30         Dunmore  D1  fair
      """)
  })
}

test "a line break in a note doesn't move the line to cancel" with scenarios {
  with_tool(() => {
    write_file(
      "w.csv",
      "holding,volumes,note\nB2,,\"two\nlines\"\nC1,25-30,\nD1,28-30,\nB1,7-10,\n",
    )
    expect run_command("withdraw {example} w.csv -k 3") == printed(1, """
      UNSAFE: these withdrawals would destroy the last complete run.
      Complete runs with at most 3 switches: 165
      Left after the whole batch: 0

      Line  Holding  Library  Volumes  Runs left if alone
         2  B2       Bayview  1-3                     165
         3  C1       Corwin   25-30                    45  fatal with others
         4  D1       Dunmore  28-30                    49  fatal with others
         5  B1       Bayview  7-10                     91

      What destroys the last run:
        After lines 3, 4 together, no library has a copy of volumes 28-30.

      Cancel line 4, and any others can go ahead. This run would remain:
        1-10          Ashford  A1  good
        11-14, 19-20  Bayview  B1  fine
        21-30         Dunmore  D1  fair
      """)
  })
}

test "withdraw judges by the switch limit and the lowest grade" with scenarios {
  with_tool(() => {
    write_holdings("A,Ash,1-2,,,good\nB,Bay,1,,,poor")
    write_file("w.csv", "holding,volumes\nA,1")
    expect run_command("withdraw h.csv w.csv --volumes 1-2 -k 1") == printed(0, """
      SAFE: a complete run survives all of these withdrawals together.
      Complete runs with at most 1 switch: 2
      Left after the whole batch: 1

      Line  Holding  Library  Volumes  Runs left if alone
         2  A        Ash      1                         1

      This run would remain:
        1  Bay  B  poor
        2  Ash  A  good
      """)

    (options, why) = each(
      ("-k 0", "a complete run takes at least 1 switch"),
      ("-k 1 --min-grade fair", "no library has a copy graded fair or better of volume 1"),
    )
    stricter = run_command("withdraw h.csv w.csv --volumes 1-2 {options}")
    expect stricter.exit_code == 1 and stricter.stdout.contains("0  fatal alone\n")
    expect stricter.stdout.contains("  After line 2 alone, {why}.\n")
  })
}

test "withdraw approves nothing if there's no run to begin with" with scenarios {
  with_tool(() => {
    expect run_command("withdraw {example} withdrawals.csv -k 1") == printed(1, """
      NOT JUDGED: there's no complete run even before these withdrawals.
      Complete runs with at most 1 switch: 0
      Why: a complete run takes at least 2 switches.
      """)
  })
}

const spare_copies = """
  A1,Ashford,1-12,,1-3,good
  A2,Ashford,1-4,,,fair
  B1,Bayview,1-10,4,9-10,fine
  C1,Corwin,5-11,,,good
  """

test "withdraw --copies flags what leaves a volume short, though a run survives" with scenarios {
  with_tool(() => {
    write_holdings(spare_copies)
    write_file("w.csv", "holding,volumes\nB1,1-2\nA2,\nB1,5-8\nC1,7-8\n")
    expect run_command("withdraw h.csv w.csv --volumes 1-12 -k 2 --copies 2") == printed(1, """
      UNSAFE: these withdrawals would leave too few copies.
      Complete runs with at most 2 switches: 188
      Left after the whole batch: 11
      Volumes in fewer than 2 libraries today: 4, 12
      Volumes that the batch leaves short: 1-2, 7-8

      Line  Holding  Library  Volumes  Runs left if alone
         2  B1       Bayview  1-2                     178  fatal alone
         3  A2       Ashford  1-4                      45
         4  B1       Bayview  5-8                     132  fatal with others
         5  C1       Corwin   7-8                     112  fatal with others

      What makes it unsafe:
        After line 2 alone, too few libraries have volumes 1-2.
        After lines 4, 5 together, too few libraries have volumes 7-8.

      Cancel lines 2, 5, and any others can go ahead. This run would remain:
        1-12  Ashford  A1  good
      """)
  })
}

test "a volume that has too few copies today doesn't make a batch unsafe" with scenarios {
  with_tool(() => {
    write_holdings(spare_copies)
    write_file("w.csv", "holding,volumes\nA2,\nC1,5-10\n")
    expect run_command("withdraw h.csv w.csv --volumes 1-12 --unpublished 6-7 -k 2 --copies 2")
      == printed(0, """
        SAFE: a complete run survives all of these withdrawals together.
        Complete runs with at most 2 switches: 100
        Left after the whole batch: 9
        Volumes in fewer than 2 libraries today: 4, 12
        Volumes that the batch leaves short: none

        Line  Holding  Library  Volumes  Runs left if alone
           2  A2       Ashford  1-4                      23
           3  C1       Corwin   5-10                     44

        This run would remain:
          1-5, 8-12  Ashford  A1  good
        """)
  })
}

test "--copies still shows a pair that destroys the last run" with scenarios {
  with_tool(() => {
    write_holdings("""
      A1,Ashford,1-8,,,good
      B1,Bayview,1-5,,,good
      C1,Corwin,4-8,,,fine
      D1,Dunmore,1-8,,,poor
      E1,Elmhurst,1-2; 7-8,,,good
      """)
    write_file("w.csv", "holding,volumes\nD1,\nB1,1\nA1,3\nC1,8\nE1,7-8\n")
    expect run_command("withdraw h.csv w.csv --volumes 1-8 -k 1 --min-grade fair --copies 2")
      == printed(1, """
        UNSAFE: these withdrawals would destroy the last complete run.
        Complete runs graded fair or better with at most 1 switch: 18
        Left after the whole batch: 0
        Volumes in fewer than 2 libraries today: none
        Volumes that the batch leaves short: 3, 8

        Line  Holding  Library   Volumes  Runs left if alone
           2  D1       Dunmore   1-8                      18
           3  B1       Bayview   1                        10  fatal with others
           4  A1       Ashford   3                         6  fatal alone
           5  C1       Corwin    8                        10  fatal with others
           6  E1       Elmhurst  7-8                      16  fatal with others

        What makes it unsafe:
          After line 4 alone, too few libraries have volume 3.
          After lines 3, 4 together, a complete run takes at least 2 switches.
          After lines 5, 6 together, too few libraries have volume 8.

        Cancel lines 4, 6, and any others can go ahead. This run would remain:
          1-8  Ashford  A1  good
        """)
  })
}

test "--copies is at least 1, and only for a batch of withdrawals" with scenarios {
  with_tool(() => {
    withdraw = "withdraw {example} withdrawals.csv -k 3"
    expect run_command("{withdraw} --copies 1") == run_command(withdraw)
    expect run_command("{withdraw} --copies 0")
      == refused("--copies must be at least 1 (see --help)")
    expect run_command("{each("count", "list", "depends")} {example} -k 3 --copies 2").exit_code
      == 2
  })
}

test "trim shows which books can go, and why the others stay" with scenarios {
  with_tool(() => {
    write_file("w.csv", "holding,volumes\nB2,\nC1,\nB1,\nD1,\n")
    expect run_command("trim holdings.csv w.csv --volumes 1-30 --unpublished 15-18 -k 2")
      == printed(0, """
        Complete runs with at most 2 switches: 16
        Volumes that can go: 26 of 42

        Line  Holding  Library  Can go       Stays for copies  Stays for the run
           2  B2       Bayview  1-3          -                 -
           3  C1       Corwin   19-30        -                 -
           4  B1       Bayview  7-10, 22-24  20                11-14, 19
           5  D1       Dunmore  12-14, 19    21-30             -

        This run would remain:
          1-10          Ashford  A1  good
          11-14, 19-20  Bayview  B1  fine
          21-30         Dunmore  D1  fair
        """)
  })
}

const with_a_shelfmark = """
  A1,Ashford,1-12,,1-3,good
  A2,Ashford,1-4,,,fair
  B1,Bayview,1-10,4,2-3; 9-10,fine
  "Per. 12, c.1",Corwin,3-11,,,good
  """

test "trim keeps a bound book whole, and under the first line that names it" with scenarios {
  with_tool(() => {
    write_holdings(with_a_shelfmark)
    write_file("w.csv", "holding,volumes\nB1,1-3\nA1,\n\"Per. 12, c.1\",\nB1,\nA2,4\n")
    expect run_command("trim h.csv w.csv --volumes 1-12 -k 1 --copies 2") == printed(0, """
      Complete runs with at most 1 switch: 8
      Volumes that can go: 11 of 31
      Volumes in fewer than 2 libraries today: 12

      Line  Holding       Library  Can go   Stays for copies  Stays for the run
         2  B1            Bayview  -        1-3               -
         3  A1            Ashford  1-4      11-12             5-10
         4  Per. 12, c.1  Corwin   3, 5-10  4, 11             -
         5  B1            Bayview  -        5-10              -
         6  A2            Ashford  -        4                 -

      This run would remain:
        1-4   Ashford  A2  fair
        5-12  Ashford  A1  good
      """)
  })
}

test "trim takes a line's books by their first volume, and not their last" with scenarios {
  with_tool(() => {
    write_holdings("A,Ash,1-6,,2+6,good\nB,Bay,2-6,3;5,,good\n")
    write_file("w.csv", "holding,volumes\nA,2;4;6\n")
    expect run_command("trim h.csv w.csv --volumes 1-6 -k 3") == printed(0, """
      Complete runs with at most 3 switches: 3
      Volumes that can go: 2 of 3

      Line  Holding  Library  Can go  Stays for copies  Stays for the run
         2  A        Ash      2, 6    -                 4

      This run would remain:
        1    Ash  A  good
        2    Bay  B  good
        3-5  Ash  A  good
        6    Bay  B  good
      """)
  })
}

test "trim --csv prints just a withdrawals file" with scenarios {
  with_tool(() => {
    write_holdings(with_a_shelfmark)
    write_file("w.csv", "holding,volumes\nA1,12\n\"per. 12, c.1\",\nA2,\nB1,\n")
    expect run_command("trim h.csv w.csv --volumes 1-12 -k 1 --copies 2 --csv") == printed(0, """
      holding,volumes
      "Per. 12, c.1",3; 5-10
      A2,1-4
      """)

    write_file("w.csv", "holding,volumes\nA1,12")
    expect run_command("trim h.csv w.csv --volumes 1-12 -k 1 --csv")
      == printed(0, "holding,volumes")
  })
}

test "with --csv, NOT JUDGED goes to standard error" with scenarios {
  with_tool(() => {
    write_holdings(spare_copies)
    write_file("w.csv", "holding,volumes\nA2,\n")
    stderr = """
      NOT JUDGED: there's no complete run even before these withdrawals.
      Complete runs with at most 2 switches: 0
      Why: no library has a copy of volume 13.
      """
    expect run_command("trim h.csv w.csv --volumes 1-13 -k 2 --csv")
      == CommandResult { exit_code: 1, stderr: "{stderr}\n" }
  })
}

// Trims a holding whose volumes 1 and 200 can go, which "1,200" would make doubtful.
fn check_round_trip(name: Str) {
  var holdings = csv.Writer.for_programs(','), batch = csv.Writer.for_programs(',')
  holdings.write_row([name, "Ash", "1;200", "", "", "good"])
  batch.write_row([name, ""])
  write_holdings(holdings.take_text() + "the other holding,Bay,1;200;1200,,,good")
  write_file("w.csv", "holding,volumes\n{batch.take_text()}")
  options = "--volumes 1,200,1200 -k 0"
  trimmed = run_command("trim h.csv w.csv {options} --csv")
  expect trimmed.exit_code == 0 and trimmed.stdout.ends_with(",1; 200\n")
  write_file("trimmed.csv", trimmed.stdout)
  expect run_command("withdraw h.csv trimmed.csv {options}").exit_code == 0
}

test "withdraw reads back a name that CSV, a spreadsheet or a terminal treats specially"
    with scenarios {
  name = each(
    "a,b",
    "\"a\" b",
    "a\nb",
    "a\rb",
    "a\r\nb",
    "=1+1",
    "'a",
    "\u{feff}a",
    "a\u{1b}[2J",
    "a\tb",
  )
  with_tool(() => check_round_trip(name))
}

test "withdraw reads back any name that trim writes" (before: Text, after: Text) with scenarios {
  with_tool(() => check_round_trip("{before}7{after}"))
}

test "trim refuses, or doesn't judge, whatever withdraw does" with scenarios {
  (rows, options, exit_code) = each(
    ("A1,1-6", "-k 3", 2),
    ("Z9,", "-k 1", 2),
    ("A1,", "-k 3 --copies 0", 2),
    ("A1,", "-k 1 --copies 2", 1),
  )
  with_tool(() => {
    write_file("w.csv", "holding,volumes\n{rows}")
    outcome = run_command("trim {example} w.csv {options}")
    expect outcome.exit_code == exit_code
    expect outcome == run_command("withdraw {example} w.csv {options}")
  })
}

const twelve_volumes = "--volumes 1-12 --unpublished 5-6"
const lacking_volume_9 = """
  A1,Ashford,1-4,,1-2,good
  B1,Bayview,3-12,9,10-12,fine
  C1,Corwin,1-8,3,,fair
  D1,Dunmore,10-12,,,good
  E1,Elmfield,1-2,,,poor
  """

test "count --only names the wanted volumes, and only misses one of those" with scenarios {
  with_tool(() => {
    write_holdings(lacking_volume_9)
    expect run_command("count h.csv {twelve_volumes} -k 2 --only 1-8") == printed(0, """
      Complete runs of volumes 1-4, 7-8 with at most 2 switches: 32

      Switches  Runs
             1     7
             2    25
      """)

    expect run_command("count h.csv {twelve_volumes} -k 2 --only 9") == printed(1, """
      Complete runs of volume 9 with at most 2 switches: 0
      Why: no library has a copy of volume 9.
      """)
  })
}

test "list --only switches across a stretch that isn't wanted" with scenarios {
  with_tool(() => {
    write_holdings(lacking_volume_9)
    expect run_command("list h.csv {twelve_volumes} -k 1 --only 1-2 --only 10-12 --min-grade good")
      == printed(0, """
        Complete runs of volumes 1-2, 10-12 graded good or better with at most 1 switch: 2
        With the fewest, 1 switch: 2

        Run 1
          1-2    Ashford  A1  good
          10-12  Bayview  B1  fine

        Run 2
          1-2    Ashford  A1  good
          10-12  Dunmore  D1  good
        """)
  })
}

test "depends --only lists every holding with all its ranges" with scenarios {
  with_tool(() => {
    write_holdings(lacking_volume_9)
    expect run_command("depends h.csv {twelve_volumes} -k 1 --only 1-8 --min-grade fair")
      == printed(0, """
        Complete runs of volumes 1-4, 7-8 graded fair or better with at most 1 switch: 6

        Holding  Library   Volumes  Grade  Runs  Share
        A1       Ashford   1-4      good      5    83%
        B1       Bayview   3-12     fine      4    66%
        C1       Corwin    1-8      fair      3    50%
        D1       Dunmore   10-12    good      0     0%
        E1       Elmfield  1-2      poor      0     0%  below --min-grade
        """)
  })
}

test "withdraw --only needn't keep the other volumes" with scenarios {
  with_tool(() => {
    write_holdings(lacking_volume_9)
    write_file("w.csv", "holding,volumes\nD1,\nB1,10-12\nE1,\n")
    expect run_command("withdraw h.csv w.csv {twelve_volumes} -k 1 --only 1-8 --copies 2")
      == printed(0, """
        SAFE: a complete run survives all of these withdrawals together.
        Complete runs of volumes 1-4, 7-8 with at most 1 switch: 7
        Left after the whole batch: 6
        Volumes in fewer than 2 libraries today: none
        Volumes that the batch leaves short: none

        Line  Holding  Library   Volumes  Runs left if alone
           2  D1       Dunmore   10-12                     7
           3  B1       Bayview   10-12                     7
           4  E1       Elmfield  1-2                       6

        This run would remain:
          1-4  Ashford  A1  good
          7-8  Bayview  B1  fine
        """)

    write_file("w.csv", "holding,volumes\nD1,\nB1,8-12\nC1,7-8\n")
    expect run_command("withdraw h.csv w.csv {twelve_volumes} -k 1 --only 1-8") == printed(1, """
      UNSAFE: these withdrawals would destroy the last complete run.
      Complete runs of volumes 1-4, 7-8 with at most 1 switch: 7
      Left after the whole batch: 0

      Line  Holding  Library  Volumes  Runs left if alone
         2  D1       Dunmore  10-12                     7
         3  B1       Bayview  8-12                      2  fatal with others
         4  C1       Corwin   7-8                       5  fatal with others

      What destroys the last run:
        After lines 3, 4 together, no library has a copy of volume 8.

      Cancel line 4, and any others can go ahead. This run would remain:
        1-4  Ashford  A1  good
        7-8  Corwin   C1  fair
      """)
  })
}

test "trim --only lists and counts the other volumes with the rest" with scenarios {
  with_tool(() => {
    write_holdings(lacking_volume_9)
    write_file("w.csv", "holding,volumes\nD1,\nB1,\nC1,\n")
    expect run_command("trim h.csv w.csv {twelve_volumes} -k 1 --only 1-8") == printed(0, """
      Complete runs of volumes 1-4, 7-8 with at most 1 switch: 7
      Volumes that can go: 13 of 15

      Line  Holding  Library  Can go           Stays for copies  Stays for the run
         2  D1       Dunmore  10-12            -                 -
         3  B1       Bayview  3-4, 7-8, 10-12  -                 -
         4  C1       Corwin   1-2, 4           7-8               -

      This run would remain:
        1-4  Ashford  A1  good
        7-8  Corwin   C1  fair
      """)
  })
}

test "a book that's only partly wanted goes or stays whole" with scenarios {
  options = "h.csv w.csv --volumes 1-6 -k 1 --only 1-3"
  with_tool(() => {
    write_holdings("A,Ash,1-6,,3-4,good\nB,Bay,3-6,,3-5,good")
    write_file("w.csv", "holding,volumes\nA,\nB,\n")
    expect run_command("trim {options}") == printed(0, """
      Complete runs of volumes 1-3 with at most 1 switch: 2
      Volumes that can go: 5 of 10

      Line  Holding  Library  Can go  Stays for copies  Stays for the run
         2  A        Ash      3-6     1-2               -
         3  B        Bay      6       3-5               -

      This run would remain:
        1-2  Ash  A  good
        3    Bay  B  good
      """)
    expect run_command("trim {options} --csv") == printed(0, "holding,volumes\nA,3-6\nB,6")

    write_file("w.csv", "holding,volumes\nB,{each("3", "4-6")}")
    expect run_command("withdraw {options}")
      == refused("w.csv: line 2: B has volumes 3-5 bound together, so withdraw all of them or none")
  })
}

test "a group of three is blamed among books that go past the last wanted volume" with scenarios {
  with_tool(() => {
    write_holdings("A,Ash,1-4,,2-3,good\nB,Bay,1-4,,,good\nC,Cove,1-4,,,good")
    write_file("w.csv", "holding,volumes\nC,4\nA,\nB,\nC,2\n")
    expect run_command("withdraw h.csv w.csv --volumes 1-4 -k 1 --only 1-2").stdout
      .contains("  After lines 3, 4, 5 together, no library has a copy of volume 2.\n")
  })
}

test "withdraw --only blames the lines that start earliest, even at an unwanted volume"
    with scenarios {
  with_tool(() => {
    write_holdings("""
      A,Ash,2,,,good
      B,Bay,2,,,good
      C,Cove,2-3,,2-3,good
      D,Dun,1;3,,1+3,good
      E,Elm,1;3-4,,1+3,good
      """)
    write_file("w.csv", "holding,volumes\nA,\nB,\nD,\nE,4\nE,1;3\nC,\n")
    expect run_command("withdraw h.csv w.csv --volumes 1-4 --only 2-3 -k 1") == printed(1, """
      UNSAFE: these withdrawals would destroy the last complete run.
      Complete runs of volumes 2-3 with at most 1 switch: 5
      Left after the whole batch: 0

      Line  Holding  Library  Volumes  Runs left if alone
         2  A        Ash      2                         3
         3  B        Bay      2                         3
         4  D        Dun      1, 3                      3  fatal with others
         5  E        Elm      4                         5
         6  E        Elm      1, 3                      3  fatal with others
         7  C        Cove     2-3                       4  fatal with others

      What destroys the last run:
        After lines 4, 6, 7 together, no library has a copy of volume 3.

      Cancel line 7, and any others can go ahead. This run would remain:
        2-3  Cove  C  good
      """)
  })
}

test "--only excuses no mistake in the rest of a file" with scenarios {
  with_tool(() => {
    expect run_command("count holdings.csv --volumes 1-29 -k 1 --only 1-8")
      == refused("holdings.csv: line 5: volumes: the journal's --volumes don't include 30")
  })
}

test "--only is refused if it goes outside the journal, or has no published volume" with scenarios {
  (only, message) = each(
    ("10-13", "--only: the journal's --volumes don't include 13"),
    ("5-6", "--only has no published volume"),
    ("''", "--only has no published volume"),
    ("9-1", "--only: \"9-1\" isn't a volume such as 7, or a rising range such as 1-12"),
  )
  with_tool(() => {
    write_holdings(lacking_volume_9)
    expect run_command("count h.csv {twelve_volumes} -k 2 --only {only}") == refused(message)
  })
}

test "--only may name the whole journal, and any volume that was never published" with scenarios {
  journal = "--volumes {each("1-30", "1-14,19-30")} --unpublished 15-18"
  with_tool(() => {
    expect run_command("count holdings.csv {journal} -k 3 --only 1-30").stdout
      .starts_with("Complete runs of volumes 1-14, 19-30 with at most 3 switches: 165\n")
  })
}

test "if there's no run, each command says why and exits with 1" with scenarios {
  with_tool(() => {
    command = each("count", "list", "depends")
    expect run_command("{command} {example} -k 1") == printed(1, """
      Complete runs with at most 1 switch: 0
      Why: a complete run takes at least 2 switches.
      """)
    expect run_command("{command} {example} -k 2 --min-grade fine") == printed(1, """
      Complete runs graded fine or better with at most 2 switches: 0
      Why: no library has a copy graded fine or better of volumes 1-6, 21, 25-30.
      """)

    write_holdings("A,Ash,1-2,,1-2,good\nB,Bay,2-3,,2-3,good")
    expect run_command("{command} h.csv --volumes 1-3 -k 2") == printed(1, """
      Complete runs with at most 2 switches: 0
      Why: every volume is held, but any complete run would split a bound book.
      """)
  })
}
