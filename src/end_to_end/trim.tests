// The command trim, and the withdrawals file that it writes with --csv.
import csv
import server/scenarios { CommandResult, run_command, write_file }
import /src/main { example, printed, spare_copies, with_tool, write_holdings }

test "trim shows which books can go, and why the others stay" with scenarios {
  with_tool(() => {
    write_file("w.csv", "holding,volumes\nB2,\nC1,\nB1,\nD1,\n")
    expect run_command("trim holdings.csv w.csv --volumes 1-30 --unpublished 15-18 -k 2")
      == printed(0, """
        Complete runs with at most 2 switches: 16
        Volumes that can go: 26 of 42

        Line  Holding  Library  Can go       Stays for copies  Stays for the run
           2  B2       Bayview  1-3          -                 -
           3  C1       Corwin   19-30        -                 -
           4  B1       Bayview  7-10, 22-24  20                11-14, 19
           5  D1       Dunmore  12-14, 19    21-30             -

        This run would remain:
          1-10          Ashford  A1  good
          11-14, 19-20  Bayview  B1  fine
          21-30         Dunmore  D1  fair
        """)
  })
}

const with_a_shelfmark = """
  A1,Ashford,1-12,,1-3,good
  A2,Ashford,1-4,,,fair
  B1,Bayview,1-10,4,2-3; 9-10,fine
  "Per. 12, c.1",Corwin,3-11,,,good
  """

test "trim keeps a bound book whole, and under the first line that names it" with scenarios {
  with_tool(() => {
    write_holdings(with_a_shelfmark)
    write_file("w.csv", "holding,volumes\nB1,1-3\nA1,\n\"Per. 12, c.1\",\nB1,\nA2,4\n")
    expect run_command("trim h.csv w.csv --volumes 1-12 -k 1 --copies 2") == printed(0, """
      Complete runs with at most 1 switch: 8
      Volumes that can go: 11 of 31
      Volumes in fewer than 2 libraries today: 12

      Line  Holding       Library  Can go   Stays for copies  Stays for the run
         2  B1            Bayview  -        1-3               -
         3  A1            Ashford  1-4      11-12             5-10
         4  Per. 12, c.1  Corwin   3, 5-10  4, 11             -
         5  B1            Bayview  -        5-10              -
         6  A2            Ashford  -        4                 -

      This run would remain:
        1-4   Ashford  A2  fair
        5-12  Ashford  A1  good
      """)
  })
}

test "trim takes a line's books by their first volume, and not their last" with scenarios {
  with_tool(() => {
    write_holdings("A,Ash,1-6,,2+6,good\nB,Bay,2-6,3;5,,good\n")
    write_file("w.csv", "holding,volumes\nA,2;4;6\n")
    expect run_command("trim h.csv w.csv --volumes 1-6 -k 3") == printed(0, """
      Complete runs with at most 3 switches: 3
      Volumes that can go: 2 of 3

      Line  Holding  Library  Can go  Stays for copies  Stays for the run
         2  A        Ash      2, 6    -                 4

      This run would remain:
        1    Ash  A  good
        2    Bay  B  good
        3-5  Ash  A  good
        6    Bay  B  good
      """)
  })
}

test "trim --csv prints just a withdrawals file" with scenarios {
  with_tool(() => {
    write_holdings(with_a_shelfmark)
    write_file("w.csv", "holding,volumes\nA1,12\n\"per. 12, c.1\",\nA2,\nB1,\n")
    expect run_command("trim h.csv w.csv --volumes 1-12 -k 1 --copies 2 --csv") == printed(0, """
      holding,volumes
      "Per. 12, c.1",3; 5-10
      A2,1-4
      """)

    write_file("w.csv", "holding,volumes\nA1,12")
    expect run_command("trim h.csv w.csv --volumes 1-12 -k 1 --csv")
      == printed(0, "holding,volumes")
  })
}

test "with --csv, NOT JUDGED goes to standard error" with scenarios {
  with_tool(() => {
    write_holdings(spare_copies)
    write_file("w.csv", "holding,volumes\nA2,\n")
    stderr = """
      NOT JUDGED: there's no complete run even before these withdrawals.
      Complete runs with at most 2 switches: 0
      Why: no library has a copy of volume 13.
      """
    expect run_command("trim h.csv w.csv --volumes 1-13 -k 2 --csv")
      == CommandResult { exit_code: 1, stderr: "{stderr}\n" }
  })
}

// Trims a holding whose volumes 1 and 200 can go, which "1,200" would make doubtful.
fn check_round_trip(name: Str) {
  var holdings = csv.Writer.for_programs(','), batch = csv.Writer.for_programs(',')
  holdings.write_row([name, "Ash", "1;200", "", "", "good"])
  batch.write_row([name, ""])
  write_holdings(holdings.take_text() + "the other holding,Bay,1;200;1200,,,good")
  write_file("w.csv", "holding,volumes\n{batch.take_text()}")
  options = "--volumes 1,200,1200 -k 0"
  trimmed = run_command("trim h.csv w.csv {options} --csv")
  expect trimmed.exit_code == 0 and trimmed.stdout.ends_with(",1; 200\n")
  write_file("trimmed.csv", trimmed.stdout)
  expect run_command("withdraw h.csv trimmed.csv {options}").exit_code == 0
}

test "withdraw reads back a name that CSV, a spreadsheet or a terminal treats specially"
    with scenarios {
  name = each(
    "a,b",
    "\"a\" b",
    "a\nb",
    "a\rb",
    "a\r\nb",
    "=1+1",
    "'a",
    "\u{feff}a",
    "a\u{1b}[2J",
    "a\tb",
  )
  with_tool(() => check_round_trip(name))
}

test "withdraw reads back any name that trim writes" (before: Text, after: Text) with scenarios {
  with_tool(() => check_round_trip("{before}7{after}"))
}

test "trim refuses, or doesn't judge, whatever withdraw does" with scenarios {
  (rows, options, exit_code) = each(
    ("A1,1-6", "-k 3", 2),
    ("Z9,", "-k 1", 2),
    ("A1,", "-k 3 --copies 0", 2),
    ("A1,", "-k 1 --copies 2", 1),
  )
  with_tool(() => {
    write_file("w.csv", "holding,volumes\n{rows}")
    outcome = run_command("trim {example} w.csv {options}")
    expect outcome.exit_code == exit_code
    expect outcome == run_command("withdraw {example} w.csv {options}")
  })
}
