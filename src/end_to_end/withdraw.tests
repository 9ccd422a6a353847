// The command withdraw, with and without --copies.
import server/scenarios { run_command, write_file }
import /src/main { example, printed, refused, spare_copies, with_tool, write_holdings }

test "withdraw flags two withdrawals that jointly destroy the last run" with scenarios {
  with_tool(() => {
    expect run_command("withdraw {example} withdrawals.csv -k 3") == printed(1, """
      UNSAFE: these withdrawals would destroy the last complete run.
      Complete runs with at most 3 switches: 165
      Left after the whole batch: 0

      Line  Holding  Library  Volumes  Runs left if alone
         2  B2       Bayview  1-3                     165
         3  C1       Corwin   25-30                    45  fatal with others
         4  B1       Bayview  7-10                     91
         5  D1       Dunmore  28-30                    49  fatal with others

      What destroys the last run:
        After lines 3, 5 together, no library has a copy of volumes 28-30.

      Cancel line 5, and any others can go ahead. This run would remain:
        1-10          Ashford  A1  good
        11-14, 19-20  Bayview  B1  fine
        21-30         Dunmore  D1  fair
      """)
  })
}

test "a line break in a note doesn't move the line to cancel" with scenarios {
  with_tool(() => {
    write_file(
      "w.csv",
      "holding,volumes,note\nB2,,\"two\nlines\"\nC1,25-30,\nD1,28-30,\nB1,7-10,\n",
    )
    expect run_command("withdraw {example} w.csv -k 3") == printed(1, """
      UNSAFE: these withdrawals would destroy the last complete run.
      Complete runs with at most 3 switches: 165
      Left after the whole batch: 0

      Line  Holding  Library  Volumes  Runs left if alone
         2  B2       Bayview  1-3                     165
         3  C1       Corwin   25-30                    45  fatal with others
         4  D1       Dunmore  28-30                    49  fatal with others
         5  B1       Bayview  7-10                     91

      What destroys the last run:
        After lines 3, 4 together, no library has a copy of volumes 28-30.

      Cancel line 4, and any others can go ahead. This run would remain:
        1-10          Ashford  A1  good
        11-14, 19-20  Bayview  B1  fine
        21-30         Dunmore  D1  fair
      """)
  })
}

test "withdraw judges by the switch limit and the lowest grade" with scenarios {
  with_tool(() => {
    write_holdings("A,Ash,1-2,,,good\nB,Bay,1,,,poor")
    write_file("w.csv", "holding,volumes\nA,1")
    expect run_command("withdraw h.csv w.csv --volumes 1-2 -k 1") == printed(0, """
      SAFE: a complete run survives all of these withdrawals together.
      Complete runs with at most 1 switch: 2
      Left after the whole batch: 1

      Line  Holding  Library  Volumes  Runs left if alone
         2  A        Ash      1                         1

      This run would remain:
        1  Bay  B  poor
        2  Ash  A  good
      """)

    (options, why) = each(
      ("-k 0", "a complete run takes at least 1 switch"),
      ("-k 1 --min-grade fair", "no library has a copy graded fair or better of volume 1"),
    )
    stricter = run_command("withdraw h.csv w.csv --volumes 1-2 {options}")
    expect stricter.exit_code == 1 and stricter.stdout.contains("0  fatal alone\n")
    expect stricter.stdout.contains("  After line 2 alone, {why}.\n")
  })
}

test "withdraw approves nothing if there's no run to begin with" with scenarios {
  with_tool(() => {
    expect run_command("withdraw {example} withdrawals.csv -k 1") == printed(1, """
      NOT JUDGED: there's no complete run even before these withdrawals.
      Complete runs with at most 1 switch: 0
      Why: a complete run takes at least 2 switches.
      """)
  })
}

test "withdraw approves nothing if any run would split a bound book" with scenarios {
  with_tool(() => {
    write_holdings("A,Ash,1-2,,1-2,good\nB,Bay,2-3,,2-3,good\n")
    write_file("w.csv", "holding,volumes\nA,\n")
    expect run_command("withdraw h.csv w.csv --volumes 1-3 -k 2") == printed(1, """
      NOT JUDGED: there's no complete run even before these withdrawals.
      Complete runs with at most 2 switches: 0
      Why: every volume is held, but any complete run would split a bound book.
      """)
  })
}

test "withdraw --copies flags what leaves a volume short, though a run survives" with scenarios {
  with_tool(() => {
    write_holdings(spare_copies)
    write_file("w.csv", "holding,volumes\nB1,1-2\nA2,\nB1,5-8\nC1,7-8\n")
    expect run_command("withdraw h.csv w.csv --volumes 1-12 -k 2 --copies 2") == printed(1, """
      UNSAFE: these withdrawals would leave too few copies.
      Complete runs with at most 2 switches: 188
      Left after the whole batch: 11
      Volumes in fewer than 2 libraries today: 4, 12
      Volumes that the batch leaves short: 1-2, 7-8

      Line  Holding  Library  Volumes  Runs left if alone
         2  B1       Bayview  1-2                     178  fatal alone
         3  A2       Ashford  1-4                      45
         4  B1       Bayview  5-8                     132  fatal with others
         5  C1       Corwin   7-8                     112  fatal with others

      What makes it unsafe:
        After line 2 alone, too few libraries have volumes 1-2.
        After lines 4, 5 together, too few libraries have volumes 7-8.

      Cancel lines 2, 5, and any others can go ahead. This run would remain:
        1-12  Ashford  A1  good
      """)
  })
}

test "a volume that has too few copies today doesn't make a batch unsafe" with scenarios {
  with_tool(() => {
    write_holdings(spare_copies)
    write_file("w.csv", "holding,volumes\nA2,\nC1,5-10\n")
    expect run_command("withdraw h.csv w.csv --volumes 1-12 --unpublished 6-7 -k 2 --copies 2")
      == printed(0, """
        SAFE: a complete run survives all of these withdrawals together.
        Complete runs with at most 2 switches: 100
        Left after the whole batch: 9
        Volumes in fewer than 2 libraries today: 4, 12
        Volumes that the batch leaves short: none

        Line  Holding  Library  Volumes  Runs left if alone
           2  A2       Ashford  1-4                      23
           3  C1       Corwin   5-10                     44

        This run would remain:
          1-5, 8-12  Ashford  A1  good
        """)
  })
}

test "--copies still shows a pair that destroys the last run" with scenarios {
  with_tool(() => {
    write_holdings("""
      A1,Ashford,1-8,,,good
      B1,Bayview,1-5,,,good
      C1,Corwin,4-8,,,fine
      D1,Dunmore,1-8,,,poor
      E1,Elmhurst,1-2; 7-8,,,good
      """)
    write_file("w.csv", "holding,volumes\nD1,\nB1,1\nA1,3\nC1,8\nE1,7-8\n")
    expect run_command("withdraw h.csv w.csv --volumes 1-8 -k 1 --min-grade fair --copies 2")
      == printed(1, """
        UNSAFE: these withdrawals would destroy the last complete run.
        Complete runs graded fair or better with at most 1 switch: 18
        Left after the whole batch: 0
        Volumes in fewer than 2 libraries today: none
        Volumes that the batch leaves short: 3, 8

        Line  Holding  Library   Volumes  Runs left if alone
           2  D1       Dunmore   1-8                      18
           3  B1       Bayview   1                        10  fatal with others
           4  A1       Ashford   3                         6  fatal alone
           5  C1       Corwin    8                        10  fatal with others
           6  E1       Elmhurst  7-8                      16  fatal with others

        What makes it unsafe:
          After line 4 alone, too few libraries have volume 3.
          After lines 3, 4 together, a complete run takes at least 2 switches.
          After lines 5, 6 together, too few libraries have volume 8.

        Cancel lines 4, 6, and any others can go ahead. This run would remain:
          1-8  Ashford  A1  good
        """)
  })
}

test "--copies is at least 1, and only for a batch of withdrawals" with scenarios {
  with_tool(() => {
    withdraw = "withdraw {example} withdrawals.csv -k 3"
    expect run_command("{withdraw} --copies 1") == run_command(withdraw)
    expect run_command("{withdraw} --copies 0")
      == refused("--copies must be at least 1 (see --help)")
    expect run_command("{each("count", "list", "depends")} {example} -k 3 --copies 2").exit_code
      == 2
  })
}
