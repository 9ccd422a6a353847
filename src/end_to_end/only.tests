// Asking about part of a journal, with --only.
import server/scenarios { run_command, write_file }
import /src/main { printed, refused, with_tool, write_holdings }

const twelve_volumes = "--volumes 1-12 --unpublished 5-6"
const lacking_volume_9 = """
  A1,Ashford,1-4,,1-2,good
  B1,Bayview,3-12,9,10-12,fine
  C1,Corwin,1-8,3,,fair
  D1,Dunmore,10-12,,,good
  E1,Elmfield,1-2,,,poor
  """

test "count --only names the wanted volumes, and only misses one of those" with scenarios {
  with_tool(() => {
    write_holdings(lacking_volume_9)
    expect run_command("count h.csv {twelve_volumes} -k 2 --only 1-8") == printed(0, """
      Complete runs of volumes 1-4, 7-8 with at most 2 switches: 32

      Switches  Runs
             1     7
             2    25
      """)

    expect run_command("count h.csv {twelve_volumes} -k 2 --only 9") == printed(1, """
      Complete runs of volume 9 with at most 2 switches: 0
      Why: no library has a copy of volume 9.
      """)
  })
}

test "list --only switches across a stretch that isn't wanted" with scenarios {
  with_tool(() => {
    write_holdings(lacking_volume_9)
    expect run_command("list h.csv {twelve_volumes} -k 1 --only 1-2 --only 10-12 --min-grade good")
      == printed(0, """
        Complete runs of volumes 1-2, 10-12 graded good or better with at most 1 switch: 2
        With the fewest, 1 switch: 2

        Run 1
          1-2    Ashford  A1  good
          10-12  Bayview  B1  fine

        Run 2
          1-2    Ashford  A1  good
          10-12  Dunmore  D1  good
        """)
  })
}

test "depends --only lists every holding with all its ranges" with scenarios {
  with_tool(() => {
    write_holdings(lacking_volume_9)
    expect run_command("depends h.csv {twelve_volumes} -k 1 --only 1-8 --min-grade fair")
      == printed(0, """
        Complete runs of volumes 1-4, 7-8 graded fair or better with at most 1 switch: 6

        Holding  Library   Volumes  Grade  Runs  Share
        A1       Ashford   1-4      good      5    83%
        B1       Bayview   3-12     fine      4    66%
        C1       Corwin    1-8      fair      3    50%
        D1       Dunmore   10-12    good      0     0%
        E1       Elmfield  1-2      poor      0     0%  below --min-grade
        """)
  })
}

test "withdraw --only needn't keep the other volumes" with scenarios {
  with_tool(() => {
    write_holdings(lacking_volume_9)
    write_file("w.csv", "holding,volumes\nD1,\nB1,10-12\nE1,\n")
    expect run_command("withdraw h.csv w.csv {twelve_volumes} -k 1 --only 1-8 --copies 2")
      == printed(0, """
        SAFE: a complete run survives all of these withdrawals together.
        Complete runs of volumes 1-4, 7-8 with at most 1 switch: 7
        Left after the whole batch: 6
        Volumes in fewer than 2 libraries today: none
        Volumes that the batch leaves short: none

        Line  Holding  Library   Volumes  Runs left if alone
           2  D1       Dunmore   10-12                     7
           3  B1       Bayview   10-12                     7
           4  E1       Elmfield  1-2                       6

        This run would remain:
          1-4  Ashford  A1  good
          7-8  Bayview  B1  fine
        """)

    write_file("w.csv", "holding,volumes\nD1,\nB1,8-12\nC1,7-8\n")
    expect run_command("withdraw h.csv w.csv {twelve_volumes} -k 1 --only 1-8") == printed(1, """
      UNSAFE: these withdrawals would destroy the last complete run.
      Complete runs of volumes 1-4, 7-8 with at most 1 switch: 7
      Left after the whole batch: 0

      Line  Holding  Library  Volumes  Runs left if alone
         2  D1       Dunmore  10-12                     7
         3  B1       Bayview  8-12                      2  fatal with others
         4  C1       Corwin   7-8                       5  fatal with others

      What destroys the last run:
        After lines 3, 4 together, no library has a copy of volume 8.

      Cancel line 4, and any others can go ahead. This run would remain:
        1-4  Ashford  A1  good
        7-8  Corwin   C1  fair
      """)
  })
}

test "trim --only lists and counts the other volumes with the rest" with scenarios {
  with_tool(() => {
    write_holdings(lacking_volume_9)
    write_file("w.csv", "holding,volumes\nD1,\nB1,\nC1,\n")
    expect run_command("trim h.csv w.csv {twelve_volumes} -k 1 --only 1-8") == printed(0, """
      Complete runs of volumes 1-4, 7-8 with at most 1 switch: 7
      Volumes that can go: 13 of 15

      Line  Holding  Library  Can go           Stays for copies  Stays for the run
         2  D1       Dunmore  10-12            -                 -
         3  B1       Bayview  3-4, 7-8, 10-12  -                 -
         4  C1       Corwin   1-2, 4           7-8               -

      This run would remain:
        1-4  Ashford  A1  good
        7-8  Corwin   C1  fair
      """)
  })
}

test "a book that's only partly wanted goes or stays whole" with scenarios {
  options = "h.csv w.csv --volumes 1-6 -k 1 --only 1-3"
  with_tool(() => {
    write_holdings("A,Ash,1-6,,3-4,good\nB,Bay,3-6,,3-5,good")
    write_file("w.csv", "holding,volumes\nA,\nB,\n")
    expect run_command("trim {options}") == printed(0, """
      Complete runs of volumes 1-3 with at most 1 switch: 2
      Volumes that can go: 5 of 10

      Line  Holding  Library  Can go  Stays for copies  Stays for the run
         2  A        Ash      3-6     1-2               -
         3  B        Bay      6       3-5               -

      This run would remain:
        1-2  Ash  A  good
        3    Bay  B  good
      """)
    expect run_command("trim {options} --csv") == printed(0, "holding,volumes\nA,3-6\nB,6")

    write_file("w.csv", "holding,volumes\nB,{each("3", "4-6")}")
    expect run_command("withdraw {options}")
      == refused("w.csv: line 2: B has volumes 3-5 bound together, so withdraw all of them or none")
  })
}

test "a group of three is blamed among books that go past the last wanted volume" with scenarios {
  with_tool(() => {
    write_holdings("A,Ash,1-4,,2-3,good\nB,Bay,1-4,,,good\nC,Cove,1-4,,,good")
    write_file("w.csv", "holding,volumes\nC,4\nA,\nB,\nC,2\n")
    expect run_command("withdraw h.csv w.csv --volumes 1-4 -k 1 --only 1-2").stdout
      .contains("  After lines 3, 4, 5 together, no library has a copy of volume 2.\n")
  })
}

test "withdraw --only blames the lines that start earliest, even at an unwanted volume"
    with scenarios {
  with_tool(() => {
    write_holdings("""
      A,Ash,2,,,good
      B,Bay,2,,,good
      C,Cove,2-3,,2-3,good
      D,Dun,1;3,,1+3,good
      E,Elm,1;3-4,,1+3,good
      """)
    write_file("w.csv", "holding,volumes\nA,\nB,\nD,\nE,4\nE,1;3\nC,\n")
    expect run_command("withdraw h.csv w.csv --volumes 1-4 --only 2-3 -k 1") == printed(1, """
      UNSAFE: these withdrawals would destroy the last complete run.
      Complete runs of volumes 2-3 with at most 1 switch: 5
      Left after the whole batch: 0

      Line  Holding  Library  Volumes  Runs left if alone
         2  A        Ash      2                         3
         3  B        Bay      2                         3
         4  D        Dun      1, 3                      3  fatal with others
         5  E        Elm      4                         5
         6  E        Elm      1, 3                      3  fatal with others
         7  C        Cove     2-3                       4  fatal with others

      What destroys the last run:
        After lines 4, 6, 7 together, no library has a copy of volume 3.

      Cancel line 7, and any others can go ahead. This run would remain:
        2-3  Cove  C  good
      """)
  })
}

test "--only excuses no mistake in the rest of a file" with scenarios {
  with_tool(() => {
    expect run_command("count holdings.csv --volumes 1-29 -k 1 --only 1-8")
      == refused("holdings.csv: line 5: volumes: the journal's --volumes don't include 30")
  })
}

test "--only is refused if it goes outside the journal, or has no published volume" with scenarios {
  (only, message) = each(
    ("10-13", "--only: the journal's --volumes don't include 13"),
    ("5-6", "--only has no published volume"),
    ("''", "--only has no published volume"),
    ("9-1", "--only: \"9-1\" isn't a volume such as 7, or a rising range such as 1-12"),
  )
  with_tool(() => {
    write_holdings(lacking_volume_9)
    expect run_command("count h.csv {twelve_volumes} -k 2 --only {only}") == refused(message)
  })
}

test "--only may name the whole journal, and any volume that was never published" with scenarios {
  journal = "--volumes {each("1-30", "1-14,19-30")} --unpublished 15-18"
  with_tool(() => {
    expect run_command("count holdings.csv {journal} -k 3 --only 1-30").stdout
      .starts_with("Complete runs of volumes 1-14, 19-30 with at most 3 switches: 165\n")
  })
}
