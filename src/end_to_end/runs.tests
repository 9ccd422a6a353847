// The commands count, list and depends.
import server/scenarios { run_command }
import /src/main { example, printed, with_tool, write_holdings }

test "count gives the runs for each number of switches" with scenarios {
  with_tool(() => {
    expect run_command("count {example} -k 3") == printed(0, """
      Complete runs with at most 3 switches: 165

      Switches  Runs
             2    16
             3   149
      """)

    write_holdings("A,Ash,1-70,,,good\nA2,Ash,1-70,,,good")
    expect run_command("count h.csv --volumes 1-70 -k 0").stdout
      .starts_with("Complete runs with at most 0 switches: 1,180,591,620,717,411,303,424\n")
  })
}

test "a repeated range option adds to the earlier ones" with scenarios {
  with_tool(() => {
    in_parts = "--volumes 1-20 --volumes 21-30 --unpublished 15-16 --unpublished 17-18"
    expect run_command("count holdings.csv {in_parts} -k 3") == run_command("count {example} -k 3")
  })
}

test "list shows the runs with the fewest switches" with scenarios {
  with_tool(() => {
    expect run_command("list {example} -k 3 --top 2") == printed(0, """
      Complete runs with at most 3 switches: 165
      With the fewest, 2 switches: 16

      Run 1
        1-12   Ashford  A1  good
        13-14  Dunmore  D1  fair
        19-30  Corwin   C1  good

      Run 2
        1-12       Ashford  A1  good
        13-14, 19  Dunmore  D1  fair
        20-30      Corwin   C1  good

      ... and 14 more. Raise --top to see them.
      """)

    all = run_command("list {example} -k 3 --top 16").stdout
    expect all.contains("Run 16\n") and not all.contains("... and")
  })
}

test "list puts the higher row of the file first, where tied runs first differ" with scenarios {
  with_tool(() => {
    write_holdings("B,Bay,2-5,,,fair\nA,Ash,1-4,,,good\n")
    expect run_command("list h.csv --volumes 1-5 -k 2 --top 2") == printed(0, """
      Complete runs with at most 2 switches: 4
      With the fewest, 1 switch: 4

      Run 1
        1    Ash  A  good
        2-5  Bay  B  fair

      Run 2
        1-2  Ash  A  good
        3-5  Bay  B  fair

      ... and 2 more. Raise --top to see them.
      """)
  })
}

test "depends ranks the holdings by the runs that use them" with scenarios {
  with_tool(() => {
    expect run_command("depends {example} -k 2 --min-grade fair") == printed(0, """
      Complete runs graded fair or better with at most 2 switches: 16

      Holding  Library  Volumes  Grade  Runs  Share
      A1       Ashford  1-12     good     16   100%  essential
      C1       Corwin   19-30    good     13    81%
      B1       Bayview  7-24     fine     12    75%
      D1       Dunmore  12-30    fair      7    43%
      B2       Bayview  1-3      poor      0     0%  below --min-grade
      """)

    // Neither share is rounded to all or nothing.
    write_holdings("A,Ash,1-9,,,good\nA2,Ash,1-9,,,good\nB,Bay,1-9,,1-9,good")
    expect run_command("depends h.csv --volumes 1-9 -k 0") == printed(0, """
      Complete runs with at most 0 switches: 513

      Holding  Library  Volumes  Grade  Runs  Share
      A        Ash      1-9      good    511    99%
      A2       Ash      1-9      good    511    99%
      B        Bay      1-9      good      1    <1%
      """)
  })
}

test "depends puts a little-used holding last, though it's first in the file" with scenarios {
  with_tool(() => {
    write_holdings("B,Bay,1-8,,1-8,fine\nA,Ash,1-8,,,good\nA2,Ash,1-8,,,fair\n")
    expect run_command("depends h.csv --volumes 1-8 -k 0") == printed(0, """
      Complete runs with at most 0 switches: 257

      Holding  Library  Volumes  Grade  Runs  Share
      A        Ash      1-8      good    255    99%
      A2       Ash      1-8      fair    255    99%
      B        Bay      1-8      fine      1    <1%
      """)
  })
}

test "if there's no run, each command says why and exits with 1" with scenarios {
  with_tool(() => {
    command = each("count", "list", "depends")
    expect run_command("{command} {example} -k 1") == printed(1, """
      Complete runs with at most 1 switch: 0
      Why: a complete run takes at least 2 switches.
      """)
    expect run_command("{command} {example} -k 2 --min-grade fine") == printed(1, """
      Complete runs graded fine or better with at most 2 switches: 0
      Why: no library has a copy graded fine or better of volumes 1-6, 21, 25-30.
      """)

    write_holdings("A,Ash,1-2,,1-2,good\nB,Bay,2-3,,2-3,good")
    expect run_command("{command} h.csv --volumes 1-3 -k 2") == printed(1, """
      Complete runs with at most 2 switches: 0
      Why: every volume is held, but any complete run would split a bound book.
      """)
  })
}
