// The limits on volumes and on bindings.
import random
import server/scenarios { CommandResult, run_command, write_file }
import /src/main { example, printed, refused, with_tool, write_holdings }
import /src/model { Scope }
import /src/model_reports

fn too_many_volumes(line: Int) -> CommandResult {
  refused("h.csv: line {line}: with this row, the file holds more than 10,000,000 volumes")
}

test "a huge range is refused, unless its gaps leave little of it" with scenarios {
  count = "count h.csv --volumes 1-99999999999 --only 1-10 -k 0"
  with_tool(() => {
    write_holdings("A,Ashford,1-10,,,good\nB,Bayview,1-99999999999,11-99999999999,,good\n")
    expect run_command(count) == printed(0, """
      Complete runs of volumes 1-10 with at most 0 switches: 2

      Switches  Runs
             0     2
      """)

    write_holdings("A,Ashford,1-10,,,good\nB,Bayview,1-99999999999,,,good\n")
    expect run_command(count) == too_many_volumes(3)
  })
}

type Excess = Int where 1 <= it <= 9_000_000_000_000_000_000

test "every command refuses the row that passes the limit on volumes, by however much" (
  seed: u64,
  excess: Excess,
  is_bound: Bool,
) with scenarios {
  world = model.random_world(seed, each(Scope.all))
  place = random.new(seed +% 1).below(world.holdings.size + 1)
  so_far = world.books.sum(book => if book.holding < place { book.volumes.size } else { 0 })
  added = "1001-{1000 + 10_000_000 - so_far + excess}"
  var rows = world.rows.lines().map(row => copy row)
  rows.insert(place, "X,Extra,{added},,{if is_bound { added } else { "" }},poor")

  // In a journal this long, "97,100" would be refused as doubtful.
  options = "{model_reports.options(world).replace(",", ";")} --volumes {added}"
  with_tool(() => {
    write_holdings(rows.join("\n"))
    write_file("w.csv", "holding,volumes\n")
    commands: [Str] = ["count", "list", "depends", "withdraw", "trim"]
    for at, command in commands {
      files = if at < 3 { "h.csv" } else { "h.csv w.csv" }
      expect run_command("{command} {files} {options}") == too_many_volumes(place + 2)
    }
  })
}

// Returns a bound cell such as "1+101;2+102".
fn supplements(count: Size) -> Text { List.filled_by(count, at => "{at + 1}+{at + 101}").join(";") }

// Each library holds volumes 1-100 and `count` supplements, which are bound with their volumes.
fn write_four_libraries(count: Size) {
  rest = "1-{100 + count},,{supplements(count)},good"
  write_holdings("A1,Ashford,{rest}\nB1,Bayview,{rest}\nC1,Corwin,{rest}\nD1,Dunmore,{rest}")
}

fn too_tangled() -> CommandResult {
  refused(
    "h.csv: too many bound books skip over other volumes, so number each supplement next to its "
      + "volume. For example, A1 has volumes 1, 101 bound together"
  )
}

test "every command refuses ten supplements in four libraries" with scenarios {
  command =
    each("count h.csv", "list h.csv", "depends h.csv", "withdraw h.csv w.csv", "trim h.csv w.csv")
  with_tool(() => {
    write_four_libraries(10)
    write_file("w.csv", "holding,volumes\nA1,\n")
    expect run_command("{command} --volumes 1-110 -k 2") == too_tangled()
  })
}

test "ten supplements in four libraries are answered if they aren't wanted" with scenarios {
  with_tool(() => {
    write_four_libraries(10)
    expect run_command("count h.csv --volumes 1-110 -k 0 --only 1-100").stdout
      .starts_with("Complete runs of volumes 1-100 with at most 0 switches: 4\n")
  })
}

test "forty supplements are refused if another library holds them loose" with scenarios {
  with_tool(() => {
    write_holdings("A1,Ashford,1-140,,{supplements(40)},good\nB1,Bayview,1-140,,,fair")
    expect run_command("depends h.csv --volumes 1-140 -k 15") == too_tangled()
  })
}

test "five supplements in four libraries are answered" with scenarios {
  with_tool(() => {
    write_four_libraries(5)
    expect run_command("count h.csv --volumes 1-105 -k 2") == printed(0, """
      Complete runs with at most 2 switches: 54,724

      Switches    Runs
             0       4
             2  54,720
      """)
  })
}

test "a book's unwanted volumes don't count towards the limit on bindings" with scenarios {
  listed = "1-105;1001-1100;2001-2100;3001-3100;4001-4100;5001-5100"
  bound = "1+101+1001-1100;2+102+2001-2100;3+103+3001-3100;4+104+4001-4100;5+105+5001-5100"
  rest = "{listed},,{bound},good"
  with_tool(() => {
    write_holdings("A1,Ashford,{rest}\nB1,Bayview,{rest}\nC1,Corwin,{rest}\nD1,Dunmore,{rest}\n")
    expect run_command("count h.csv --volumes 1-5100 --only 1-105 -k 2") == printed(0, """
      Complete runs of volumes 1-105 with at most 2 switches: 54,724

      Switches    Runs
             0       4
             2  54,720
      """)
  })
}

test "ten books that skip nothing in four libraries are answered" with scenarios {
  rest = "1-110,,1-2;3-4;5-6;7-8;9-10;11-12;13-14;15-16;17-18;19-20,good"
  with_tool(() => {
    write_holdings("A1,Ashford,{rest}\nB1,Bayview,{rest}\nC1,Corwin,{rest}\nD1,Dunmore,{rest}")
    expect run_command("count h.csv --volumes 1-110 -k 2") == printed(0, """
      Complete runs with at most 2 switches: 175,828

      Switches     Runs
             0        4
             1    1,188
             2  174,636
      """)
  })
}

test "forty supplements that only one library holds are answered" with scenarios {
  with_tool(() => {
    write_holdings("A1,Ashford,1-140,60,{supplements(40)},good\nB1,Bayview,59-60,,,fair")
    expect run_command("list h.csv --volumes 1-140 -k 2") == printed(0, """
      Complete runs with at most 2 switches: 2
      With the fewest, 2 switches: 2

      Run 1
        1-59    Ashford  A1  good
        60      Bayview  B1  fair
        61-140  Ashford  A1  good

      Run 2
        1-58    Ashford  A1  good
        59-60   Bayview  B1  fair
        61-140  Ashford  A1  good
      """)
  })
}

test "thirty books that each lack a middle volume are answered" with scenarios {
  gaps = List.filled_by(30, at => "{3 * at + 2}").join(";")
  bound = List.filled_by(30, at => "{3 * at + 1}-{3 * at + 3}").join(";")
  with_tool(() => {
    write_holdings("A1,Ashford,1-90,{gaps},{bound},good\nB1,Bayview,1-90,,,fair")
    expect run_command("depends h.csv --volumes 1-90 -k 4") == printed(0, """
      Complete runs with at most 4 switches: 31

      Holding  Library  Volumes  Grade  Runs  Share
      B1       Bayview  1-90     fair     31   100%  essential
      A1       Ashford  1-90     good     30    96%
      """)
  })
}
