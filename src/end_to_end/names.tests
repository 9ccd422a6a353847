// Which spellings are the same name, of a library, a holding or a column.
import random
import server/scenarios { run_command, write_file }
import /src/main { printed, with_tool, write_holdings }
import /src/spellings { respelled }

test "a typo in a library's name makes another library for --copies" with scenarios {
  (spelling, verdict) = each(("Ashford", "UNSAFE"), (" ASHFORD", "UNSAFE"), ("Ashfrod", "SAFE"))
  with_tool(() => {
    write_holdings("A1,Ashford,1-4,,,good\nA2,{spelling},1-4,,,good\nB1,Bayview,1-4,,,good")
    write_file("w.csv", "holding,volumes\nB1,\n")
    outcome = run_command("withdraw h.csv w.csv --volumes 1-4 -k 0 --copies 2")
    expect outcome.stdout.starts_with(verdict)
  })
}

test "a Turkish name is the same library in capitals" with scenarios {
  with_tool(() => {
    write_holdings("A,Boğaziçi,1-5,,,good\nB,BOĞAZİÇİ,1-5,,,good\nC,Ankara,1-5,,,good\n")
    write_file("w.csv", "holding,volumes\nC,\n")
    expect run_command("withdraw h.csv w.csv --volumes 1-5 -k 0 --copies 2") == printed(1, """
      UNSAFE: these withdrawals would leave too few copies.
      Complete runs with at most 0 switches: 33
      Left after the whole batch: 32
      Volumes in fewer than 2 libraries today: none
      Volumes that the batch leaves short: 1-5

      Line  Holding  Library  Volumes  Runs left if alone
         2  C        Ankara   1-5                      32  fatal alone

      What makes it unsafe:
        After line 2 alone, too few libraries have volumes 1-5.

      Cancel line 2, and any others can go ahead. This run would remain:
        1-5  Boğaziçi  A  good
      """)
  })
}

test "a doubled space or an invisible character makes no other name" with scenarios {
  with_tool(() => {
    write_holdings("""
      A,Ashford College,1-5,,,good
      B,Ashford  College\u{200b},1-5,,,good
      C,Ashford\u{a0}Col\u{ad}lege,1-5,,,good
      D 1,Bayview,1-5,,,good
      E,Corwin,1-2,,,good
      """)
    write_file("w.csv", "holding,volumes\nd  1\u{200e},\n")
    expect run_command("trim h.csv w.csv --volumes 1-5 -k 0 --copies 2 --csv")
      == printed(0, "holding,volumes\nD 1,1-2")
  })
}

test "a dotless i makes no other name, but an accent does" with scenarios {
  with_tool(() => {
    write_holdings("A,Işık,1,,,good\nB,IŞIK,2,,,good\nC,Université,3,,,good\nD,Universite,4,,,good")
    expect run_command("count h.csv --volumes 1-4 -k 3") == printed(0, """
      Complete runs with at most 3 switches: 1

      Switches  Runs
             2     1
      """)
  })
}

const different_names: [Str] = [
  "",
  "lina",
  "li na",
  "li-na",
  "lina.",
  "llna",
  "liina",
  "lína",
  "lịna",
  "lįna",
  "liṅa",
  "lí\u{307}na",
  "li\u{2061}na",
  "li\u{200a}n\u{2010}a",
]

test "two spellings match just if they're of one name" (seed: u64) with scenarios {
  var rng = random.new(seed)
  with_tool(() => {
    for name in different_names[1..] {
      other = if rng.below(2) == 0 {
        name
      } else {
        different_names[rng.below(different_names.size)]
      }

      (one, two) = (respelled(edit rng, name), respelled(edit rng, other))
      write_holdings("A,{one},1,,,good\nB,{two},2,,,good")
      as_libraries = run_command("count h.csv --volumes 1-2 -k 0")
      write_holdings("{one},Ash,1,,,good\n{two},Ash,2,,,good")
      as_holdings = run_command("count h.csv --volumes 1-2 -k 0")
      if other.is_empty() {
        expect as_libraries.stderr.ends_with("the holding has no library\n")
        expect as_holdings.stderr.ends_with("the holding has no name\n")
      } else {
        expect as_libraries.exit_code == if other == name { 0 } else { 1 }
        expect as_holdings.stderr.contains("already has a holding") == (other == name)
      }
    }
  })
}
