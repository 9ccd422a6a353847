// Bad files and options, and the messages that they get.
import server/scenarios { CommandResult, run_command, write_file }
import /src/main { example, refused, with_tool, write_holdings }

test "bad input is refused with 2" with scenarios {
  with_tool(() => {
    expect run_command("count none.csv --volumes 1 -k 1")
      == refused("none.csv: no such file or folder")
    expect run_command("count holdings.csv --volumes 1-29 -k 1")
      == refused("holdings.csv: line 5: volumes: the journal's --volumes don't include 30")
    expect run_command("count holdings.csv --volumes 9-1 -k 1")
      == refused("--volumes: \"9-1\" isn't a volume such as 7, or a rising range such as 1-12")
    expect run_command("count holdings.csv --volumes 1 --unpublished 1 -k 1")
      == refused("--volumes has no published volume")
    expect run_command("count {example} -k -1")
      == refused("--max-switches must be at least 0 (see --help)")
    expect run_command("count {example}").exit_code == 2
    expect run_command("count holdings.csv -k 1")
      == refused("--volumes: give the journal's range, such as 1-40 (see --help)")

    write_file("w.csv", "holding,volumes\nA1,1-6")
    expect run_command("withdraw {example} w.csv -k 3") == refused(
      "w.csv: line 2: A1 has volumes 5-8 bound together, so withdraw all of them or none"
    )
  })
}

test "a mistake's line counts a blank row, but not a line break in a note" with scenarios {
  with_tool(() => {
    write_file(
      "h.csv",
      """
        holding,library,volumes,gaps,bound,grade,note
        A,Ashford,1-5,,,good,"one
        two
        three"

        B,Bayview,1-5,,,mint,
        """,
    )
    expect run_command("count h.csv --volumes 1-5 -k 1")
      == refused("h.csv: line 4: grade: \"mint\" isn't poor, fair, good or fine")
  })
}

test "a message spells out the code that hides text" with scenarios {
  with_tool(() => {
    write_file("w.csv", "holding,volumes\n\u{1b}[8mQ,1\n")
    expect run_command("withdraw {example} w.csv -k 3")
      == refused("w.csv: line 2: there's no holding called \"\\x1b[8mQ\"")
  })
}

test "every message spells out any escape code in what it quotes" (numbers: [u8], is_color: Bool)
    with scenarios {
  code = "[{numbers.first_items(3).map(number => "{number}").join(":")}{if is_color { "m" } else { "J" }}"
  (rows, withdrawn, options) = each(
    ("A,Ash,1-2,,,good", "@,", ""),
    ("A,Ash,1-2,,,good", "A,@", ""),
    ("@,Ash,1,,,good", "@,2", ""),
    ("@,Ash,1-2,,1-2,good", "@,1", ""),
    ("@,Ash,1,,,good\n@,Ash,2,,,good", "", ""),
    ("A,Ash,@,,,good", "", ""),
    ("A,Ash,1,@,,good", "", ""),
    ("A,Ash,1,,@,good", "", ""),
    ("A,Ash,1,,,@", "", ""),
    ("", "", "--volumes @"),
    ("", "", "--unpublished @"),
    ("", "", "--only @"),
  )
  with_tool(() => {
    var messages = List<Text>()
    for text in ["PLAIN", "\u{1b}{code}Q\u{1b}{code}"] {
      write_holdings(rows.replace("@", text))
      write_file("w.csv", "holding,volumes\n{withdrawn.replace("@", text)}")
      outcome = run_command("withdraw h.csv w.csv --volumes 1-2 -k 0 {options.replace("@", text)}")
      messages.push(outcome.stderr)
    }

    expect messages[0].contains("PLAIN")
    expect messages[1] == messages[0].replace("PLAIN", "\\x1b{code}Q\\x1b{code}")
  })
}

test "a doubtful comma is reported before a range that goes outside the journal" with scenarios {
  with_tool(() => {
    write_holdings("A,Ash,1-1200,,\"1,005\",good\n")
    expect run_command("count h.csv --volumes 1-1010 -k 1")
      == refused("h.csv: line 2: bound: \"1,005\" could be one volume or two, so write 1005 or 1;5")
  })
}

test "withdrawing the only copy of volume 1,005 isn't taken for volumes 1 and 5" with scenarios {
  with_tool(() => {
    write_holdings("A,Ash,1-1010,,,good\nB,Bay,1-900,,,good")
    write_file("w.csv", "holding,volumes\nA,\"1,005\"")
    expect run_command("withdraw h.csv w.csv --volumes 1-1010 -k 1") == refused(
      "w.csv: line 2: volumes: \"1,005\" could be one volume or two, so write 1005 or 1;5"
    )
  })
}

type LargeVolume = Int where 1000 <= it <= 999_999
type Place = in_volumes | in_gaps | in_bound | in_withdrawal | in_unpublished | in_only

// Withdraws from a journal that ends with `last`, with `text` written in one place.
fn withdraw_with(text: Str, place: Place, last: Int) -> CommandResult {
  listed = if place is :in_volumes { text } else { "0-999;{last}" }
  gaps = if place is :in_gaps { text } else { "" }
  bound = if place is :in_bound { text } else { "" }
  withdrawn = if place is :in_withdrawal { text } else { "" }
  unpublished = if place is :in_unpublished { " --unpublished {text}" } else { "" }
  only = if place is :in_only { " --only {text}" } else { "" }
  write_holdings("A,Ash,\"{listed}\",\"{gaps}\",\"{bound}\",good")
  write_file("w.csv", "holding,volumes\nA,\"{withdrawn}\"")
  run_command("withdraw h.csv w.csv --volumes 0-999 --volumes {last}{unpublished}{only} -k 0")
}

test "a volume with a thousands comma is never read as other volumes" (
  volume: LargeVolume,
  place: Place,
  is_in_a_list: Bool,
) with scenarios {
  text = if is_in_a_list { "0,{volume.with_commas()};0" } else { volume.with_commas() }
  with_tool(() => {
    outcome = withdraw_with(text, place, volume)
    expect outcome.exit_code == 2 and outcome.stderr.contains("could be one volume or two")
  })
}

test "a comma that can't be inside one of the journal's volumes separates two" with scenarios {
  place = each(Place.all)
  (list, last) = each(("1,200", 1199), ("1,20", 5000), ("0,200", 5000), ("7-12,200-210", 5000))
  with_tool(() => {
    outcome = withdraw_with(list, place, last)
    expect outcome.stderr == "" and outcome == withdraw_with(list.replace(",", ";"), place, last)
  })
}

fn doubtful(volume: Int) -> Text {
  "\"{volume.with_commas()}\" could be one volume or two, so write {volume} or 1;{volume - 1000}"
}

fn not_a_range(text: Str) -> Text {
  "\"{text}\" isn't a volume such as 7, or a rising range such as 1-12"
}

// Each row mends the mistake that the one above it was refused for.
test "a holding with several mistakes is always refused for the same one" with scenarios {
  (row, message): (Str, Text) = each(
    (`,,"x;1,001","y;1,002","z;1,003",mint`, "the holding has no name"),
    (`a,,"x;1,001","y;1,002","z;1,003",mint`, "the holding has no library"),
    (`a,Bay,"x;1,001","y;1,002","z;1,003",mint`, "line 2 already has a holding a"),
    (`B,Bay,"x;1,001","y;1,002","z;1,003",mint`, "volumes: {doubtful(1001)}"),
    (`B,Bay,x,"y;1,002","z;1,003",mint`, "gaps: {doubtful(1002)}"),
    (`B,Bay,x,y,"z;1,003",mint`, "bound: {doubtful(1003)}"),
    ("B,Bay,x,y,z,mint", "volumes: {not_a_range("x")}"),
    ("B,Bay,0-20000000,y,z,mint", "volumes: the journal's --volumes don't include 0"),
    ("B,Bay,1-20000000,y,z,mint", "gaps: {not_a_range("y")}"),
    ("B,Bay,1-20000000,0-20000000,z,mint", "bound: {not_a_range("z")}"),
    ("B,Bay,1-20000000,0-20000000,0,mint", "gaps: the holding's volumes don't include 0"),
    ("B,Bay,1-20000000,1-20000000,0,mint", "the holding has no published volume"),
    ("B,Bay,1-20000000,,0,mint", "with this row, the file holds more than 10,000,000 volumes"),
    ("B,Bay,1-9,,0;1-2;2-3,mint", "bound: the holding's volumes don't include 0"),
    ("B,Bay,1-9,,1-2;2-3;0,mint", "bound: volume 2 is in two books"),
    ("B,Bay,1-9,,1-2,mint", "grade: \"mint\" isn't poor, fair, good or fine"),
  )
  with_tool(() => {
    write_holdings("A,Ash,1,,,good\n{row}")
    expect run_command("count h.csv --volumes 1-20000000 -k 0")
      == refused("h.csv: line 3: {message}")
  })
}

test "a withdrawal with several mistakes is always refused for the same one" with scenarios {
  (row, message): (Str, Text) = each(
    (`B,"x;1,001"`, "volumes: {doubtful(1001)}"),
    ("B,x", "there's no holding called \"B\""),
    ("A,x;1;4", "volumes: {not_a_range("x")}"),
    ("A,1;4", "A doesn't have volume 4"),
  )
  with_tool(() => {
    write_holdings("A,Ash,1-3,,1-2,good")
    write_file("w.csv", "holding,volumes\n{row}")
    expect run_command("withdraw h.csv w.csv --volumes 1-2000 -k 0")
      == refused("w.csv: line 2: {message}")
  })
}

test "an option's ranges are all read before a comma in them is doubted" with scenarios {
  option = each("--unpublished", "--only")
  count = "count h.csv --volumes 1-2000 -k 0"
  with_tool(() => {
    write_holdings("A,Ash,1-2000,,,good")
    expect run_command("{count} {option} 1,001 {option} x")
      == refused("{option}: {not_a_range("x")}")
    expect run_command("{count} {option} 7 {option} 1,001") == refused("{option}: {doubtful(1001)}")

    // Two uses of an option are never taken for one number.
    expect run_command("{count} {option} 1 {option} 200").exit_code == 0
  })
}
