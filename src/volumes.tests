test "reads ranges in any order, and merges those that meet" {
  expect parse("15; 1-12 ,3").text() == "1-12, 15"
  expect parse("4 – 6, 0-3").text() == "0-6"
  expect parse(" ").is_empty()
  expect parse("2-4, 9").list() == [2, 3, 4, 9]
}

test "refuses what isn't a range" {
  text = each("5-3", "1-", "-1", "x", "1-2-3", "1 2", "+4", "1.5", "9223372036854775808")
  expect parse("1, {text}") fails NotARange { text }
  expect parse("1,,2") fails NotARange { text: "" }
}

test "the largest volume number works like any other" {
  all = parse("0-9223372036854775807")
  expect all.without(parse("1-9223372036854775806").spans).list() == [0, Int.max_value()]
}

test "names one volume or several" {
  expect parse("7").phrase() == "volume 7"
  expect parse("7-8").phrase() == "volumes 7-8"
}

type Small = Int where 0 <= it <= 12

test "agrees with plain lists, and reads back what it prints" (kept: [Small], cut: [Small]) {
  rest = Volumes.of_list(kept.map(n => Volume(n))).without(cut.map(n => Span { first: n, last: n }))
  var expected = List<Volume>()
  for n in 0..=12 {
    if kept.has(n) and not cut.has(n) { expected.push(n) }
  }

  expect rest.list() == expected
  expect parse(rest.text()) == rest
}
