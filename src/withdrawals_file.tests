import ./model
import ./sheet { Mistake }

// Returns the volumes of each withdrawal, or the mistake.
fn withdrawn(rows: Str) -> Text {
  collection = model.collection_of("A1,Ash,1-8,4,1-2,good\nA2,Ash,9,,,good", "1-9", "6")
  batch = read("holding,volumes\n{rows}", collection) catch Mistake(e) {
    return "{e.line}: {e.message}"
  }

  batch.map(withdrawal => collection.volumes_in(withdrawal.books).text()).join(" / ")
}

test "a row withdraws some of a holding's books, or all of them" {
  expect withdrawn("a1,\nA2,9") == "1-3, 5, 7-8 / 9"
  expect withdrawn("A1,1-2;8") == "1-2, 8"
  expect withdrawn("A1,3-7") == "3, 5, 7"
  expect withdrawn("") == ""
}

test "a doubtful row is refused" {
  expect withdrawn("A2,\nA3,") == "3: there's no holding called \"A3\""
  expect withdrawn("A1,7-9") == "2: A1 doesn't have volume 9"
  expect withdrawn("A1,4") == "2: A1 doesn't have volume 4"
  expect withdrawn("A1,6") == "2: A1 doesn't have volume 6"
  expect withdrawn("A1,2-3")
    == "2: A1 has volumes 1-2 bound together, so withdraw all of them or none"
}

test "a file that could be read as less than was meant is refused" {
  collection = model.collection_of("A1,Ash,1-8,,,good", "1-8")
  text = each(
    "A1,1\n",                                    // has no headings
    "holding,volumes\nA1,1,3\n",                 // has a list without its quotes
    "holding,volumes,Volumes\nA1,1,3\n",         // has a column twice
    "holding,volumes,note\rA1,1,damp\r",         // could pass for one row of headings
    "holding,volumes,note\nA1,1,\"damp\nA1,2,",  // could pass for one row with a long note
    "holding,volumes,note\n,,A1\n",              // has a row with nothing but a note
    "holding,volumes\nA1,1 3\n",                 // has a list without a separator
  )
  expect read(text, collection) fails Mistake { .. }
}

test "reads the books that a random batch was written from" (seed: u64) {
  world = model.random_world(seed)
  written = model.random_batch(world, seed)
  batch = read(written.file, world.collection)
  expect batch.map(withdrawal => withdrawal.books.map(id => Int(id)))
    == written.withdrawals.map(withdrawal => withdrawal.books)
}

test "a row with just an invisible name is blank, but an invisible range is still refused" {
  expect withdrawn("\u{200b},\nA2,") == "9"
  expect withdrawn("A2,\u{200b}").starts_with("2: volumes: ")
  expect withdrawn(",\u{200b}") == "2: there's no holding called \"\""
}
