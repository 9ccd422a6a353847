// Reads the withdrawals file. Anything doubtful is refused, since a batch that's read as less than
// the officer meant could be called safe when it isn't.
import ./collection { BookId, Collection, HoldingId }
import ./names
import ./sheet { BadRow, Column, RangesCell }
import ./volumes { Volumes }
import ./withdrawals { Withdrawal }

const columns: [Column] = [
  Column { heading: "holding", has_names: true },
  Column { heading: "volumes" },
]

// `books` are all of the holding's books that have a `named` volume, and it names the whole of
// each.
spec fn are_named(books: [BookId], collection: Collection, holding: Int, named: Volumes) -> Bool {
  every id: BookId {
    if collection.books.get(id) is some(book) and book.holding == holding {
      every volume in book.volumes { named.has(volume) == books.has(id) }
    } else {
      not books.has(id)
    }
  }
}

pub fn read(text: Str, collection: Collection) -> List<Withdrawal> {
  claim if succeeds {
    every withdrawal in result {
      are_named(withdrawal.books, collection, withdrawal.holding, withdrawal.listed)
    }
  }

  var ids = Map<Text, HoldingId>()
  for id, holding in collection.holdings { ids[names.key(holding.name)] = id }

  journal = collection.journal()
  var batch = List<Withdrawal>()
  sheet.each_row(text, columns, (line, cells) => {
    [name, named] = cells else panic("one for each column")
    batch.push(read_row(collection, ids, line, name, RangesCell.new("volumes", named, journal)))
  })

  batch
}

spec fn is_index_of(ids: Map<Text, HoldingId>, collection: Collection) -> Bool {
  every key, id in ids {
    id < collection.holdings.size and names.key(collection.holdings[id].name) == key
  }
}

fn read_row(
  collection: Collection,
  ids: Map<Text, HoldingId>,
  line: Int,
  name: Str,
  named: RangesCell,
) -> Withdrawal {
  proved require is_index_of(ids, collection)
  claim if succeeds {
    names.key(collection.holdings[result.holding].name) == names.key(name)
      and are_named(result.books, collection, result.holding, result.listed)
  }

  claim if succeeds and not named.text.is_empty() { result.listed == volumes.parse(named.text) }

  // A blank cell takes every book of the holding.
  claim if succeeds and named.text.is_empty() {
    every id, book in collection.books { result.books.has(id) == (book.holding == result.holding) }
  }

  holding = ids.get(names.key(name))
    else fail BadRow { message: "there's no holding called \"{name}\"" }
  whole = collection.holdings[holding]
  listed = if named.text.is_empty() { whole.listed } else { named.parse() }
  Withdrawal { line, holding, listed, books: books_named(collection, holding, listed) }
}

// The ranges may pass over the holding's own gaps, and over volumes that were never published.
fn books_named(collection: Collection, holding_id: HoldingId, named: Volumes) -> List<BookId> {
  claim if succeeds { are_named(result, collection, holding_id, named) }

  holding = collection.holdings[holding_id]
  outside = named.without(holding.listed.spans).without(collection.unpublished.spans)
  if not outside.is_empty() {
    fail BadRow { message: "{holding.name} doesn't have {outside.phrase()}" }
  }

  books = holding.books.filter(id => collection.books[id].volumes.any(volume => named.has(volume)))
  if books.is_empty() {
    fail BadRow { message: "{holding.name} doesn't have {named.phrase()}" }
  }

  for id in books {
    if not collection.books[id].volumes.all(volume => named.has(volume)) {
      bound = collection.volumes_in([id]).phrase()
      fail BadRow {
        message: "{holding.name} has {bound} bound together, so withdraw all of them or none",
      }
    }
  }

  books
}
