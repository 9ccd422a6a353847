// Reads the withdrawals file. Anything doubtful is refused, since a batch that's read as less than
// the officer meant could be called safe when it isn't.
import unicode
import ./collection { BookId, Collection, Holding, HoldingId }
import ./sheet { BadRow }
import ./volumes { Volumes }
import ./withdrawals { Withdrawal }

pub fn read(text: Str, collection: Collection) -> List<Withdrawal> {
  var ids = Map<Text, HoldingId>()
  for id, holding in collection.holdings { ids[unicode.name_key(holding.name)] = id }

  var batch = List<Withdrawal>()
  sheet.each_row(text, ["holding", "volumes"], (line, cells) => {
    [name, named] = cells else panic("one for each column")
    holding = ids.get(unicode.name_key(name))
      else fail BadRow { message: "there's no holding called \"{name}\"" }
    whole = collection.holdings[holding]
    listed = if named.is_empty() { whole.listed } else { sheet.volumes_cell("volumes", named) }
    batch.push(Withdrawal { line, holding, listed, books: books_named(collection, whole, listed) })
  })

  batch
}

// The ranges may pass over the holding's own gaps, and over volumes that were never published.
fn books_named(collection: Collection, holding: Holding, named: Volumes) -> List<BookId> {
  outside = named.without(holding.listed.spans).without(collection.unpublished.spans)
  if not outside.is_empty() {
    fail BadRow { message: "{holding.name} doesn't have {outside.phrase()}" }
  }

  books = holding.books.filter(id => collection.books[id].volumes.any(volume => named.has(volume)))
  if books.is_empty() {
    fail BadRow { message: "{holding.name} doesn't have {named.phrase()}" }
  }

  for id in books {
    if not collection.books[id].volumes.all(volume => named.has(volume)) {
      bound = collection.volumes_in([id]).phrase()
      fail BadRow {
        message: "{holding.name} has {bound} bound together, so withdraw all of them or none",
      }
    }
  }

  books
}
