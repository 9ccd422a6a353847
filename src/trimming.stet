// Lets go as much of a batch of withdrawals as it safely can, book by book.
import ./agreement { Agreement }
import ./collection { BookId, Usable, without }
import ./run { Run }
import ./withdrawals { Withdrawal }

pub type Fate = goes | stays_for_copies | stays_for_the_run

// A book, and the position in the batch of the first withdrawal that names it.
pub data Offer { book: BookId, at: Size }

pub data Trimmed {
  offers: List<Offer>,  // in the order of their turns
  fates: List<Fate>,    // one for each offer
  survivor: Run,
}

// Returns none if there's no run today.
pub fn trim(agreement: Agreement, batch: [Withdrawal]) -> Trimmed? {
  survey = agreement.survey
  var spare = try survey.best_runs(survey.usable, 1).first()
  offers = offers_in(agreement, batch)
  var usable = copy survey.usable, fates = List<Fate>()
  for offer in offers {
    after = collection.take_away(usable, [offer.book])
    if agreement.is_any_short(after, [offer.book]) {
      fates.push(:stays_for_copies)
      continue
    }

    if spare.picks.any(pick => pick.book == offer.book) {
      spare = survey.best_runs(after, 1).first() else {
        fates.push(:stays_for_the_run)
        continue
      }
    }

    fates.push(:goes)
    usable = after
  }

  Trimmed { offers, fates, survivor: spare }
}

// Takes the withdrawals in order, and each one's books by their first volume.
fn offers_in(agreement: Agreement, batch: [Withdrawal]) -> List<Offer> {
  books = agreement.survey.collection.books
  var offers = List<Offer>(), seen = Set<BookId>()
  for at, withdrawal in batch {
    for book in withdrawal.books.sorted_by(id => books[id].volumes[0]) {
      if seen.add(book) { offers.push(Offer { book, at }) }
    }
  }

  offers
}

// Returns, for each of the batch's withdrawals, those of its books that have this fate.
pub fn Trimmed.books_that(self, fate: Fate, batch: [Withdrawal]) -> List<List<BookId>> {
  var books = List.filled(batch.size, List<BookId>())
  for turn, offer in @offers {
    if @fates[turn] == fate { books[offer.at].push(offer.book) }
  }

  books
}
