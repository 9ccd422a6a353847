// Lets go as much of a batch of withdrawals as it safely can, book by book.
import ./agreement { Agreement }
import ./collection { BookId, Usable, without }
import ./run { Run }
import ./withdrawals { Withdrawal }

pub type Fate = goes | stays_for_copies | stays_for_the_run

// A book, and the position in the batch of the first withdrawal that names it.
pub data Offer { book: BookId, at: Size }

pub data Trimmed {
  offers: List<Offer>,  // in the order of their turns
  fates: List<Fate>,    // one for each offer
  survivor: Run,
}

// Returns none if there's no run today.
pub fn trim(agreement: Agreement, batch: [Withdrawal]) -> Trimmed? {
  survey = agreement.survey
  var spare = try survey.best_runs(survey.usable, 1).first()
  offers = offers_in(agreement, batch)
  var usable = copy survey.usable, fates = List<Fate>(), reach: Size = 0
  for turn, offer in offers {
    usable[offer.book] = false
    fate: Fate = if agreement.is_any_short(usable, [offer.book]) {
      :stays_for_copies
    } else if not spare.picks.any(pick => pick.book == offer.book) {
      :goes
    } else if lasting_run(agreement, usable, offers[turn + 1..], edit reach) is some(run) {
      spare = run
      :goes
    } else {
      :stays_for_the_run
    }

    if fate is not :goes { usable[offer.book] = survey.usable[offer.book] }
    fates.push(fate)
  }

  survivor = survey.best_runs(usable, 1).first() else panic("the spare run is left")
  Trimmed { offers, fates, survivor }
}

// Returns a run of the `usable` books, if there is one.
//
// The best run often needs the very next book, which would mean a search at every turn. So this
// looks for one that outlasts the next `reach` offers, and reaches further each time that works.
fn lasting_run(agreement: Agreement, usable: Usable, upcoming: [Offer], edit reach: Size) -> Run? {
  loop {
    ahead = upcoming.first_items(reach)
    var later = copy usable
    for offer in ahead {
      later[offer.book] = false
      if agreement.is_any_short(later, [offer.book]) { later[offer.book] = usable[offer.book] }
    }

    if agreement.survey.best_runs(later, 1).first() is some(run) {
      reach = ahead.size * 2 + 1
      return run
    }

    if ahead.is_empty() { return none }
    reach = ahead.size / 2
  }
}

// Takes the withdrawals in order, and each one's books by their first volume.
fn offers_in(agreement: Agreement, batch: [Withdrawal]) -> List<Offer> {
  books = agreement.survey.collection.books
  var offers = List<Offer>(), seen = Set<BookId>()
  for at, withdrawal in batch {
    for book in withdrawal.books.sorted_by(id => books[id].volumes[0]) {
      if seen.add(book) { offers.push(Offer { book, at }) }
    }
  }

  offers
}

// Returns, for each of the batch's withdrawals, those of its books that have this fate.
pub fn Trimmed.books_that(self, fate: Fate, batch: [Withdrawal]) -> List<List<BookId>> {
  var books = List.filled(batch.size, List<BookId>())
  for turn, offer in @offers {
    if @fates[turn] == fate { books[offer.at].push(offer.book) }
  }

  books
}
