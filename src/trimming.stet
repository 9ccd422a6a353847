// Lets go as much of a batch of withdrawals as it safely can, book by book.
part trimming_proof

import ./agreement { Agreement }
import ./collection { BookId, Usable, without }
import ./run { Run }
import ./withdrawals { Withdrawal }

pub type Fate = goes | stays_for_copies | stays_for_the_run

// A book, and the position in the batch of the first withdrawal that names it.
pub data Offer { book: BookId, at: Size }

pub data Trimmed {
  offers: List<Offer>,  // in the order of their turns
  fates: List<Fate>,    // one for each offer
  survivor: Run,
}

// With only the `usable` books, a run survives and no volume is short.
spec fn is_safe(agreement: Agreement, usable: [Bool]) -> Bool {
  not agreement.has_shortage(usable) and any run: Run { agreement.survey.accepts(run, usable) }
}

// The books that are usable once the first offers have met these fates.
spec fn left_after(today: [Bool], offers: [Offer], fates: [Fate]) -> [Bool] {
  range_list(0, today.size).map(book => {
    today[book] and not any turn in 0..min(offers.size, fates.size) {
      offers[turn].book == book and fates[turn] is :goes
    }
  })
}

// The fate that's due to a book, if withdrawing it would leave only the `usable` ones.
spec fn due_fate(agreement: Agreement, usable: [Bool]) -> Fate {
  opaque

  if is_safe(agreement, usable) {
    :goes
  } else if agreement.has_shortage(usable) {
    :stays_for_copies
  } else {
    :stays_for_the_run
  }
}

// Each book's fate is the one that's due, after all that went before it.
spec fn are_due(fates: [Fate], agreement: Agreement, offers: [Offer]) -> Bool {
  opaque

  fates.size <= offers.size and every turn in 0..fates.size {
    before = left_after(agreement.survey.usable, offers, fates[..turn])
    fates[turn] == due_fate(agreement, without(before, [offers[turn].book]))
  }
}

// Each offer is of a book that its withdrawal is the first to name, and no such book is left out.
spec fn are_offered(offers: [Offer], batch: [Withdrawal]) -> Bool {
  every offer: Offer {
    offers.has(offer)
      == (offer.at < batch.size
        and batch[offer.at].books.has(offer.book)
        and every earlier in 0..offer.at { not batch[earlier].books.has(offer.book) })
  }
}

// Returns none if there's no run today.
pub fn trim(agreement: Agreement, batch: [Withdrawal]) -> Trimmed? {
  claim (result is none)
    == not any run: Run { agreement.survey.accepts(run, agreement.survey.usable) }
  claim if result is some(trimmed) {
    are_offered(trimmed.offers, batch)
      and trimmed.fates.size == trimmed.offers.size
      and are_due(trimmed.fates, agreement, trimmed.offers)
  }

  // It's safe for all that goes to go together, and nothing stays needlessly.
  claim if result is some(trimmed) {
    left = left_after(agreement.survey.usable, trimmed.offers, trimmed.fates)
    agreement.survey.accepts(trimmed.survivor, left)
      and not agreement.has_shortage(left)
      and every turn, offer in trimmed.offers {
        trimmed.fates[turn] is :goes or not is_safe(agreement, without(left, [offer.book]))
      }
  }

  // A book with no wanted volume never has to stay.
  claim if result is some(trimmed) {
    every turn, offer in trimmed.offers {
      if agreement.survey.collection.is_unwanted(offer.book) { trimmed.fates[turn] is :goes }
    }
  }

  survey = agreement.survey
  var spare = copy try survey.best_runs(survey.usable, 1).first()
  offers = offers_in(agreement, batch)
  var usable = copy survey.usable, fates = List<Fate>(), reach: Size = 0
  for turn, offer in offers {
    invariant fates.size == turn and usable == left_after(survey.usable, offers, fates)

    // What has gone so far is safe.
    invariant survey.accepts(spare, usable) and not agreement.has_shortage(usable)

    // Each book so far has met its due fate.
    invariant are_due(fates, agreement, offers)

    fate = decide(agreement, offer.book, offers[turn + 1..], edit usable, edit spare, edit reach)
    fates.push(fate)
  }

  prove every turn, offer in offers {
    fates[turn] is :goes or not is_safe(agreement, without(usable, [offer.book]))
  } by {
    is_still_needed(agreement, offers, fates, turn)
  }

  prove every offer in offers {
    if survey.collection.is_unwanted(offer.book) {
      is_safe(agreement, without(usable, [offer.book]))
    }
  } by {
    is_never_needed(agreement, usable, spare, offer.book)
  }

  survivor = survey.best_runs(usable, 1).first() else panic("the spare run is left")
  Trimmed { offers, fates, survivor }
}

// Takes the book out of `usable` if it can go. `spare` is always a run of the usable books, so
// there's no need to search unless it has this one.
fn decide(
  agreement: Agreement,
  book: BookId,
  upcoming: [Offer],
  edit usable: Usable,
  edit spare: Run,
  edit reach: Size,
) -> Fate {
  proved require agreement.survey.accepts(spare, usable), not agreement.has_shortage(usable)
  claim result == due_fate(agreement, without(old usable, [book]))
  claim usable == if result is :goes { without(old usable, [book]) } else { old usable }
  claim agreement.survey.accepts(spare, usable) and not agreement.has_shortage(usable)

  was_usable = replace(edit usable[book], false)
  prove usable == without(old usable, [book])
  proof agreement.only_what_goes_is_short(old usable, usable, [book])
  if agreement.is_any_short(usable, [book]) {
    usable[book] = was_usable
    return :stays_for_copies
  }

  if spare.picks.any(pick => pick.book == book) {
    spare = lasting_run(agreement, usable, upcoming, edit reach) else {
      usable[book] = was_usable
      return :stays_for_the_run
    }
  }

  :goes
}

// Returns a run of the `usable` books, if there is one.
//
// The best run often needs the very next book, which would mean a search at every turn. So this
// looks for one that outlasts the next `reach` offers, and reaches further each time that works.
fn lasting_run(agreement: Agreement, usable: Usable, upcoming: [Offer], edit reach: Size) -> Run? {
  claim if result is some(run) { agreement.survey.accepts(run, usable) }
  claim if result is none {
    not any run: Run { agreement.survey.accepts(run, usable) }
  }

  loop {
    ahead = upcoming.first_items(reach)
    var later = copy usable
    for offer in ahead {
      invariant later.size == usable.size and every id in 0..later.size {
        if later[id] { usable[id] }
      }

      later[offer.book] = false
      if agreement.is_any_short(later, [offer.book]) { later[offer.book] = usable[offer.book] }
    }

    if agreement.survey.best_runs(later, 1).first() is some(run) {
      reach = ahead.size * 2 + 1
      return run
    }

    if ahead.is_empty() { return none }
    reach = ahead.size / 2
  }
}

// Takes the withdrawals in order, and each one's books by their first volume.
fn offers_in(agreement: Agreement, batch: [Withdrawal]) -> List<Offer> {
  claim are_offered(result, batch) and result.all_distinct(offer => offer.book)

  books = agreement.survey.collection.books
  var offers = List<Offer>(), seen = Set<BookId>()
  for at, withdrawal in batch {
    invariant are_offered(offers, batch[..at]) and offers.all_distinct(offer => offer.book)
    invariant every id: BookId {
      seen.has(id) == any earlier in 0..at { batch[earlier].books.has(id) }
    }

    in_order = withdrawal.books.sorted_by(id => books[id].first_volume())
    spec seen_before = seen
    spec offers_before = offers
    for done, book in in_order {
      invariant offers.all_distinct(offer => offer.book)
        and every offer in offers { seen.has(offer.book) }
      invariant every id: BookId {
        seen.has(id) == (seen_before.has(id) or in_order[..done].has(id))
      }

      invariant every offer: Offer {
        offers.has(offer)
          == (offers_before.has(offer)
            or offer.at == at and seen.has(offer.book) and not seen_before.has(offer.book))
      }

      if seen.add(book) { offers.push(Offer { book, at }) }
    }
  }

  offers
}

// Returns, for each of the batch's withdrawals, those of its books that have this fate.
pub fn Trimmed.books_that(self, fate: Fate, batch: [Withdrawal]) -> List<List<BookId>> {
  claim result.size == batch.size and every at in 0..batch.size {
    every book: BookId {
      result[at].has(book) == any turn in 0..@offers.size {
        @offers[turn] == Offer { book, at } and @fates.get(turn) == fate
      }
    }
  }

  var books = List.filled(batch.size, List<BookId>())
  for turn, offer in @offers {
    if @fates[turn] == fate { books[offer.at].push(offer.book) }
  }

  books
}
