// The lemmas that show that each book meets the right fate, and that none stays needlessly.
part of trimming

// A book that had to stay at its turn still has to once more have gone.
proof fn is_still_needed(agreement: Agreement, offers: [Offer], fates: [Fate], turn: Int) {
  require 0 <= turn < fates.size == offers.size, are_due(fates, agreement, offers)
  claim fates[turn] is :goes
    or not is_safe(agreement, without(left_after(agreement.survey.usable, offers, fates), [
      offers[turn].book,
    ]))

  spec then =
    without(left_after(agreement.survey.usable, offers, fates[..turn]), [offers[turn].book])
  spec now = without(left_after(agreement.survey.usable, offers, fates), [offers[turn].book])
  prove fates[turn] == due_fate(agreement, then)
  agreement.stays_short(then, now)
}

// What's safe is still safe without a book that has no wanted volume.
proof fn is_never_needed(agreement: Agreement, usable: [Bool], run: Run, book: BookId) {
  require agreement.survey.accepts(run, usable), not agreement.has_shortage(usable)
  require agreement.survey.collection.is_unwanted(book)
  claim is_safe(agreement, without(usable, [book]))

  spec after = without(usable, [book])
  agreement.only_what_goes_is_short(usable, after, [book])
}
