// Finds the withdrawals, and the pairs of them, that leave a volume short of copies.
part of withdrawals

// Returns the volumes that the withdrawals in `group` would leave short.
pub fn short_volumes(agreement: Agreement, batch: [Withdrawal], group: [Size]) -> Volumes {
  claim every volume: Volume {
    result.has(volume) == agreement.is_short(remaining(agreement.survey, batch, group), volume)
  }

  usable = usable_after(agreement.survey, batch, group)
  agreement.short_volumes(usable, group.flat_map(at => batch[at].books))
}

// Says whether `group` would leave short any volume of the withdrawal at `watched`.
fn is_short_after(agreement: Agreement, batch: [Withdrawal], group: [Size], watched: Size) -> Bool {
  agreement.is_any_short(usable_after(agreement.survey, batch, group), batch[watched].books)
}

// Given the ruinous singles and pairs, returns them and those that are fatal only for copies.
fn fatal_singles_and_pairs(
  agreement: Agreement,
  batch: [Withdrawal],
  ruinous: Set<Group>,
) -> List<Group> {
  var groups = ruinous, harmless = Group()
  for at in 0..batch.size {
    if ruinous.has([at]) or is_short_after(agreement, batch, [at], at) {
      groups.add([at])
    } else {
      harmless.push(at)
    }
  }

  // Two withdrawals that are harmless alone can only leave short a volume that both have.
  extents = batch.map(withdrawal => extent(agreement, withdrawal))
  for done, second in harmless {
    suspects = harmless[..done].filter(first => overlap(extents[first], extents[second]))
    groups.extend(short_partners(agreement, batch, second, suspects).map(first => [first, second]))
  }

  groups.keys()
}

// From the first volume that the withdrawal takes to the last.
fn extent(agreement: Agreement, withdrawal: Withdrawal) -> Span? {
  taken = withdrawal.books.flat_map(id => agreement.survey.collection.books[id].volumes)
  Span { first: try taken.min(), last: try taken.max() }
}

fn overlap(one: Span?, other: Span?) -> Bool {
  one is some(a) and other is some(b) and a.first <= b.last and b.first <= a.last
}

// Returns each suspect that, together with the withdrawal at `watched`, leaves one of that one's
// volumes short. Most are harmless, so they're tried all at once, and then by halves.
fn short_partners(
  agreement: Agreement,
  batch: [Withdrawal],
  watched: Size,
  suspects: [Size],
) -> Group {
  if suspects.is_empty() or not is_short_after(agreement, batch, [watched] + suspects, watched) {
    return []
  }

  if suspects is [only] { return [only] }
  half = suspects.size / 2
  short_partners(agreement, batch, watched, suspects[..half])
    + short_partners(agreement, batch, watched, suspects[half..])
}
