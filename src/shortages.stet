// Finds the withdrawals, and the pairs of them, that leave a volume short of copies.
part of withdrawals

// Returns the volumes that the withdrawals in `group` would leave short.
pub fn short_volumes(agreement: Agreement, batch: [Withdrawal], group: [Size]) -> Volumes {
  claim every volume: Volume {
    result.has(volume) == agreement.is_short(remaining(agreement.survey, batch, group), volume)
  }

  claim result.is_empty() == not leaves_short(agreement, batch, group)

  // Nobody is asked to keep a volume that isn't wanted.
  claim every volume: Volume {
    if result.has(volume) { agreement.survey.collection.wanted.has(volume) }
  }

  usable = usable_after(agreement.survey, batch, group)
  books = group.flat_map(at => batch[at].books)
  proof agreement.only_what_goes_is_short(agreement.survey.usable, usable, books)
  short = agreement.short_volumes(usable, books)
  prove if short.spans.first() is some(span) { short.has(span.first) }
  short
}

// Says whether `group` would leave short any volume of the withdrawal at `watched`.
fn is_short_after(agreement: Agreement, batch: [Withdrawal], group: [Size], watched: Size) -> Bool {
  claim result == leaves_its_volume_short(agreement, batch, group, watched)

  agreement.is_any_short(usable_after(agreement.survey, batch, group), batch[watched].books)
}

// The group is to blame, though a run would survive it.
spec fn is_to_blame_for_copies(agreement: Agreement, batch: [Withdrawal], group: [Size]) -> Bool {
  opaque

  is_to_blame(agreement, batch, group) and not is_ruinous(agreement.survey, batch, group)
}

// Given the ruinous singles and pairs, returns them and those that are fatal only for copies.
fn fatal_singles_and_pairs(
  agreement: Agreement,
  batch: [Withdrawal],
  ruinous: [Group],
) -> List<Group> {
  proved require has_ruinous_singles_and_pairs(ruinous, agreement.survey, batch)
  proved require every group in ruinous { is_ruinous(agreement.survey, batch, group) }
  proved require not is_ruinous(agreement.survey, batch, [])
  claim has_singles_and_pairs(result, agreement, batch)
  claim every group in ruinous { result.has(group) }
  claim every group in result {
    ruinous.has(group) or is_to_blame_for_copies(agreement, batch, group)
  }

  proof nothing_is_short_today(agreement, batch)
  var groups = Set.of(ruinous), harmless = Group()
  for at in 0..batch.size {
    invariant every group in ruinous { groups.has(group) }
    invariant every group in groups {
      ruinous.has(group) or is_to_blame_for_copies(agreement, batch, group)
    }

    invariant every group in groups { is_fatal(agreement, batch, group) }
    invariant every earlier: Size {
      harmless.has(earlier) == (earlier < at and not is_fatal(agreement, batch, [earlier]))
    }

    invariant every earlier in 0..at { harmless.has(earlier) or groups.has([earlier]) }

    proof only_the_newcomer_runs_short(agreement, batch, [], [at], at)
    prove [at].filter(other => other != at) == []
    if groups.has([at]) { continue }
    if is_short_after(agreement, batch, [at], at) { groups.add([at]) } else { harmless.push(at) }
  }

  pairs = short_pairs(agreement, batch, harmless)
  prove every pair in pairs {
    ruinous.has(pair) or is_to_blame_for_copies(agreement, batch, pair)
  } by {
    prove pair == [pair[0], pair[1]]
    fatal_pair_is_to_blame(agreement, batch, ruinous, pair[0], pair[1])
  }

  groups.extend(pairs)
  prove every second in 0..batch.size {
    every first in 0..second {
      if is_fatal_pair(agreement, batch, first, second) { groups.has([first, second]) }
    }
  } by {
    prove harmless.has(first) and harmless.has(second)
    fatal_pair_is_to_blame(agreement, batch, ruinous, first, second)
    prove ruinous.has([first, second]) or pairs.has([first, second])
  }

  groups.keys()
}

// Returns the pairs of these withdrawals that leave a volume short together.
fn short_pairs(agreement: Agreement, batch: [Withdrawal], harmless: [Size]) -> List<Group> {
  proved require every at in harmless {
    at < batch.size and not leaves_short(agreement, batch, [at])
  }

  claim every pair in result {
    pair is [first, second]
      and first < second
      and harmless.has(first)
      and harmless.has(second)
      and leaves_short(agreement, batch, [first, second])
  }

  claim every second in harmless {
    every first in harmless {
      if first < second and leaves_short(agreement, batch, [first, second]) {
        result.has([first, second])
      }
    }
  }

  // They can only leave short a volume that both have.
  extents = batch.map(withdrawal => extent(agreement, withdrawal))
  var pairs = List<Group>()
  for done, second in harmless {
    invariant every pair in pairs {
      pair is [one, other]
        and one < other
        and harmless.has(one)
        and harmless.has(other)
        and leaves_short(agreement, batch, [one, other])
    }

    invariant every other in harmless[..done] {
      every one in harmless {
        if one < other and leaves_short(agreement, batch, [one, other]) { pairs.has([one, other]) }
      }
    }

    suspects = harmless.filter(first => first < second and overlap(extents[first], extents[second]))
    partners = short_partners(agreement, batch, second, suspects)
    prove every first in harmless {
      partners.has(first) == (first < second and leaves_short(agreement, batch, [first, second]))
    } by {
      only_the_newcomer_runs_short(agreement, batch, [first], [first, second], second)
      short_pairs_overlap(agreement, batch, first, second)
    }

    pairs.append(partners.map(first => [first, second]))
  }

  pairs
}

// From the first volume that the withdrawal takes to the last.
fn extent(agreement: Agreement, withdrawal: Withdrawal) -> Span? {
  claim every volume: Volume {
    if is_in(volume, withdrawal.books, agreement.survey.collection) {
      result is some(span) and span.has(volume)
    }
  }

  taken = withdrawal.books.flat_map(id => agreement.survey.collection.books[id].volumes)
  Span { first: try taken.min(), last: try taken.max() }
}

fn overlap(one: Span?, other: Span?) -> Bool {
  one is some(a) and other is some(b) and a.first <= b.last and b.first <= a.last
}

// Returns each suspect that, together with the withdrawal at `watched`, leaves one of that one's
// volumes short. Most are harmless, so they're tried all at once, and then by halves.
fn short_partners(
  agreement: Agreement,
  batch: [Withdrawal],
  watched: Size,
  suspects: [Size],
) -> Group {
  claim every at: Size {
    result.has(at)
      == (suspects.has(at) and leaves_its_volume_short(agreement, batch, [at, watched], watched))
  }

  prove every at in suspects {
    if leaves_its_volume_short(agreement, batch, [at, watched], watched) {
      leaves_its_volume_short(agreement, batch, [watched] + suspects, watched)
    }
  } by {
    more_is_deadlier(agreement, batch, [at, watched], [watched] + suspects)
  }

  if suspects.is_empty() or not is_short_after(agreement, batch, [watched] + suspects, watched) {
    return []
  }

  if suspects is [only] { return [only] }

  half = suspects.size / 2
  short_partners(agreement, batch, watched, suspects[..half])
    + short_partners(agreement, batch, watched, suspects[half..])
}
