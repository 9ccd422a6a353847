// Finds the withdrawals, and the pairs of them, that destroy the last run.
part of withdrawals

// A ruinous group has to break every run, so each run that's found rules out most of the
// candidates.
fn ruinous_singles_and_pairs(survey: Survey, batch: [Withdrawal], today: Run) -> List<Group> {
  proved require is_acceptable(today, survey)
  claim has_ruinous_singles_and_pairs(result, survey, batch)
  claim every group in result {
    group.size <= 2 and is_to_blame_for_ruin(survey, batch, group)
  }

  singles = ruinous_singles(survey, batch)
  pairs = ruinous_pairs(survey, batch, today, singles)
  proof is_not_ruinous(today, survey, batch, [])
  prove every at in singles { is_to_blame_for_ruin(survey, batch, [at]) } by {
    prove [at].filter(other => other != at) == []
  }

  singles.keys().map(at => [at]) + pairs
}

// Withdrawals of nearby volumes are the likeliest to leave a run when they're tried together.
fn by_first_volume(survey: Survey, batch: [Withdrawal]) -> Group {
  claim every at: Size { result.has(at) == (at < batch.size) }

  starts = batch.map(withdrawal => survey.collection.first_volume_in(withdrawal.books))
  all = everything_in(batch)
  prove every at in 0..batch.size { all[at] == at }
  all.sorted_by(at => starts[at])
}

fn ruinous_singles(survey: Survey, batch: [Withdrawal]) -> Set<Size> {
  claim every at: Size {
    result.has(at) == (at < batch.size and is_ruinous(survey, batch, [at]))
  }

  Set.of(ruinous_with(survey, batch, [], by_first_volume(survey, batch)))
}

// At least one of a ruinous pair has to break the run that there is `today`.
fn ruinous_pairs(
  survey: Survey,
  batch: [Withdrawal],
  today: Run,
  singles: Set<Size>,
) -> List<Group> {
  proved require is_acceptable(today, survey)
  proved require every at in 0..batch.size { singles.has(at) == is_ruinous(survey, batch, [at]) }
  claim every pair in result { pair.size == 2 and is_to_blame_for_ruin(survey, batch, pair) }
  claim every second in 0..batch.size {
    every first in 0..second {
      if is_ruinous_pair(survey, batch, first, second) { result.has([first, second]) }
    }
  }

  harmless = by_first_volume(survey, batch).filter(at => not singles.has(at))
  breaking = harmless.filter(at => breaks(batch[at], today))
  others = harmless.filter(at => not breaks(batch[at], today))
  pairs = pairs_among(survey, batch, breaking) + pairs_between(survey, batch, breaking, others)
  prove every second in 0..batch.size {
    every first in 0..second {
      if is_ruinous_pair(survey, batch, first, second) { pairs.has([first, second]) }
    }
  } by {
    is_not_ruinous(today, survey, batch, [first, second])
    prove breaking.has(first) or others.has(first)
    prove breaking.has(second) or others.has(second)
  }

  pairs
}

fn pair_of(one: Size, other: Size) -> Group { [min(one, other), max(one, other)] }

// Returns the ruinous pairs of these withdrawals.
fn pairs_among(survey: Survey, batch: [Withdrawal], suspects: [Size]) -> List<Group> {
  proved require are_harmless_alone(survey, batch, suspects)
  claim has_pairs_between(result, survey, batch, suspects, suspects)
  claim every pair in result { pair.size == 2 and is_to_blame_for_ruin(survey, batch, pair) }

  if suspects.size < 2 { return [] }
  if survivor(survey, batch, suspects) is not none { return [] }

  earlier = suspects[..suspects.size / 2]
  later = suspects[suspects.size / 2..]
  pairs_among(survey, batch, earlier)
    + pairs_among(survey, batch, later)
    + pairs_between(survey, batch, earlier, later)
}

// Returns the ruinous pairs of one of `firsts` and one of `suspects`. One run can clear many
// suspects for many of the firsts, so those are tried all together, and then by halves.
fn pairs_between(
  survey: Survey,
  batch: [Withdrawal],
  firsts: [Size],
  suspects: [Size],
) -> List<Group> {
  proved require are_harmless_alone(survey, batch, firsts),
    are_harmless_alone(survey, batch, suspects)
  claim has_pairs_between(result, survey, batch, firsts, suspects)
  claim every pair in result { pair.size == 2 and is_to_blame_for_ruin(survey, batch, pair) }

  if firsts.is_empty() or suspects.is_empty() { return [] }
  if firsts is [only] {
    partners = ruinous_with(survey, batch, firsts, suspects)
    proof only_suspects_pair_up(survey, batch, firsts, suspects, partners)
    prove every second in partners {
      is_to_blame_for_ruin(survey, batch, pair_of(only, second))
    } by {
      more_is_worse(survey, batch, firsts + [second], [only, second])
    }

    return partners.map(second => pair_of(only, second))
  }

  left = still_suspect(survey, batch, firsts, suspects)
  proof only_suspects_pair_up(survey, batch, firsts, suspects, left)
  half = firsts.size / 2
  pairs_between(survey, batch, firsts[..half], left)
    + pairs_between(survey, batch, firsts[half..], left)
}

// Returns just those suspects that are ruinous together with all of `firsts`.
fn ruinous_with(survey: Survey, batch: [Withdrawal], firsts: [Size], suspects: [Size]) -> Group {
  proved require every at in suspects { at < batch.size }
  claim every at: Size {
    result.has(at) == (suspects.has(at) and is_ruinous(survey, batch, firsts + [at]))
  }

  var sieve = Sieve.new(survey, batch, firsts, suspects)
  while not sieve.undecided.is_empty() {
    invariant sieve.is_sifting(survey, batch, firsts, suspects)

    sieve.search_once(survey, batch, firsts)
  }

  sieve.uncleared()
}

// Returns those too, but may leave harmless ones among them, since it stops once searching doesn't
// pay. A search that finds a run clears suspects for all the firsts at once. One that finds a
// partner is wasted, as that suspect will be tried again with each half of the firsts.
fn still_suspect(survey: Survey, batch: [Withdrawal], firsts: [Size], suspects: [Size]) -> Group {
  proved require every at in suspects { at < batch.size }
  claim every at in result { suspects.has(at) }
  claim every at in suspects {
    if is_ruinous(survey, batch, firsts + [at]) { result.has(at) }
  }

  var sieve = Sieve.new(survey, batch, firsts, suspects)
  while not sieve.undecided.is_empty() and sieve.partners.size <= sieve.runs_found {
    invariant sieve.is_sifting(survey, batch, firsts, suspects)

    sieve.search_once(survey, batch, firsts)
  }

  sieve.uncleared()
}

// Sorts suspects, from the last to the first, into those that are cleared by some run, and the
// partners that are ruinous together with all of `firsts`.
type Sieve {
  undecided: Group,
  partners: Group,
  at_once: Int = 1,  // how many suspects the next search tries
  runs_found: Int,
}

fn Sieve.new(survey: Survey, batch: [Withdrawal], firsts: [Size], suspects: [Size]) -> Sieve {
  proved require every at in suspects { at < batch.size }
  claim result.is_sifting(survey, batch, firsts, suspects)

  if survivor(survey, batch, firsts) is some(run) {
    Sieve { undecided: suspects.filter(at => breaks(batch[at], run)), partners: [], runs_found: 1 }
  } else {
    Sieve { undecided: [], partners: suspects.reversed(), runs_found: 0 }
  }
}

// Most suspects are harmless, so more of them are tried at once for as long as a run survives.
fn Sieve.search_once(edit self, survey: Survey, batch: [Withdrawal], firsts: [Size]) {
  require not @undecided.is_empty()
  claim every suspects: List<Size> {
    if (old self).is_sifting(survey, batch, firsts, suspects) {
      @is_sifting(survey, batch, firsts, suspects)
    }
  }

  tried = min(@at_once, @undecided.size)
  group = (copy firsts) + @undecided.last_items(tried)
  if survivor(survey, batch, group) is some(run) {
    @undecided.retain(at => breaks(batch[at], run))
    @at_once = tried * 2
    @runs_found += 1
  } else if tried > 1 {
    @at_once = tried / 2
  } else {
    partner = @undecided.remove(@undecided.size - 1)
    @partners.push(partner)
  }
}

// Returns the suspects that no run has cleared, in their first order.
fn Sieve.uncleared(self) -> Group { (copy @undecided) + @partners.reversed() }
