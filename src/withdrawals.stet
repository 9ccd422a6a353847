// Judges a batch of proposed withdrawals as a whole.
part shortages, withdrawals_proof

import ./agreement { Agreement, is_in }
import ./collection { BookId, HoldingId, Usable }
import ./culprits
import ./run { Run }
import ./survey { Survey }
import ./volumes { Span, Volume, Volumes }

// One row of the withdrawals file. `listed` is its ranges as written, which may pass over gaps.
pub data Withdrawal { line: Int, holding: HoldingId, listed: Volumes, books: List<BookId> }

// Some of a batch's withdrawals, by their positions in it.
pub type Group = List<Size>

pub type Verdict = no_run_to_lose | safe(survivor: Run) | unsafe(Danger)

pub data Danger {
  // Groups that leave a volume short or destroy the last run, though no part of one does. They
  // include every such group of one or two, and every pair that's ruinous only together. There can
  // be too many larger ones to list, so those only explain `to_cancel`.
  fatal_groups: List<Group>,
  ruinous_groups: Set<Group>,  // those of them that destroy the last run
  is_ruinous: Bool,            // whether the whole batch does
  // If these are canceled, the rest are safe together. None of them could be added to the rest.
  to_cancel: Group,
  survivor: Run,  // a run that the rest would leave
}

// The run is complete, is graded well enough, and keeps within the switch limit.
spec fn is_acceptable(run: Run, survey: Survey) -> Bool { survey.accepts(run, survey.usable) }

// The run needs none of the withdrawal's books.
spec fn outlives(run: Run, withdrawal: Withdrawal) -> Bool {
  every pick in run.picks { not withdrawal.books.has(pick.book) }
}

// The run is acceptable, and needs nothing that the withdrawals in `group` take.
spec fn survives(run: Run, survey: Survey, batch: [Withdrawal], group: [Size]) -> Bool {
  is_acceptable(run, survey) and every at in group { at < batch.size and outlives(run, batch[at]) }
}

// The group destroys the last run: no acceptable run would be left after its withdrawals.
spec fn is_ruinous(survey: Survey, batch: [Withdrawal], group: [Size]) -> Bool {
  opaque

  not any run: Run { survives(run, survey, batch, group) }
}

// The group is ruinous, and wouldn't be without any one of its withdrawals.
spec fn is_to_blame_for_ruin(survey: Survey, batch: [Withdrawal], group: [Size]) -> Bool {
  group.size > 0 and is_ruinous(survey, batch, group) and every spared in group {
    spared < batch.size and not is_ruinous(survey, batch, group.filter(at => at != spared))
  }
}

// The two withdrawals destroy the last run together, though each is harmless alone.
spec fn is_ruinous_pair(survey: Survey, batch: [Withdrawal], first: Size, second: Size) -> Bool {
  is_ruinous(survey, batch, [first, second])
    and not is_ruinous(survey, batch, [first])
    and not is_ruinous(survey, batch, [second])
}

// `groups` has each withdrawal that's ruinous alone, and each pair that's ruinous only together.
spec fn has_ruinous_singles_and_pairs(
  groups: [Group],
  survey: Survey,
  batch: [Withdrawal],
) -> Bool {
  (every at in 0..batch.size {
    if is_ruinous(survey, batch, [at]) { groups.has([at]) }
  })
    and every second in 0..batch.size {
      every first in 0..second {
        if is_ruinous_pair(survey, batch, first, second) { groups.has([first, second]) }
      }
    }
}

// The books that would be usable after the withdrawals in `group`.
spec fn remaining(survey: Survey, batch: [Withdrawal], group: [Size]) -> [Bool] {
  range_list(0, survey.usable.size).map(book => {
    survey.usable[book] and not any at in group { at < batch.size and batch[at].books.has(book) }
  })
}

// Some volume would be short of copies after the withdrawals in `group`.
pub spec fn leaves_short(agreement: Agreement, batch: [Withdrawal], group: [Size]) -> Bool {
  opaque

  agreement.has_shortage(remaining(agreement.survey, batch, group))
}

spec fn is_fatal(agreement: Agreement, batch: [Withdrawal], group: [Size]) -> Bool {
  is_ruinous(agreement.survey, batch, group) or leaves_short(agreement, batch, group)
}

// The group is fatal, and wouldn't be without any one of its withdrawals.
spec fn is_to_blame(agreement: Agreement, batch: [Withdrawal], group: [Size]) -> Bool {
  group.size > 0 and is_fatal(agreement, batch, group) and every spared in group {
    spared < batch.size and not is_fatal(agreement, batch, group.filter(at => at != spared))
  }
}

// A pair that's ruinous only together is shown even if one of the two is fatal alone.
spec fn may_be_shown(agreement: Agreement, batch: [Withdrawal], group: [Size]) -> Bool {
  is_to_blame(agreement, batch, group)
    or group.size <= 2 and is_to_blame_for_ruin(agreement.survey, batch, group)
}

// The two withdrawals are fatal together, though each is harmless alone.
spec fn is_fatal_pair(
  agreement: Agreement,
  batch: [Withdrawal],
  first: Size,
  second: Size,
) -> Bool {
  is_fatal(agreement, batch, [first, second])
    and not is_fatal(agreement, batch, [first])
    and not is_fatal(agreement, batch, [second])
}

// `groups` has each withdrawal that's fatal alone, and each pair that's fatal only together.
spec fn has_singles_and_pairs(groups: [Group], agreement: Agreement, batch: [Withdrawal]) -> Bool {
  (every at in 0..batch.size {
    if is_fatal(agreement, batch, [at]) { groups.has([at]) }
  })
    and every second in 0..batch.size {
      every first in 0..second {
        if is_fatal_pair(agreement, batch, first, second) { groups.has([first, second]) }
      }
    }
}

pub fn everything_in(batch: [Withdrawal]) -> Group { List.filled_by(batch.size, at => at) }

// Returns which books would be usable after the withdrawals in `group`.
pub fn usable_after(survey: Survey, batch: [Withdrawal], group: [Size]) -> Usable {
  claim every at in group { at < batch.size }
  claim result == remaining(survey, batch, group)
  claim result.size == survey.usable.size
  claim every book: BookId {
    if book < result.size {
      result[book] == (survey.usable[book] and every at in group { not batch[at].books.has(book) })
    }
  }

  var usable = copy survey.usable
  for done, at in group {
    // Each withdrawal takes its own books, and leaves the rest as they were.
    invariant usable.size == survey.usable.size
      and every earlier in group[..done] { earlier < batch.size }
    invariant every book in 0..usable.size {
      usable[book]
        == (survey.usable[book]
          and every earlier in group[..done] { not batch[earlier].books.has(book) })
    }

    collection.take_away(edit usable, batch[at].books)
  }

  usable
}

// Returns the best run that would be left after the withdrawals in `group`.
fn survivor(survey: Survey, batch: [Withdrawal], group: [Size]) -> Run? {
  claim if result is some(run) { survives(run, survey, batch, group) }
  claim (result is none) == is_ruinous(survey, batch, group)

  usable = usable_after(survey, batch, group)

  survey.best_runs(usable, 1).first()
}

fn breaks(withdrawal: Withdrawal, run: Run) -> Bool {
  claim result == not outlives(run, withdrawal)

  run.picks.any(pick => withdrawal.books.has(pick.book))
}

// The group has the canceled withdrawal, and otherwise only approved ones.
fn explains(group: [Size], canceled: Size, approved: [Size]) -> Bool {
  group.has(canceled) and group.all(at => at == canceled or approved.has(at))
}

pub fn judge(agreement: Agreement, batch: [Withdrawal]) -> Verdict {
  // A batch is never called safe unless a complete run survives all of it, and no volume is short.
  claim if result is :safe(run) {
    is_acceptable(run, agreement.survey)
      and (every withdrawal in batch { outlives(run, withdrawal) })
      and not leaves_short(agreement, batch, everything_in(batch))
  }

  // Following the advice is safe too.
  claim if result is :unsafe(danger) {
    is_acceptable(danger.survivor, agreement.survey) and every at, withdrawal in batch {
      danger.to_cancel.has(at) or outlives(danger.survivor, withdrawal)
    }
  }

  claim if result is :unsafe(danger) {
    rest = everything_in(batch).filter(at => not danger.to_cancel.has(at))
    not leaves_short(agreement, batch, rest)
  }

  // A batch goes unjudged only if there's no run today, and is called unsafe only if it leaves
  // none, or leaves a volume short.
  claim (result is :no_run_to_lose) == not any run: Run { is_acceptable(run, agreement.survey) }
  claim if result is :unsafe(danger) {
    is_fatal(agreement, batch, everything_in(batch))
      and danger.is_ruinous == is_ruinous(agreement.survey, batch, everything_in(batch))
  }

  // Every fatal withdrawal and fatal pair is flagged, as is every one that would be if copies
  // didn't matter. No group is blamed wrongly, or for the wrong thing.
  claim if result is :unsafe(danger) {
    danger.fatal_groups.size > 0
      and has_singles_and_pairs(danger.fatal_groups, agreement, batch)
      and has_ruinous_singles_and_pairs(danger.fatal_groups, agreement.survey, batch)
      and every group in danger.fatal_groups {
        may_be_shown(agreement, batch, group)
          and danger.ruinous_groups.has(group) == is_ruinous(agreement.survey, batch, group)
      }
  }

  // No cancellation is needless: each is in a flagged group whose others all go ahead.
  claim if result is :unsafe(danger) {
    every canceled in danger.to_cancel {
      any group in danger.fatal_groups {
        group.has(canceled) and every at in group { at == canceled or not danger.to_cancel.has(at) }
      }
    }
  }

  survey = agreement.survey
  all = everything_in(batch)
  prove every at in 0..batch.size { all[at] == at }
  after_all = survivor(survey, batch, all)
  if after_all is some(run) and short_volumes(agreement, batch, all).is_empty() {
    return :safe(run)
  }

  prove is_fatal(agreement, batch, all)

  today = survivor(survey, batch, []) else {
    prove every run: Run { not is_acceptable(run, survey) } by {
      is_not_ruinous(run, survey, batch, [])
    }

    return :no_run_to_lose
  }

  proof is_not_ruinous(today, survey, batch, [])
  ruinous = ruinous_singles_and_pairs(survey, batch, today)
  var fatal_groups = fatal_singles_and_pairs(agreement, batch, ruinous)
  var ruinous_groups = Set.of(ruinous)

  // Earlier rows get the first chance to go ahead.
  var approved = Group(), to_cancel = Group(), left = today, usable = copy survey.usable
  proof nothing_is_short_today(agreement, batch)
  for at, withdrawal in batch {
    invariant survives(left, survey, batch, approved)
    invariant usable == remaining(survey, batch, approved)
      and not leaves_short(agreement, batch, approved)
    invariant every earlier in 0..at { to_cancel.has(earlier) or approved.has(earlier) }
    invariant every earlier in approved { earlier < at and not to_cancel.has(earlier) }
    invariant every earlier in to_cancel { earlier < at }
    invariant has_singles_and_pairs(fatal_groups, agreement, batch)
    invariant has_ruinous_singles_and_pairs(fatal_groups, survey, batch)
    invariant every group in ruinous_groups { is_ruinous(survey, batch, group) }
    invariant every group in fatal_groups {
      may_be_shown(agreement, batch, group)
        and ruinous_groups.has(group) == is_ruinous(survey, batch, group)
    }

    invariant every canceled in to_cancel {
      any group in fatal_groups { explains(group, canceled, approved) }
    }

    var after = copy usable
    collection.take_away(edit after, withdrawal.books)
    if safe_survivor(agreement, batch, approved, at, after, left) is some(run) {
      approved.push(at)
      left = run
      usable = after
      continue
    }

    to_cancel.push(at)
    proof is_not_ruinous(left, survey, batch, approved)
    if not fatal_groups.any(group => explains(group, at, approved)) {
      (group, leaves_no_run) = minimal_fatal_group(agreement, batch, at, approved)
      if leaves_no_run { ruinous_groups.add(group) }
      fatal_groups.push(group)
    }
  }

  proof is_not_ruinous(left, survey, batch, approved)
  prove to_cancel.size > 0 by {
    if to_cancel.size == 0 { more_is_deadlier(agreement, batch, all, approved) }
  }

  prove any group in fatal_groups { explains(group, to_cancel[0], approved) }
  proof more_is_deadlier(agreement, batch, all.filter(at => not to_cancel.has(at)), approved)
  fatal_groups.sort_by(group => (group.size, group[..]))
  :unsafe(Danger {
    fatal_groups,
    ruinous_groups,
    is_ruinous: after_all is none,
    to_cancel,
    survivor: left,
  })
}

// `left` is the best run after the `approved` withdrawals. Returns the best one if the withdrawal
// `at` goes ahead too, leaving the `usable` books, or none if that isn't safe.
fn safe_survivor(
  agreement: Agreement,
  batch: [Withdrawal],
  approved: [Size],
  at: Size,
  usable: Usable,
  left: Run,
) -> Run? {
  proved require at < batch.size, survives(left, agreement.survey, batch, approved)
  proved require not leaves_short(agreement, batch, approved)
  proved require usable == remaining(agreement.survey, batch, approved + [at])
  claim if result is some(run) {
    survives(run, agreement.survey, batch, approved + [at])
      and not leaves_short(agreement, batch, approved + [at])
  }

  proof only_the_newcomer_runs_short(agreement, batch, approved, approved + [at], at)
  if agreement.is_any_short(usable, batch[at].books) { return none }
  if not breaks(batch[at], left) { return left }
  agreement.survey.best_runs(usable, 1).first()
}

// A ruinous group has to break every run, so each run that's found rules out most of the
// candidates.
fn ruinous_singles_and_pairs(survey: Survey, batch: [Withdrawal], today: Run) -> List<Group> {
  proved require is_acceptable(today, survey)
  claim has_ruinous_singles_and_pairs(result, survey, batch)
  claim every group in result {
    group.size <= 2 and is_to_blame_for_ruin(survey, batch, group)
  }

  singles = ruinous_singles(survey, batch)
  pairs = ruinous_pairs(survey, batch, today, singles)
  proof is_not_ruinous(today, survey, batch, [])
  prove every at in singles { is_to_blame_for_ruin(survey, batch, [at]) } by {
    prove [at].filter(other => other != at) == []
  }

  singles.keys().map(at => [at]) + pairs
}

// Withdrawals of nearby volumes are the likeliest to leave a run when they're tried together.
fn by_volume(survey: Survey, batch: [Withdrawal]) -> Group {
  claim every at: Size { result.has(at) == (at < batch.size) }

  starts = batch.map(withdrawal => culprits.first_volume(survey, withdrawal.books))
  all = everything_in(batch)
  prove every at in 0..batch.size { all[at] == at }
  all.sorted_by(at => starts[at])
}

fn ruinous_singles(survey: Survey, batch: [Withdrawal]) -> Set<Size> {
  claim every at: Size {
    result.has(at) == (at < batch.size and is_ruinous(survey, batch, [at]))
  }

  Set.of(still_suspect(survey, batch, [], by_volume(survey, batch)))
}

// At least one of a ruinous pair has to break the run that there is `today`.
fn ruinous_pairs(
  survey: Survey,
  batch: [Withdrawal],
  today: Run,
  singles: Set<Size>,
) -> List<Group> {
  proved require is_acceptable(today, survey)
  proved require every at in 0..batch.size { singles.has(at) == is_ruinous(survey, batch, [at]) }
  claim every pair in result { pair.size == 2 and is_to_blame_for_ruin(survey, batch, pair) }
  claim every second in 0..batch.size {
    every first in 0..second {
      if is_ruinous_pair(survey, batch, first, second) { result.has([first, second]) }
    }
  }

  harmless = by_volume(survey, batch).filter(at => not singles.has(at))
  breaking = harmless.filter(at => breaks(batch[at], today))
  others = harmless.filter(at => not breaks(batch[at], today))
  pairs = pairs_among(survey, batch, breaking) + pairs_between(survey, batch, breaking, others)
  prove every second in 0..batch.size {
    every first in 0..second {
      if is_ruinous_pair(survey, batch, first, second) { pairs.has([first, second]) }
    }
  } by {
    is_not_ruinous(today, survey, batch, [first, second])
    prove breaking.has(first) or others.has(first)
    prove breaking.has(second) or others.has(second)
    prove breaking.has(first) or breaking.has(second)
  }

  pairs
}

fn pair_of(one: Size, other: Size) -> Group { [min(one, other), max(one, other)] }

// Returns the ruinous pairs of these withdrawals.
fn pairs_among(survey: Survey, batch: [Withdrawal], suspects: [Size]) -> List<Group> {
  proved require are_harmless_alone(survey, batch, suspects)
  claim has_pairs_between(result, survey, batch, suspects, suspects)
  claim every pair in result { pair.size == 2 and is_to_blame_for_ruin(survey, batch, pair) }

  if suspects.size < 2 { return [] }
  if survivor(survey, batch, suspects) is not none { return [] }

  earlier = suspects[..suspects.size / 2]
  later = suspects[suspects.size / 2..]
  pairs_among(survey, batch, earlier)
    + pairs_among(survey, batch, later)
    + pairs_between(survey, batch, earlier, later)
}

// Returns the ruinous pairs of one of `firsts` and one of `suspects`. One run can clear many
// suspects for many of the firsts, so those are tried all together, and then by halves.
fn pairs_between(
  survey: Survey,
  batch: [Withdrawal],
  firsts: [Size],
  suspects: [Size],
) -> List<Group> {
  proved require are_harmless_alone(survey, batch, firsts),
    are_harmless_alone(survey, batch, suspects)
  claim has_pairs_between(result, survey, batch, firsts, suspects)
  claim every pair in result { pair.size == 2 and is_to_blame_for_ruin(survey, batch, pair) }

  if firsts.is_empty() or suspects.is_empty() { return [] }
  left = still_suspect(survey, batch, firsts, suspects)
  proof only_suspects_pair_up(survey, batch, firsts, suspects, left)
  if firsts is [only] {
    prove every second in left { is_to_blame_for_ruin(survey, batch, pair_of(only, second)) } by {
      more_is_worse(survey, batch, firsts + [second], [only, second])
      more_is_worse(survey, batch, [only, second], [second, only])
      more_is_worse(survey, batch, [only, second], [only])
    }

    return left.map(second => pair_of(only, second))
  }

  half = firsts.size / 2
  prove every at in firsts { firsts[..half].has(at) or firsts[half..].has(at) }
  pairs_between(survey, batch, firsts[..half], left)
    + pairs_between(survey, batch, firsts[half..], left)
}

// Returns those of `all` that are ruinous together with all of `firsts`. If there are several
// firsts, it gives up once that stops paying, and returns the untried ones too.
fn still_suspect(survey: Survey, batch: [Withdrawal], firsts: [Size], all: [Size]) -> Group {
  proved require every at in all { at < batch.size }
  claim every at in all {
    if is_ruinous(survey, batch, firsts + [at]) { result.has(at) }
  }

  claim every at in result {
    all.has(at) and (firsts.size > 1 or is_ruinous(survey, batch, firsts + [at]))
  }

  fallback = survivor(survey, batch, firsts) else return all
  var partners = Group(), suspects = all.filter(at => breaks(batch[at], fallback))

  // Most suspects are harmless, so more of them are tried at once for as long as a run survives.
  var at_once = 1, runs_found = 1
  while suspects.last() is some(second) {
    invariant every at in suspects { all.has(at) }
    invariant every at in partners { all.has(at) and is_ruinous(survey, batch, firsts + [at]) }
    invariant every at in all {
      if is_ruinous(survey, batch, firsts + [at]) { suspects.has(at) or partners.has(at) }
    }

    if firsts.size > 1 and partners.size > runs_found { break }
    tried = min(at_once, suspects.size)
    group = (copy firsts) + suspects.last_items(tried)
    if survivor(survey, batch, group) is some(run) {
      suspects.retain(at => breaks(batch[at], run))
      at_once = tried * 2
      runs_found += 1
    } else if tried > 1 {
      at_once = tried / 2
    } else {
      proof more_is_worse(survey, batch, group, firsts + [second])
      partners.push(second)
      _ = suspects.pop()
    }
  }

  suspects + partners.reversed()
}

// `approved` is safe, but not once `last_straw` is added. Returns a fatal group of those, from
// which none can be left out, and whether it's ruinous.
fn minimal_fatal_group(
  agreement: Agreement,
  batch: [Withdrawal],
  last_straw: Size,
  approved: [Size],
) -> (Group, Bool) {
  proved require last_straw < batch.size, not is_fatal(agreement, batch, approved)
  claim is_to_blame(agreement, batch, result.0) and explains(result.0, last_straw, approved)
  claim result.1 == is_ruinous(agreement.survey, batch, result.0)

  survey = agreement.survey
  books = batch.map(withdrawal => withdrawal.books)
  all = (copy approved) + [last_straw]
  found = if is_short_after(agreement, batch, all, last_straw)
      and survivor(survey, batch, all) is some(run) {
    culprits.find_by_copies(agreement, books, last_straw, approved, run)
  } else {
    culprits.find(agreement, books, last_straw, approved)
  }

  group = found.map(culprit => culprit.at) + [last_straw]
  leaves_no_run = survivor(survey, batch, group) is none
  is_unsafe = leaves_no_run or is_short_after(agreement, batch, group, last_straw)
  if not explains(group, last_straw, approved) or not is_unsafe {
    panic("the search blamed a group that doesn't explain the cancellation")
  }

  for done, culprit in found {
    invariant every earlier in found[..done] {
      not is_fatal(agreement, batch, group.filter(at => at != earlier.at))
    }

    others = group.filter(at => at != culprit.at)
    usable = usable_after(survey, batch, others)
    if not survey.passes_check(culprit.run, usable)
        or agreement.is_any_short(usable, batch[last_straw].books) {
      panic("the search blamed a withdrawal without showing that it matters")
    }

    proof is_not_ruinous(culprit.run, survey, batch, others)
    proof only_the_newcomer_runs_short(agreement, batch, approved, others, last_straw)
  }

  proof only_the_newcomer_runs_short(agreement, batch, approved, group, last_straw)
  proof more_is_deadlier(agreement, batch, group.filter(at => at != last_straw), approved)
  (group, leaves_no_run)
}
