// Judges a batch of proposed withdrawals as a whole.
//
// A group of withdrawals is ruinous if it destroys the last run. It's fatal if it does that, or
// leaves a volume short of copies. withdrawals_terms.stet defines those words exactly.
part larger_groups, ruin, shortages, withdrawals_proof, withdrawals_terms

import ./agreement { Agreement, is_in }
import ./collection { BookId, HoldingId, Usable }
import ./culprits
import ./run { Run }
import ./survey { Survey }
import ./volumes { Span, Volume, Volumes }

// One row of the withdrawals file. `listed` is its ranges as written, which may pass over gaps.
pub data Withdrawal { line: Int, holding: HoldingId, listed: Volumes, books: List<BookId> }

// Some of a batch's withdrawals, by their positions in it.
pub type Group = List<Size>

// A group that leaves a volume short or, if it's ruinous, destroys the last run. It may do both.
pub data FatalGroup { members: Group, is_ruinous: Bool }

pub type Verdict = no_run_to_lose | safe(survivor: Run) | unsafe(Danger)

pub data Danger {
  // Groups that leave a volume short or destroy the last run, though no part of one does. They
  // include every such group of one or two, and every pair that's ruinous only together. There can
  // be too many larger ones to list, so those only explain `to_cancel`.
  fatal_groups: List<FatalGroup>,
  is_ruinous: Bool,  // whether the whole batch destroys the last run
  // If these are canceled, the rest are safe together. None of them could be added to the rest.
  to_cancel: Group,
  survivor: Run,  // a run that the rest would leave
}

pub fn everything_in(batch: [Withdrawal]) -> Group { List.filled_by(batch.size, at => at) }

// Returns which books would be usable after the withdrawals in `group`.
pub fn usable_after(survey: Survey, batch: [Withdrawal], group: [Size]) -> Usable {
  claim every at in group { at < batch.size }
  claim result == remaining(survey, batch, group)
  claim result.size == survey.usable.size
  claim every book: BookId {
    if book < result.size {
      result[book] == (survey.usable[book] and every at in group { not batch[at].books.has(book) })
    }
  }

  var usable = copy survey.usable
  for done, at in group {
    // Each withdrawal takes its own books, and leaves the rest as they were.
    invariant usable.size == survey.usable.size
      and every earlier in group[..done] { earlier < batch.size }
    invariant every book in 0..usable.size {
      usable[book]
        == (survey.usable[book]
          and every earlier in group[..done] { not batch[earlier].books.has(book) })
    }

    collection.take_away(edit usable, batch[at].books)
  }

  usable
}

// Returns the best run that would be left after the withdrawals in `group`.
fn survivor(survey: Survey, batch: [Withdrawal], group: [Size]) -> Run? {
  claim if result is some(run) { survives(run, survey, batch, group) }
  claim (result is none) == is_ruinous(survey, batch, group)

  usable = usable_after(survey, batch, group)

  survey.best_runs(usable, 1).first()
}

fn breaks(withdrawal: Withdrawal, run: Run) -> Bool {
  claim result == not outlives(run, withdrawal)

  run.picks.any(pick => withdrawal.books.has(pick.book))
}

// The group has the canceled withdrawal, and otherwise only approved ones.
fn explains(group: [Size], canceled: Size, approved: [Size]) -> Bool {
  group.has(canceled) and group.all(at => at == canceled or approved.has(at))
}

pub fn judge(agreement: Agreement, batch: [Withdrawal]) -> Verdict {
  // A batch is never called safe unless a complete run survives all of it, and no volume is short.
  claim if result is :safe(run) {
    is_acceptable(run, agreement.survey)
      and (every withdrawal in batch { outlives(run, withdrawal) })
      and not leaves_short(agreement, batch, everything_in(batch))
  }

  // Following the advice is safe too.
  claim if result is :unsafe(danger) {
    is_acceptable(danger.survivor, agreement.survey) and every at, withdrawal in batch {
      danger.to_cancel.has(at) or outlives(danger.survivor, withdrawal)
    }
  }

  claim if result is :unsafe(danger) {
    rest = everything_in(batch).filter(at => not danger.to_cancel.has(at))
    not leaves_short(agreement, batch, rest)
  }

  // A batch goes unjudged only if there's no run today, and is called unsafe only if it leaves
  // none, or leaves a volume short.
  claim (result is :no_run_to_lose) == not any run: Run { is_acceptable(run, agreement.survey) }
  claim if result is :unsafe(danger) {
    is_fatal(agreement, batch, everything_in(batch))
      and danger.is_ruinous == is_ruinous(agreement.survey, batch, everything_in(batch))
  }

  // Some group is flagged, and so is every one that has to be, and none wrongly.
  claim if result is :unsafe(danger) {
    danger.fatal_groups.size > 0 and are_rightly_flagged(danger.fatal_groups, agreement, batch)
  }

  // No cancellation is needless: each is in a flagged group whose others all go ahead.
  claim if result is :unsafe(danger) {
    every canceled in danger.to_cancel {
      any group in danger.fatal_groups {
        group.members.has(canceled)
          and every at in group.members { at == canceled or not danger.to_cancel.has(at) }
      }
    }
  }

  survey = agreement.survey
  all = everything_in(batch)
  prove every at in 0..batch.size { all[at] == at }
  after_all = survivor(survey, batch, all)
  if after_all is some(run) and short_volumes(agreement, batch, all).is_empty() {
    return :safe(run)
  }

  prove is_fatal(agreement, batch, all)

  today = survivor(survey, batch, []) else {
    prove every run: Run { not is_acceptable(run, survey) } by {
      is_not_ruinous(run, survey, batch, [])
    }

    return :no_run_to_lose
  }

  var fatal_groups = small_fatal_groups(agreement, batch, today)

  // Earlier rows get the first chance to go ahead.
  var approved = Group(), to_cancel = Group(), left = today, usable = copy survey.usable
  proof nothing_is_short_today(agreement, batch)
  for at, withdrawal in batch {
    invariant survives(left, survey, batch, approved)
    invariant usable == remaining(survey, batch, approved)
      and not leaves_short(agreement, batch, approved)
    invariant every earlier in 0..at { to_cancel.has(earlier) or approved.has(earlier) }
    invariant every earlier in approved { earlier < at and not to_cancel.has(earlier) }
    invariant every earlier in to_cancel { earlier < at }
    invariant are_rightly_flagged(fatal_groups, agreement, batch)
    invariant every canceled in to_cancel {
      any group in fatal_groups { explains(group.members, canceled, approved) }
    }

    var after = copy usable
    collection.take_away(edit after, withdrawal.books)
    if safe_survivor(agreement, batch, approved, at, after, left) is some(run) {
      approved.push(at)
      left = run
      usable = after
      continue
    }

    to_cancel.push(at)
    proof is_not_ruinous(left, survey, batch, approved)
    if not fatal_groups.any(group => explains(group.members, at, approved)) {
      fatal_groups.push(minimal_fatal_group(agreement, batch, at, approved))
    }
  }

  proof is_not_ruinous(left, survey, batch, approved)
  prove to_cancel.size > 0 by {
    if to_cancel.size == 0 { more_is_deadlier(agreement, batch, all, approved) }
  }

  prove any group in fatal_groups { explains(group.members, to_cancel[0], approved) }
  proof more_is_deadlier(agreement, batch, all.filter(at => not to_cancel.has(at)), approved)
  fatal_groups.sort_by(group => (group.members.size, group.members[..]))
  :unsafe(Danger { fatal_groups, is_ruinous: after_all is none, to_cancel, survivor: left })
}

// Returns the fatal groups of one and of two. `today` is any acceptable run.
fn small_fatal_groups(agreement: Agreement, batch: [Withdrawal], today: Run) -> List<FatalGroup> {
  proved require is_acceptable(today, agreement.survey)
  claim are_rightly_flagged(result, agreement, batch)

  proof is_not_ruinous(today, agreement.survey, batch, [])
  ruinous = ruinous_singles_and_pairs(agreement.survey, batch, today)
  ruinous_set = Set.of(ruinous)
  fatal_singles_and_pairs(agreement, batch, ruinous)
    .map(members => FatalGroup { members, is_ruinous: ruinous_set.has(members) })
}

// `left` is the best run after the `approved` withdrawals. Returns the best one if the withdrawal
// `at` goes ahead too, leaving the `usable` books, or none if that isn't safe.
fn safe_survivor(
  agreement: Agreement,
  batch: [Withdrawal],
  approved: [Size],
  at: Size,
  usable: Usable,
  left: Run,
) -> Run? {
  proved require at < batch.size, survives(left, agreement.survey, batch, approved)
  proved require not leaves_short(agreement, batch, approved)
  proved require usable == remaining(agreement.survey, batch, approved + [at])
  claim if result is some(run) {
    survives(run, agreement.survey, batch, approved + [at])
      and not leaves_short(agreement, batch, approved + [at])
  }

  proof only_the_newcomer_runs_short(agreement, batch, approved, approved + [at], at)
  if agreement.is_any_short(usable, batch[at].books) { return none }
  if not breaks(batch[at], left) { return left }
  agreement.survey.best_runs(usable, 1).first()
}
