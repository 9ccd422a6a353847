// Judges a batch of proposed withdrawals as a whole.
import ./collection { BookId, HoldingId, Usable }
import ./run { Run }
import ./survey { Survey }
import ./volumes { Volumes }

// One row of the withdrawals file. `listed` is its ranges as written, which may pass over gaps.
pub data Withdrawal { line: Int, holding: HoldingId, listed: Volumes, books: List<BookId> }

// Some of a batch's withdrawals, by their positions in it.
pub type Group = List<Size>

pub type Verdict = no_run_to_lose | safe(survivor: Run) | unsafe(Danger)

pub data Danger {
  // Groups that destroy the last run, though no part of one does. They include every such group of
  // one or two. There can be too many larger ones to list, so those only explain `to_cancel`.
  fatal_groups: List<Group>,
  // If these are canceled, the rest are safe together. None of them could be added to the rest.
  to_cancel: Group,
  survivor: Run,  // a run that the rest would leave
}

// The run is complete, is graded well enough, and keeps within the switch limit.
spec fn is_acceptable(run: Run, survey: Survey) -> Bool { survey.accepts(run, survey.usable) }

// The run needs none of the withdrawal's books.
spec fn outlives(run: Run, withdrawal: Withdrawal) -> Bool {
  every pick in run.picks { not withdrawal.books.has(pick.book) }
}

pub fn everything_in(batch: [Withdrawal]) -> Group { List.filled_by(batch.size, at => at) }

// Returns which books would be usable after the withdrawals in `group`.
pub fn usable_after(survey: Survey, batch: [Withdrawal], group: [Size]) -> Usable {
  claim result.size == survey.usable.size
  claim every book: BookId {
    if book < result.size {
      result[book] == (survey.usable[book] and every at in group { not batch[at].books.has(book) })
    }
  }

  var usable = copy survey.usable
  for at in group {
    for book in batch[at].books { usable[book] = false }
  }

  usable
}

// Returns the best run that would be left after the withdrawals in `group`.
fn survivor(survey: Survey, batch: [Withdrawal], group: [Size]) -> Run? {
  claim if result is some(run) {
    is_acceptable(run, survey) and every at in group { outlives(run, batch[at]) }
  }

  usable = usable_after(survey, batch, group)
  survey.best_runs(usable, 1).first()
}

fn breaks(withdrawal: Withdrawal, run: Run) -> Bool {
  run.picks.any(pick => withdrawal.books.has(pick.book))
}

pub fn judge(survey: Survey, batch: [Withdrawal]) -> Verdict {
  // A batch is never called safe unless a complete run survives all of it.
  claim if result is :safe(run) {
    is_acceptable(run, survey) and every withdrawal in batch { outlives(run, withdrawal) }
  }

  // Following the advice is safe too.
  claim if result is :unsafe(danger) {
    is_acceptable(danger.survivor, survey) and every at, withdrawal in batch {
      danger.to_cancel.has(at) or outlives(danger.survivor, withdrawal)
    }
  }

  if survivor(survey, batch, everything_in(batch)) is some(run) { return :safe(run) }
  today = survivor(survey, batch, []) else return :no_run_to_lose

  // Earlier rows get the first chance to go ahead.
  var fatal_groups = fatal_singles_and_pairs(survey, batch, today)
  var approved = Group(), to_cancel = Group(), left = today
  for at, withdrawal in batch {
    invariant is_acceptable(left, survey)
    invariant every earlier in 0..at { to_cancel.has(earlier) or approved.has(earlier) }
    invariant every earlier in approved { earlier < at and outlives(left, batch[earlier]) }

    if not breaks(withdrawal, left) {
      approved.push(at)
    } else if survivor(survey, batch, (copy approved) + [at]) is some(run) {
      approved.push(at)
      left = run
    } else {
      to_cancel.push(at)
      group = minimal_fatal_group(survey, batch, at, approved)
      if group.size > 2 { fatal_groups.push(group) }
    }
  }

  fatal_groups.sort_by(group => (group.size, group[..]))
  :unsafe(Danger { fatal_groups, to_cancel, survivor: left })
}

// A fatal group has to break every run, so each run that's found rules out most of the candidates.
fn fatal_singles_and_pairs(survey: Survey, batch: [Withdrawal], today: Run) -> List<Group> {
  var singles = Set<Size>(), fallbacks = List<(Size, Run)>()
  for at, withdrawal in batch {
    if not breaks(withdrawal, today) { continue }
    if survivor(survey, batch, [at]) is some(run) {
      fallbacks.push((at, run))
    } else {
      singles.add(at)
    }
  }

  var groups = Set<Group>()
  for at in singles { groups.add([at]) }
  for (first, fallback) in fallbacks {
    var partners =
      everything_in(batch).filter(at => not singles.has(at) and breaks(batch[at], fallback))
    while partners.pop() is some(second) {
      if survivor(survey, batch, [first, second]) is some(run) {
        partners.retain(at => breaks(batch[at], run))
      } else {
        groups.add([min(first, second), max(first, second)])
      }
    }
  }

  groups.keys()
}

// `approved` is safe, but not once `last_straw` is added. Returns a fatal group of those, from
// which none can be left out. Each round finds how few of the candidates are enough, and takes the
// last.
fn minimal_fatal_group(
  survey: Survey,
  batch: [Withdrawal],
  last_straw: Size,
  approved: [Size],
) -> Group {
  var group: Group = [last_straw], candidate_count = approved.size
  while survivor(survey, batch, group) is not none {
    var too_few = 0, enough = candidate_count
    while enough - too_few > 1 {
      middle = (too_few + enough) / 2
      if survivor(survey, batch, (copy group) + approved[..middle]) is none {
        enough = middle
      } else {
        too_few = middle
      }
    }

    group.push(approved[enough - 1])
    candidate_count = enough - 1
  }

  group.reversed()
}
