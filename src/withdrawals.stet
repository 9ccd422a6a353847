// Judges a batch of proposed withdrawals as a whole.
part withdrawals_proof

import ./collection { BookId, HoldingId, Usable }
import ./culprits
import ./run { Run }
import ./survey { Survey }
import ./volumes { Volumes }

// One row of the withdrawals file. `listed` is its ranges as written, which may pass over gaps.
pub data Withdrawal { line: Int, holding: HoldingId, listed: Volumes, books: List<BookId> }

// Some of a batch's withdrawals, by their positions in it.
pub type Group = List<Size>

pub type Verdict = no_run_to_lose | safe(survivor: Run) | unsafe(Danger)

pub data Danger {
  // Groups that destroy the last run, though no part of one does. They include every such group of
  // one or two. There can be too many larger ones to list, so those only explain `to_cancel`.
  fatal_groups: List<Group>,
  // If these are canceled, the rest are safe together. None of them could be added to the rest.
  to_cancel: Group,
  survivor: Run,  // a run that the rest would leave
}

// The run is complete, is graded well enough, and keeps within the switch limit.
spec fn is_acceptable(run: Run, survey: Survey) -> Bool { survey.accepts(run, survey.usable) }

// The run needs none of the withdrawal's books.
spec fn outlives(run: Run, withdrawal: Withdrawal) -> Bool {
  every pick in run.picks { not withdrawal.books.has(pick.book) }
}

// The run is acceptable, and needs nothing that the withdrawals in `group` take.
spec fn survives(run: Run, survey: Survey, batch: [Withdrawal], group: [Size]) -> Bool {
  is_acceptable(run, survey) and every at in group { at < batch.size and outlives(run, batch[at]) }
}

// The group destroys the last run: no acceptable run would be left after its withdrawals.
spec fn is_ruinous(survey: Survey, batch: [Withdrawal], group: [Size]) -> Bool {
  opaque

  not any run: Run { survives(run, survey, batch, group) }
}

// The group is fatal, and wouldn't be without any one of its withdrawals.
spec fn is_to_blame(survey: Survey, batch: [Withdrawal], group: [Size]) -> Bool {
  group.size > 0 and is_ruinous(survey, batch, group) and every spared in group {
    spared < batch.size and not is_ruinous(survey, batch, group.filter(at => at != spared))
  }
}

// The two withdrawals destroy the last run together, though each is harmless alone.
spec fn is_ruinous_pair(survey: Survey, batch: [Withdrawal], first: Size, second: Size) -> Bool {
  is_ruinous(survey, batch, [first, second])
    and not is_ruinous(survey, batch, [first])
    and not is_ruinous(survey, batch, [second])
}

// `groups` has each withdrawal that's fatal alone, and each pair that's fatal only together.
spec fn has_singles_and_pairs(groups: [Group], survey: Survey, batch: [Withdrawal]) -> Bool {
  (every at in 0..batch.size {
    if is_ruinous(survey, batch, [at]) { groups.has([at]) }
  })
    and every second in 0..batch.size {
      every first in 0..second {
        if is_ruinous_pair(survey, batch, first, second) { groups.has([first, second]) }
      }
    }
}

pub fn everything_in(batch: [Withdrawal]) -> Group { List.filled_by(batch.size, at => at) }

// Returns which books would be usable after the withdrawals in `group`.
pub fn usable_after(survey: Survey, batch: [Withdrawal], group: [Size]) -> Usable {
  claim every at in group { at < batch.size }
  claim result.size == survey.usable.size
  claim every book: BookId {
    if book < result.size {
      result[book] == (survey.usable[book] and every at in group { not batch[at].books.has(book) })
    }
  }

  var usable = copy survey.usable
  for at in group {
    for book in batch[at].books { usable[book] = false }
  }

  usable
}

// Returns the best run that would be left after the withdrawals in `group`.
fn survivor(survey: Survey, batch: [Withdrawal], group: [Size]) -> Run? {
  claim if result is some(run) { survives(run, survey, batch, group) }
  claim (result is none) == is_ruinous(survey, batch, group)

  usable = usable_after(survey, batch, group)

  survey.best_runs(usable, 1).first()
}

fn breaks(withdrawal: Withdrawal, run: Run) -> Bool {
  claim result == not outlives(run, withdrawal)

  run.picks.any(pick => withdrawal.books.has(pick.book))
}

// The group has the canceled withdrawal, and otherwise only approved ones.
fn explains(group: [Size], canceled: Size, approved: [Size]) -> Bool {
  group.has(canceled) and group.all(at => at == canceled or approved.has(at))
}

pub fn judge(survey: Survey, batch: [Withdrawal]) -> Verdict {
  // A batch is never called safe unless a complete run survives all of it.
  claim if result is :safe(run) {
    is_acceptable(run, survey) and every withdrawal in batch { outlives(run, withdrawal) }
  }

  // Following the advice is safe too.
  claim if result is :unsafe(danger) {
    is_acceptable(danger.survivor, survey) and every at, withdrawal in batch {
      danger.to_cancel.has(at) or outlives(danger.survivor, withdrawal)
    }
  }

  // A batch goes unjudged only if there's no run today, and is called unsafe only if it leaves
  // none.
  claim (result is :no_run_to_lose) == not any run: Run { is_acceptable(run, survey) }
  claim if result is :unsafe(_) {
    every run: Run {
      if is_acceptable(run, survey) {
        any withdrawal in batch { not outlives(run, withdrawal) }
      }
    }
  }

  // Every fatal withdrawal and fatal pair is flagged, and no group is blamed wrongly.
  claim if result is :unsafe(danger) {
    danger.fatal_groups.size > 0
      and has_singles_and_pairs(danger.fatal_groups, survey, batch)
      and every group in danger.fatal_groups { is_to_blame(survey, batch, group) }
  }

  // No cancellation is needless: each is in a flagged group whose others all go ahead.
  claim if result is :unsafe(danger) {
    every canceled in danger.to_cancel {
      any group in danger.fatal_groups {
        group.has(canceled) and every at in group { at == canceled or not danger.to_cancel.has(at) }
      }
    }
  }

  all = everything_in(batch)
  prove every at in 0..batch.size { all[at] == at }
  if survivor(survey, batch, all) is some(run) { return :safe(run) }
  prove every run: Run { not survives(run, survey, batch, all) } by {
    is_not_ruinous(run, survey, batch, all)
  }

  today = survivor(survey, batch, []) else {
    prove every run: Run { not is_acceptable(run, survey) } by {
      is_not_ruinous(run, survey, batch, [])
    }

    return :no_run_to_lose
  }

  // Earlier rows get the first chance to go ahead.
  var fatal_groups = ruinous_singles_and_pairs(survey, batch, today)
  var approved = Group(), to_cancel = Group(), left = today
  for at, withdrawal in batch {
    invariant survives(left, survey, batch, approved)
    invariant every earlier in 0..at { to_cancel.has(earlier) or approved.has(earlier) }
    invariant every earlier in approved { earlier < at and not to_cancel.has(earlier) }
    invariant every earlier in to_cancel { earlier < at }
    invariant has_singles_and_pairs(fatal_groups, survey, batch)
    invariant every group in fatal_groups { is_to_blame(survey, batch, group) }
    invariant every canceled in to_cancel {
      any group in fatal_groups { explains(group, canceled, approved) }
    }

    if not breaks(withdrawal, left) {
      approved.push(at)
    } else if survivor(survey, batch, (copy approved) + [at]) is some(run) {
      approved.push(at)
      left = run
    } else {
      to_cancel.push(at)
      proof is_not_ruinous(left, survey, batch, approved)
      if not fatal_groups.any(group => explains(group, at, approved)) {
        fatal_groups.push(minimal_fatal_group(survey, batch, at, approved))
      }
    }
  }

  prove not survives(left, survey, batch, all)
  prove to_cancel.size > 0
  prove any group in fatal_groups { explains(group, to_cancel[0], approved) }
  fatal_groups.sort_by(group => (group.size, group[..]))
  :unsafe(Danger { fatal_groups, to_cancel, survivor: left })
}

// A ruinous group has to break every run, so each run that's found rules out most of the
// candidates.
fn ruinous_singles_and_pairs(survey: Survey, batch: [Withdrawal], today: Run) -> List<Group> {
  proved require is_acceptable(today, survey)
  claim has_singles_and_pairs(result, survey, batch)
  claim every group in result { is_to_blame(survey, batch, group) }

  var singles = Set<Size>(), fallbacks = Map<Size, Run>()
  for at, withdrawal in batch {
    invariant every earlier: Size {
      singles.has(earlier) == (earlier < at and is_ruinous(survey, batch, [earlier]))
    }

    invariant every first, fallback in fallbacks {
      first < at and survives(fallback, survey, batch, [first])
    }

    invariant every earlier in 0..at {
      outlives(today, batch[earlier]) or singles.has(earlier) or fallbacks.has(earlier)
    }

    proof is_not_ruinous(today, survey, batch, [at])
    if not breaks(withdrawal, today) { continue }
    if survivor(survey, batch, [at]) is some(run) { fallbacks[at] = run } else { singles.add(at) }
  }

  var groups = Set<Group>()
  proof is_not_ruinous(today, survey, batch, [])
  for at in singles {
    invariant every group in groups { is_to_blame(survey, batch, group) }
    invariant every single in singles { _rest.has(single) or groups.has([single]) }

    prove [at].filter(other => other != at) == []
    groups.add([at])
  }

  for first, fallback in fallbacks {
    invariant every group in groups { is_to_blame(survey, batch, group) }
    invariant every single in singles { groups.has([single]) }
    invariant every one, _ in fallbacks {
      _rest.has(one) or every other in 0..batch.size {
        if is_ruinous_pair(survey, batch, one, other) { groups.has(pair_of(one, other)) }
      }
    }

    partners = ruinous_partners(survey, batch, first, fallback, singles)
    prove every second in partners { is_to_blame(survey, batch, pair_of(first, second)) } by {
      more_is_worse(survey, batch, [first, second], [second, first])
      more_is_worse(survey, batch, [first, second], [first])
      pair_is_to_blame(survey, batch, min(first, second), max(first, second))
    }

    groups.extend(partners.map(second => pair_of(first, second)))
  }

  prove every second in 0..batch.size {
    every first in 0..second {
      if is_ruinous_pair(survey, batch, first, second) { groups.has([first, second]) }
    }
  } by {
    is_not_ruinous(today, survey, batch, [first, second])
    more_is_worse(survey, batch, [first, second], [second, first])
    prove is_ruinous_pair(survey, batch, second, first)
    prove fallbacks.has(first) or fallbacks.has(second)
  }

  groups.keys()
}

fn pair_of(one: Size, other: Size) -> Group { [min(one, other), max(one, other)] }

// Returns the withdrawals that are ruinous only together with `first`, which leaves `fallback`.
fn ruinous_partners(
  survey: Survey,
  batch: [Withdrawal],
  first: Size,
  fallback: Run,
  singles: Set<Size>,
) -> Group {
  proved require survives(fallback, survey, batch, [first])
  proved require every at in 0..batch.size { singles.has(at) == is_ruinous(survey, batch, [at]) }
  claim every second: Size {
    result.has(second) == (second < batch.size and is_ruinous_pair(survey, batch, first, second))
  }

  proof is_not_ruinous(fallback, survey, batch, [first])
  all = everything_in(batch)
  var partners = Group()
  var suspects = all.filter(at => not singles.has(at) and breaks(batch[at], fallback))

  // Most suspects are harmless, so more of them are tried at once for as long as a run survives.
  var at_once = 1
  while suspects.last() is some(second) {
    invariant at_once >= 1
    invariant every at in suspects { at < batch.size and not singles.has(at) }
    invariant every at in partners {
      at < batch.size and is_ruinous_pair(survey, batch, first, at)
    }

    invariant every at in 0..batch.size {
      if is_ruinous_pair(survey, batch, first, at) { suspects.has(at) or partners.has(at) }
    }

    tried = min(at_once, suspects.size)
    group = [first] + suspects.last_items(tried)
    if survivor(survey, batch, group) is some(run) {
      prove every at in 0..batch.size {
        if is_ruinous(survey, batch, [first, at]) { not outlives(run, batch[at]) }
      } by {
        is_not_ruinous(run, survey, batch, [first, at])
      }

      suspects.retain(at => breaks(batch[at], run))
      at_once = tried * 2
    } else if tried > 1 {
      at_once = tried / 2
    } else {
      proof more_is_worse(survey, batch, group, [first, second])
      partners.push(second)
      _ = suspects.pop()
    }
  }

  partners
}

// `approved` is safe, but not once `last_straw` is added. Returns a fatal group of those, from
// which none can be left out.
fn minimal_fatal_group(
  survey: Survey,
  batch: [Withdrawal],
  last_straw: Size,
  approved: [Size],
) -> Group {
  proved require last_straw < batch.size, not is_ruinous(survey, batch, approved)
  claim is_to_blame(survey, batch, result) and explains(result, last_straw, approved)

  found = culprits.find(survey, batch.map(withdrawal => withdrawal.books), last_straw, approved)
  group = found.map(culprit => culprit.at) + [last_straw]
  if not explains(group, last_straw, approved) or survivor(survey, batch, group) is not none {
    panic("the search blamed a group that doesn't explain the cancellation")
  }

  for done, culprit in found {
    invariant every earlier in found[..done] {
      not is_ruinous(survey, batch, group.filter(at => at != earlier.at))
    }

    others = group.filter(at => at != culprit.at)
    if not survey.passes_check(culprit.run, usable_after(survey, batch, others)) {
      panic("the search blamed a withdrawal without a run to show that it matters")
    }

    proof is_not_ruinous(culprit.run, survey, batch, others)
  }

  proof more_is_worse(survey, batch, group.filter(at => at != last_straw), approved)
  group
}
