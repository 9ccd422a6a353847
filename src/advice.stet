// Works out what's to blame for an unsafe batch, and which of its withdrawals to cancel.
part of withdrawals

// A group that leaves a volume short or, if it's ruinous, destroys the last run. It may do both.
pub data FatalGroup { members: Group, is_ruinous: Bool }

pub data Advice {
  // These include each group of one or two that's fatal though no part of it is, and each pair
  // that's ruinous only together. There can be too many larger ones to list, so those only explain
  // `to_cancel`.
  fatal_groups: List<FatalGroup>,
  // If these are canceled, the rest are safe together. None of them could be added to the rest.
  to_cancel: Group,
  survivor: Run,  // a run that the rest would leave
}

// `today` is any acceptable run.
fn advise(agreement: Agreement, batch: [Withdrawal], today: Run) -> Advice {
  proved require is_acceptable(today, agreement.survey)
  proved require is_fatal(agreement, batch, everything_in(batch))
  claim is_sound(result, agreement, batch)

  survey = agreement.survey
  var fatal_groups = small_fatal_groups(agreement, batch, today)
  spec small = fatal_groups

  // Earlier rows get the first chance to go ahead.
  var approved = Group(), to_cancel = Group(), left = today, usable = copy survey.usable
  for at, withdrawal in batch {
    invariant survives(left, survey, batch, approved)
    invariant usable == remaining(survey, batch, approved)
      and not leaves_short(agreement, batch, approved)
    invariant every earlier in 0..at { to_cancel.has(earlier) or approved.has(earlier) }
    invariant every earlier in approved { earlier < at and not to_cancel.has(earlier) }
    invariant every earlier in to_cancel { earlier < at }

    // No small group is dropped, and each larger one that's added is rightly blamed too.
    invariant (every group in small { fatal_groups.has(group) })
      and every group in fatal_groups { is_rightly_blamed(group, agreement, batch) }

    invariant every canceled in to_cancel {
      any group in fatal_groups { explains(group.members, canceled, approved) }
    }

    var after = copy usable
    collection.take_away(edit after, withdrawal.books)
    if safe_survivor(agreement, batch, approved, at, after, left) is some(run) {
      approved.push(at)
      left = run
      usable = after
      continue
    }

    to_cancel.push(at)
    if not fatal_groups.any(group => explains(group.members, at, approved)) {
      fatal_groups.push(minimal_fatal_group(agreement, batch, at, approved))
    }
  }

  spec all = everything_in(batch)
  prove to_cancel.size > 0 by {
    if to_cancel.size == 0 { more_is_deadlier(agreement, batch, all, approved) }
  }

  prove any group in fatal_groups { explains(group.members, to_cancel[0], approved) }
  proof more_is_deadlier(agreement, batch, all.filter(at => not to_cancel.has(at)), approved)
  fatal_groups.sort_by(group => (group.members.size, group.members[..]))
  proof still_rightly_flagged(agreement, batch, small, fatal_groups)
  Advice { fatal_groups, to_cancel, survivor: left }
}

// The group has the canceled withdrawal, and otherwise only approved ones.
fn explains(group: [Size], canceled: Size, approved: [Size]) -> Bool {
  group.has(canceled) and group.all(at => at == canceled or approved.has(at))
}

// Returns the fatal groups of one and of two.
fn small_fatal_groups(agreement: Agreement, batch: [Withdrawal], today: Run) -> List<FatalGroup> {
  proved require is_acceptable(today, agreement.survey)
  claim are_rightly_flagged(result, agreement, batch)

  proof is_not_ruinous(today, agreement.survey, batch, [])
  ruinous = ruinous_singles_and_pairs(agreement.survey, batch, today)
  ruinous_set = Set.of(ruinous)
  fatal_singles_and_pairs(agreement, batch, ruinous)
    .map(members => FatalGroup { members, is_ruinous: ruinous_set.has(members) })
}

// `left` is the best run after the `approved` withdrawals. Returns the best one if the withdrawal
// `at` goes ahead too, leaving the `usable` books, or none if that isn't safe.
fn safe_survivor(
  agreement: Agreement,
  batch: [Withdrawal],
  approved: [Size],
  at: Size,
  usable: Usable,
  left: Run,
) -> Run? {
  proved require at < batch.size, survives(left, agreement.survey, batch, approved)
  proved require not leaves_short(agreement, batch, approved)
  proved require usable == remaining(agreement.survey, batch, approved + [at])
  claim if result is some(run) {
    survives(run, agreement.survey, batch, approved + [at])
      and not leaves_short(agreement, batch, approved + [at])
  }

  proof only_the_newcomer_runs_short(agreement, batch, approved, approved + [at], at)
  if agreement.is_any_short(usable, batch[at].books) { return none }
  if not breaks(batch[at], left) { return left }
  agreement.survey.best_runs(usable, 1).first()
}
