// The terms in which the claims about withdrawals are stated.
part of withdrawals

// The run is complete, is graded well enough, and keeps within the switch limit.
spec fn is_acceptable(run: Run, survey: Survey) -> Bool { survey.accepts(run, survey.usable) }

// The run needs none of the withdrawal's books.
spec fn outlives(run: Run, withdrawal: Withdrawal) -> Bool {
  every pick in run.picks { not withdrawal.books.has(pick.book) }
}

// The run is acceptable, and needs nothing that the withdrawals in `group` take.
spec fn survives(run: Run, survey: Survey, batch: [Withdrawal], group: [Size]) -> Bool {
  is_acceptable(run, survey) and every at in group { at < batch.size and outlives(run, batch[at]) }
}

// The group destroys the last run: no acceptable run would be left after its withdrawals.
spec fn is_ruinous(survey: Survey, batch: [Withdrawal], group: [Size]) -> Bool {
  opaque

  not any run: Run { survives(run, survey, batch, group) }
}

// The group is ruinous, and wouldn't be without any one of its withdrawals.
spec fn is_to_blame_for_ruin(survey: Survey, batch: [Withdrawal], group: [Size]) -> Bool {
  group.size > 0 and is_ruinous(survey, batch, group) and every spared in group {
    spared < batch.size and not is_ruinous(survey, batch, group.filter(at => at != spared))
  }
}

// The two withdrawals destroy the last run together, though each is harmless alone.
spec fn is_ruinous_pair(survey: Survey, batch: [Withdrawal], first: Size, second: Size) -> Bool {
  is_ruinous(survey, batch, [first, second])
    and not is_ruinous(survey, batch, [first])
    and not is_ruinous(survey, batch, [second])
}

// `groups` has each withdrawal that's ruinous alone, and each pair that's ruinous only together.
spec fn has_ruinous_singles_and_pairs(
  groups: [Group],
  survey: Survey,
  batch: [Withdrawal],
) -> Bool {
  (every at in 0..batch.size {
    if is_ruinous(survey, batch, [at]) { groups.has([at]) }
  })
    and every second in 0..batch.size {
      every first in 0..second {
        if is_ruinous_pair(survey, batch, first, second) { groups.has([first, second]) }
      }
    }
}

// The books that would be usable after the withdrawals in `group`.
spec fn remaining(survey: Survey, batch: [Withdrawal], group: [Size]) -> [Bool] {
  range_list(0, survey.usable.size).map(book => {
    survey.usable[book] and not any at in group { at < batch.size and batch[at].books.has(book) }
  })
}

// Some volume would be short of copies after the withdrawals in `group`.
pub spec fn leaves_short(agreement: Agreement, batch: [Withdrawal], group: [Size]) -> Bool {
  opaque

  agreement.has_shortage(remaining(agreement.survey, batch, group))
}

spec fn is_fatal(agreement: Agreement, batch: [Withdrawal], group: [Size]) -> Bool {
  is_ruinous(agreement.survey, batch, group) or leaves_short(agreement, batch, group)
}

// The group is fatal, and wouldn't be without any one of its withdrawals.
spec fn is_to_blame(agreement: Agreement, batch: [Withdrawal], group: [Size]) -> Bool {
  group.size > 0 and is_fatal(agreement, batch, group) and every spared in group {
    spared < batch.size and not is_fatal(agreement, batch, group.filter(at => at != spared))
  }
}

// A pair that's ruinous only together is shown even if one of the two is fatal alone.
spec fn may_be_shown(agreement: Agreement, batch: [Withdrawal], group: [Size]) -> Bool {
  is_to_blame(agreement, batch, group)
    or group.size <= 2 and is_to_blame_for_ruin(agreement.survey, batch, group)
}

// The two withdrawals are fatal together, though each is harmless alone.
spec fn is_fatal_pair(
  agreement: Agreement,
  batch: [Withdrawal],
  first: Size,
  second: Size,
) -> Bool {
  is_fatal(agreement, batch, [first, second])
    and not is_fatal(agreement, batch, [first])
    and not is_fatal(agreement, batch, [second])
}

// `groups` has each withdrawal that's fatal alone, and each pair that's fatal only together.
spec fn has_singles_and_pairs(groups: [Group], agreement: Agreement, batch: [Withdrawal]) -> Bool {
  (every at in 0..batch.size {
    if is_fatal(agreement, batch, [at]) { groups.has([at]) }
  })
    and every second in 0..batch.size {
      every first in 0..second {
        if is_fatal_pair(agreement, batch, first, second) { groups.has([first, second]) }
      }
    }
}

// The group isn't blamed wrongly, or for the wrong thing.
spec fn is_rightly_blamed(group: FatalGroup, agreement: Agreement, batch: [Withdrawal]) -> Bool {
  may_be_shown(agreement, batch, group.members)
    and group.is_ruinous == is_ruinous(agreement.survey, batch, group.members)
}

// Every fatal withdrawal and fatal pair is flagged, as is every one that would be if copies didn't
// matter. Each flagged group is rightly blamed.
spec fn are_rightly_flagged(
  groups: [FatalGroup],
  agreement: Agreement,
  batch: [Withdrawal],
) -> Bool {
  flagged = groups.map(group => group.members)
  has_singles_and_pairs(flagged, agreement, batch)
    and has_ruinous_singles_and_pairs(flagged, agreement.survey, batch)
    and every group in groups { is_rightly_blamed(group, agreement, batch) }
}

// Once the advised withdrawals are canceled, the survivor is left and no volume is short.
spec fn is_safe_to_follow(advice: Advice, agreement: Agreement, batch: [Withdrawal]) -> Bool {
  rest = everything_in(batch).filter(at => not advice.to_cancel.has(at))
  is_acceptable(advice.survivor, agreement.survey)
    and (every at, withdrawal in batch {
      advice.to_cancel.has(at) or outlives(advice.survivor, withdrawal)
    })
    and not leaves_short(agreement, batch, rest)
}

// Each cancellation is in a flagged group whose others all go ahead.
spec fn cancels_nothing_needlessly(advice: Advice) -> Bool {
  every canceled in advice.to_cancel {
    any group in advice.fatal_groups {
      group.members.has(canceled)
        and every at in group.members { at == canceled or not advice.to_cancel.has(at) }
    }
  }
}

spec fn is_sound(advice: Advice, agreement: Agreement, batch: [Withdrawal]) -> Bool {
  is_safe_to_follow(advice, agreement, batch)
    and advice.fatal_groups.size > 0
    and are_rightly_flagged(advice.fatal_groups, agreement, batch)
    and cancels_nothing_needlessly(advice)
}
