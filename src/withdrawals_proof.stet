// The terms and lemmas that show that the right groups of withdrawals are flagged.
part of withdrawals

// Withdrawing more never brings a run back.
proof fn more_is_worse(survey: Survey, batch: [Withdrawal], fewer: [Size], more: [Size]) {
  require every at in fewer { more.has(at) }
  claim if is_fatal(survey, batch, fewer) { is_fatal(survey, batch, more) }
}

proof fn is_not_fatal(run: Run, survey: Survey, batch: [Withdrawal], group: [Size]) {
  claim if survives(run, survey, batch, group) { not is_fatal(survey, batch, group) }
}

// The group has the canceled withdrawal, and otherwise only approved ones.
spec fn explains(group: [Size], canceled: Size, approved: [Size]) -> Bool {
  group.has(canceled) and every at in group { at == canceled or approved.has(at) }
}

proof fn small_groups_are_listed(
  groups: [Group],
  survey: Survey,
  batch: [Withdrawal],
  group: Group,
) {
  require has_singles_and_pairs(groups, survey, batch), is_to_blame(survey, batch, group)
  require group.size != 2 or group[0] < group[1]
  claim group.size > 2 or groups.has(group)

  if group.size == 1 {
    spec only = group[0]
    prove only < batch.size and is_fatal(survey, batch, [only])
  } else if group.size == 2 {
    pair_is_to_blame(survey, batch, group[0], group[1])
  }
}

proof fn pair_is_to_blame(survey: Survey, batch: [Withdrawal], first: Size, second: Size) {
  require first < second < batch.size
  claim is_to_blame(survey, batch, [first, second]) == is_fatal_pair(survey, batch, first, second)
}

// Without any one of the group, the rest of it is harmless even with all of the `candidates`.
spec fn are_all_needed(
  survey: Survey,
  batch: [Withdrawal],
  group: [Size],
  candidates: [Size],
) -> Bool {
  every spared in group {
    not is_fatal(survey, batch, group.filter(at => at != spared) + candidates)
  }
}

proof fn one_more_is_needed(
  survey: Survey,
  batch: [Withdrawal],
  group: [Size],
  approved: [Size],
  count: Int,
  enough: Int,
) {
  require 0 < enough <= count <= approved.size,
    are_all_needed(survey, batch, group, approved[..count])
  require is_fatal(survey, batch, group + approved[..enough])
  require not is_fatal(survey, batch, group + approved[..enough - 1])
  claim is_fatal(survey, batch, (group + [approved[enough - 1]]) + approved[..enough - 1])
  claim are_all_needed(survey, batch, group + [approved[enough - 1]], approved[..enough - 1])

  spec larger = group + [approved[enough - 1]]
  spec candidates = approved[..enough - 1]
  more_is_worse(survey, batch, group + approved[..enough], larger + candidates)
  prove every spared in larger {
    not is_fatal(survey, batch, larger.filter(at => at != spared) + candidates)
  } by {
    if spared != approved[enough - 1] {
      more_is_worse(
        survey,
        batch,
        larger.filter(at => at != spared) + candidates,
        group.filter(at => at != spared) + approved[..count],
      )
    }
  }
}

proof fn blame_in_any_order(
  survey: Survey,
  batch: [Withdrawal],
  group: [Size],
  candidates: [Size],
  reordered: [Size],
) {
  require is_fatal(survey, batch, group), are_all_needed(survey, batch, group, candidates)
  require reordered.size > 0,
    every at in group { reordered.has(at) },
    every at in reordered { at < batch.size and group.has(at) }
  claim is_to_blame(survey, batch, reordered)

  prove every spared in reordered {
    not is_fatal(survey, batch, reordered.filter(at => at != spared))
  } by {
    more_is_worse(
      survey,
      batch,
      reordered.filter(at => at != spared),
      group.filter(at => at != spared) + candidates,
    )
  }
}
