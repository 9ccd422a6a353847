// The terms and lemmas that show that the right groups of withdrawals are flagged.
part of withdrawals

// Withdrawing more never brings a run back.
proof fn more_is_worse(survey: Survey, batch: [Withdrawal], fewer: [Size], more: [Size]) {
  require every at in fewer { more.has(at) }
  claim if is_ruinous(survey, batch, fewer) { is_ruinous(survey, batch, more) }
}

proof fn is_not_ruinous(run: Run, survey: Survey, batch: [Withdrawal], group: [Size]) {
  claim if survives(run, survey, batch, group) { not is_ruinous(survey, batch, group) }
}

proof fn pair_is_to_blame(survey: Survey, batch: [Withdrawal], first: Size, second: Size) {
  require first < second < batch.size
  claim is_to_blame_for_ruin(survey, batch, [first, second])
    == is_ruinous_pair(survey, batch, first, second)
}
