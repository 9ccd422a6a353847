// Finds a fatal group of three or more to explain a cancellation. The search in culprits.stet isn't
// proved, so its answer is checked here.
part of withdrawals

// `approved` is safe, but not once `last_straw` is added. Returns a fatal group of those, from
// which none can be left out.
fn minimal_fatal_group(
  agreement: Agreement,
  batch: [Withdrawal],
  last_straw: Size,
  approved: [Size],
) -> FatalGroup {
  proved require last_straw < batch.size, not is_fatal(agreement, batch, approved)
  claim is_to_blame(agreement, batch, result.members)
  claim explains(result.members, last_straw, approved)
  claim result.is_ruinous == is_ruinous(agreement.survey, batch, result.members)

  survey = agreement.survey
  books = batch.map(withdrawal => withdrawal.books)
  all = (copy approved) + [last_straw]
  found = if is_short_after(agreement, batch, all, last_straw)
      and survivor(survey, batch, all) is some(run) {
    culprits.find_by_copies(agreement, books, last_straw, approved, run)
  } else {
    culprits.find(agreement, books, last_straw, approved)
  }

  group = found.map(culprit => culprit.at) + [last_straw]
  leaves_no_run = survivor(survey, batch, group) is none
  is_unsafe = leaves_no_run or is_short_after(agreement, batch, group, last_straw)
  if not explains(group, last_straw, approved) or not is_unsafe {
    panic("the search blamed a group that doesn't explain the cancellation")
  }

  for done, culprit in found {
    invariant every earlier in found[..done] {
      not is_fatal(agreement, batch, group.filter(at => at != earlier.at))
    }

    others = group.filter(at => at != culprit.at)
    usable = usable_after(survey, batch, others)
    if not survey.passes_check(culprit.run, usable)
        or agreement.is_any_short(usable, batch[last_straw].books) {
      panic("the search blamed a withdrawal without showing that it matters")
    }

    proof is_not_ruinous(culprit.run, survey, batch, others)
    proof only_the_newcomer_runs_short(agreement, batch, approved, others, last_straw)
  }

  proof only_the_newcomer_runs_short(agreement, batch, approved, group, last_straw)
  proof more_is_deadlier(agreement, batch, group.filter(at => at != last_straw), approved)
  FatalGroup { members: group, is_ruinous: leaves_no_run }
}
