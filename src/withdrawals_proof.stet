// The terms and lemmas that show that the right groups of withdrawals are flagged.
part of withdrawals

// Withdrawing more never brings a run back.
proof fn more_is_worse(survey: Survey, batch: [Withdrawal], fewer: [Size], more: [Size]) {
  require every at in fewer { more.has(at) }
  claim if is_ruinous(survey, batch, fewer) { is_ruinous(survey, batch, more) }
}

proof fn is_not_ruinous(run: Run, survey: Survey, batch: [Withdrawal], group: [Size]) {
  claim if survives(run, survey, batch, group) { not is_ruinous(survey, batch, group) }
}

spec fn are_harmless_alone(survey: Survey, batch: [Withdrawal], suspects: [Size]) -> Bool {
  every at in suspects { at < batch.size and not is_ruinous(survey, batch, [at]) }
}

// One of the two is in `ones`, and the other is in `others`.
spec fn is_between(first: Size, second: Size, ones: [Size], others: [Size]) -> Bool {
  ones.has(first) and others.has(second) or ones.has(second) and others.has(first)
}

spec fn has_pairs_between(
  pairs: [Group],
  survey: Survey,
  batch: [Withdrawal],
  ones: [Size],
  others: [Size],
) -> Bool {
  every second in 0..batch.size {
    every first in 0..second {
      if is_between(first, second, ones, others) and is_ruinous(survey, batch, [first, second]) {
        pairs.has([first, second])
      }
    }
  }
}

// The sieve has only suspects. Its partners are ruinous with `firsts`, and it has cleared none that
// is.
spec fn Sieve.is_sifting(
  self,
  survey: Survey,
  batch: [Withdrawal],
  firsts: [Size],
  suspects: [Size],
) -> Bool {
  (every at in @undecided { suspects.has(at) })
    and (every at in @partners {
      suspects.has(at) and is_ruinous(survey, batch, firsts + [at])
    })
    and every at in suspects {
      if is_ruinous(survey, batch, firsts + [at]) { @undecided.has(at) or @partners.has(at) }
    }
}

// What's harmless with all of `firsts` is harmless with each of them.
proof fn only_suspects_pair_up(
  survey: Survey,
  batch: [Withdrawal],
  firsts: [Size],
  all: [Size],
  left: [Size],
) {
  require every at in all {
    if is_ruinous(survey, batch, firsts + [at]) { left.has(at) }
  }

  claim every second in 0..batch.size {
    every first in 0..second {
      if is_between(first, second, firsts, all) and is_ruinous(survey, batch, [first, second]) {
        is_between(first, second, firsts, left)
      }
    }
  }
}

// Withdrawing more never ends a shortage, and so never makes a group safe.
proof fn more_is_deadlier(agreement: Agreement, batch: [Withdrawal], fewer: [Size], more: [Size]) {
  require every at in fewer { more.has(at) }
  claim if leaves_short(agreement, batch, fewer) { leaves_short(agreement, batch, more) }
  claim if is_fatal(agreement, batch, fewer) { is_fatal(agreement, batch, more) }
  claim every watched in 0..batch.size {
    if leaves_its_volume_short(agreement, batch, fewer, watched) {
      leaves_its_volume_short(agreement, batch, more, watched)
    }
  }

  agreement.stays_short(
    remaining(agreement.survey, batch, fewer),
    remaining(agreement.survey, batch, more),
  )
}

proof fn nothing_is_short_today(agreement: Agreement, batch: [Withdrawal]) {
  claim remaining(agreement.survey, batch, []) == agreement.survey.usable
  claim not leaves_short(agreement, batch, [])
}

// The group leaves short a volume of the withdrawal at `watched`.
spec fn leaves_its_volume_short(
  agreement: Agreement,
  batch: [Withdrawal],
  group: [Size],
  watched: Size,
) -> Bool {
  opaque

  watched < batch.size
    and agreement.has_shortage_in(remaining(agreement.survey, batch, group), batch[watched].books)
}

// If the rest of a group leaves nothing short, it's enough to look at the newcomer's volumes.
proof fn only_the_newcomer_runs_short(
  agreement: Agreement,
  batch: [Withdrawal],
  harmless: [Size],
  group: [Size],
  newcomer: Size,
) {
  require newcomer < batch.size, not leaves_short(agreement, batch, harmless)
  require every at in group { at == newcomer or harmless.has(at) }
  claim leaves_short(agreement, batch, group)
    == leaves_its_volume_short(agreement, batch, group, newcomer)
  claim leaves_short(agreement, batch, group)
    == agreement.has_shortage_in(remaining(agreement.survey, batch, group), batch[newcomer].books)

  agreement.only_what_goes_is_short(
    remaining(agreement.survey, batch, harmless),
    remaining(agreement.survey, batch, group),
    batch[newcomer].books,
  )
}

// Two withdrawals that leave nothing short alone can only leave short a volume that both have.
proof fn short_pairs_overlap(agreement: Agreement, batch: [Withdrawal], first: Size, second: Size) {
  require first < batch.size, second < batch.size
  require not leaves_short(agreement, batch, [first]), not leaves_short(agreement, batch, [second])
  claim if leaves_short(agreement, batch, [first, second]) {
    any volume: Volume {
      is_in(volume, batch[first].books, agreement.survey.collection)
        and is_in(volume, batch[second].books, agreement.survey.collection)
    }
  }

  spec both = remaining(agreement.survey, batch, [first, second])
  agreement.only_what_goes_is_short(
    remaining(agreement.survey, batch, [first]),
    both,
    batch[second].books,
  )
  agreement.only_what_goes_is_short(
    remaining(agreement.survey, batch, [second]),
    both,
    batch[first].books,
  )
}

// A fatal pair is either one of the ruinous ones, or to blame for copies.
proof fn fatal_pair_is_to_blame(
  agreement: Agreement,
  batch: [Withdrawal],
  ruinous: [Group],
  first: Size,
  second: Size,
) {
  require first < second < batch.size, is_fatal_pair(agreement, batch, first, second)
  require has_ruinous_singles_and_pairs(ruinous, agreement.survey, batch)
  claim ruinous.has([first, second])
    or leaves_short(agreement, batch, [first, second])
      and is_to_blame_for_copies(agreement, batch, [first, second])

  prove is_ruinous(agreement.survey, batch, [first, second])
    == is_ruinous_pair(agreement.survey, batch, first, second)
}

// Flagging more groups, or sorting them, loses no single or pair.
proof fn still_rightly_flagged(
  agreement: Agreement,
  batch: [Withdrawal],
  fewer: [FatalGroup],
  more: [FatalGroup],
) {
  require are_rightly_flagged(fewer, agreement, batch), every group in fewer { more.has(group) }
  require every group in more { is_rightly_blamed(group, agreement, batch) }
  claim are_rightly_flagged(more, agreement, batch)

  prove every members in fewer.map(group => group.members) {
    more.map(group => group.members).has(members)
  }
}

// So `--copies 1` changes no verdict, flag or advice.
pub proof fn one_copy_is_just_a_run(agreement: Agreement, batch: [Withdrawal], group: [Size]) {
  require agreement.copies == 1
  claim is_fatal(agreement, batch, group) == is_ruinous(agreement.survey, batch, group)

  spec usable = remaining(agreement.survey, batch, group)
  prove every run: Run {
    if survives(run, agreement.survey, batch, group) { not agreement.has_shortage(usable) }
  } by {
    agreement.a_run_is_one_copy(run, usable)
  }
}
