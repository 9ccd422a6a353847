// Judges a batch of proposed withdrawals as a whole.
//
// A group of withdrawals is ruinous if it destroys the last run. It's fatal if it does that, or
// leaves a volume short of copies. withdrawals_terms.stet defines those words exactly.
part advice, larger_groups, ruin, shortages, withdrawals_proof, withdrawals_terms

import ./agreement { Agreement, is_in }
import ./collection { BookId, HoldingId, Usable }
import ./culprits
import ./run { Run }
import ./survey { Survey }
import ./volumes { Span, Volume, Volumes }

// One row of the withdrawals file. `listed` is its ranges as written, which may pass over gaps.
pub data Withdrawal { line: Int, holding: HoldingId, listed: Volumes, books: List<BookId> }

// Some of a batch's withdrawals, by their positions in it.
pub type Group = List<Size>

pub type Verdict = no_run_to_lose | safe(survivor: Run) | unsafe(Danger)

pub data Danger {
  is_ruinous: Bool,  // whether the whole batch destroys the last run
  advice: Advice,
}

pub fn everything_in(batch: [Withdrawal]) -> Group { List.filled_by(batch.size, at => at) }

// Returns which books would be usable after the withdrawals in `group`.
pub fn usable_after(survey: Survey, batch: [Withdrawal], group: [Size]) -> Usable {
  claim every at in group { at < batch.size }
  claim result == remaining(survey, batch, group)
  claim result.size == survey.usable.size
  claim every book: BookId {
    if book < result.size {
      result[book] == (survey.usable[book] and every at in group { not batch[at].books.has(book) })
    }
  }

  var usable = copy survey.usable
  for done, at in group {
    // Each withdrawal takes its own books, and leaves the rest as they were.
    invariant usable.size == survey.usable.size
      and every earlier in group[..done] { earlier < batch.size }
    invariant every book in 0..usable.size {
      usable[book]
        == (survey.usable[book]
          and every earlier in group[..done] { not batch[earlier].books.has(book) })
    }

    collection.take_away(edit usable, batch[at].books)
  }

  usable
}

// Returns the best run that would be left after the withdrawals in `group`.
fn survivor(survey: Survey, batch: [Withdrawal], group: [Size]) -> Run? {
  claim if result is some(run) { survives(run, survey, batch, group) }
  claim (result is none) == is_ruinous(survey, batch, group)

  usable = usable_after(survey, batch, group)

  survey.best_runs(usable, 1).first()
}

fn breaks(withdrawal: Withdrawal, run: Run) -> Bool {
  claim result == not outlives(run, withdrawal)

  run.picks.any(pick => withdrawal.books.has(pick.book))
}

pub fn judge(agreement: Agreement, batch: [Withdrawal]) -> Verdict {
  // A batch is never called safe unless a complete run survives all of it, and no volume is short.
  claim if result is :safe(run) {
    is_acceptable(run, agreement.survey)
      and (every withdrawal in batch { outlives(run, withdrawal) })
      and not leaves_short(agreement, batch, everything_in(batch))
  }

  // A batch goes unjudged only if there's no run today, and is called unsafe only if it leaves
  // none, or leaves a volume short.
  claim (result is :no_run_to_lose) == not any run: Run { is_acceptable(run, agreement.survey) }
  claim if result is :unsafe(danger) {
    is_fatal(agreement, batch, everything_in(batch))
      and danger.is_ruinous == is_ruinous(agreement.survey, batch, everything_in(batch))
  }

  // The advice is safe to follow, flags the right groups, and cancels nothing needlessly.
  claim if result is :unsafe(danger) { is_sound(danger.advice, agreement, batch) }

  survey = agreement.survey
  all = everything_in(batch)
  after_all = survivor(survey, batch, all)
  if after_all is some(run) and short_volumes(agreement, batch, all).is_empty() {
    return :safe(run)
  }

  today = survivor(survey, batch, []) else return :no_run_to_lose
  :unsafe(Danger { is_ruinous: after_all is none, advice: advise(agreement, batch, today) })
}
