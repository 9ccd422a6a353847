// The question that every command starts from: which runs are acceptable, in this collection?
import big { Integer }
import ./all_runs
import ./choices { Layer }
import ./collection { Collection, Grade, Usable }
import ./counting { Tally }
import ./halves
import ./paths
import ./paths_are_runs
import ./run { Run }
import ./search
import ./tangle

pub type Survey {
  pub readonly collection: Collection,
  pub readonly layers: List<Layer>,
  pub readonly lowest_grade: Grade,
  pub readonly usable: Usable,  // the books that are graded well enough
  pub readonly max_switches: Int,
}
  claim @layers.size > 0 and choices.are_laid_out(@layers, @collection)
  claim @usable.size == @collection.books.size and @max_switches >= 0

// Fails if the bindings are too tangled. Every answer comes from a Survey, so there's none then.
pub fn Survey.new(take collection: Collection, lowest_grade: Grade, max_switches: Int) -> Survey {
  require not collection.wanted.is_empty(), max_switches >= 0
  claim if succeeds {
    result.collection == old collection and result.max_switches == max_switches
  }

  claim if succeeds {
    every id, book in result.collection.books {
      result.usable[id]
        == (Int(result.collection.holdings[book.holding].grade) >= Int(lowest_grade))
    }
  }

  claim if fails {
    any book in (old collection).books { tangle.skips_a_wanted_volume(book, old collection) }
  }

  layers = choices.lay_out(collection)
  usable = collection.graded_at_least(lowest_grade)
  Survey { collection, layers, lowest_grade, usable, max_switches }
}

// How many runs within the switch limit can be made from the `usable` books.
pub spec fn Survey.runs(self, usable: [Bool]) -> Int {
  all_runs.within(@collection, usable, @max_switches)
}

// Returns how many of those runs have each number of switches.
pub fn Survey.tally(self, usable: Usable) -> Tally {
  claim every n, ways in result {
    ways.value()
      == all_runs.within(@collection, usable, n) - all_runs.within(@collection, usable, n - 1)
  }

  claim result.size <= @max_switches + 1 and result.sum(ways => ways.value()) == @runs(usable)

  tally = counting.count_runs(@layers, usable, @max_switches)
  prove every n in 0..tally.size {
    tally[n].value()
      == all_runs.within(@collection, usable, n) - all_runs.within(@collection, usable, n - 1)
  } by {
    paths_are_runs.exact_counts_agree(@layers, @collection, usable, n)
  }

  proof halves.both_ways_agree(@layers, usable, tally.size - 1)
  proof paths.higher_limits_add_nothing(@layers, usable, @max_switches)
  proof paths_are_runs.counts_agree(@layers, @collection, usable, @max_switches)
  prove tally.sum(ways => ways.value())
    == range_list(0, tally.size).sum(n => paths.complete(@layers, usable, n))
  tally
}

pub fn Survey.count(self, usable: Usable) -> Integer {
  claim result.value() == @runs(usable)

  counting.total(@tally(usable))
}

// The run is complete, needs only `usable` books, and keeps within the switch limit.
pub spec fn Survey.accepts(self, run: Run, usable: [Bool]) -> Bool {
  run.is_complete(@collection, usable) and run.switch_count(@collection) <= @max_switches
}

pub fn Survey.passes_check(self, run: Run, usable: Usable) -> Bool {
  claim if result { @accepts(run, usable) }

  run.passes_check(@collection, usable) and run.switches(@collection) <= @max_switches
}

// Returns up to `limit` of the acceptable runs that have the fewest switches.
pub fn Survey.best_runs(self, usable: Usable, limit: Int) -> List<Run> {
  require limit > 0
  claim every run in result { @accepts(run, usable) }

  // If there's an acceptable run, one is listed, and no run has fewer switches than those that are.
  claim every run: Run {
    if @accepts(run, usable) { result.size > 0 }
  }

  claim every run: Run {
    if run.is_complete(@collection, usable) {
      every listed in result {
        listed.switch_count(@collection) <= run.switch_count(@collection)
      }
    }
  }

  runs = search.best_runs(@collection, @layers, usable, @max_switches, limit)
  prove every run: Run {
    if @accepts(run, usable) {
      runs.size > 0 and every listed in runs {
        listed.switch_count(@collection) <= run.switch_count(@collection)
      }
    }
  } by {
    paths_are_runs.finds_each_run(@layers, @collection, usable, run)
  }

  runs
}

// Returns the fewest switches that a complete run takes, even beyond the limit.
pub fn Survey.fewest_switches(self, usable: Usable) -> Int? {
  claim every run: Run {
    if run.is_complete(@collection, usable) {
      result is some(fewest) and fewest <= run.switch_count(@collection)
    }
  }

  found = search.fewest_switches(@layers, usable)
  prove every run: Run {
    if run.is_complete(@collection, usable) {
      found is some(fewest) and fewest <= run.switch_count(@collection)
    }
  } by {
    paths_are_runs.finds_each_run(@layers, @collection, usable, run)
  }

  found
}
