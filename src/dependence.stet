// Counts the runs that use any of a group of books, for many groups at once.
//
// Counting afresh without each group would cross the whole journal every time. So each run is
// counted at the first step where it uses the group, as the ways to get there without the group
// times the ways to finish. Only the first of those depends on the group, and only within its span.
part dependence_proof

import big { Integer }
import ./choices { Layer, Step }
import ./collection { BookId, Collection, without }
import ./counting { Tally, are_right, ways }
import ./halves
import ./paths
import ./paths_are_runs
import ./survey { Survey }

// Returns, for each group, how many acceptable runs use at least one of its books.
pub fn runs_using(survey: Survey, groups: [List<BookId>]) -> List<Integer> {
  // That's exactly how many runs would be lost without the group.
  claim result.size == groups.size
  claim every id, group in groups {
    result[id].value() == survey.runs(survey.usable) - survey.runs(without(survey.usable, group))
  }

  // No run depends on books that have no wanted volume.
  claim every id, group in groups {
    if every book in group { survey.collection.is_unwanted(book) } { result[id].value() == 0 }
  }

  layers = survey.layers
  width = counting.tally_width(layers, survey.max_switches)
  finishes = ways_to_finish(survey, width)
  starting_at = by_first_wanted(survey, groups)
  no_groups = List<Size>()

  var counts = List.filled(groups.size, Integer.from_int(0))
  var arrivals = counting.starting_tallies(layers[0].steps, width)
  for at, layer in layers {
    invariant are_right(arrivals, layers, survey.usable, max(at - 1, 0), width)
    invariant counts.size == groups.size and every id, group in groups {
      counts[id].value() == lost(survey, group)
        or counts[id].value() == 0 and is_untouched(survey, group, at)
    }

    if at > 0 {
      arrivals = counting.tallies_at(layers, at, arrivals, survey.usable, width)
    }

    starting = starting_at.get(layer.volume) else no_groups
    prove every id, group in groups {
      if starting.has(id) {
        is_untouched(survey, group, at)
      } else {
        is_untouched(survey, group, at) == is_untouched(survey, group, at + 1)
      }
    } by {
      is_met_at_its_first_wanted(survey, group, at)
    }

    for done, id in starting {
      invariant counts.size == groups.size and every other, group in groups {
        counts[other].value() == lost(survey, group)
          or counts[other].value() == 0
            and is_untouched(survey, group, at)
            and not starting[..done].has(other)
      }

      counts[id] = count_first_uses(survey, groups[id], at, arrivals, finishes, width)
    }
  }

  prove every group in groups {
    if is_untouched(survey, group, layers.size) { lost(survey, group) == 0 }
  } by {
    none_is_lost_early(survey, group, width - 1, layers.size)
    losses_add_up(survey, group)
  }

  counts
}

// Returns the positions of the groups, by the first wanted volume that each has, if any.
fn by_first_wanted(survey: Survey, groups: [List<BookId>]) -> Map<Int, List<Size>> {
  claim every group in groups {
    every book in group { book < survey.collection.books.size }
  }

  claim every volume: Int, id: Size {
    (result.get(volume) else []).has(id)
      == (id < groups.size and begins_at(survey, groups[id], volume))
  }

  var starting_at = Map<Int, List<Size>>()
  for id, group in groups {
    invariant every earlier in 0..id {
      every book in groups[earlier] { book < survey.collection.books.size }
    }

    invariant every volume: Int, earlier: Size {
      (starting_at.get(volume) else []).has(earlier)
        == (earlier < id and begins_at(survey, groups[earlier], volume))
    }

    if survey.collection.first_wanted_in(group) is some(volume) {
      starting_at.get_or_insert(volume, []).push(id)
    }
  }

  starting_at
}

// Returns a tally for each step of each layer, whose item n is the ways to finish a run from that
// step with at most n more switches. It's the same count as from the start, with the steps
// reversed.
fn ways_to_finish(survey: Survey, width: Size) -> List<List<Tally>> {
  claim finish_from(result, survey, 0, width)

  layers = survey.layers
  last = layers.size - 1
  var finishes = List.filled(layers.size, List<Tally>())
  finishes[last] = List.filled(layers[last].steps.size, List.filled(width, Integer.from_int(1)))
  for at in reverse 0..last {
    invariant finish_from(finishes, survey, at, width)

    later = reversed(layers[at + 1].steps)
    spec after = finishes[at + 1]
    prove every step in layers[at].steps {
      every n in 0..width {
        counting.carried(later, after, survey.usable, later.size, flipped(step), n)
          == paths.finishing(layers, survey.usable, at, step, n)
      }
    } by {
      carrying_back_counts_paths(
        after, later, layers, survey.usable, at, width, later.size, step, n,
      )
    }

    finishes[at] =
      counting.advance(later, finishes[at + 1], survey.usable, reversed(layers[at].steps), width)
  }

  finishes
}

fn reversed(steps: [Step]) -> List<Step> {
  claim result.size == steps.size and every at, step in steps { result[at] == flipped(step) }

  steps.map(step => Step { ..step, from: step.to, to: step.from })
}

// `start` is the first layer that has any of the group's books, and `arrivals` the ways to reach
// its steps.
fn count_first_uses(
  survey: Survey,
  group: [BookId],
  start: Size,
  arrivals: [Tally],
  finishes: [List<Tally>],
  width: Size,
) -> Integer {
  proved require start < survey.layers.size,
    width == min(survey.max_switches + 1, survey.layers.size)
  proved require is_untouched(survey, group, start), finish_from(finishes, survey, 0, width)
  proved require are_right(arrivals, survey.layers, survey.usable, start, width)
  claim result.value() == lost(survey, group)

  var others = copy survey.usable, last_start = 0
  for done, book in group {
    invariant every earlier in 0..done {
      if first_of(survey, group[earlier]) is some(first) { first <= last_start }
    }

    others[book] = false
    if survey.collection.books[book].first_wanted() is some(first) {
      last_start = max(last_start, first)
    }
  }

  layers = survey.layers
  prove others == without(survey.usable, group)
  proof none_is_lost_early(survey, group, width - 1, start)
  proof losses_add_up(survey, group)
  prove every step in layers[start].steps {
    every n in 0..width {
      paths.reaching(layers, others, start, step, n)
        == paths.reaching(layers, survey.usable, start, step, n)
    }
  } by {
    arrives_as_before(survey, group, start, step, n)
  }

  var count = Integer.from_int(0), avoiding = copy arrivals
  for at in start..layers.size {
    invariant count.value() == lost_before(layers, others, survey.usable, at, width - 1)
    invariant are_right(avoiding, layers, others, max(at - 1, start), width)

    if layers[at].volume > last_start {
      proof none_is_lost_late(survey, group, width - 1, at, layers.size)
      break
    }

    if at > start {
      avoiding = counting.tallies_at(layers, at, avoiding, others, width)
    }

    for place, step in layers[at].steps {
      invariant count.value()
        == lost_before(layers, others, survey.usable, at, width - 1)
          + layers[at].steps[..place].sum(
            step => lost_through(layers, others, survey.usable, at, step, width - 1)
          )

      if others[step.book] or not survey.usable[step.book] { continue }
      proof joining_counts_paths(
        avoiding,
        finishes[at],
        layers,
        others,
        survey.usable,
        at,
        place,
        width,
      )
      add_joined(edit count, avoiding[place], finishes[at][place])
    }
  }

  count
}

// Adds the ways to pair an arrival with a finish, so that together they keep within the limit.
fn add_joined(edit count: Integer, arrivals: Tally, finishes: Tally) {
  claim count.value() == (old count).value() + joined(arrivals, finishes, arrivals.size)

  for switches, number in arrivals {
    invariant count.value() == (old count).value() + joined(arrivals, finishes, switches)

    count = count.add(number.mul(finishes[finishes.size - 1 - switches]))
  }
}
