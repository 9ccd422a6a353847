// Counts the runs that use any of a group of books, for many groups at once.
//
// Counting afresh without each group would cross the whole journal every time. So each run is
// counted at the first step where it uses the group, as the ways to get there without the group
// times the ways to finish. Only the first of those depends on the group, and only within its span.
import big { Integer }
import ./choices { Step }
import ./collection { BookId }
import ./counting { Tally }
import ./survey { Survey }

// Returns, for each group, how many acceptable runs use at least one of its books.
pub fn runs_using(survey: Survey, groups: [List<BookId>]) -> List<Integer> {
  layers = survey.layers
  width = counting.tally_width(layers, survey.max_switches)
  finishes = ways_to_finish(survey, width)

  var starting_at = Map<Int, List<Size>>()
  for id, group in groups {
    if group.map(book => first_volume(survey, book)).min() is some(volume) {
      starting_at.get_or_insert(volume, []).push(id)
    }
  }

  var counts = List.filled(groups.size, Integer.from_int(0))
  var arrivals = counting.starting_tallies(layers[0].steps, width)
  for at, layer in layers {
    if at > 0 {
      arrivals = counting.advance(layers[at - 1].steps, arrivals, survey.usable, layer.steps, width)
    }

    for id in starting_at.get_or_insert(layer.volume, []) {
      counts[id] = count_first_uses(survey, groups[id], at, arrivals, finishes, width)
    }
  }

  counts
}

fn first_volume(survey: Survey, book: BookId) -> Int { survey.collection.books[book].volumes[0] }

// Returns a tally for each step of each layer, whose item n is the ways to finish a run from that
// step with at most n more switches. It's the same count as from the start, with the steps
// reversed.
fn ways_to_finish(survey: Survey, width: Size) -> List<List<Tally>> {
  layers = survey.layers
  last = layers.size - 1
  var finishes = List.filled(layers.size, List<Tally>())
  finishes[last] = List.filled(layers[last].steps.size, List.filled(width, Integer.from_int(1)))
  for at in reverse 0..last {
    later = reversed(layers[at + 1].steps)
    finishes[at] =
      counting.advance(later, finishes[at + 1], survey.usable, reversed(layers[at].steps), width)
  }

  finishes
}

fn reversed(steps: [Step]) -> List<Step> {
  steps.map(step => Step { ..step, from: step.to, to: step.from })
}

// `start` is the first layer that has any of the group's books, and `arrivals` the ways to reach
// its steps.
fn count_first_uses(
  survey: Survey,
  group: [BookId],
  start: Size,
  arrivals: [Tally],
  finishes: [List<Tally>],
  width: Size,
) -> Integer {
  var others = copy survey.usable, last_start = 0
  for book in group {
    others[book] = false
    last_start = max(last_start, first_volume(survey, book))
  }

  layers = survey.layers
  var count = Integer.from_int(0), avoiding = copy arrivals
  for at in start..layers.size {
    if layers[at].volume > last_start { break }
    if at > start {
      avoiding = counting.advance(layers[at - 1].steps, avoiding, others, layers[at].steps, width)
    }

    for place, step in layers[at].steps {
      if others[step.book] or not survey.usable[step.book] { continue }
      for switches, ways in avoiding[place] {
        count = count.add(ways.mul(finishes[at][place][width - 1 - switches]))
      }
    }
  }

  count
}
