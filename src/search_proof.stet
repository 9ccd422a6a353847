// The terms and lemmas that show that no path has fewer switches than the search reports.
part of search

spec fn is_at_most(distance: Int?, bound: Int) -> Bool {
  distance is some(known) and known <= bound
}

spec fn is_least(fewest: Int?, distances: [Int?]) -> Bool {
  every distance in distances {
    if distance is some(known) { is_at_most(fewest, known) }
  }
}

// The junction has a lesser distance, or else has this one by way of this library.
spec fn Nearest.accounts_for(self, junction: Junction, library: LibraryId, distance: Int) -> Bool {
  junction < @by_junction.size
    and @by_junction[junction] is some(least)
    and (least < distance or least == distance and @within(junction, library) == least)
}

// `nearest` takes account of the first `count` steps.
spec fn covers(nearest: Nearest, steps: [Step], distances: [Int?], count: Int) -> Bool {
  count <= steps.size and count <= distances.size and every at in 0..count {
    if distances[at] is some(distance) {
      nearest.accounts_for(steps[at].from, steps[at].library, distance)
    }
  }
}

// No usable step's distance is more than it would be by way of any step that can follow it.
spec fn misses_no_step(
  steps: [Step],
  distances: [Int?],
  usable: [Bool],
  next: [Step],
  next_distances: [Int?],
) -> Bool {
  distances.size == steps.size and next_distances.size == next.size and every i in 0..steps.size {
    every j in 0..next.size {
      if paths.is_usable(steps[i], usable)
          and steps[i].to == next[j].from
          and next_distances[j] is some(rest) {
        is_at_most(distances[i], if steps[i].library == next[j].library { rest } else { rest + 1 })
      }
    }
  }
}

// The distances miss nothing, from layer `start` to the end.
spec fn are_sound_from(
  distances: [Distances],
  layers: [Layer],
  usable: [Bool],
  start: Int,
) -> Bool {
  last = layers.size - 1
  0 <= start <= last
    and distances.size == layers.size
    and distances[last].size == layers[last].steps.size
    and (every place, step in layers[last].steps {
      if paths.is_usable(step, usable) { distances[last][place] == 0 }
    })
    and every at in start..last {
      misses_no_step(
        layers[at].steps,
        distances[at],
        usable,
        layers[at + 1].steps,
        distances[at + 1],
      )
    }
}

// If a path reaches a step with `n` switches, `fewest` is no more than that plus the step's
// distance.
proof fn no_start_is_shorter(
  distances: [Distances],
  layers: [Layer],
  usable: [Bool],
  fewest: Int?,
  at: Int,
  place: Int,
  n: Int,
) {
  require are_sound_from(distances, layers, usable, 0), is_least(fewest, distances[0])
  require 0 <= at < layers.size, 0 <= place < layers[at].steps.size
  claim if paths.reaching(layers, usable, at, layers[at].steps[place], n) != 0
      and distances[at][place] is some(rest) {
    is_at_most(fewest, n + rest)
  }

  decreases at

  if at > 0 and distances[at][place] is some(rest) and not is_at_most(fewest, n + rest) {
    spec step = layers[at].steps[place]
    prove every earlier, previous in layers[at - 1].steps {
      if paths.is_usable(previous, usable) and previous.to == step.from {
        paths.reaching(
          layers,
          usable,
          at - 1,
          previous,
          if previous.library == step.library { n } else { n - 1 },
        ) == 0
      }
    } by {
      no_start_is_shorter(distances, layers, usable, fewest, at - 1, earlier, n)
      no_start_is_shorter(distances, layers, usable, fewest, at - 1, earlier, n - 1)
    }
  }
}

proof fn no_path_is_shorter(
  distances: [Distances],
  layers: [Layer],
  usable: [Bool],
  fewest: Int?,
  n: Int,
) {
  require are_sound_from(distances, layers, usable, 0), is_least(fewest, distances[0])
  claim if paths.complete(layers, usable, n) != 0 { is_at_most(fewest, n) }

  spec last = layers.size - 1
  prove every place in 0..layers[last].steps.size {
    if paths.is_usable(layers[last].steps[place], usable)
        and paths.reaching(layers, usable, last, layers[last].steps[place], n) != 0 {
      is_at_most(fewest, n)
    }
  } by {
    no_start_is_shorter(distances, layers, usable, fewest, last, place, n)
  }
}
