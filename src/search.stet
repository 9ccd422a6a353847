// Finds the runs with the fewest switches.
part nearest, search_proof

import ./choices { Junction, Layer, Step }
import ./collection { Collection, LibraryId, Usable }
import ./paths
import ./run { Pick, Run }

// For each step of a layer, the fewest switches between it and the end of a run. That's none if its
// book isn't usable, or if no run can be finished from there.
pub type Distances = List<Int?>

pub fn last_distances(steps: [Step], usable: Usable) -> Distances {
  steps.map(step => if usable[step.book] { 0 } else { none })
}

// Returns the distances of `steps`, given those of `next`, the layer after it.
pub fn distances_before(
  steps: [Step],
  usable: Usable,
  next: [Step],
  next_distances: Distances,
) -> Distances {
  require next_distances.size == next.size
  claim misses_no_step(steps, result, usable, next, next_distances)

  nearest = Nearest.of(next, next_distances)
  steps.map(step => if usable[step.book] { nearest.distance_of(step) } else { none })
}

fn all_distances(layers: [Layer], usable: Usable) -> List<Distances> {
  require layers.size > 0
  claim are_sound_from(result, layers, usable, 0)

  last = layers.size - 1
  var distances = List.filled(layers.size, List<Int?>())
  distances[last] = last_distances(layers[last].steps, usable)
  for at in reverse 0..last {
    distances[at] =
      distances_before(layers[at].steps, usable, layers[at + 1].steps, distances[at + 1])
  }

  distances
}

fn least(distances: Distances) -> Int? {
  claim is_least(result, distances)

  distances.filter_map(distance => distance).min()
}

// Returns the fewest switches that any complete run has, or none if there's no complete run.
pub fn fewest_switches(layers: [Layer], usable: Usable) -> Int? {
  claim every n: Int {
    if paths.complete(layers, usable, n) != 0 { is_at_most(result, n) }
  }

  distances = all_distances(layers, usable)
  fewest = least(distances[0])
  prove every n: Int {
    if paths.complete(layers, usable, n) != 0 { is_at_most(fewest, n) }
  } by {
    no_path_is_shorter(distances, layers, usable, fewest, n)
  }

  fewest
}

// Returns up to `limit` of the runs that have the fewest switches, or no runs if that's more than
// `max_switches`. Where two runs first differ, the one whose holding is higher in the file is
// first.
pub fn best_runs(
  collection: Collection,
  layers: [Layer],
  usable: Usable,
  max_switches: Int,
  limit: Int,
) -> List<Run> {
  claim every run in result {
    run.is_complete(collection, usable) and run.switch_count(collection) <= max_switches
  }

  // No run within the limit is overlooked, and none has fewer switches than those returned.
  claim every n in 0..=max_switches {
    if paths.complete(layers, usable, n) != 0 {
      (limit <= 0 or result.size > 0) and every run in result { run.switch_count(collection) <= n }
    }
  }

  distances = all_distances(layers, usable)
  best = least(distances[0])
  prove every n: Int {
    if paths.complete(layers, usable, n) != 0 { is_at_most(best, n) }
  } by {
    no_path_is_shorter(distances, layers, usable, best, n)
  }

  fewest = best else return []
  if fewest > max_switches { return [] }

  runs = shortest_paths(layers, distances, fewest, limit)
  if runs.is_empty() and limit > 0 {
    panic("the distances promised a run that the search didn't find")
  }

  if not runs.all(
    run => run.passes_check(collection, usable) and run.switches(collection) == fewest
  ) {
    panic("the search found something that isn't a complete run with the fewest switches")
  }

  runs
}

// Walks depth first along the steps that waste no switch. Each of those leads to a run, so the time
// depends on `limit` and not on how many runs there are.
fn shortest_paths(layers: [Layer], distances: [Distances], fewest: Int, limit: Int) -> List<Run> {
  var runs = List<Run>(), path = List<Size>(), untried = 0
  while runs.size < limit {
    if path.size == layers.size {
      picks = List.filled_by(path.size, at => Pick {
        volume: layers[at].volume,
        book: layers[at].steps[path[at]].book,
      })

      runs.push(Run { picks })
    } else if next_step(layers, distances, fewest, path, untried) is some(at) {
      path.push(at)
      untried = 0
      continue
    }

    untried = (path.pop() else break) + 1
  }

  runs
}

// Returns the first step, from `untried` on, that continues `path` without wasting a switch.
fn next_step(
  layers: [Layer],
  distances: [Distances],
  fewest: Int,
  path: [Size],
  untried: Size,
) -> Size? {
  depth = path.size
  here = path.last()
    else return untried + try distances[0][untried..].find_where(distance => distance == fewest)
  step = layers[depth - 1].steps[here]
  next_place(step, distances[depth - 1][here], layers[depth].steps, distances[depth], untried)
}

// Returns the first of `next`, from `untried` on, that follows `step` and keeps to its `distance`.
pub fn next_place(
  step: Step,
  distance: Int?,
  next: [Step],
  next_distances: Distances,
  untried: Size,
) -> Size? {
  for at in untried..next.size {
    rest = next_distances[at] else continue
    cost = if next[at].library == step.library { 0 } else { 1 }
    if next[at].from == step.to and distance == rest + cost { return at }
  }

  none
}
