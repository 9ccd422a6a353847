// Finds the runs with the fewest switches.
import ./choices { Junction, Layer, Step }
import ./collection { Collection, LibraryId, Usable }
import ./run { Pick, Run }

// For each step of a layer, the fewest switches between it and the end of a run. That's none if its
// book isn't usable, or if no run can be finished from there.
type Distances = List<Int?>

// Returns the distances of `steps`, given those of `next`, the layer after it.
fn distances_before(
  steps: [Step],
  usable: Usable,
  next: [Step],
  next_distances: Distances,
) -> Distances {
  var by_junction = Map<Junction, Int>(), by_library = Map<(Junction, LibraryId), Int>()
  for at, step in next {
    distance = next_distances[at] else continue
    edit best = by_junction.get_or_insert(step.from, distance)
    best = min(best, distance)
    edit best_of_library = by_library.get_or_insert((step.from, step.library), distance)
    best_of_library = min(best_of_library, distance)
  }

  steps.map(step => {
    if not usable[step.book] { return none }
    switching = (try by_junction.get(step.to)) + 1
    if by_library.get((step.to, step.library)) is some(staying) {
      min(staying, switching)
    } else {
      switching
    }
  })
}

fn all_distances(layers: [Layer], usable: Usable) -> List<Distances> {
  last = layers.size - 1
  var distances = List.filled(layers.size, List<Int?>())
  distances[last] = layers[last].steps.map(step => if usable[step.book] { 0 } else { none })
  for at in reverse 0..last {
    distances[at] =
      distances_before(layers[at].steps, usable, layers[at + 1].steps, distances[at + 1])
  }

  distances
}

fn least(distances: Distances) -> Int? { distances.filter_map(distance => distance).min() }

// Returns the fewest switches that any complete run has, or none if there's no complete run.
pub fn fewest_switches(layers: [Layer], usable: Usable) -> Int? {
  least(all_distances(layers, usable)[0])
}

// Returns up to `limit` of the runs that have the fewest switches, or no runs if that's more than
// `max_switches`. Where two runs first differ, the one whose holding is higher in the file is
// first.
pub fn best_runs(
  collection: Collection,
  layers: [Layer],
  usable: Usable,
  max_switches: Int,
  limit: Int,
) -> List<Run> {
  claim every run in result {
    run.is_complete(collection, usable) and run.switches(collection) <= max_switches
  }

  distances = all_distances(layers, usable)
  fewest = least(distances[0]) else return []
  if fewest > max_switches { return [] }

  runs = shortest_paths(layers, distances, fewest, limit)
  if not runs.all(
    run => run.passes_check(collection, usable) and run.switches(collection) == fewest
  ) {
    panic("the search found something that isn't a complete run with the fewest switches")
  }

  runs
}

// Walks depth first along the steps that waste no switch. Each of those leads to a run, so the time
// depends on `limit` and not on how many runs there are.
fn shortest_paths(layers: [Layer], distances: [Distances], fewest: Int, limit: Int) -> List<Run> {
  var runs = List<Run>(), path = List<Size>(), untried = 0
  while runs.size < limit {
    if path.size == layers.size {
      picks = List.filled_by(path.size, at => Pick {
        volume: layers[at].volume,
        book: layers[at].steps[path[at]].book,
      })

      runs.push(Run { picks })
    } else if next_step(layers, distances, fewest, path, untried) is some(at) {
      path.push(at)
      untried = 0
      continue
    }

    untried = (path.pop() else break) + 1
  }

  runs
}

// Returns the first step, from `untried` on, that continues `path` without wasting a switch.
fn next_step(
  layers: [Layer],
  distances: [Distances],
  fewest: Int,
  path: [Size],
  untried: Size,
) -> Size? {
  depth = path.size
  for at in untried..layers[depth].steps.size {
    distance = distances[depth][at] else continue
    if path.last() is some(previous_at) {
      previous = layers[depth - 1].steps[previous_at]
      step = layers[depth].steps[at]
      cost = if step.library == previous.library { 0 } else { 1 }
      if step.from == previous.to and distances[depth - 1][previous_at] == distance + cost {
        return at
      }
    } else if distance == fewest {
      return at
    }
  }

  none
}
