// The least distance from each junction of a layer, and the libraries whose steps have it.
//
// `withdraw` may work out millions of these, and maps would take most of its time. Most libraries
// have steps from just one junction, so the first is kept in a list, and only any others in a map.
part of search

data Exit { junction: Junction, distance: Int }

type Nearest {
  by_junction: List<Int?>,
  by_library: List<Exit?>,
  others: Map<(Junction, LibraryId), Int>,
}

// Any more libraries than this go in the map, so that a thin layer never needs a long list.
const libraries_for_each_step = 16

fn Nearest.of(steps: [Step], distances: Distances) -> Nearest {
  require distances.size == steps.size
  claim covers(result, steps, distances, steps.size)

  var junctions = 0, libraries = 0
  for step in steps {
    junctions = max(junctions, step.from + 1)
    libraries = max(libraries, step.library + 1)
  }

  var nearest = Nearest {
    by_junction: List.filled(junctions, none),
    by_library: List.filled(min(libraries, libraries_for_each_step * steps.size), none),
    others: Map(),
  }

  for at, step in steps {
    distance = distances[at] else continue
    nearest.add(step.from, step.library, distance)
  }

  nearest
}

fn Nearest.add(edit self, junction: Junction, library: LibraryId, distance: Int) {
  claim @accounts_for(junction, library, distance)
  claim every other: Junction, its_library: LibraryId, its_distance: Int {
    if (old self).accounts_for(other, its_library, its_distance) {
      @accounts_for(other, its_library, its_distance)
    }
  }

  // Staying in this library would be no better than switching to a nearer one.
  if @by_junction[junction] is some(least) and least < distance { return }

  @by_junction[junction] = distance
  if library < @by_library.size and (@by_library[library]?.junction else junction) == junction {
    @by_library[library] = Exit { junction, distance }
  } else {
    @others[(junction, library)] = distance
  }
}

// Returns the last distance that was kept for the library at this junction.
fn Nearest.within(self, junction: Junction, library: LibraryId) -> Int? {
  if library < @by_library.size {
    first = try @by_library[library]
    if first.junction == junction { return first.distance }
  }

  try @others.get((junction, library))
}

// Returns the distance of a step of the layer before.
fn Nearest.distance_of(self, step: Step) -> Int? {
  least = try try @by_junction.get(step.to)
  if @within(step.to, step.library) == least { least } else { least + 1 }
}
