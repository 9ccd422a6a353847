// Counts runs without listing them, by carrying totals from each layer of steps to the next.
// The counts grow exponentially with the journal's length, so they're integers of any size.
import big { Integer }
import ./choices { Junction, Layer, Step }
import ./collection { LibraryId, Usable }

// Item n is a number of ways that involve n switches.
pub type Tally = List<Integer>

fn zeros(width: Size) -> Tally { List.filled(width, Integer.from_int(0)) }

fn add_to(edit sum: Tally, more: Tally) {
  for switches, ways in more { sum[switches] = sum[switches].add(ways) }
}

pub fn total(tally: Tally) -> Integer {
  var sum = Integer.from_int(0)
  for ways in tally { sum = sum.add(ways) }
  sum
}

// Given the ways to reach each of `steps`, returns the ways to reach each of `next`, the layer
// after it. Only usable books are stepped through.
//
// Pairing every step with every next step would take the square of the number of libraries. So
// the ways that switch are found as all the ways into a junction, less those from the same library.
pub fn advance(
  steps: [Step],
  tallies: [Tally],
  usable: Usable,
  next: [Step],
  width: Size,
) -> List<Tally> {
  nothing = zeros(width)
  var by_junction = Map<Junction, Tally>(), by_library = Map<(Junction, LibraryId), Tally>()
  for at, step in steps {
    if not usable[step.book] { continue }
    add_to(edit by_junction.get_or_insert(step.to, nothing), tallies[at])
    add_to(edit by_library.get_or_insert((step.to, step.library), nothing), tallies[at])
  }

  next.map(step => {
    all = by_junction.get(step.from) else nothing
    same = by_library.get((step.from, step.library)) else nothing
    List.filled_by(width, n => if n == 0 {
      same[0]
    } else {
      same[n].add(all[n - 1].sub(same[n - 1]))
    })
  })
}

// There's one way to reach each step of the first layer, and it has no switch.
pub fn starting_tallies(steps: [Step], width: Size) -> List<Tally> {
  List.filled(steps.size, List.filled_by(width, n => Integer.from_int(if n == 0 { 1 } else { 0 })))
}

// A run can't switch more often than once between each two volumes.
pub fn tally_width(layers: [Layer], max_switches: Int) -> Size {
  min(max_switches, layers.size - 1) + 1
}

// Returns how many complete runs there are with each number of switches up to `max_switches`.
// Numbers of switches that the journal is too short for are left off.
pub fn count_runs(layers: [Layer], usable: Usable, max_switches: Int) -> Tally {
  require layers.size > 0, max_switches >= 0

  width = tally_width(layers, max_switches)
  var tallies = starting_tallies(layers[0].steps, width)
  for at in 1..layers.size {
    tallies = advance(layers[at - 1].steps, tallies, usable, layers[at].steps, width)
  }

  var runs = zeros(width)
  for at, step in layers[layers.size - 1].steps {
    if usable[step.book] { add_to(edit runs, tallies[at]) }
  }

  runs
}
