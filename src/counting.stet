// Counts runs without listing them, by carrying totals from each layer of steps to the next.
// The counts grow exponentially with the journal's length, so they're integers of any size.
part counting_proof

import big { Integer }
import ./choices { Layer, Source, Step }
import ./collection { Usable }
import ./paths

// Item n is a number of ways that involve n switches.
pub type Tally = List<Integer>

fn zeros(width: Size) -> Tally {
  claim result.size == width and every n: Int { ways(result, n) == 0 }

  List.filled(width, Integer.from_int(0))
}

fn add_to(edit sum: Tally, more: Tally) {
  require sum.size == more.size
  claim sum.size == old sum.size
    and every n: Int { ways(sum, n) == ways(old sum, n) + ways(more, n) }

  for switches, count in more { sum[switches] = sum[switches].add(count) }
}

pub fn total(tally: Tally) -> Integer {
  claim result.value() == tally.sum(count => count.value())

  var sum = Integer.from_int(0)
  for count in tally { sum = sum.add(count) }

  sum
}

fn add_at(edit totals: Map<Source, Tally>, source: Source, more: Tally) {
  proved require every _, tally in totals { tally.size == more.size }
  claim every _, tally in totals { tally.size == more.size }
  claim every other: Source, n: Int {
    ways_from(totals, other, n)
      == ways_from(old totals, other, n) + if other == source { ways(more, n) } else { 0 }
  }

  if edit totals.get(source) is some(sum) { add_to(edit sum, more) } else { totals[source] = more }
}

// Totals the ways into each junction, both in all and for each library.
fn add_up(steps: [Step], tallies: [Tally], usable: Usable, width: Size) -> Map<Source, Tally> {
  require tallies.size == steps.size, every tally in tallies { tally.size == width }
  claim every _, tally in result { tally.size == width }
  claim every source: Source, n: Int {
    ways_from(result, source, n) == arriving(steps, tallies, usable, steps.size, source, n)
  }

  var totals = Map<Source, Tally>()
  for at, step in steps {
    invariant every _, tally in totals { tally.size == width }
    invariant every source: Source, n: Int {
      ways_from(totals, source, n) == arriving(steps, tallies, usable, at, source, n)
    }

    if not usable[step.book] { continue }
    add_at(edit totals, (step.to, none), tallies[at])
    add_at(edit totals, (step.to, some(step.library)), tallies[at])
  }

  totals
}

// Pairing every step with every next step would take the square of the number of libraries. So
// the ways that switch are found as `all` the ways into a junction, less those from the `same`
// library.
fn stay_or_switch(all: Tally, same: Tally) -> Tally {
  require all.size == same.size
  claim result.size == all.size
  claim every n in 0..all.size {
    ways(result, n) == ways(same, n) + ways(all, n - 1) - ways(same, n - 1)
  }

  List.filled_by(all.size, n => if n == 0 {
    same[0]
  } else {
    same[n].add(all[n - 1].sub(same[n - 1]))
  })
}

// Given the ways to reach each of `steps`, returns the ways to reach each of `next`, the layer
// after it. Only usable books are stepped through.
pub fn advance(
  steps: [Step],
  tallies: [Tally],
  usable: Usable,
  next: [Step],
  width: Size,
) -> List<Tally> {
  require tallies.size == steps.size, every tally in tallies { tally.size == width }
  claim result.size == next.size and every tally in result { tally.size == width }
  claim every at in 0..next.size {
    every n in 0..width {
      ways(result[at], n) == carried(steps, tallies, usable, steps.size, next[at], n)
    }
  }

  totals = add_up(steps, tallies, usable, width)
  nothing = zeros(width)
  next.map(step => {
    all = totals.get((step.from, none)) else nothing
    same = totals.get((step.from, some(step.library))) else nothing
    stay_or_switch(all, same)
  })
}

// Returns the ways to reach each step of layer `at`, given those for the layer before it.
pub fn tallies_at(
  layers: [Layer],
  at: Size,
  previous: [Tally],
  usable: Usable,
  width: Size,
) -> List<Tally> {
  proved require at < layers.size, are_right(previous, layers, usable, at - 1, width)
  claim are_right(result, layers, usable, at, width)

  prove every step in layers[at].steps {
    every n in 0..width {
      carried(layers[at - 1].steps, previous, usable, previous.size, step, n)
        == paths.reaching(layers, usable, at, step, n)
    }
  } by {
    carrying_counts_paths(previous, layers, usable, at - 1, width, previous.size, step, n)
  }

  advance(layers[at - 1].steps, previous, usable, layers[at].steps, width)
}

// There's one way to reach each step of the first layer, and it has no switch.
pub fn starting_tallies(steps: [Step], width: Size) -> List<Tally> {
  List.filled(steps.size, List.filled_by(width, n => Integer.from_int(if n == 0 { 1 } else { 0 })))
}

// A run can't switch more often than once between each two volumes.
pub fn tally_width(layers: [Layer], max_switches: Int) -> Size {
  min(max_switches, layers.size - 1) + 1
}

// Returns how many complete runs there are with each number of switches up to `max_switches`.
// Numbers of switches that the journal is too short for are left off.
pub fn count_runs(layers: [Layer], usable: Usable, max_switches: Int) -> Tally {
  require layers.size > 0, max_switches >= 0
  claim result.size == min(max_switches + 1, layers.size)
  claim every n in 0..result.size { result[n].value() == paths.complete(layers, usable, n) }

  width = tally_width(layers, max_switches)
  var tallies = starting_tallies(layers[0].steps, width)
  for at in 1..layers.size {
    // The tallies count the paths up to the previous layer.
    invariant are_right(tallies, layers, usable, at - 1, width)

    tallies = tallies_at(layers, at, tallies, usable, width)
  }

  var runs = zeros(width)
  for at, step in layers[layers.size - 1].steps {
    invariant runs.size == width and every n in 0..width {
      ways(runs, n)
        == layers[layers.size - 1].steps[..at].sum(step => if paths.is_usable(step, usable) {
          paths.reaching(layers, usable, layers.size - 1, step, n)
        } else {
          0
        })
    }

    if usable[step.book] { add_to(edit runs, tallies[at]) }
  }

  runs
}
