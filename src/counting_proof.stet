// The terms and the lemma that show that the tallies equal the counts in paths.stet.
part of counting

pub spec fn ways(tally: Tally, switches: Int) -> Int {
  if 0 <= switches < tally.size { tally[switches].value() } else { 0 }
}

spec fn ways_from(totals: Map<Source, Tally>, source: Source, switches: Int) -> Int {
  if totals.get(source) is some(tally) { ways(tally, switches) } else { 0 }
}

// The ways to come from `source` by the first `count` steps.
pub spec fn arriving(
  steps: [Step],
  tallies: [Tally],
  usable: [Bool],
  count: Int,
  source: Source,
  switches: Int,
) -> Int {
  decreases count

  if not (0 < count <= steps.size and count <= tallies.size) { return 0 }
  step = steps[count - 1]
  is_counted = paths.is_usable(step, usable)
    and (source == (step.to, none) or source == (step.to, some(step.library)))
  arriving(steps, tallies, usable, count - 1, source, switches)
    + if is_counted { ways(tallies[count - 1], switches) } else { 0 }
}

// What `advance` works out for the step `next`, from the first `count` steps before it.
pub spec fn carried(
  steps: [Step],
  tallies: [Tally],
  usable: [Bool],
  count: Int,
  next: Step,
  n: Int,
) -> Int {
  arriving(steps, tallies, usable, count, (next.from, some(next.library)), n)
    + arriving(steps, tallies, usable, count, (next.from, none), n - 1)
    - arriving(steps, tallies, usable, count, (next.from, some(next.library)), n - 1)
}

// `tallies` are the right ones for layer `at`.
pub spec fn are_right(
  tallies: [Tally],
  layers: [Layer],
  usable: [Bool],
  at: Int,
  width: Int,
) -> Bool {
  0 <= at < layers.size
    and tallies.size == layers[at].steps.size
    and every place in 0..tallies.size {
      tallies[place].size == width and every n in 0..width {
        ways(tallies[place], n) == paths.reaching(layers, usable, at, layers[at].steps[place], n)
      }
    }
}

// Subtracting a library's own ways from all of them comes to the same as pairing the steps.
proof fn carrying_counts_paths(
  tallies: [Tally],
  layers: [Layer],
  usable: [Bool],
  at: Int,
  width: Int,
  count: Int,
  next: Step,
  n: Int,
) {
  require are_right(tallies, layers, usable, at, width), 0 <= count <= tallies.size, 0 <= n < width
  claim carried(layers[at].steps, tallies, usable, count, next, n)
    == layers[at].steps[..count].sum(previous => {
      if paths.is_usable(previous, usable) and previous.to == next.from {
        paths.reaching(
          layers,
          usable,
          at,
          previous,
          if previous.library == next.library { n } else { n - 1 },
        )
      } else {
        0
      }
    })

  decreases count

  if count > 0 {
    carrying_counts_paths(tallies, layers, usable, at, width, count - 1, next, n)
  }
}
