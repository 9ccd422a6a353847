// The terms and lemmas that show that counting each run at its first use of a group gives the runs
// that would be lost without that group.
part of dependence

spec fn lost(survey: Survey, group: [BookId]) -> Int {
  survey.runs(survey.usable) - survey.runs(without(survey.usable, group))
}

// A book starts at its first wanted volume. One that has none never starts.
spec fn first_of(survey: Survey, id: Int) -> Int? {
  book = try survey.collection.books.get(id)
  try book.wanted().first()
}

spec fn begins_at(survey: Survey, group: [BookId], volume: Int) -> Bool {
  (any book in group { first_of(survey, book) == volume }) and every book in group {
    if first_of(survey, book) is some(first) { first >= volume }
  }
}

// None of the group's books starts in the first `count` layers.
spec fn is_untouched(survey: Survey, group: [BookId], count: Int) -> Bool {
  count <= survey.layers.size and every at in 0..count {
    every book in group {
      if first_of(survey, book) is some(first) { survey.layers[at].volume < first }
    }
  }
}

proof fn is_met_at_its_first_wanted(survey: Survey, group: [BookId], at: Int) {
  require 0 <= at < survey.layers.size, every book in group { book < survey.collection.books.size }
  claim if begins_at(survey, group, survey.layers[at].volume) {
    is_untouched(survey, group, at)
  } else {
    is_untouched(survey, group, at) == is_untouched(survey, group, at + 1)
  }
}

spec fn flipped(step: Step) -> Step {
  Step { from: step.to, to: step.from, book: step.book, library: step.library }
}

// `tallies` are the ways to finish from each step of layer `at`.
spec fn are_finishes(
  tallies: [Tally],
  layers: [Layer],
  usable: [Bool],
  at: Int,
  width: Int,
) -> Bool {
  0 <= at < layers.size
    and tallies.size == layers[at].steps.size
    and every place, tally in tallies {
      tally.size == width and every n in 0..width {
        ways(tally, n) == paths.finishing(layers, usable, at, layers[at].steps[place], n)
      }
    }
}

spec fn finish_from(finishes: [List<Tally>], survey: Survey, start: Int, width: Int) -> Bool {
  0 <= start and finishes.size == survey.layers.size and every at in start..finishes.size {
    are_finishes(finishes[at], survey.layers, survey.usable, at, width)
  }
}

proof fn carrying_back_counts_paths(
  tallies: [Tally],
  later: [Step],
  layers: [Layer],
  usable: [Bool],
  at: Int,
  width: Int,
  count: Int,
  step: Step,
  n: Int,
) {
  require are_finishes(tallies, layers, usable, at + 1, width),
    0 <= count <= tallies.size,
    0 <= n < width
  require later.size == tallies.size,
    every place, next in layers[at + 1].steps { later[place] == flipped(next) }
  claim counting.carried(later, tallies, usable, count, flipped(step), n)
    == layers[at + 1].steps[..count].sum(next => {
      if paths.is_usable(next, usable) and step.to == next.from {
        paths.finishing(layers, usable, at + 1, next, n - Int(step.library != next.library))
      } else {
        0
      }
    })

  decreases count

  if count > 0 {
    carrying_back_counts_paths(tallies, later, layers, usable, at, width, count - 1, step, n)
  }
}

spec fn joined(arrivals: Tally, finishes: Tally, count: Int) -> Int {
  range_list(0, count).sum(n => ways(arrivals, n) * ways(finishes, finishes.size - 1 - n))
}

proof fn joining_counts_paths(
  arrivals: [Tally],
  finishes: [Tally],
  layers: [Layer],
  others: [Bool],
  usable: [Bool],
  at: Int,
  place: Int,
  width: Int,
) {
  require are_right(arrivals, layers, others, at, width),
    are_finishes(finishes, layers, usable, at, width)
  require 0 <= place < arrivals.size
  claim joined(arrivals[place], finishes[place], arrivals[place].size)
    == halves.through(layers, others, usable, at, layers[at].steps[place], width - 1)
}

// The paths whose first step outside the `others` is this one.
spec fn lost_through(
  layers: [Layer],
  others: [Bool],
  usable: [Bool],
  at: Int,
  step: Step,
  limit: Int,
) -> Int {
  if paths.is_usable(step, usable) and not paths.is_usable(step, others) {
    halves.through(layers, others, usable, at, step, limit)
  } else {
    0
  }
}

// The paths that go outside the `others` in the first `count` layers.
spec fn lost_before(
  layers: [Layer],
  others: [Bool],
  usable: [Bool],
  count: Int,
  limit: Int,
) -> Int {
  decreases count

  if not 0 < count <= layers.size { return 0 }
  lost_before(layers, others, usable, count - 1, limit) + layers[count - 1].steps.sum(
    step => lost_through(layers, others, usable, count - 1, step, limit)
  )
}

// At any layer, each path has either gone outside the `others` or kept to them so far.
proof fn each_is_lost_or_kept(
  layers: [Layer],
  others: [Bool],
  usable: [Bool],
  at: Int,
  limit: Int,
) {
  require 0 <= at < layers.size, limit >= 0
  require others.size == usable.size, every id in 0..others.size { usable[id] or not others[id] }
  claim paths.within(layers, usable, limit)
    == lost_before(layers, others, usable, at + 1, limit)
      + halves.crossing(layers, others, others, usable, at, limit)
  decreases at

  if at == 0 {
    halves.at_the_start(layers, others, usable, limit)
  } else {
    each_is_lost_or_kept(layers, others, usable, at - 1, limit)
    halves.move_on(layers, others, usable, at - 1, limit)
  }

  prove halves.crossing(layers, others, usable, usable, at, limit)
    == halves.crossing(layers, others, others, usable, at, limit)
      + layers[at].steps.sum(step => lost_through(layers, others, usable, at, step, limit))
}

proof fn losses_add_up(survey: Survey, group: [BookId]) {
  claim lost(survey, group) == lost_before(
    survey.layers,
    without(survey.usable, group),
    survey.usable,
    survey.layers.size,
    min(survey.max_switches, survey.layers.size - 1),
  )

  spec layers = survey.layers
  spec others = without(survey.usable, group)
  spec limit = min(survey.max_switches, layers.size - 1)
  each_is_lost_or_kept(layers, others, survey.usable, layers.size - 1, limit)
  halves.at_the_end(layers, others, survey.usable, limit)
  halves.both_ways_agree(layers, others, limit)
  paths.higher_limits_add_nothing(layers, others, survey.max_switches)
  paths.higher_limits_add_nothing(layers, survey.usable, survey.max_switches)
  paths_are_runs.counts_agree(layers, survey.collection, others, survey.max_switches)
}

// A step's book starts at that layer, or else it started earlier and is open.
proof fn starts_or_is_open(survey: Survey, at: Int, step: Step) {
  require 0 <= at < survey.layers.size, survey.layers[at].steps.has(step)
  claim {
    layer = survey.layers[at]
    choices.is_move(step, survey.collection, layer.volume, layer.before, layer.after)
      and first_of(survey, step.book) is some(first)
      and first <= layer.volume
      and (first == layer.volume or layer.before[step.from].has(step.book))
  }

  spec layer = survey.layers[at]
  prove choices.is_move(step, survey.collection, layer.volume, layer.before, layer.after)
}

// Until the group's first volume, it makes no difference whether its books are usable.
proof fn keeps_early_steps(survey: Survey, group: [BookId], at: Int) {
  require at >= 0, is_untouched(survey, group, at + 1)
  claim every step in survey.layers[at].steps {
    paths.is_usable(step, without(survey.usable, group)) == paths.is_usable(step, survey.usable)
  } by {
    starts_or_is_open(survey, at, step)
  }
}

proof fn arrives_as_before(survey: Survey, group: [BookId], at: Int, step: Step, n: Int) {
  require is_untouched(survey, group, at)
  claim paths.reaching(survey.layers, without(survey.usable, group), at, step, n)
    == paths.reaching(survey.layers, survey.usable, at, step, n)
  decreases at

  if at > 0 {
    keeps_early_steps(survey, group, at - 1)
    prove every previous in survey.layers[at - 1].steps {
      switches = if previous.library == step.library { n } else { n - 1 }
      paths.reaching(survey.layers, without(survey.usable, group), at - 1, previous, switches)
        == paths.reaching(survey.layers, survey.usable, at - 1, previous, switches)
    } by {
      arrives_as_before(survey, group, at - 1, previous, n)
      arrives_as_before(survey, group, at - 1, previous, n - 1)
    }
  }
}

proof fn none_is_lost_early(survey: Survey, group: [BookId], limit: Int, count: Int) {
  require is_untouched(survey, group, count)
  claim lost_before(survey.layers, without(survey.usable, group), survey.usable, count, limit) == 0
  decreases count

  if count > 0 {
    none_is_lost_early(survey, group, limit, count - 1)
    keeps_early_steps(survey, group, count - 1)
  }
}

// No path reaches a junction without using each book that's open there.
proof fn needs_open_books(
  survey: Survey,
  usable: [Bool],
  book: BookId,
  at: Int,
  step: Step,
  n: Int,
) {
  require 0 <= at < survey.layers.size, book >= usable.size or not usable[book]
  require step.from < survey.layers[at].before.size, survey.layers[at].before[step.from].has(book)
  claim paths.reaching(survey.layers, usable, at, step, n) == 0
  decreases at

  if at > 0 {
    prove every previous in survey.layers[at - 1].steps {
      if paths.is_usable(previous, usable) and previous.to == step.from {
        paths.reaching(
          survey.layers,
          usable,
          at - 1,
          previous,
          if previous.library == step.library { n } else { n - 1 },
        ) == 0
      }
    } by {
      starts_or_is_open(survey, at - 1, previous)
      needs_open_books(survey, usable, book, at - 1, previous, n)
      needs_open_books(survey, usable, book, at - 1, previous, n - 1)
    }
  }
}

// Once all of the group's books have started, a path that uses one has done so already.
proof fn none_is_lost_late(survey: Survey, group: [BookId], limit: Int, start: Int, end: Int) {
  require 0 <= start <= end <= survey.layers.size, start < survey.layers.size
  require every book in group {
    if first_of(survey, book) is some(first) { first < survey.layers[start].volume }
  }

  claim lost_before(survey.layers, without(survey.usable, group), survey.usable, end, limit)
    == lost_before(survey.layers, without(survey.usable, group), survey.usable, start, limit)
  decreases end

  if start < end {
    spec others = without(survey.usable, group)
    none_is_lost_late(survey, group, limit, start, end - 1)
    prove every step in survey.layers[end - 1].steps {
      lost_through(survey.layers, others, survey.usable, end - 1, step, limit) == 0
    } by {
      starts_or_is_open(survey, end - 1, step)
      if group.has(step.book) {
        prove every n in 0..limit + 1 {
          paths.reaching(survey.layers, others, end - 1, step, n) == 0
        } by {
          needs_open_books(survey, others, step.book, end - 1, step, n)
        }
      }
    }
  }
}
