// Proves that the paths can be counted at any layer, as the ways to get to each step times the ways
// to finish from it. The books `before` that layer may differ from those `after` it.
import ./choices { Layer, Step }
import ./paths { finishing, is_usable, reaching }

// How many paths pass through `step` of layer `at`, with at most `limit` switches in all.
pub spec fn through(
  layers: [Layer],
  before: [Bool],
  after: [Bool],
  at: Int,
  step: Step,
  limit: Int,
) -> Int {
  range_list(0, limit + 1)
    .sum(n => reaching(layers, before, at, step, n) * finishing(layers, after, at, step, limit - n))
}

// The same for all the steps of that layer whose books are usable `here`.
pub spec fn crossing(
  layers: [Layer],
  before: [Bool],
  here: [Bool],
  after: [Bool],
  at: Int,
  limit: Int,
) -> Int {
  layer = layers.get(at) else return 0
  layer.steps.sum(step => if is_usable(step, here) {
    through(layers, before, after, at, step, limit)
  } else {
    0
  })
}

// How many paths take `step` and then `next`, with at most `limit` switches elsewhere.
spec fn through_both(
  layers: [Layer],
  before: [Bool],
  after: [Bool],
  at: Int,
  step: Step,
  next: Step,
  limit: Int,
) -> Int {
  range_list(0, limit + 1).sum(
    n => reaching(layers, before, at, step, n) * finishing(layers, after, at + 1, next, limit - n)
  )
}

spec fn cost(step: Step, next: Step) -> Int {
  if step.library == next.library { 0 } else { 1 }
}

proof fn by_next_step(
  layers: [Layer],
  before: [Bool],
  after: [Bool],
  at: Int,
  step: Step,
  limit: Int,
) {
  require 0 <= at < layers.size - 1, limit >= 0
  claim through(layers, before, after, at, step, limit) == layers[at + 1].steps.sum(next => {
    if is_usable(next, after) and step.to == next.from {
      through_both(layers, before, after, at, step, next, limit - cost(step, next))
    } else {
      0
    }
  })

  prove every n in 0..limit + 1 {
    reaching(layers, before, at, step, n) * finishing(layers, after, at, step, limit - n)
      == layers[at + 1].steps.sum(
        next => forward_term(layers, before, after, at, step, next, limit, n)
      )
  } by {
    sum_scaled(
      layers[at + 1].steps,
      reaching(layers, before, at, step, n),
      next => if is_usable(next, after) and step.to == next.from {
        finishing(layers, after, at + 1, next, limit - n - cost(step, next))
      } else {
        0
      },
      next => forward_term(layers, before, after, at, step, next, limit, n),
    )
  }

  prove every next in layers[at + 1].steps {
    range_list(0, limit + 1).sum(n => forward_term(layers, before, after, at, step, next, limit, n))
      == if is_usable(next, after) and step.to == next.from {
        through_both(layers, before, after, at, step, next, limit - cost(step, next))
      } else {
        0
      }
  } by {
    forward_terms(layers, before, after, at, step, next, limit)
  }

  sum_by_rows_or_columns(
    range_list(0, limit + 1),
    layers[at + 1].steps,
    (n, next) => forward_term(layers, before, after, at, step, next, limit, n),
    n => reaching(layers, before, at, step, n) * finishing(layers, after, at, step, limit - n),
    next => if is_usable(next, after) and step.to == next.from {
      through_both(layers, before, after, at, step, next, limit - cost(step, next))
    } else {
      0
    },
  )
}

// The paths by `step` and `next` that reach `step` with `n` switches.
spec fn forward_term(
  layers: [Layer],
  before: [Bool],
  after: [Bool],
  at: Int,
  step: Step,
  next: Step,
  limit: Int,
  n: Int,
) -> Int {
  if not (is_usable(next, after) and step.to == next.from) { return 0 }
  reaching(layers, before, at, step, n)
    * finishing(layers, after, at + 1, next, limit - n - cost(step, next))
}

proof fn forward_terms(
  layers: [Layer],
  before: [Bool],
  after: [Bool],
  at: Int,
  step: Step,
  next: Step,
  limit: Int,
) {
  require limit >= 0
  claim range_list(0, limit + 1)
      .sum(n => forward_term(layers, before, after, at, step, next, limit, n))
    == if is_usable(next, after) and step.to == next.from {
      through_both(layers, before, after, at, step, next, limit - cost(step, next))
    } else {
      0
    }

  if is_usable(next, after) and step.to == next.from and step.library != next.library {
    prove range_list(0, limit)
        .sum(n => forward_term(layers, before, after, at, step, next, limit, n))
      == through_both(layers, before, after, at, step, next, limit - 1)
  }
}

// The paths by `step` and `next` that reach `next` with `n` switches.
spec fn backward_term(
  layers: [Layer],
  before: [Bool],
  after: [Bool],
  at: Int,
  step: Step,
  next: Step,
  limit: Int,
  n: Int,
) -> Int {
  if not (is_usable(step, before) and step.to == next.from) { return 0 }
  reaching(layers, before, at, step, n - cost(step, next))
    * finishing(layers, after, at + 1, next, limit - n)
}

proof fn sum_shifted(count: Int, f: fn(Int) -> Int, shifted: fn(Int) -> Int) {
  require count >= 0, shifted(0) == 0, every n in 0..count { shifted(n + 1) == f(n) }
  claim range_list(0, count + 1).sum(shifted) == range_list(0, count).sum(f)
}

proof fn backward_terms(
  layers: [Layer],
  before: [Bool],
  after: [Bool],
  at: Int,
  step: Step,
  next: Step,
  limit: Int,
) {
  require limit >= 0
  claim range_list(0, limit + 1)
      .sum(n => backward_term(layers, before, after, at, step, next, limit, n))
    == if is_usable(step, before) and step.to == next.from {
      through_both(layers, before, after, at, step, next, limit - cost(step, next))
    } else {
      0
    }

  if is_usable(step, before) and step.to == next.from and step.library != next.library {
    sum_shifted(
      limit,
      n => reaching(layers, before, at, step, n)
        * finishing(layers, after, at + 1, next, limit - 1 - n),
      n => backward_term(layers, before, after, at, step, next, limit, n),
    )
  }
}

proof fn by_previous_step(
  layers: [Layer],
  before: [Bool],
  after: [Bool],
  at: Int,
  next: Step,
  limit: Int,
) {
  require 0 <= at < layers.size - 1, limit >= 0
  claim through(layers, before, after, at + 1, next, limit) == layers[at].steps.sum(step => {
    if is_usable(step, before) and step.to == next.from {
      through_both(layers, before, after, at, step, next, limit - cost(step, next))
    } else {
      0
    }
  })

  prove every n in 0..limit + 1 {
    reaching(layers, before, at + 1, next, n) * finishing(layers, after, at + 1, next, limit - n)
      == layers[at].steps.sum(
        step => backward_term(layers, before, after, at, step, next, limit, n)
      )
  } by {
    sum_scaled(
      layers[at].steps,
      finishing(layers, after, at + 1, next, limit - n),
      step => if is_usable(step, before) and step.to == next.from {
        reaching(layers, before, at, step, n - cost(step, next))
      } else {
        0
      },
      step => backward_term(layers, before, after, at, step, next, limit, n),
    )
  }

  prove every step in layers[at].steps {
    range_list(0, limit + 1)
        .sum(n => backward_term(layers, before, after, at, step, next, limit, n))
      == if is_usable(step, before) and step.to == next.from {
        through_both(layers, before, after, at, step, next, limit - cost(step, next))
      } else {
        0
      }
  } by {
    backward_terms(layers, before, after, at, step, next, limit)
  }

  sum_by_rows_or_columns(
    range_list(0, limit + 1),
    layers[at].steps,
    (n, step) => backward_term(layers, before, after, at, step, next, limit, n),
    n => reaching(layers, before, at + 1, next, n)
      * finishing(layers, after, at + 1, next, limit - n),
    step => if is_usable(step, before) and step.to == next.from {
      through_both(layers, before, after, at, step, next, limit - cost(step, next))
    } else {
      0
    },
  )
}

// The count is the same at one layer as at the next.
pub proof fn move_on(layers: [Layer], before: [Bool], after: [Bool], at: Int, limit: Int) {
  require 0 <= at < layers.size - 1, limit >= 0
  claim crossing(layers, before, before, after, at, limit)
    == crossing(layers, before, after, after, at + 1, limit)

  prove every step in layers[at].steps {
    layers[at + 1].steps.sum(next => by_pair(layers, before, after, at, step, next, limit))
      == if is_usable(step, before) { through(layers, before, after, at, step, limit) } else { 0 }
  } by {
    by_next_step(layers, before, after, at, step, limit)
  }

  prove every next in layers[at + 1].steps {
    layers[at].steps.sum(step => by_pair(layers, before, after, at, step, next, limit))
      == if is_usable(next, after) {
        through(layers, before, after, at + 1, next, limit)
      } else {
        0
      }
  } by {
    by_previous_step(layers, before, after, at, next, limit)
  }

  sum_by_rows_or_columns(
    layers[at].steps,
    layers[at + 1].steps,
    (step, next) => by_pair(layers, before, after, at, step, next, limit),
    step => if is_usable(step, before) {
      through(layers, before, after, at, step, limit)
    } else {
      0
    },
    next => if is_usable(next, after) {
      through(layers, before, after, at + 1, next, limit)
    } else {
      0
    },
  )
}

spec fn by_pair(
  layers: [Layer],
  before: [Bool],
  after: [Bool],
  at: Int,
  step: Step,
  next: Step,
  limit: Int,
) -> Int {
  if is_usable(step, before) and is_usable(next, after) and step.to == next.from {
    through_both(layers, before, after, at, step, next, limit - cost(step, next))
  } else {
    0
  }
}

pub proof fn at_the_start(layers: [Layer], before: [Bool], after: [Bool], limit: Int) {
  require layers.size > 0, limit >= 0
  claim crossing(layers, before, after, after, 0, limit) == paths.within(layers, after, limit)

  prove every step in layers[0].steps {
    through(layers, before, after, 0, step, limit) == finishing(layers, after, 0, step, limit)
  } by {
    sum_differs_at(
      range_list(0, limit + 1),
      0,
      n => reaching(layers, before, 0, step, n) * finishing(layers, after, 0, step, limit - n),
      _ => 0,
    )
  }
}

pub proof fn at_the_end(layers: [Layer], before: [Bool], after: [Bool], limit: Int) {
  require layers.size > 0, limit >= 0
  claim crossing(layers, before, before, after, layers.size - 1, limit)
    == range_list(0, limit + 1).sum(n => paths.complete(layers, before, n))

  spec last = layers.size - 1
  prove every step in layers[last].steps {
    through(layers, before, after, last, step, limit)
      == range_list(0, limit + 1).sum(n => reaching(layers, before, last, step, n))
  }

  sum_by_rows_or_columns(
    layers[last].steps,
    range_list(0, limit + 1),
    (step, n) => if is_usable(step, before) { reaching(layers, before, last, step, n) } else { 0 },
    step => if is_usable(step, before) {
      through(layers, before, after, last, step, limit)
    } else {
      0
    },
    n => paths.complete(layers, before, n),
  )
}

// With the same books on both sides, every layer gives the number of paths.
pub proof fn at_any_layer(layers: [Layer], usable: [Bool], at: Int, limit: Int) {
  require 0 <= at < layers.size, limit >= 0
  claim crossing(layers, usable, usable, usable, at, limit) == paths.within(layers, usable, limit)
  decreases at

  if at == 0 {
    at_the_start(layers, usable, usable, limit)
  } else {
    at_any_layer(layers, usable, at - 1, limit)
    move_on(layers, usable, usable, at - 1, limit)
  }
}

// Counting from the start gives the same as counting from the end.
pub proof fn both_ways_agree(layers: [Layer], usable: [Bool], limit: Int) {
  require layers.size > 0, limit >= -1
  claim range_list(0, limit + 1).sum(n => paths.complete(layers, usable, n))
    == paths.within(layers, usable, limit)

  if limit >= 0 {
    at_any_layer(layers, usable, layers.size - 1, limit)
    at_the_end(layers, usable, usable, limit)
  }
}
