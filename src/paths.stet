// The slow and obvious way to count the paths through the layers, which counting.stet is proved to
// agree with. None of this runs.
import ./choices { Layer, Step }

pub spec fn is_usable(step: Step, usable: [Bool]) -> Bool {
  step.book < usable.size and usable[step.book]
}

// How many paths lead from the first layer to `step` of layer `at`, with exactly `switches`
// switches.
pub spec fn reaching(layers: [Layer], usable: [Bool], at: Int, step: Step, switches: Int) -> Int {
  decreases at

  if switches < 0 { return 0 }
  if not 0 < at < layers.size {
    return if switches == 0 { 1 } else { 0 }
  }

  layers[at - 1].steps.sum(previous => {
    if is_usable(previous, usable) and previous.to == step.from {
      reaching(
        layers,
        usable,
        at - 1,
        previous,
        if previous.library == step.library { switches } else { switches - 1 },
      )
    } else {
      0
    }
  })
}

// How many paths cross all the layers with exactly `switches` switches.
pub spec fn complete(layers: [Layer], usable: [Bool], switches: Int) -> Int {
  last = layers.last() else return 0
  last.steps.sum(step => if is_usable(step, usable) {
    reaching(layers, usable, layers.size - 1, step, switches)
  } else {
    0
  })
}

// How many paths lead from `step` of layer `at` to the end, with at most `limit` more switches.
pub spec fn finishing(layers: [Layer], usable: [Bool], at: Int, step: Step, limit: Int) -> Int {
  decreases layers.size - at

  if limit < 0 { return 0 }
  if not 0 <= at < layers.size - 1 { return 1 }
  layers[at + 1].steps.sum(next => {
    if is_usable(next, usable) and step.to == next.from {
      finishing(layers, usable, at + 1, next, limit - Int(step.library != next.library))
    } else {
      0
    }
  })
}

// How many paths cross all the layers with at most `limit` switches.
pub spec fn within(layers: [Layer], usable: [Bool], limit: Int) -> Int {
  first = layers.first() else return 0
  first.steps.sum(step => if is_usable(step, usable) {
    finishing(layers, usable, 0, step, limit)
  } else {
    0
  })
}

// A path can't switch more often than once between each two layers.
pub proof fn higher_limits_add_nothing(layers: [Layer], usable: [Bool], limit: Int) {
  claim within(layers, usable, limit) == within(layers, usable, min(limit, layers.size - 1))

  if 0 < layers.size <= limit {
    prove every step in layers[0].steps {
      finishing(layers, usable, 0, step, limit)
        == finishing(layers, usable, 0, step, layers.size - 1)
    } by {
      limit_is_slack(layers, usable, 0, step, limit, layers.size - 1)
    }
  }
}

proof fn limit_is_slack(
  layers: [Layer],
  usable: [Bool],
  at: Int,
  step: Step,
  limit: Int,
  other: Int,
) {
  require 0 <= at < layers.size, min(limit, other) >= layers.size - 1 - at
  claim finishing(layers, usable, at, step, limit) == finishing(layers, usable, at, step, other)
  decreases layers.size - at

  if at < layers.size - 1 {
    prove every next in layers[at + 1].steps {
      cost = Int(step.library != next.library)
      finishing(layers, usable, at + 1, next, limit - cost)
        == finishing(layers, usable, at + 1, next, other - cost)
    } by {
      limit_is_slack(layers, usable, at + 1, next, limit, other)
      limit_is_slack(layers, usable, at + 1, next, limit - 1, other - 1)
    }
  }
}
