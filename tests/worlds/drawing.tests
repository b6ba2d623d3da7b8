// The networks of models that the tests in this folder run. All but the last are drawn at random.

import random
import /tests/plain { Need, Rule, World }

// Any model may read any other, or itself, so many of these deadlock.
pub fn random_world(seed: u32, has_limits: Bool = false) -> World {
  var rng = random.new(seed)
  (cycle, choices) = if rng.below(2) == 0 { (12, [1, 2, 3, 4, 12]) } else { (30, [2, 3, 5, 6, 15]) }
  steps = List.filled_by(1 + rng.below(4), _ => choices[rng.below(choices.size)])
  var needs = List.filled_by(1 + rng.below(7), _ => Need {
    reader: rng.below(steps.size),
    publisher: rng.below(steps.size),
    rule: Rule.all[rng.below(3)],
    lag: rng.below([1, 8, 20, 100][rng.below(4)]),
  })

  length = cycle * (1 + rng.below(3))
  for edit need in needs {
    if has_limits and need.rule == :accumulate {
      need.limit = 1 + rng.below([10, 100][rng.below(2)])
    }
  }

  World { steps, needs, length }
}

// Each model reads the one before it, and maybe some other earlier ones, so failures travel far.
pub fn random_chain(edit rng: random.Rng) -> World {
  steps = List.filled_by(2 + rng.below(7), _ => [1, 2, 3, 4, 6][rng.below(5)])
  var needs = List<Need>()
  for reader in 1..steps.size {
    for publisher in 0..reader {
      if publisher < reader - 1 and rng.below(4) > 0 { continue }
      needs.push(Need { reader, publisher, rule: Rule.all[rng.below(3)], lag: rng.below(3) })
    }
  }

  World { steps, needs, length: 24 }
}

// Most models read later ones, with little or no lag, so that a publisher often has to get far
// ahead of one reader for the sake of another.
pub fn random_web(seed: Int) -> World {
  var rng = random.new(seed)
  steps = List.filled_by(3 + rng.below(6), _ => [1, 2, 3, 4, 6, 12][rng.below(6)])
  needs = List.filled_by(steps.size + rng.below(2 * steps.size), _ => {
    (reader, publisher) = (rng.below(steps.size), rng.below(steps.size))
    lag = if publisher > reader { rng.below(3) } else { 8 + rng.below(16) }
    Need { reader, publisher, rule: Rule.all[rng.below(3)], lag }
  })

  World { steps, needs, length: 12 }
}

// Three models, two of which read the first one's amount.
pub const triangle = World {
  steps: [2, 6, 3],
  needs: [
    Need { reader: 1, publisher: 0, rule: :accumulate, lag: 6 },
    Need { reader: 2, publisher: 0, rule: :accumulate, lag: 0 },
    Need { reader: 0, publisher: 1, rule: :interpolate, lag: 0 },
    Need { reader: 0, publisher: 2, rule: :average, lag: 4 },
  ],
  length: 12,
}
