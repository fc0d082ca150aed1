// Draws random worlds for the model, with rules, tolerances and multiples to suit them.

import random
import shapecheck { NonNegative, Positive, Rate, Rule }
import ./model { World }

const edges = [Int.min_value(), Int.min_value() + 1, -1, 0, 1, Int.max_value() - 1, Int.max_value()]

// An axis's values are drawn up to `draws` times, and may repeat.
pub table Kind | fewest_axes: Int | most_axes: Int | draws: Int {
  small        | 1                | 3              | 5
  crowded      | 2                | 2              | 20
  many_axes    | 4                | 5              | 3
  // A small world that's scaled to fill 64 bits, where a result that's off by 1 decides a tie.
  stretched    | 1                | 3              | 5
  // Any inputs and results at all, and often the ends of the integers.
  extreme      | 1                | 3              | 5
}

// Makes uneven axes. Unless they're extreme, the results are a slope with some noise.
pub fn random_world(seed: u64, kind: Kind) -> World {
  var rng = random.new(seed), axes = List<List<Int>>(), points: List<List<Int>> = [[]]
  for _ in 0..kind.fewest_axes + rng.below(kind.most_axes - kind.fewest_axes + 1) {
    unit = 1 + rng.below(3)
    drawn = List.filled_by(1 + rng.below(kind.draws), _ => {
      if kind is :extreme { any_int(edit rng) } else { (rng.below(12) - 2) * unit }
    })

    values = Set.of(drawn).keys().sorted()
    points = points.flat_map(point => values.map(value => point + [value]))
    axes.push(values)
  }

  if kind is :extreme {
    return World { axes, results: Map.of(points, point => (point, any_int(edit rng))) }
  }

  slope = rng.below(5) - 1
  noise = 1 + rng.below(12)
  world = World {
    axes,
    results: Map.of(points, point => (point, slope * point.sum() + rng.below(noise))),
  }

  if kind is :stretched { world.stretched(edit rng) } else { world }
}

fn any_int(edit rng: random.Rng) -> Int {
  if rng.chance(0.5) { edges[rng.below(edges.size)] } else { Int.wrap(rng.next()) }
}

// A small world's inputs are at most 27 from zero, and its results at most 254.
fn World.stretched(self, edit rng: random.Rng) -> World {
  wider = Int.max_value() / 27 - rng.below(1000)
  taller = Int.max_value() / 255 - rng.below(1000)
  var results = Map<List<Int>, Int>()
  for point, result in @results {
    results[point.map(input => input * wider)] = result * taller + rng.below(3) - 1
  }

  World { axes: @axes.map(values => values.map(value => value * wider)), results }
}

// A cliff's size is drawn on the same scale as the results.
pub fn rules_for(kind: Kind, change: u64, per: u64) -> List<Rule> {
  rate = if kind is :stretched | :extreme {
    Rate { change: Int(change / 2), per: max(Int(per / 2), 1) }
  } else {
    Rate { change: Int(change % 8), per: 1 + Int(per % 3) }
  }

  [
    :never_decreases,
    :never_increases,
    :no_cliffs(rate),
    :diminishing_increments,
    :no_gain_from_splitting,
  ]
}

// A tolerance is drawn on the same scale as the results.
pub fn random_tolerance(edit rng: random.Rng, kind: Kind) -> NonNegative {
  match kind {
    :extreme => max(any_int(edit rng), 0)
    :stretched => max(Int.max_value() / 255 * rng.below(4) - rng.below(1000), 0)
    :small | :crowded | :many_axes => rng.below(6)
  }
}

// A multiple is drawn on the same scale as the results, or is small.
pub fn random_multiple(edit rng: random.Rng, kind: Kind) -> Positive {
  if kind is not :stretched | :extreme or rng.chance(0.5) { return 2 + rng.below(11) }
  if kind is :extreme { max(any_int(edit rng), 2) } else { Int.max_value() / (1 + rng.below(255)) }
}
