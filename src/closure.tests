import ./network { GroundMovement }
import ./samples { Image, pair_of }

// The ground sinks by 2 mm between images, and `errors` are added to that.
fn measure(pairs: [(Int, Int)], errors: [(Int, Int, Int)]) -> Map<Pair, Measurement> {
  Map.of(pairs, ((a, b)) => {
    error = errors.filter(wrong => wrong.0 == a and wrong.1 == b).sum(wrong => wrong.2)
    (pair_of(a, b), Measurement { quality: 1, movement: GroundMovement(-2 * (b - a) + error) })
  })
}

fn suspects_in(pairs: [(Int, Int)], errors: [(Int, Int, Int)]) -> List<Pair> {
  review(measure(pairs, errors), 5).suspects.keys().sorted_by(pair => (pair.first, pair.second))
}

const triangle: List<(Int, Int)> = [(0, 1), (0, 2), (1, 2)]

expect suspects_in(triangle, [(0, 2, each(-5, 0, 5))]).is_empty()
expect suspects_in([(0, 1), (1, 2)], [(0, 1, 28)]).is_empty()

test "one triangle can't say which pair is wrong, so all three are suspect" {
  expect suspects_in(triangle, [(0, 2, each(-6, 6))])
    == [pair_of(0, 1), pair_of(0, 2), pair_of(1, 2)]
}

test "a triangle that closes clears its pairs" {
  expect suspects_in(triangle + [(1, 3), (2, 3)], [(0, 1, 28)]) == [pair_of(0, 1), pair_of(0, 2)]
  expect suspects_in(triangle + [(1, 3), (2, 3), (0, 3)], [(0, 1, 28)]) == [pair_of(0, 1)]
}

test "two wrong pairs that agree with each other are still found" {
  var all = List<(Int, Int)>()
  for b in 0..6 {
    for a in 0..b { all.push((a, b)) }
  }

  expect suspects_in(all, [(0, 1, 28), (0, 2, 28)]) == [pair_of(0, 1), pair_of(0, 2)]
}

test "a single wrong pair is suspect if it's in any triangle" (
  drawn: List<(Image, Image)>,
  wrong: (Image, Image),
) {
  if wrong.0 == wrong.1 { return }
  (a, b) = (min(wrong.0, wrong.1), max(wrong.0, wrong.1))
  pairs = drawn.filter(((x, y)) => x != y).map(((x, y)) => (min(x, y), max(x, y))) + [(a, b)]
  var triangles = 0
  for third in 0..7 {
    if [a, b].all(end => pairs.has((min(end, third), max(end, third)))) { triangles += 1 }
  }

  found = review(measure(pairs, [(a, b, 28)]), 5)
  expect found.suspects.has(pair_of(a, b)) == (triangles > 0)
  expect found.tallies.get(pair_of(a, b))
    == if triangles > 0 { Tally { failed: triangles, worst_miss: 28 } } else { none }
  expect found.suspects.all(pair => found.tallies[pair].closed == 0)
}
