import ./network { GroundMovement, MinQuality }
import ./samples { Image, day, days, pair_of, reached }

fn movements(measured: [(Int, Int, MinQuality, GroundMovement)]) -> List<Millimeters> {
  accepted = Map.of(measured, ((a, b, quality, movement)) => {
    (pair_of(a, b), Measurement { quality, movement })
  })

  segments(days(3), accepted)[0].points.map(point => point.movement)
}

expect segments([], Map()).is_empty()

test "a triangle's small error is shared out, most of all to its poorest pair" {
  expect movements([(0, 1, 1, -3), (1, 2, 1, -3), (0, 2, 1, -9)]) == [0, -4, -8]
  expect movements([(0, 1, 1, -3), (1, 2, 1, -3), (0, 2, 0.5, -10)]) == [0, -4, -8]
}

// Two of these can differ by any movement that can be accepted.
type Level = Millimeters where 0 <= it < 9999

test "exact pairs give the true movement, for just the dates that they connect" (
  drawn: List<(Image, Image, MinQuality)>,
  ground: [Level; 7],
) {
  truth = Map.of_pairs(List.filled_by(7, image => (day(image), ground[image])))
  var accepted = Map<Pair, Measurement>()
  for (a, b, quality) in drawn {
    if a == b { continue }
    pair = pair_of(a, b)
    accepted[pair] = Measurement { quality, movement: truth[pair.second] - truth[pair.first] }
  }

  var expected = List<Segment>()
  for start in days(7) {
    members = reached(accepted.keys(), start).keys().sorted()
    if members[0] != start { continue }
    points = members.map(date => Point { date, movement: truth[date] - truth[start] })
    expected.push(Segment { points })
  }

  expect segments(days(7).reversed(), accepted) == expected
}
