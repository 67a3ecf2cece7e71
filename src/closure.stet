// Finds suspect pairs, by checking that the movements around each triangle add up to about zero.
import json { Json }
import time { Date }
import ./groups { is_chained }
import ./network { Measurement, Network, Tolerance }
import ./pair { Millimeters, Pair }

// How a pair's triangles turned out. `worst_miss` is the furthest that one was from zero.
pub data Tally { closed: Int = 0, failed: Int = 0, worst_miss: Millimeters = 0 }

pub Tally is Json { worst_miss as "worst_miss_mm" }

// Each comparison that worked and is in use is either accepted or suspect. One in no triangle has
// no tally.
pub data Review {
  accepted: Map<Pair, Measurement>,
  unchecked: Set<Pair>,  // accepted, but in no triangle of three accepted pairs
  suspects: Set<Pair>,
  tallies: Map<Pair, Tally>,
}

// `early` and `late` meet at the middle date, and `whole` spans them both.
pub data Triangle { early: Pair, late: Pair, whole: Pair }
  where early.second == late.first, whole.first == early.first, whole.second == late.second

spec fn Triangle.is_in(self, measured: Map<Pair, Measurement>) -> Bool {
  measured.has(@early) and measured.has(@late) and measured.has(@whole)
}

spec fn Triangle.has_side(self, pair: Pair) -> Bool {
  pair == @early or pair == @late or pair == @whole
}

pub spec fn is_unchecked(pair: Pair, accepted: Map<Pair, Measurement>) -> Bool {
  accepted.has(pair)
    and not any triangle: Triangle { triangle.has_side(pair) and triangle.is_in(accepted) }
}

// Whether the movement history that has this date has an unchecked pair.
pub spec fn Review.has_unchecked_chained_to(self, date: Date) -> Bool {
  any pair in @unchecked { is_chained(@accepted.keys(), date, pair.first) }
}

// Whether all three sides were measured, and they don't add up.
pub spec fn fails_to_close(
  triangle: Triangle,
  measured: Map<Pair, Measurement>,
  tolerance: Tolerance,
) -> Bool {
  early = measured.get(triangle.early) else return false
  late = measured.get(triangle.late) else return false
  whole = measured.get(triangle.whole) else return false
  around = early.movement.units + late.movement.units - whole.movement.units
  around > tolerance.units or around < -tolerance.units
}

pub fn Review.of(network: Network) -> Review {
  claim every pair: Pair {
    result.accepted.has(pair)
      == (not result.suspects.has(pair)
        and not network.is_out_of_use(pair)
        and network.pairs.get(pair) is some(:finished(comparison))
        and network.thresholds.has_worked(comparison))
  }

  // The next claim is about these movements, so none may be adjusted to make a triangle close.
  claim every pair, measured in result.accepted { network.has_recorded(pair, measured) }
  claim every triangle: Triangle {
    not fails_to_close(triangle, result.accepted, network.thresholds.tolerance)
  }

  claim every pair in result.suspects {
    any triangle: Triangle {
      triangle.has_side(pair)
        and fails_to_close(triangle, network.measurements(), network.thresholds.tolerance)
    }
  }

  claim every pair: Pair {
    result.unchecked.has(pair) == is_unchecked(pair, result.accepted)
  }

  review(network.measurements(), network.thresholds.tolerance)
}

// If two networks differ only in pairs that are out of use, they clear and blame the same pairs,
// and accept the same movements.
pub proof fn pairs_out_of_use_have_no_say(a: Network, b: Network) {
  require a.thresholds == b.thresholds and identical(a.pairs_in_use(), b.pairs_in_use())
  claim if Review.of(a) returns one {
    if Review.of(b) returns other { identical(one, other) }
  }
}

fn review(measured: Map<Pair, Measurement>, tolerance: Tolerance) -> Review {
  claim every pair: Pair {
    result.accepted.get(pair) == if result.suspects.has(pair) { none } else { measured.get(pair) }
  }

  claim every triangle: Triangle { not fails_to_close(triangle, result.accepted, tolerance) }

  // No pair is suspected without evidence.
  claim every pair in result.suspects {
    any triangle: Triangle {
      triangle.has_side(pair) and fails_to_close(triangle, measured, tolerance)
    }
  }

  claim every pair: Pair {
    result.unchecked.has(pair) == is_unchecked(pair, result.accepted)
  }

  triangles = find_triangles(measured)
  tallies = tally(triangles, measured, tolerance)
  failed = triangles.filter(triangle => triangle.miss(measured) > tolerance)
  prove every triangle: Triangle {
    failed.has(triangle) == fails_to_close(triangle, measured, tolerance)
  }

  suspects = find_suspects(failed, tallies)
  accepted = measured.filter((pair, _) => not suspects.has(pair))
  Review { accepted, unchecked: find_unchecked(triangles, accepted), suspects, tallies }
}

fn Triangle.sides(self) -> List<Pair> { [@early, @late, @whole] }

fn Triangle.miss(self, measured: Map<Pair, Measurement>) -> Millimeters {
  (measured[@early].movement + measured[@late].movement - measured[@whole].movement).abs()
}

fn find_triangles(measured: Map<Pair, Measurement>) -> List<Triangle> {
  claim every triangle: Triangle { result.has(triangle) == triangle.is_in(measured) }

  pairs = measured.keys()
  starting_on = pairs.group_by(pair => pair.first)
  var triangles = List<Triangle>()
  for at, early in pairs {
    invariant every triangle: Triangle {
      triangles.has(triangle) == (triangle.is_in(measured) and pairs[..at].has(triangle.early))
    }

    if starting_on.get(early.second) is some(lates) {
      prove every late in lates { pairs.has(late) and late.first == early.second }
      prove every late in lates { measured.has(late) }
      triangles += triangles_on(early, lates, measured)
    }
  }

  triangles
}

fn triangles_on(early: Pair, lates: [Pair], measured: Map<Pair, Measurement>) -> List<Triangle> {
  claim every triangle: Triangle {
    result.has(triangle)
      == (triangle.early == early and lates.has(triangle.late) and measured.has(triangle.whole))
  }

  lates
    .map(late => Triangle { early, late, whole: Pair { first: early.first, second: late.second } })
    .filter(triangle => measured.has(triangle.whole))
}

fn tally(
  triangles: [Triangle],
  measured: Map<Pair, Measurement>,
  tolerance: Tolerance,
) -> Map<Pair, Tally> {
  var tallies = Map<Pair, Tally>()
  for triangle in triangles {
    miss = triangle.miss(measured)
    for side in triangle.sides() {
      edit counts = tallies.get_or_insert(side, Tally {})
      if miss > tolerance { counts.failed += 1 } else { counts.closed += 1 }
      counts.worst_miss = max(counts.worst_miss, miss)
    }
  }

  tallies
}

fn find_unchecked(triangles: [Triangle], accepted: Map<Pair, Measurement>) -> Set<Pair> {
  claim every pair: Pair {
    result.has(pair)
      == (accepted.has(pair)
        and not any triangle in triangles { triangle.has_side(pair) and triangle.is_in(accepted) })
  }

  var checked = Set<Pair>()
  for at, triangle in triangles {
    invariant every pair: Pair {
      checked.has(pair)
        == any done in triangles[..at] { done.has_side(pair) and done.is_in(accepted) }
    }

    sides = triangle.sides()
    if sides.all(side => accepted.has(side)) { checked.extend(sides) }
  }

  Set.of(accepted.keys()).difference(checked)
}

fn find_suspects(failed: [Triangle], tallies: Map<Pair, Tally>) -> Set<Pair> {
  claim every triangle in failed {
    result.has(triangle.early) or result.has(triangle.late) or result.has(triangle.whole)
  }

  claim every pair in result {
    any triangle in failed { triangle.has_side(pair) }
  }

  var suspects = Set<Pair>()
  for triangle in failed { suspects.extend(blame(triangle, tallies)) }
  suspects
}

// A triangle can't say which of its sides is wrong, but their other triangles can. This blames the
// side that has failed in the largest share of them, and any that ties with it.
fn blame(triangle: Triangle, tallies: Map<Pair, Tally>) -> List<Pair> {
  claim result.has(triangle.early) or result.has(triangle.late) or result.has(triangle.whole)
  claim every side in result { triangle.has_side(side) }

  sides = triangle.sides()
  worst = sides.max_by(side => tallies[side].failed_share()) else panic("a triangle has sides")
  sides.filter(
    side => side == worst or tallies[side].failed_share() == tallies[worst].failed_share()
  )
}

fn Tally.failed_share(self) -> F64 { F64(@failed) / F64(@closed + @failed) }
