import ./pair { Comparison }
import ./samples { date_of, day, days, days_after, failed, network_with, pair_of, worked }

test "fewer than two dates need no pairs" {
  var network = network_with(days(each(0, 1)))
  expect order_batch(edit network, Int.max_value()) == Batch {}
}

test "new dates are chained by their shortest gaps, and once only" {
  var network = network_with(days(4))
  expect order_batch(edit network, 3).reconnecting == [pair_of(0, 1), pair_of(1, 2), pair_of(2, 3)]
  expect order_batch(edit network, 3).reconnecting.is_empty()
}

test "a failed pair is replaced by another across the same gap" {
  var network =
    network_with(days(4), [worked(0, 1), failed(1, 2), worked(2, 3), failed(0, 2), failed(1, 3)])
  expect order_batch(edit network, 9).reconnecting == [pair_of(0, 3)]
}

test "a gap stays open once every pair across it has failed" {
  var network = network_with(days(3), [worked(0, 1), failed(1, 2), failed(0, 2)])
  expect order_batch(edit network, 9) == Batch {}
}

test "a date that only has suspect pairs is reconnected" {
  var network = network_with(days(4), [
    worked(0, 1, 28),
    worked(0, 2),
    worked(1, 2),
    worked(1, 3),
    worked(2, 3),
  ])
  expect order_batch(edit network, 1).reconnecting == [pair_of(0, 3)]
}

test "a reconnection comes before a check that's likelier to work" {
  var network = network_with(days(6), [
    worked(0, 1),
    worked(1, 2),
    worked(2, 3),
    worked(3, 4),
    failed(4, 5),
    failed(3, 5),
  ])
  budget = each(1, 2)
  batch = order_batch(edit network, budget)
  expect batch.reconnecting == [pair_of(2, 5)]
  expect batch.checks == if budget == 1 { [] } else { [pair_of(0, 2)] }
}

test "one check covers two pairs where it can, and the rest of the budget is left" {
  var network = network_with(days(5))
  expect order_batch(edit network, 99).checks == [pair_of(0, 2), pair_of(2, 4)]
  expect order_batch(edit network, 99) == Batch {}
}

test "a check that fails is replaced" {
  var network =
    network_with(days(4), [worked(0, 1), worked(1, 2), worked(2, 3), worked(1, 3), failed(0, 2)])
  expect order_batch(edit network, 99) == Batch { checks: [pair_of(0, 3)] }
}

test "suspects are checked first, and just until they're cleared or confirmed" {
  // Pair 3-5 is wrong, and 3-4 is suspected with it. Pairs 0-1 and 1-2 are in no triangle.
  var network = network_with(days(7), [
    worked(0, 1),
    worked(1, 2),
    worked(2, 3),
    worked(3, 4),
    worked(3, 5, 28),
    worked(4, 5),
    worked(4, 6),
    worked(5, 6),
    failed(2, 4),
    worked(2, 6),
  ])
  [check] = order_batch(edit network, 1).checks else panic("there's room for one check")
  expect check == pair_of(3, 6)

  network.record(check, Comparison { quality: 0.8, movement: 0 })
  expect Review.of(network).suspects.keys() == [pair_of(3, 5)]
  expect order_batch(edit network, 99) == Batch { checks: [pair_of(0, 2)] }
}

// Every pair with the last of nine images has failed, apart from the two longest, which are
// untried.
fn network_with_a_spoiled_image() -> Network {
  var finished = List<(Pair, Comparison)>()
  for image in 0..7 { finished.push(worked(image, image + 1)) }
  for image in 2..8 { finished.push(failed(image, 8)) }
  network_with(days(9), finished)
}

test "a pair that will probably fail isn't checked before it has finished" {
  var network = network_with_a_spoiled_image()
  batch = order_batch(edit network, 99)
  expect batch.reconnecting == [pair_of(1, 8)]
  expect batch.checks.size == 4 and batch.checks.all(pair => pair.second != day(8))
}

test "a hopeless date keeps its priority, unless the team sets a lowest chance" {
  var strict = network_with_a_spoiled_image()
  expect order_batch(edit strict, 1) == Batch { reconnecting: [pair_of(1, 8)] }

  var thrifty = network_with_a_spoiled_image()
  thrifty.thresholds.min_chance = 50
  batch = order_batch(edit thrifty, 1)
  expect batch.reconnecting.is_empty() and batch.checks.size == 1
}

// Sixty images, in which pairs that are 1, 2 or 3 images apart have been tried, and one new image.
// Those that were `bad_step` apart have failed.
fn network_with_a_bad_gap(bad_step: Int) -> Network {
  var finished = List<(Pair, Comparison)>()
  for step in 1..=3 {
    for image in 0..60 - step {
      later = image + step
      finished.push(if step == bad_step { failed(image, later) } else { worked(image, later) })
    }
  }

  network_with(days(61), finished)
}

test "a new date is connected and checked without a gap that keeps failing, however short" {
  bad_step = each(1, 2)
  var network = network_with_a_bad_gap(bad_step)
  batch = order_batch(edit network, 999)
  [connection] = batch.reconnecting else panic("one date is new")
  [check] = batch.checks.filter(pair => pair.second == day(60)) else panic("one check will do")
  expect connection.second == day(60)
  expect [connection, check].all(pair => pair != pair_of(60 - bad_step, 60))
}

type Revisit = Int where 1 <= it <= 24
type Arrivals = Int where 0 <= it <= 3
type SmallBudget = Int where 0 <= it <= 8

// A longer pair is likelier to have lost a cycle, which its quality doesn't show.
test "where every pair works, no order is longer than it takes to make a triangle" (
  revisit_days: Revisit,
  runs: [(Arrivals, SmallBudget); 20],
) {
  var network = Network.new()
  for (arrivals, budget) in runs {
    for _ in 0..arrivals {
      network.add_date(days_after(day(0), revisit_days * network.dates.size))
    }

    batch = order_batch(edit network, budget)
    expect batch.reconnecting.all(pair => pair.gap_days() == revisit_days)
    expect batch.checks.all(pair => pair.gap_days() == 2 * revisit_days)
    for pair in network.pending() {
      network.record(pair, Comparison { quality: 0.8, movement: 0 })
    }
  }
}

test "a check leans on an accepted pair rather than on one that may yet fail" {
  // Pair 2-3 is unchecked. It has a triangle on each side, and one of those is still pending.
  (done, awaited, expected) = each((0, 3, pair_of(1, 3)), (3, 0, pair_of(2, 4)))
  var network = network_with(days(6), [worked(2, 3)])
  for (a, b) in [(0, 1), (1, 2), (0, 2)] {
    network.record(pair_of(done + a, done + b), Comparison { quality: 0.8, movement: 0 })
    network.order(pair_of(awaited + a, awaited + b))
  }

  expect order_batch(edit network, 9) == Batch { checks: [expected] }
}

test "no check is spent on a triangle with two suspects in it" {
  // Two triangles that meet at image 2 are off. Only 0-4 is untried, and 0-5-6-4 connects it.
  var network = network_with(days(7), [worked(0, 5), worked(5, 6), worked(4, 6)])
  for (a, b) in [(0, 1), (1, 2), (0, 2), (2, 3), (3, 4), (2, 4)] {
    network.record(pair_of(a, b), Comparison { quality: 0.8, movement: 28 })
  }

  for b in 0..7 {
    for a in 0..b {
      if (a, b) != (0, 4) and network.can_order(pair_of(a, b)) {
        network.record(pair_of(a, b), Comparison { quality: 0.1, movement: none })
      }
    }
  }

  expect Review.of(network).suspects.size == 6
  expect order_batch(edit network, 9) == Batch {}
}

// A team's first winter: 90 daily images, whose pairs of up to 30 days have all failed.
fn network_after_a_winter() -> Network {
  dates = List.filled_by(90, offset => days_after(date_of(2025, 12, 1), offset))
  var network = network_with(dates)
  for at, first in dates {
    for second in dates[at + 1..].first_items(30) {
      network.record(Pair { first, second }, Comparison { quality: 0.1, movement: none })
    }
  }

  network
}

test "a winter of failures doesn't stop the summer's orders, at the suggested lowest chance" {
  var network = network_after_a_winter()
  network.thresholds.min_chance = 10
  summer = Pair { first: date_of(2026, 6, 1), second: date_of(2026, 6, 13) }
  network.add_date(summer.first)
  network.add_date(summer.second)
  expect order_batch(edit network, 9) == Batch { reconnecting: [summer] }
}
