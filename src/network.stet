// All that is remembered from one run to the next.
import json { Json }
import time { Date }
import ./pair { Comparison, Fraction, Item, Millimeters, Pair }

pub type Progress = pending | finished(Comparison)

pub type MinQuality = Fraction where 0 < it <= 1
pub type Tolerance = Millimeters where it >= 0
pub type Percent = Int where 0 <= it <= 100

pub data Thresholds {
  min_quality: MinQuality = 0.3,
  tolerance: Tolerance = 5,
  min_chance: Percent = 0,
}

// Anything larger is a "no data" marker, such as -9999 or -32768.
pub type GroundMovement = Millimeters where -9999 < it < 9999

// A comparison that worked.
pub data Measurement { quality: MinQuality, movement: GroundMovement }

// Whether the comparison has enough quality, and a movement of less than 9,999 mm either way.
pub spec fn Thresholds.has_worked(self, comparison: Comparison) -> Bool {
  comparison.quality >= @min_quality
    and comparison.movement is some(movement)
    and -9999 < movement < 9999
}

pub fn Thresholds.measurement(self, comparison: Comparison) -> Measurement? {
  claim (result is not none) == @has_worked(comparison)
  claim if result is some(measured) {
    comparison.movement == measured.movement and comparison.quality == measured.quality
  }

  if comparison.quality < @min_quality { return none }
  movement = try GroundMovement.of(try comparison.movement)
  Measurement { quality: comparison.quality, movement }
}

pub type Network {
  pub thresholds: Thresholds = Thresholds {},
  pub readonly dates: Set<Date> = Set(),
  pub readonly pairs: Map<Pair, Progress> = Map(),
  pub readonly set_aside: Set<Item> = Set(),
  pub readonly replaced: Map<Pair, List<Comparison>> = Map(),  // oldest first
}
  claim every pair, _ in @pairs { @dates.has(pair.first) and @dates.has(pair.second) }
  claim every item in @set_aside {
    match item {
      :date(date) => @dates.has(date)
      :pair(pair) => @dates.has(pair.first) and @dates.has(pair.second)
    }
  }
  claim every pair, _ in @replaced { @pairs.get(pair) is some(:finished(_)) }
  // No date, pair or result is ever forgotten.
  claim every method {
    every date in old @dates { @dates.has(date) }
  }
  claim every method {
    every pair, _ in old @pairs {
      @pairs.has(pair)
        and extends(
          results_in(@pairs, @replaced, pair),
          results_in(old @pairs, old @replaced, pair),
        )
    }
  }

pub Network is Json { is_saved = true }

// Every result that the pair has had, oldest first. The last is its current one.
pub spec fn Network.results(self, pair: Pair) -> [Comparison] {
  results_in(@pairs, @replaced, pair)
}

spec fn results_in(
  pairs: Map<Pair, Progress>,
  replaced: Map<Pair, List<Comparison>>,
  pair: Pair,
) -> [Comparison] {
  some(:finished(current)) = pairs.get(pair) else return []
  earlier = replaced.get(pair) else return [current]
  earlier + [current]
}

// Whether `results` begins with all of `earlier`.
spec fn extends(results: [Comparison], earlier: [Comparison]) -> Bool {
  earlier.size <= results.size and every at, had in earlier { results[at] == had }
}

// Whether this network has every date, pair and result that `before` had.
pub spec fn Network.remembers(self, before: Network) -> Bool {
  (every date in before.dates { @dates.has(date) }) and every pair, _ in before.pairs {
    @pairs.has(pair) and extends(@results(pair), before.results(pair))
  }
}

pub type Refusal = unknown_date(Date) | different_result(Pair) | no_result(Pair)

pub fn Network.new() -> Network { Network {} }

pub fn Network.add_date(edit self, date: Date) {
  claim every other: Date {
    @dates.has(other) == (other == date or (old @dates).has(other))
  }

  claim identical(self, Network { ..old self, dates: @dates })

  @dates.add(date)
}

// The pair needn't have been ordered, so that a team can load the comparisons that it already has.
// A finished pair only takes a repeat, which changes nothing.
pub fn Network.record(
  edit self,
  pair: Pair,
  comparison: Comparison,
  correction: Comparison? = none,
) {
  claim succeeds
    == (@dates.has(pair.first)
      and @dates.has(pair.second)
      and ((old self).results(pair).is_empty()
        or (old self).results(pair).has(comparison)
        or correction == comparison))

  claim if succeeds and (old self).results(pair).is_empty() {
    @pairs.get(pair) == Progress.finished(comparison)
  } else {
    identical(self, old self)
  }

  claim every other: Pair {
    other == pair or @pairs.get(other) == (old @pairs).get(other)
  }

  claim identical(self, Network { ..old self, pairs: @pairs })

  @check_dates([pair.first, pair.second])
  if @pairs.get(pair) is some(:finished(_)) {
    if @is_repeat(pair, comparison, correction) { return }
    fail Refusal.different_result(pair)
  }

  @pairs[pair] = :finished(comparison)
}

// A repeat is any result that the pair ever had, or the correction that this run will make to it.
fn Network.is_repeat(self, pair: Pair, comparison: Comparison, correction: Comparison?) -> Bool {
  @pairs.get(pair) == Progress.finished(comparison)
    or (@replaced.get(pair) is some(earlier) and earlier.has(comparison))
    or correction == comparison
}

// This is the only way for a result to change.
pub fn Network.correct(edit self, pair: Pair, comparison: Comparison) {
  claim succeeds == ((old @pairs).get(pair) is some(:finished(_)))
  claim if succeeds and (old @pairs).get(pair) != Progress.finished(comparison) {
    @results(pair) == (old self).results(pair) + [comparison]
  } else {
    identical(self, old self)
  }

  claim every other: Pair, had: Comparison {
    @results(other).has(had)
      == ((old self).results(other).has(had) or (succeeds and other == pair and had == comparison))
  }

  claim every other: Pair {
    other == pair
      or (@pairs.get(other) == (old @pairs).get(other)
        and @replaced.get(other) == (old @replaced).get(other))
  }

  claim identical(self, Network { ..old self, pairs: @pairs, replaced: @replaced })

  @check_dates([pair.first, pair.second])
  some(:finished(current)) = @pairs.get(pair) else fail Refusal.no_result(pair)
  if comparison == current { return }
  @replaced.get_or_insert(pair, []).push(current)
  @pairs[pair] = :finished(comparison)
}

pub fn Network.put_aside(edit self, item: Item) {
  claim succeeds == every date in item.dates() { @dates.has(date) }
  claim every other: Item {
    @set_aside.has(other) == ((old @set_aside).has(other) or (succeeds and other == item))
  }

  claim identical(self, Network { ..old self, set_aside: @set_aside })

  @check_dates(item.dates())
  @set_aside.add(item)
}

pub fn Network.restore(edit self, item: Item) {
  claim succeeds == every date in item.dates() { @dates.has(date) }
  claim every other: Item {
    @set_aside.has(other) == ((old @set_aside).has(other) and other != item)
  }

  claim identical(self, Network { ..old self, set_aside: @set_aside })

  @check_dates(item.dates())
  @set_aside.swap_remove(item)
}

fn Network.check_dates(self, dates: [Date]) {
  claim succeeds == every date in dates { @dates.has(date) }

  for date in dates {
    if not @dates.has(date) { fail Refusal.unknown_date(date) }
  }
}

// Whether the pair is set aside, or either of its dates is.
pub spec fn Network.is_out_of_use(self, pair: Pair) -> Bool {
  @set_aside.has(:pair(pair))
    or @set_aside.has(:date(pair.first))
    or @set_aside.has(:date(pair.second))
}

fn Network.is_in_use(self, pair: Pair) -> Bool {
  claim result == not @is_out_of_use(pair)

  not @set_aside.has(:pair(pair))
    and not @set_aside.has(:date(pair.first))
    and not @set_aside.has(:date(pair.second))
}

pub fn Network.dates_in_use(self) -> List<Date> {
  claim every date: Date {
    result.has(date) == (@dates.has(date) and not @set_aside.has(:date(date)))
  }

  claim every i in 0..result.size, j in 0..i { result[i] != result[j] }

  @dates.filter(date => not @set_aside.has(:date(date))).keys()
}

// Only learning, and the rule that no pair is ordered again, go by the other pairs too.
pub fn Network.pairs_in_use(self) -> Map<Pair, Progress> {
  claim every pair: Pair {
    result.get(pair) == if @is_out_of_use(pair) { none } else { @pairs.get(pair) }
  }

  @pairs.filter((pair, _) => @is_in_use(pair))
}

pub fn Network.can_order(self, pair: Pair) -> Bool {
  @dates.has(pair.first) and @dates.has(pair.second) and not @pairs.has(pair) and @is_in_use(pair)
}

// This is the only way for a pair to become pending.
pub fn Network.order(edit self, pair: Pair) {
  proved require @can_order(pair)
  claim @has_ordered(old self, [pair])

  @pairs[pair] = :pending
}

// Whether all that has changed since `before` is that `batch` was ordered. None of its pairs was
// finished, pending or out of use then, and none is in it twice.
pub spec fn Network.has_ordered(self, before: Network, batch: [Pair]) -> Bool {
  identical(@dates, before.dates)
    and @thresholds == before.thresholds
    and identical(@set_aside, before.set_aside)
    and identical(@replaced, before.replaced)
    and (every pair in batch {
      not before.pairs.has(pair) and not before.is_out_of_use(pair)
    })
    and (every i in 0..batch.size, j in 0..i { batch[i] != batch[j] })
    and every pair: Pair {
      @pairs.get(pair) == if batch.has(pair) { Progress.pending } else { before.pairs.get(pair) }
    }
}

// Whether the pair is pending, and in use.
pub spec fn Network.awaits(self, pair: Pair) -> Bool {
  @pairs.get(pair) == Progress.pending and not @is_out_of_use(pair)
}

pub fn Network.pending(self) -> List<Pair> {
  claim every pair: Pair { result.has(pair) == @awaits(pair) }

  @pairs_in_use().filter((_, progress) => progress is :pending).keys()
}

// Returns the comparisons that worked, and are in use.
pub fn Network.measurements(self) -> Map<Pair, Measurement> {
  claim every pair: Pair {
    result.get(pair) == if @is_out_of_use(pair) { none } else { @measurement(pair) }
  }

  @thresholds.measurements(@pairs_in_use())
}

fn Thresholds.measurements(self, pairs: Map<Pair, Progress>) -> Map<Pair, Measurement> {
  claim every pair: Pair {
    result.get(pair)
      == if pairs.get(pair) is some(:finished(comparison)) {
        @measurement(comparison)
      } else {
        none
      }
  }

  var measurements = Map<Pair, Measurement>()
  for pair, progress in pairs {
    :finished(comparison) = progress else continue
    if @measurement(comparison) is some(measured) { measurements[pair] = measured }
  }

  measurements
}

// A pair that's out of use has its measurement too, since it still counts for learning.
pub fn Network.measurement(self, pair: Pair) -> Measurement? {
  claim (result is not none)
    == (@pairs.get(pair) is some(:finished(recorded)) and @thresholds.has_worked(recorded))
  claim if result is some(measured) { @has_recorded(pair, measured) }

  some(:finished(comparison)) = @pairs.get(pair) else return none
  @thresholds.measurement(comparison)
}

// Whether the pair has finished, with just this quality and movement.
pub spec fn Network.has_recorded(self, pair: Pair, measured: Measurement) -> Bool {
  @pairs.get(pair) is some(:finished(recorded))
    and recorded.quality == measured.quality
    and recorded.movement == measured.movement
}
