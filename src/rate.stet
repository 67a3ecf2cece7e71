// How fast the ground has moved: the slope of a straight line through the movement history.
import json { Json }
import time { Date }
import ./closure { Review }
import ./groups { Groups }
import ./history { Point, Segment }
import ./pair { Millimeters, Pair }

// Both ends are inclusive, and one that's none leaves nothing out.
pub data Period { from: Date? = none, to: Date? = none }

pub spec fn Period.covers(self, date: Date) -> Bool {
  not (@from is some(from) and date < from) and not (@to is some(to) and date > to)
}

fn Period.has(self, date: Date) -> Bool {
  claim result == @covers(date)

  (@from else date) <= date <= (@to else date)
}

spec fn Period.points_of(self, segment: Segment) -> [Point] {
  segment.points.filter(point => @covers(point.date))
}

// Whether the segment at `at` has two or more of the period's dates, and no other has any.
spec fn Period.is_within(self, history: [Segment], at: Int) -> Bool {
  0 <= at < history.size
    and @points_of(history[at]).size >= 2
    and every other in 0..history.size { other == at or @points_of(history[other]).is_empty() }
}

pub data Rate { first: Date, last: Date, dates: Int, mm_per_year: Millimeters }

pub Rate is Json

// `separated` holds two of the period's dates that no chain of accepted pairs joins.
pub type NoRate = no_dates | one_date(Date) | separated(Pair)

spec fn Rate.is_fit_of(self, points: [Point]) -> Bool {
  points.size >= 2
    and @first == points[0].date
    and @last == points[points.size - 1].date
    and @dates == points.size
    and is_yearly_slope(@mm_per_year, points)
}

// Whether `slope` is the least-squares slope times 365.25, to the nearest 0.001 mm, and even if
// it's a tie.
spec fn is_yearly_slope(slope: Millimeters, points: [Point]) -> Bool {
  x = points.sum(point => Int(point.date.day_number()))
  y = points.sum(point => point.movement.units)
  xx = points.sum(point => Int(point.date.day_number()) * point.date.day_number())
  xy = points.sum(point => Int(point.date.day_number()) * point.movement.units)
  is_rounded_for_a_year(slope.units, points.size * xy - x * y, points.size * xx - x * x)
}

// Whether `units` is the whole number nearest to 365.25 * rise / run, and even if it's a tie.
spec fn is_rounded_for_a_year(units: Int, rise: Int, run: Int) -> Bool {
  miss = 36_525 * rise - 100 * run * units
  half = 50 * run
  -half < miss < half or ((miss == half or miss == -half) and units % 2 == 0)
}

pub fn Rate.of(history: [Segment], period: Period) -> Rate {
  claim succeeds == any at in 0..history.size { period.is_within(history, at) }
  claim if succeeds {
    any at in 0..history.size {
      period.is_within(history, at) and result.is_fit_of(period.points_of(history[at]))
    }
  }

  // No rate reaches from one segment to another.
  claim if succeeds {
    any segment in history {
      segment.has(result.first)
        and segment.has(result.last)
        and every other in history, point in other.points {
          if period.covers(point.date) { segment.has(point.date) }
        }
    }
  }

  points = points_to_fit(history, period)
  Rate {
    first: points[0].date,
    last: points[points.size - 1].date,
    dates: points.size,
    mm_per_year: yearly_slope(points),
  }
}

// Each segment starts from its own zero, so a line through two of them would report a movement
// that was never measured.
fn points_to_fit(history: [Segment], period: Period) -> List<Point> {
  claim succeeds == any at in 0..history.size { period.is_within(history, at) }
  claim if succeeds {
    any at in 0..history.size {
      period.is_within(history, at) and result == period.points_of(history[at])
    }
  }

  var found = List<Point>()
  spec var source = 0
  for at, segment in history {
    invariant found.is_empty() or (0 <= source < at and found == period.points_of(history[source]))
    invariant every other in 0..at {
      (other == source and not found.is_empty()) or period.points_of(history[other]).is_empty()
    }

    points = segment.points.filter(point => period.has(point.date))
    if points.is_empty() { continue }
    if found.last() is some(other) {
      fail NoRate.separated(Pair.between(other.date, points[0].date))
    }

    found = points
    spec source = at
  }

  if found.is_empty() { fail NoRate.no_dates }
  if found.size == 1 { fail NoRate.one_date(found[0].date) }
  found
}

// Least squares in whole numbers, since floats can't tell a tie from a near miss. An i128 has room
// even if every date in the calendar is there, each 9,999 mm from the last.
fn yearly_slope(points: [Point]) -> Millimeters {
  claim is_yearly_slope(result, points)

  count = i128(points.size)
  days = points.sum(point => day_of(point))
  movements = points.sum(point => i128(point.movement.units))
  squares = points.sum(point => day_of(point) * day_of(point))
  products = points.sum(point => day_of(point) * point.movement.units)
  per_year(count * products - days * movements, count * squares - days * days)
}

// A year is 365.25 days, so four of them are 1,461.
fn per_year(rise: i128, run: i128) -> Millimeters {
  require run > 0
  claim is_rounded_for_a_year(result.units, rise, run)

  units = (1461 * rise).div_round(4 * run, :half_even) else never
  Millimeters.units(Int(units))
}

fn day_of(point: Point) -> i128 { point.date.day_number() }

pub fn Rate.to_json(self) -> Text {
  claim json.means(result, self)

  json.encode(self) + "\n"
}

pub fn Rate.to_text(self) -> Text {
  "{@mm_per_year} mm a year, from {@first} to {@last} ({@dates} dates)\n"
}

// How many of one movement history's accepted pairs are unchecked.
pub data Warning { unchecked: Int, accepted: Int }

// The warning for the history that has this date, or none if all of its pairs are checked.
pub fn Warning.of(review: Review, date: Date) -> Warning? {
  claim (result is not none) == review.has_unchecked_chained_to(date)

  groups = Groups.of(review.accepted.keys())
  unchecked = review.unchecked.keys().count(pair => groups.are_together(date, pair.first))
  if unchecked == 0 { return none }
  accepted = review.accepted.keys().count(pair => groups.are_together(date, pair.first))
  Warning { unchecked, accepted }
}

pub fn Warning.to_text(self) -> Text {
  "warning: this history has unchecked pairs ({@unchecked} of {@accepted} accepted), "
    + "so the rate may be wrong\n"
}
