// How fast the ground has moved: the slope of a straight line through the movement history.
import json { Json }
import time { Date }
import ./history { Point, Segment }
import ./pair { Millimeters, Pair }

// Both ends are inclusive, and one that's none leaves nothing out.
pub data Period { from: Date? = none, to: Date? = none }

fn Period.has(self, date: Date) -> Bool { (@from else date) <= date <= (@to else date) }

pub data Rate { first: Date, last: Date, dates: Int, mm_per_year: Millimeters }

pub Rate is Json

// `separated` holds two of the period's dates that no chain of accepted pairs joins.
pub type NoRate = no_dates | one_date(Date) | separated(Pair)

pub fn Rate.of(history: [Segment], period: Period) -> Rate {
  points = points_to_fit(history, period)
  Rate {
    first: points[0].date,
    last: points[points.size - 1].date,
    dates: points.size,
    mm_per_year: yearly_slope(points),
  }
}

// Each segment starts from its own zero, so a line through two of them would report a movement
// that was never measured.
fn points_to_fit(history: [Segment], period: Period) -> List<Point> {
  var found = List<Point>()
  for segment in history {
    points = segment.points.filter(point => period.has(point.date))
    if points.is_empty() { continue }
    if found.last() is some(other) {
      fail NoRate.separated(Pair.between(other.date, points[0].date))
    }

    found = points
  }

  if found.is_empty() { fail NoRate.no_dates }
  if found.size == 1 { fail NoRate.one_date(found[0].date) }
  found
}

// Least squares in whole numbers, since floats can't tell a tie from a near miss. An i128 has room
// even if every date in the calendar is there, each 9,999 mm from the last.
fn yearly_slope(points: [Point]) -> Millimeters {
  count = i128(points.size)
  days = points.sum(point => day_of(point))
  movements = points.sum(point => i128(point.movement.units))
  squares = points.sum(point => day_of(point) * day_of(point))
  products = points.sum(point => day_of(point) * point.movement.units)
  rise = count * products - days * movements
  run = count * squares - days * days

  // A year is 365.25 days, so four of them are 1,461.
  units = (1461 * rise).div_round(4 * run, :half_even) else panic("the dates are different")
  Millimeters.units(Int(units))
}

fn day_of(point: Point) -> i128 { point.date.day_number() }

pub fn Rate.to_json(self) -> Text { json.encode(self) + "\n" }

pub fn Rate.to_text(self) -> Text {
  "{@mm_per_year} mm a year, from {@first} to {@last} ({@dates} dates)\n"
}
