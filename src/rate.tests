import ./samples { Image, date_of, day, days_after }

fn segment_of(points: [(Image, Millimeters)]) -> Segment {
  Segment { points: points.map(((image, movement)) => Point { date: day(image), movement }) }
}

fn rate_of(points: [(Image, Millimeters)]) -> Millimeters {
  Rate.of([segment_of(points)], Period {}).mm_per_year
}

test "a year has 365.25 days, and every date counts equally" {
  expect rate_of([(0, 0), (1, -12), (3, -36)]) == -365.25

  // A line through just the two ends would be level.
  expect rate_of([(0, 0), (1, -12), (2, 0), (3, 0)]) == 36.525
}

// Over 12 days, 0.008 mm is 0.2435 mm a year, and 0.024 mm is 0.7305.
test "a tie goes to the even digit, either way" {
  sign = each(1, -1)
  expect rate_of([(0, 0), (1, Millimeters.units(8 * sign))]) == Millimeters.units(244 * sign)
  expect rate_of([(0, 0), (1, Millimeters.units(24 * sign))]) == Millimeters.units(730 * sign)
}

test "a rate needs two dates, and they have to be in one segment" {
  history = [segment_of([(0, 0), (1, -12), (4, -48)]), segment_of([(2, 0), (5, 36), (6, 48)])]
  expect Rate.of([], Period {}) fails :no_dates
  expect Rate.of(history, Period { from: day(3), to: day(3) }) fails :no_dates
  expect Rate.of(history, Period { from: day(6) }) fails :one_date(_)
  expect Rate.of(history, Period { to: day(each(2..7)) }) fails :separated(_)
  expect Rate.of(history, Period { from: day(each(0..5)) }) fails :separated(_)
  expect Rate.of(history, Period { to: day(1) })
    == Rate { first: day(0), last: day(1), dates: 2, mm_per_year: -365.25 }
  expect Rate.of(history, Period { from: day(5) })
    == Rate { first: day(5), last: day(6), dates: 2, mm_per_year: 365.25 }
}

// The best slope is the mean of those between every two points, each weighted by its gap squared.
fn expect_best_slope(points: [Point], mm_per_year: Millimeters) {
  var weighted = 0, weights = 0
  for at, later in points {
    for earlier in points[..at] {
      gap = time.days_between(earlier.date, later.date)
      weighted += gap * (later.movement - earlier.movement).units
      weights += gap * gap
    }
  }

  miss = (36_525 * weighted - 100 * weights * mm_per_year.units).abs()
  expect miss < 50 * weights or (miss == 50 * weights and mm_per_year.units % 2 == 0)
}

type Level = Millimeters where -60_000 < it < 60_000
type Place = main | other | nowhere
type Offset = Int where -1 <= it <= 73

test "the rate is the best slope through the period's dates, if one segment has them all" (
  images: [(Place, Level); 7],
  from: Offset?,
  to: Offset?,
) {
  history = [Place.main, Place.other].map(
    place => segment_of(
      List
        .filled_by(7, image => image)
        .filter(image => images[image].0 == place)
        .map(image => (Image(image), Millimeters(images[image].1)))
    )
  )

  period = Period {
    from: from.map(days => days_after(day(0), days)),
    to: to.map(days => days_after(day(0), days)),
  }

  within = List
    .filled_by(7, image => image)
    .filter(image => images[image].0 != :nowhere and (from else 0) <= 12 * image <= (to else 72))
  match within {
    [] => expect Rate.of(history, period) fails :no_dates
    [_] => expect Rate.of(history, period) fails :one_date(_)
    _ if within.any(image => images[image].0 != images[within[0]].0) =>
      expect Rate.of(history, period) fails :separated(_)
    else => {
      points = within.map(image => Point { date: day(image), movement: images[image].1 })
      rate = Rate.of(history, period)
      expect (rate.first, rate.last) == (points[0].date, points[points.size - 1].date)
      expect rate.dates == points.size
      expect_best_slope(points, rate.mm_per_year)
    }
  }
}

test "the steepest history that the calendar allows doesn't overflow" {
  first = date_of(0, 1, 1)
  last = date_of(9999, 12, 31)
  step = Millimeters.units(each(9_998_999, -9_998_999))
  points =
    first.through(last).map(date => Point { date, movement: step * time.days_between(first, date) })
  expect Rate.of([Segment { points }], Period {}).mm_per_year.abs() == 3_652_134.385
}
