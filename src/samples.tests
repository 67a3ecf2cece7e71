// Small networks and plain models, for the other modules' tests.
import time { Date }
import ./network { Network }
import ./pair { Comparison, Movement, Pair }

// There are few images, so that generated pairs often meet.
pub type Image = Int where 0 <= it < 7

pub fn date_of(year: Int, month: Int, day_of_month: Int) -> Date {
  Date.of(year, month, day_of_month) else panic("a test's dates are in the calendar")
}

pub fn days_after(start: Date, count: Int) -> Date {
  start.plus_days(count) else panic("a test's dates are in range")
}

// The date of an image, if there's one every 12 days from the start of 2026.
pub fn day(image: Int) -> Date { days_after(date_of(2026, 1, 1), 12 * image) }

pub fn days(count: Size) -> List<Date> { List.filled_by(count, image => day(image)) }

pub fn pair_of(a: Int, b: Int) -> Pair { Pair.between(day(a), day(b)) }

pub fn worked(a: Int, b: Int, movement: Movement = 0) -> (Pair, Comparison) {
  (pair_of(a, b), Comparison { quality: 0.8, movement })
}

pub fn failed(a: Int, b: Int) -> (Pair, Comparison) {
  (pair_of(a, b), Comparison { quality: 0.8, movement: none })
}

pub fn network_with(dates: [Date], finished: [(Pair, Comparison)] = []) -> Network {
  var network = Network.new()
  for date in dates { network.add_date(date) }
  for (pair, comparison) in finished { network.record(pair, comparison) }
  network
}

// Finds the dates that `pairs` lead to from `start`, by going over them until nothing is added.
pub fn reached(pairs: [Pair], start: Date) -> Set<Date> {
  var found = Set.of([start])
  while pairs.first_where(pair => found.has(pair.first) != found.has(pair.second)) is some(pair) {
    found.extend([pair.first, pair.second])
  }

  found
}
