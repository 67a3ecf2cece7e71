// Small networks and plain models, for the other modules' tests.
import time { Date }
import ./pair { Pair }

// There are few images, so that generated pairs often meet.
pub type Image = Int where 0 <= it < 7

// The date of an image, if there's one every 12 days from the start of 2026.
pub fn day(image: Int) -> Date {
  start = Date.of(2026, 1, 1) else panic("that's a date")
  start.plus_days(12 * image) else panic("a test's dates are in range")
}

pub fn days(count: Size) -> List<Date> { List.filled_by(count, image => day(image)) }

pub fn pair_of(a: Int, b: Int) -> Pair { Pair.between(day(a), day(b)) }

// Finds the dates that `pairs` lead to from `start`, by going over them until nothing is added.
pub fn reached(pairs: [Pair], start: Date) -> Set<Date> {
  var found = Set.of([start])
  while pairs.first_where(pair => found.has(pair.first) != found.has(pair.second)) is some(pair) {
    found.extend([pair.first, pair.second])
  }

  found
}
