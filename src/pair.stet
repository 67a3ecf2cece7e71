// A pair of image dates, and what comparing them measured.
import json { Json }
import time { Date }

pub data Pair { first: Date, second: Date } where first < second

pub Pair is Json

pub Pair is Shown {
  fn text(self) -> Text { "{@first} {@second}" }
}

// Returns the pair of two different dates, which may come in either order.
pub fn Pair.between(a: Date, b: Date) -> Pair {
  require a != b

  if a < b { Pair { first: a, second: b } } else { Pair { first: b, second: a } }
}

pub fn Pair.gap_days(self) -> Int { time.days_between(@first, @second) }

pub fn in_date_order(pairs: [Pair]) -> List<Pair> {
  claim is_permutation(result, pairs)

  pairs.sorted_by(pair => (pair.first, pair.second))
}

// What the team can set aside.
pub type Item = date(Date) | pair(Pair)

pub Item is Json

pub Item is Shown {
  fn text(self) -> Text {
    match self {
      :date(date) => "{date}"
      :pair(pair) => "{pair}"
    }
  }
}

pub fn Item.dates(self) -> List<Date> {
  match self {
    :date(date) => [date]
    :pair(pair) => [pair.first, pair.second]
  }
}

pub type Millimeters = Decimal(3)
pub type Fraction = Decimal(6)

// More than a kilometer can only be a "no data" marker or a mistake in the units.
pub type Movement = Millimeters where -1_000_000 <= it <= 1_000_000
pub type Quality = Fraction where 0 <= it <= 1

// `movement` is from the first date to the second. It's none if the comparison gave no number.
pub data Comparison { quality: Quality, movement: Movement? }
