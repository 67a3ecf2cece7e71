// Learns how likely a comparison is to work, from the ones that have finished.
//
// This is logistic regression. Each feature of a pair, such as a season or a gap, has an effect on
// its odds. The effects are fitted together, so short pairs that fail under snow count against
// winter, and not against short gaps.
import time { Date }
import ./network { Network, Percent }
import ./pair { Pair, in_date_order }
import ./regression { Trial, chance_from }

// Seasons are named by their months, so that they suit either hemisphere.
pub table Season        | label: Str {
  december_to_february  | "Dec-Feb"
  march_to_may          | "Mar-May"
  june_to_august        | "Jun-Aug"
  september_to_november | "Sep-Nov"
}

pub fn Season.of(date: Date) -> Season { Season.all[date.month % 12 / 3] }

// The bands follow the usual revisit times of 6 and 12 days. One is for about a year, when the
// ground may look the same again.
pub table Gap | label: Str {
  week        | "1-7 days"
  two_weeks   | "8-14 days"
  month       | "15-30 days"
  two_months  | "31-60 days"
  four_months | "61-120 days"
  ten_months  | "121-300 days"
  year        | "301-430 days"
  longer      | "over 430 days"
}

pub table gap_of(days: Int) -> Gap {
  1..=7     => :week
  8..=14    => :two_weeks
  15..=30   => :month
  31..=60   => :two_months
  61..=120  => :four_months
  121..=300 => :ten_months
  301..=430 => :year
  else      => :longer
}

pub type Feature =
  | any_pair
  | gap(Gap)
  | season(Season)
  | gap_in_season(Gap, Season)
  | month(Int)
  | image(Date)

// A pair has the season and month of both its dates, since either image can spoil it.
fn features_of(pair: Pair) -> List<Feature> {
  gap = gap_of(pair.gap_days())
  var features: List<Feature> = [:any_pair, :gap(gap)]
  for date in [pair.first, pair.second] {
    features.push_unique(:season(Season.of(date)))
    features.push_unique(:gap_in_season(gap, Season.of(date)))
    features.push_unique(:month(date.month))
    features.push(:image(date))
  }

  features
}

// With no results to go by, 12 days has a chance of about 80%, and a year about 40%.
fn prior_log_odds(pair: Pair) -> F64 { 2 - 0.7 * (1 + F64(pair.gap_days()) / 12).ln() }

// How the finished pairs that have one feature turned out.
pub data Record { tried: Int = 0, worked: Int = 0 }

pub type Outlook { effects: Map<Feature, F64>, records: Map<Feature, Record> }

pub fn Outlook.learn(network: Network) -> Outlook {
  var trials = List<Trial>(), indexes = Map<Feature, Int>(), records = Map<Feature, Record>()

  // In date order, the rounding errors that break ties don't depend on how the results came in.
  for pair in in_date_order(network.pairs.keys()) {
    if network.pairs[pair] is :pending { continue }
    has_worked = network.measurement(pair) is not none
    var features = List<Int>()
    for feature in features_of(pair) {
      features.push(indexes.get_or_insert(feature, indexes.size))
      edit record = records.get_or_insert(feature, Record {})
      record.tried += 1
      if has_worked { record.worked += 1 }
    }

    trials.push(Trial { has_worked, prior_log_odds: prior_log_odds(pair), features })
  }

  effects = regression.best_effects(indexes.size, trials)
  Outlook {
    effects: Map.of(indexes.keys(), feature => (feature, effects[indexes[feature]])),
    records,
  }
}

// The chance that comparing this pair will work, from 0 to 1.
pub fn Outlook.chance(self, pair: Pair) -> F64 {
  var log_odds = prior_log_odds(pair)
  for feature in features_of(pair) { log_odds += @effects.get(feature) else 0 }
  chance_from(log_odds)
}

pub fn Outlook.is_worth_trying(self, pair: Pair, min_chance: Percent) -> Bool {
  claim if min_chance == 0 { result }

  min_chance == 0 or 100 * @chance(pair) >= F64(min_chance)
}

// Returns none if no finished pair has this feature.
pub fn Outlook.record(self, feature: Feature) -> Record? { @records.get(feature) }
