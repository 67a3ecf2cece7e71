import random
import ./pair { Comparison }
import ./samples { date_of, day, days, days_after, network_with, pair_of }

fn comparison(has_worked: Bool) -> Comparison {
  Comparison { quality: if has_worked { 0.8 } else { 0.1 }, movement: 0 }
}

// Learns from two years of images, each compared with those that are `steps` later.
fn learned_from(steps: [Int], works: fn(Pair) -> Bool) -> Outlook {
  var network = network_with(days(61))
  for step in steps {
    for image in 0..61 - step {
      pair = pair_of(image, image + step)
      network.record(pair, comparison(works(pair)))
    }
  }

  Outlook.learn(network)
}

fn is_snowy(date: Date) -> Bool { date.month is 12 | 1 | 2 }

test "with no results, a shorter gap is likelier to work" {
  outlook = Outlook.learn(Network.new())
  step = each(1..100)
  expect outlook.chance(pair_of(0, step)) > outlook.chance(pair_of(0, step + 1))
}

test "snow counts against later winters, and not against short gaps" {
  outlook = learned_from([1, 2], pair => not is_snowy(pair.first) and not is_snowy(pair.second))
  expect "{day(92)} {day(105)}" == "2029-01-09 2029-06-14"
  expect outlook.chance(pair_of(92, 93)) < 0.2
  expect outlook.chance(pair_of(105, 106)) > 0.9

  // A pair from November to March is a better bet than a short one from November into the snow.
  expect outlook.chance(pair_of(88, 97)) > outlook.chance(pair_of(88, 89))
}

test "it learns that a year works where four months doesn't" {
  outlook = learned_from([1, 10, 30], pair => pair.gap_days() != 120)
  expect outlook.chance(pair_of(70, 80)) < 0.1
  expect outlook.chance(pair_of(70, 100)) > 0.9
}

test "it learns that one month of a season is bad" {
  outlook = learned_from([1, 2], pair => pair.first.month != 7 and pair.second.month != 7)
  expect "{day(104)} {day(107)}" == "2029-06-02 2029-07-08"
  expect outlook.chance(pair_of(107, 108)) < outlook.chance(pair_of(104, 105)) - 0.3
}

test "it learns that a gap works in one season and not in another" {
  // Short pairs only work from March to August, and longer ones only in the other months.
  outlook = learned_from([1, 2], pair => (pair.gap_days() == 12) == (3 <= pair.first.month <= 8))
  expect "{day(104)} {day(91)}" == "2029-06-02 2028-12-28"
  expect outlook.chance(pair_of(104, 105)) > 0.7 and outlook.chance(pair_of(104, 106)) < 0.3
  expect outlook.chance(pair_of(91, 92)) < 0.3 and outlook.chance(pair_of(91, 93)) > 0.7
}

test "an image whose pairs all failed is a worse bet than its neighbors" {
  outlook = learned_from([1, 2, 3], pair => pair.first != day(15) and pair.second != day(15))
  expect outlook.chance(pair_of(15, 19)) < outlook.chance(pair_of(14, 18)) - 0.1
}

type ImageCount = Int where 0 <= it <= 80
type Reach = Int where 1 <= it <= 8
type Revisit = Int where 1 <= it <= 24

// Each image has been compared with the next `reach` of them. A pair's real chance is the product
// of its two seasons' percentages.
data Archive { images: ImageCount, revisit_days: Revisit, reach: Reach, by_season: [Percent; 4] }

fn Archive.dates(self) -> List<Date> {
  List.filled_by(@images, image => days_after(day(0), image * @revisit_days))
}

fn Archive.results(self, edit rng: random.Rng) -> List<(Pair, Comparison)> {
  dates = @dates()
  var results = List<(Pair, Comparison)>()
  for at, first in dates {
    for second in dates[at + 1..].first_items(@reach) {
      odds = @by_season[Int(Season.of(first))] * @by_season[Int(Season.of(second))]
      results.push((Pair { first, second }, comparison(rng.below(10_000) < odds)))
    }
  }

  results
}

// The dates are added in the order of the results too.
fn learned_in_order(results: [(Pair, Comparison)]) -> Outlook {
  dates = results.flat_map(((pair, _)) => [pair.first, pair.second])
  Outlook.learn(network_with(dates, results))
}

// The best fit is the only one at which each effect equals the surprise in its feature's pairs,
// which is how many more of them worked than their chances add up to.
test "the chances are the ones that fit the results best" (archive: Archive, seed: Int) {
  var rng = random.new(seed), surprises = Map<Feature, F64>()
  results = archive.results(edit rng)
  outlook = learned_in_order(results)
  for (pair, compared) in results {
    surprise = (if compared == comparison(true) { 1.0 } else { 0.0 }) - outlook.chance(pair)
    for feature in features_of(pair) { surprises.get_or_insert(feature, 0) += surprise }
  }

  expect outlook.effects.size == surprises.size
  for feature, surprise in surprises { expect (outlook.effects[feature] - surprise).abs() < 0.001 }
}

test "the order in which results were given changes no chance" (archive: Archive, seed: Int) {
  var rng = random.new(seed)
  var results = archive.results(edit rng)
  outlook = learned_in_order(results)
  rng.shuffle(edit results)
  shuffled = learned_in_order(results)
  for (pair, _) in results { expect shuffled.chance(pair) == outlook.chance(pair) }
}

test "setting things aside changes no chance" (archive: Archive, seed: Int) {
  var rng = random.new(seed)
  results = archive.results(edit rng)
  var network = network_with(archive.dates(), results)
  outlook = Outlook.learn(network)
  for (pair, _) in results {
    network.put_aside(if rng.below(9) == 0 { :date(pair.first) } else { :pair(pair) })
  }

  expect Outlook.learn(network) == outlook
}

test "each month is in its season" {
  labels = List.filled_by(12, index => { Season.of(date_of(2026, index + 1, 1)).label[..3] })

  expect labels.join(" ") == "Dec Dec Mar Mar Mar Jun Jun Jun Sep Sep Sep Dec"
}

test "each gap is in the band that its label says" {
  gap = each(1..=431)
  (low, high) = gap_of(gap).label.trim_suffix(" days").cut('-')
  expect if high is some(last) {
    low.to_int() is some(from) and last.to_int() is some(to) and from <= gap <= to
  } else {
    gap == 431
  }
}
