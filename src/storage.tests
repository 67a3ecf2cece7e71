import time { Date }
import ./network { Progress, Thresholds }
import ./pair { Comparison, Item, Pair }
import ./samples { day, days, pair_of }

const thresholds = `"thresholds":{"min_quality":0.400000,"tolerance":7.500,"min_chance":10}`
const dates = `"dates":["2026-01-01","2026-01-13","2026-01-25"]`
const worked = `[{"first":"2026-01-01","second":"2026-01-13"},{"finished":{"quality":0.800000,"movement":-2.000}}]`
const failed = `[{"first":"2026-01-13","second":"2026-01-25"},{"finished":{"quality":0.100000}}]`
const pending = `[{"first":"2026-01-01","second":"2026-01-25"},"pending"]`

const set_aside =
  `"set_aside":[{"date":"2026-01-25"},{"pair":{"first":"2026-01-01","second":"2026-01-13"}}]`

const replaced = `"replaced":[[{"first":"2026-01-01","second":"2026-01-13"},[{"quality":0.200000},{"quality":0.500000,"movement":26.000}]]]`
const nothing_set_aside = `"set_aside":[]`
const nothing_replaced = `"replaced":[]`

fn file_with(fields: [Str]) -> Text { "\{{fields.join(",")}}\n" }

fn pairs(entries: [Str]) -> Text { "\"pairs\":[{entries.join(",")}]" }

test "a file that the first version saved is read, with nothing set aside or replaced" {
  all_pairs = pairs([worked, failed, pending])
  network = decode(file_with([thresholds, dates, all_pairs]))
  expect network.thresholds == Thresholds { min_quality: 0.4, tolerance: 7.5, min_chance: 10 }
  expect network.dates == Set.of(days(3))
  expect network.pairs == Map.of_pairs([
    (pair_of(0, 1), Progress.finished(Comparison { quality: 0.8, movement: -2 })),
    (pair_of(1, 2), Progress.finished(Comparison { quality: 0.1, movement: none })),
    (pair_of(0, 2), Progress.pending),
  ])
  expect encode(network)
    == file_with([thresholds, dates, all_pairs, nothing_set_aside, nothing_replaced]).bytes
}

test "what's set aside or replaced is read, and written back the same" {
  saved = file_with([thresholds, dates, pairs([worked]), set_aside, replaced])
  network = decode(saved)
  expect network.set_aside == Set.of([Item.date(day(2)), Item.pair(pair_of(0, 1))])
  expect network.replaced.keys() == [pair_of(0, 1)]
  expect network.replaced[pair_of(0, 1)]
    == [Comparison { quality: 0.2, movement: none }, Comparison { quality: 0.5, movement: 26 }]
  expect encode(network) == saved.bytes
}

test "a file is refused if reading it would drop or make up something" {
  expect decode(
    each(
      file_with([thresholds, dates, `"pairs":null`]),
      file_with([thresholds, `"dates":null`, pairs([])]),
      file_with([`"thresholds":null`, dates, pairs([])]),
      file_with([thresholds, dates, pairs([worked]), pairs([])]),
      file_with([thresholds, dates, pairs([worked, worked.replace("-2.000", "-3.000")])]),
      file_with([thresholds, dates, pairs([worked.replace(`"quality":0.800000,`, "")])]),
      file_with([thresholds, dates, pairs([worked.replace("movement", "movment")])]),
      file_with([thresholds, `"dates":[]`, pairs([worked])]),
      file_with([thresholds, dates, pairs([worked]), set_aside]),
      file_with([thresholds, dates, pairs([worked]), replaced]),
      file_with([thresholds, dates, pairs([worked]), `"set_aside":null`, replaced]),
      file_with([thresholds, dates, pairs([worked]), set_aside, `"replaced":null`]),
      file_with([thresholds, dates, pairs([]), set_aside.replace("25", "26"), nothing_replaced]),
      file_with([thresholds, dates, pairs([]), set_aside.replace("13", "14"), nothing_replaced]),
      file_with([thresholds, dates, pairs([failed]), nothing_set_aside, replaced]),
      file_with([thresholds, dates, pairs([]), `"from_a_newer_version":1`]),
    )
  ) fails json.Error { .. }
}

test "a file that was cut short is refused" {
  saved = file_with([thresholds, dates, pairs([worked, failed, pending])]).trim()
  for size in 0..saved.size { expect decode(saved[..size]) fails json.Error { .. } }
}

test "any network that's saved can be read" (
  limits: Thresholds,
  drawn: List<(Date, Date, Progress)>,
) {
  var network = Network.new()
  network.thresholds = limits
  for (a, b, progress) in drawn {
    network.add_date(a)
    network.add_date(b)
    if a == b or not network.can_order(Pair.between(a, b)) { continue }
    match progress {
      :pending => network.order(Pair.between(a, b))
      :finished(comparison) => network.record(Pair.between(a, b), comparison)
    }
  }

  expect decode(encode(network)) == network
}
