// Works out what a run or `show` prints. `layout` turns that into text.
import json { Json }
import time { Date }
import ./closure { Review, Tally, is_unchecked }
import ./groups { is_chained, is_in_a_pair }
import ./history { History, Segment }
import ./network { Network, Percent, Progress }
import ./outlook { Feature, Gap, Outlook, Season }
import ./pair { Comparison, Item, Movement, Pair, Quality, in_date_order }
import ./plan { Batch, expected_links }
import ./reconnect { HeldBack, is_held_back }

// All that's needed to print a report in either form. The text names the lowest chance, in the
// heading for the pairs that it holds back, but the JSON is just the report.
pub data Printout { report: Report, min_chance: Percent }

pub fn Printout.of(network: Network, batch: Batch) -> Printout {
  claim result.report == Report.of(network, batch)
  claim result.min_chance == network.thresholds.min_chance

  Printout { report: Report.of(network, batch), min_chance: network.thresholds.min_chance }
}

pub data Report {
  counts: Counts,
  next: List<Order>,
  held_back: HeldBack?,
  pending: List<Pair>,  // from earlier runs
  suspects: List<Suspect>,
  unchecked: List<Pair>,  // accepted, but in no triangle of three accepted pairs
  set_aside: SetAside,
  replaced: List<Replaced>,  // by pair, and then oldest first
  history: List<Segment>,
  unconnected: List<Date>,  // in no accepted pair, so not even a zero is reported for them
  seasons: List<Lesson>,
  gaps: List<Lesson>,
}

pub Report is Json { writes_null = true }

// `accepted` includes the unchecked pairs.
pub data Counts {
  dates: Int,
  accepted: Int,
  unchecked: Int,
  suspect: Int,
  failed: Int,
  pending: Int,
}

pub type Reason = reconnect | check

pub data Order { pair: Pair, reason: Reason, chance_percent: Int }

pub data Suspect { pair: Pair, triangles: Tally }

// A pair is only here if it was itself set aside, and not just because one of its dates was.
pub data SetAside { dates: List<Date>, pairs: List<Pair> }

spec fn SetAside.lists(self, items: Set<Item>) -> Bool {
  (every date: Date { @dates.has(date) == items.has(:date(date)) })
    and every pair: Pair { @pairs.has(pair) == items.has(:pair(pair)) }
}

// A result that a correction has replaced.
pub data Replaced { pair: Pair, quality: Quality, movement: Movement? }

pub Replaced is Json {
  movement as "movement_mm"
  writes_null = true
}

spec fn lists_replaced(listed: [Replaced], network: Network) -> Bool {
  (every pair, earlier in network.replaced, was in earlier {
    listed.has(Replaced { pair, quality: was.quality, movement: was.movement })
  })
    and every entry in listed {
      network.replaced.get(entry.pair) is some(earlier)
        and earlier.has(Comparison { quality: entry.quality, movement: entry.movement })
    }
}

// How the pairs in one season, or with one gap, have turned out.
pub data Lesson { name: Text, tried: Int, worked: Int }

// Whether the next pairs are just those that are pending in `saved` and that `loaded` didn't have,
// once each.
pub spec fn Report.lists_new_orders(self, loaded: Network, saved: Network) -> Bool {
  next = @next.map(order => order.pair)
  (every i in 0..next.size, j in 0..i { next[i] != next[j] }) and every pair: Pair {
    next.has(pair) == (saved.pairs.get(pair) == Progress.pending and not loaded.pairs.has(pair))
  }
}

// `network` is as it was saved, with `batch` pending.
pub fn Report.of(network: Network, batch: Batch) -> Report {
  claim result.next.map(order => order.pair) == batch.reconnecting + batch.checks
  claim every at, order in result.next {
    (order.reason is :reconnect) == (at < batch.reconnecting.size)
  }

  claim (result.held_back is not none) == any pair: Pair {
    is_held_back(pair, network, Outlook.learn(network), expected_links(network, Review.of(network)))
  }

  claim every pair: Pair {
    result.pending.has(pair)
      == (network.awaits(pair) and not (batch.reconnecting + batch.checks).has(pair))
  }

  claim result.suspects.map(suspect => suspect.pair)
    == in_date_order(Review.of(network).suspects.keys())
  claim every pair: Pair {
    result.unchecked.has(pair) == is_unchecked(pair, Review.of(network).accepted)
  }

  claim result.set_aside.lists(network.set_aside)
  claim lists_replaced(result.replaced, network)

  // Nothing that's out of use has a say in the movements.
  claim result.history == History.of(network.dates_in_use(), Review.of(network).accepted).segments
  claim every segment in result.history {
    every a in segment.points, b in segment.points {
      is_chained(Review.of(network).accepted.keys(), a.date, b.date)
    }
  }

  // The history is whole. With no date in two segments, each chain of pairs stays in one.
  claim every pair, _ in Review.of(network).accepted {
    any segment in result.history { segment.has(pair.first) and segment.has(pair.second) }
  }

  claim history.are_apart(result.history)
  claim every segment in result.history {
    segment.points.size > 1
      and segment.is_group(network.dates_in_use(), Review.of(network).accepted.keys())
  }

  claim every date: Date {
    result.unconnected.has(date)
      == (network.dates.has(date)
        and not network.set_aside.has(:date(date))
        and not is_in_a_pair(date, Review.of(network).accepted.keys()))
  }

  review = Review.of(network)
  outlook = Outlook.learn(network)
  movement = History.of(network.dates_in_use(), review.accepted)
  next = orders(batch.reconnecting, :reconnect, outlook) + orders(batch.checks, :check, outlook)
  ordered_now = Set.of(next.map(order => order.pair))
  Report {
    counts: count(network, review),
    next,
    held_back: HeldBack.of(network, outlook, expected_links(network, review)),
    pending: in_date_order(network.pending().filter(pair => not ordered_now.has(pair))),
    suspects: in_date_order(review.suspects.keys())
      .map(pair => Suspect { pair, triangles: review.tallies[pair] }),
    unchecked: unchecked_pairs(review),
    set_aside: SetAside.of(network.set_aside),
    replaced: replaced_results(network),
    history: movement.segments,
    unconnected: movement.unconnected,
    seasons: Season.all.filter_map(season => lesson(outlook, :season(season), season.label)),
    gaps: Gap.all.filter_map(gap => lesson(outlook, :gap(gap), gap.label)),
  }
}

fn count(network: Network, review: Review) -> Counts {
  Counts {
    dates: network.dates_in_use().size,
    accepted: review.accepted.size,
    unchecked: review.unchecked.size,
    suspect: review.suspects.size,
    failed: network.pairs_in_use()
      .count((pair, progress) => progress is :finished(_) and network.measurement(pair) is none),
    pending: network.pending().size,
  }
}

fn orders(pairs: [Pair], reason: Reason, outlook: Outlook) -> List<Order> {
  claim result.map(order => order.pair) == pairs
  claim every order in result { order.reason == reason }

  pairs.map(pair => {
    chance_percent =
      (100 * outlook.chance(pair)).round().to_int() else panic("a chance is from 0 to 1")
    Order { pair, reason, chance_percent }
  })
}

fn unchecked_pairs(review: Review) -> List<Pair> {
  claim every pair: Pair { result.has(pair) == review.unchecked.has(pair) }

  in_date_order(review.unchecked.keys())
}

fn SetAside.of(items: Set<Item>) -> SetAside {
  claim result.lists(items)

  var dates = List<Date>(), pairs = List<Pair>()
  for item in items {
    invariant every date: Date {
      dates.has(date) == (items.has(:date(date)) and not _rest.has(:date(date)))
    }

    invariant every pair: Pair {
      pairs.has(pair) == (items.has(:pair(pair)) and not _rest.has(:pair(pair)))
    }

    match item {
      :date(date) => dates.push(date)
      :pair(pair) => pairs.push(pair)
    }
  }

  SetAside { dates: dates.sorted(), pairs: in_date_order(pairs) }
}

fn replaced_results(network: Network) -> List<Replaced> {
  claim lists_replaced(result, network)

  in_date_order(network.replaced.keys()).flat_map(pair => {
    network.replaced[pair].map(was => Replaced {
      pair,
      quality: was.quality,
      movement: was.movement,
    })
  })
}

fn lesson(outlook: Outlook, feature: Feature, name: Str) -> Lesson? {
  record = try outlook.record(feature)
  Lesson { name, tried: record.tried, worked: record.worked }
}

pub fn Report.to_json(self) -> Text {
  claim json.means(result, self)

  json.encode(self) + "\n"
}
