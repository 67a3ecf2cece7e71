// Orders the pairs that would join separated dates, and counts those that are too unlikely to work.
import time { Date }
import ./groups { Groups, is_chained }
import ./network { Network }
import ./outlook { Outlook }
import ./pair { Pair }
import ./ranking { Rank }

// Whether each pair of `batch` joins dates that `links` and the pairs before it leave separated.
pub spec fn each_reconnects(links: [Pair], batch: [Pair]) -> Bool {
  every at, pair in batch { not is_chained(links + batch[..at], pair.first, pair.second) }
}

// Whether the pair is between known dates, has never been ordered or recorded, and is in use. This
// doesn't call `can_order`, or a slip there could leave a gap open with every claim still true.
spec fn is_untried(pair: Pair, network: Network) -> Bool {
  network.dates.has(pair.first)
    and network.dates.has(pair.second)
    and not network.pairs.has(pair)
    and not network.is_out_of_use(pair)
}

// Whether no untried pair that's worth trying would join dates that `links` leave separated.
pub spec fn none_would_reconnect(network: Network, outlook: Outlook, links: [Pair]) -> Bool {
  every pair: Pair {
    if is_untried(pair, network) and outlook.is_worth_trying(pair, network.thresholds.min_chance) {
      is_chained(links, pair.first, pair.second)
    }
  }
}

// Takes the pairs by rank and then by chance, and skips those that have become needless (Kruskal's
// algorithm). `links` are the pairs that are counted on to connect their dates.
pub fn order(edit network: Network, links: [Pair], outlook: Outlook, budget: Int) -> List<Pair> {
  require budget >= 0
  claim result.size <= budget
  claim network.has_ordered(old network, result)
  claim every pair in result { outlook.is_worth_trying(pair, network.thresholds.min_chance) }
  claim each_reconnects(links, result)
  claim result.size == budget or none_would_reconnect(old network, outlook, links + result)

  if budget == 0 { return [] }
  var groups = Groups.of(links), batch = List<Pair>()
  min_chance = network.thresholds.min_chance
  var ranked = pairs_between_groups(network, groups)
  ranked.retain(pair => outlook.is_worth_trying(pair, min_chance))
  ranked.sort_by(pair => {
    chance = outlook.chance(pair)
    (Rank.of(pair, chance), -chance)
  })

  // No pair that would reconnect is missing from the ranking.
  prove every pair: Pair {
    if network.can_order(pair) and outlook.is_worth_trying(pair, min_chance) {
      ranked.has(pair) or is_chained(links, pair.first, pair.second)
    }
  }

  for at, pair in ranked {
    invariant batch.size < budget
    invariant network.has_ordered(old network, batch)
    invariant every done in batch {
      outlook.is_worth_trying(done, (old network).thresholds.min_chance)
    }

    invariant each_reconnects(links, batch)
    invariant every a: Date, b: Date {
      groups.are_together(a, b) == is_chained(links + batch, a, b)
    }

    invariant every done in ranked[..at] { groups.are_together(done.first, done.second) }
    invariant every done in batch { groups.are_together(done.first, done.second) }
    invariant every a: Date, b: Date {
      if is_chained(links, a, b) { groups.are_together(a, b) }
    }

    if groups.are_together(pair.first, pair.second) { continue }
    groups.join(pair)
    network.order(pair)
    batch.push(pair)
    if batch.size == budget { break }
  }

  batch
}

// The untried pairs that would join separated dates, but are below the lowest chance.
pub data HeldBack { pairs: Int, best_chance_percent: Int }

pub spec fn is_held_back(pair: Pair, network: Network, outlook: Outlook, links: [Pair]) -> Bool {
  is_untried(pair, network)
    and not outlook.is_worth_trying(pair, network.thresholds.min_chance)
    and not is_chained(links, pair.first, pair.second)
}

pub fn HeldBack.of(network: Network, outlook: Outlook, links: [Pair]) -> HeldBack? {
  claim (result is not none) == any pair: Pair { is_held_back(pair, network, outlook, links) }

  min_chance = network.thresholds.min_chance
  if min_chance == 0 { return none }
  groups = Groups.of(links)
  dates = network.dates_in_use()
  var pairs = 0, best_chance = 0.0

  // It goes a date at a time, since a list of all the pairs could take gigabytes.
  for at, first in dates {
    invariant pairs >= 0
    invariant (pairs > 0) == any pair: Pair {
      dates[..at].has(pair.first) and is_held_back(pair, network, outlook, links)
    }

    held = joining_pairs_from(first, dates, network, groups)
      .filter(pair => not outlook.is_worth_trying(pair, min_chance))
    prove every pair: Pair {
      held.has(pair) == (pair.first == first and is_held_back(pair, network, outlook, links))
    }

    prove held.is_empty() or held.has(held[0])
    pairs += held.size
    for pair in held { best_chance = max(best_chance, outlook.chance(pair)) }
  }

  if pairs == 0 { return none }

  // Rounded down, it's a lowest chance that would allow that pair.
  best_chance_percent = (100 * best_chance).floor().to_int() else panic("a chance is from 0 to 1")
  HeldBack { pairs, best_chance_percent }
}

fn pairs_between_groups(network: Network, groups: Groups) -> List<Pair> {
  claim every pair: Pair {
    result.has(pair)
      == (network.can_order(pair) and not groups.are_together(pair.first, pair.second))
  }

  dates = network.dates_in_use().sorted()
  var found = List<Pair>()
  for at, first in dates {
    invariant every pair: Pair {
      found.has(pair)
        == (dates[..at].has(pair.first)
          and network.can_order(pair)
          and not groups.are_together(pair.first, pair.second))
    }

    found += joining_pairs_from(first, dates, network, groups)
  }

  found
}

fn joining_pairs_from(first: Date, dates: [Date], network: Network, groups: Groups) -> List<Pair> {
  claim every pair: Pair {
    result.has(pair)
      == (pair.first == first
        and dates.has(pair.second)
        and network.can_order(pair)
        and not groups.are_together(first, pair.second))
  }

  pairs_from(first, dates)
    .filter(pair => not groups.are_together(first, pair.second) and network.can_order(pair))
}

fn pairs_from(first: Date, dates: [Date]) -> List<Pair> {
  claim every pair: Pair {
    result.has(pair) == (pair.first == first and dates.has(pair.second))
  }

  dates.filter(second => first < second).map(second => Pair { first, second })
}
