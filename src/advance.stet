// The rules of a run: all that it does between reading the network and saving it.
import time { Date }
import ./command_line { RunOptions }
import ./failure
import ./given { Given, InputFile }
import ./input { BadLine, ItemLine, ResultLine, are_consistent }
import ./network { Network, Progress }
import ./pair { Comparison, Item, Pair }
import ./plan
import ./report { Printout }

pub fn advance(edit network: Network, options: RunOptions, given: Given) -> Printout {
  proved require are_consistent(given.corrections.lines)
  claim network.remembers(old network)
  claim has_thresholds(network, old network, options)
  claim has_dates(network, old network, given.dates.lines)
  claim if succeeds {
    has_results(network, old network, given.results.lines, given.corrections.lines)
  }

  claim if succeeds {
    has_set_aside(network, old network, given.set_aside.lines, given.restore.lines)
  }

  claim if succeeds { result.report.next.size <= options.budget }
  claim if succeeds { result.report.lists_new_orders(old network, network) }
  claim if succeeds {
    last plan.order_batch(planned, budget) returned batch
      and budget == options.budget
      and identical(planned, network)
      and result == Printout.of(network, batch)
  }

  if options.min_quality is some(quality) { network.thresholds.min_quality = quality }
  if options.tolerance is some(tolerance) { network.thresholds.tolerance = tolerance }
  if options.min_chance is some(chance) { network.thresholds.min_chance = chance }
  for date in given.dates.lines { network.add_date(date) }
  record_results(edit network, given.results, given.corrections.lines)
  record_corrections(edit network, given.corrections)
  record_set_aside(edit network, given.set_aside, given.restore)
  prove has_results(network, old network, given.results.lines, given.corrections.lines)
  prove every pair, _ in (old network).pairs { network.pairs.has(pair) }
  prove every pair, progress in network.pairs {
    if progress is :pending { (old network).pairs.has(pair) }
  }

  batch = plan.order_batch(edit network, options.budget)
  Printout.of(network, batch)
}

// The corrections only say which results are repeats. It's `record_corrections` that makes them.
fn record_results(
  edit network: Network,
  results: InputFile<ResultLine>,
  corrections: [ResultLine],
) {
  claim network.remembers(old network)
  claim identical(network.dates, (old network).dates)
    and identical(network.set_aside, (old network).set_aside)
    and network.thresholds == (old network).thresholds
  claim every pair: Pair, comparison: Comparison {
    if network.results(pair).has(comparison) {
      (old network).results(pair).has(comparison) or gives(results.lines, pair, comparison)
    }
  }

  claim if succeeds {
    every line in results.lines {
      network.results(line.pair).has(line.comparison)
        or gives(corrections, line.pair, line.comparison)
    }
  }

  claim every pair, progress in (old network).pairs {
    progress is :pending or network.results(pair) == (old network).results(pair)
  }

  claim every pair, progress in network.pairs {
    if progress is :pending { (old network).pairs.has(pair) }
  }

  corrected = Map.of(corrections, line => (line.pair, line.comparison))
  for result in results.lines {
    network.record(result.pair, result.comparison, corrected.get(result.pair)) catch refusal {
      fail failure.refused(results.name, result.line, refusal)
    }
  }
}

fn record_corrections(edit network: Network, corrections: InputFile<ResultLine>) {
  proved require are_consistent(corrections.lines)
  claim network.remembers(old network)
  claim identical(network.dates, (old network).dates)
    and identical(network.set_aside, (old network).set_aside)
    and network.thresholds == (old network).thresholds
  claim if succeeds { has_results(network, old network, [], corrections.lines) }
  claim every pair, progress in network.pairs {
    if progress is :pending { (old network).pairs.has(pair) }
  }

  for at, correction in corrections.lines {
    invariant has_results(network, old network, [], corrections.lines[..at])

    network.correct(correction.pair, correction.comparison) catch refusal {
      fail failure.refused(corrections.name, correction.line, refusal)
    }
  }
}

fn record_set_aside(
  edit network: Network,
  set_aside: InputFile<ItemLine>,
  restore: InputFile<ItemLine>,
) {
  claim identical(network.dates, (old network).dates)
    and identical(network.pairs, (old network).pairs)
    and identical(network.replaced, (old network).replaced)
    and network.thresholds == (old network).thresholds
  claim if succeeds {
    has_set_aside(network, old network, set_aside.lines, restore.lines)
  }

  var lines_aside = Map<Item, Int>()
  for at, named in set_aside.lines {
    invariant has_set_aside(network, old network, set_aside.lines[..at], [])
    invariant every item: Item { lines_aside.has(item) == names(set_aside.lines[..at], item) }

    network.put_aside(named.item) catch refusal {
      fail failure.refused(set_aside.name, named.line, refusal)
    }

    lines_aside[named.item] = named.line
  }

  for named in restore.lines {
    if lines_aside.get(named.item) is some(line) {
      problem = "{named.item} is also set aside in this run, by line {line} of {set_aside.name}"
      fail failure.bad_line(restore.name, BadLine { line: named.line, problem })
    }

    network.restore(named.item) catch refusal {
      fail failure.refused(restore.name, named.line, refusal)
    }
  }
}

// Each threshold is the one that was given, or else the one that was remembered.
pub spec fn has_thresholds(saved: Network, loaded: Network, options: RunOptions) -> Bool {
  saved.thresholds.min_quality == (options.min_quality else loaded.thresholds.min_quality)
    and saved.thresholds.tolerance == (options.tolerance else loaded.thresholds.tolerance)
    and saved.thresholds.min_chance == (options.min_chance else loaded.thresholds.min_chance)
}

pub spec fn has_dates(saved: Network, loaded: Network, given: [Date]) -> Bool {
  every date: Date {
    saved.dates.has(date) == (loaded.dates.has(date) or given.has(date))
  }
}

// Every result that was given is there, and none has been made up. Each correction is its pair's
// current result, and a finished pair that wasn't corrected has just the results that it had.
pub spec fn has_results(
  saved: Network,
  loaded: Network,
  results: [ResultLine],
  corrections: [ResultLine],
) -> Bool {
  (every pair: Pair, comparison: Comparison {
    saved.results(pair).has(comparison)
      == (loaded.results(pair).has(comparison)
        or gives(results, pair, comparison)
        or gives(corrections, pair, comparison))
  })
    and (every line in corrections {
      saved.pairs.get(line.pair) == Progress.finished(line.comparison)
    })
    and every pair, progress in loaded.pairs {
      progress is :pending
        or saved.results(pair) == loaded.results(pair)
        or any line in corrections { line.pair == pair }
    }
}

spec fn gives(lines: [ResultLine], pair: Pair, comparison: Comparison) -> Bool {
  any line in lines { line.pair == pair and line.comparison == comparison }
}

// What was named has been set aside or restored, and all else is as it was.
pub spec fn has_set_aside(
  saved: Network,
  loaded: Network,
  set_aside: [ItemLine],
  restore: [ItemLine],
) -> Bool {
  every item: Item {
    if saved.set_aside.has(item) {
      not names(restore, item) and (names(set_aside, item) or loaded.set_aside.has(item))
    } else {
      not names(set_aside, item) and (names(restore, item) or not loaded.set_aside.has(item))
    }
  }
}

spec fn names(lines: [ItemLine], item: Item) -> Bool {
  any line in lines { line.item == item }
}
