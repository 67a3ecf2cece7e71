// The pairnet command, which reads its arguments and files, and prints the report.
import cli
import io
import json
import system
import time { Date }
import ./closure { Review }
import ./command_line { Command, RateOptions, RunOptions, ShowOptions }
import ./failure { Failure }
import ./given { Given, InputFile }
import ./groups { is_chained }
import ./input
import ./network { MinQuality, Network, Percent, Progress, Refusal, Tolerance }
import ./pair { Comparison, Item, Pair }
import ./plan { Batch, Budget }
import ./rate { NoRate, Period, Rate, Warning }
import ./report { Report }
import ./storage

// The network file is only started by `create`, and only changed by a run.
claim never uses files except [files.read, storage.create, storage.update]
claim never uses storage.update except [run]

fn main() -> u8 {
  // So what `run` claims of its file and options is about the ones on the command line.
  claim before run(file, options) {
    any cli.read<Command>(_, _, _, _, _) returned command { command == Command.run(file, options) }
  }

  claim run.calls.size <= 1

  // Otherwise the last of two --results files would be read, and the other silently left out.
  command = cli.read<Command>("pairnet", reject_repeats: true) catch e { return cli.report(e) }
  perform(command) catch e {
    // The other files have failures of their own, so the first two are about the network file.
    failed = match e {
      io.Error(error) => failure.storage_failed(error)
      json.Error(error) => failure.damaged(command.network_file().text(), error)
      Failure(other) => other
    }

    return failed.report()
  }

  0
}

fn perform(command: Command) {
  match command {
    :init(file) => storage.create(file.path())
    :run(file, options) => run(file, options)
    :show(file, options) => show(file, options)
    :rate(file, options) => show_rate(file, options)
  }
}

fn run(file: cli.File, options: RunOptions) {
  // An order that was printed but not saved would be ordered again.
  claim before print(_, _, _) {
    last storage.update(path, _) returned _ and path == file.path()
  }

  claim storage.update.calls.size <= 1
  claim never uses Stdout except [print]
  claim if succeeds { print returned _ }

  // The orders that it prints are the ones that it saved, and the save forgot nothing.
  claim before print(report, _, _) { report.next.size <= options.budget }
  claim before print(report, _, _) {
    last storage.decode returned loaded
      and last storage.encode(saved) returned _
      and saved.remembers(loaded)
      and report.lists_new_orders(loaded, saved)
  }

  // What it was given has been saved.
  claim before print(_, _, _) {
    last storage.decode returned loaded
      and last storage.encode(saved) returned _
      and last Given.read(options) returned inputs
      and has_thresholds(saved, loaded, options)
      and has_dates(saved, loaded, inputs.dates.lines)
      and has_results(saved, loaded, inputs.results.lines, inputs.corrections.lines)
      and has_set_aside(saved, loaded, inputs.set_aside.lines, inputs.restore.lines)
  }

  // So the claims of `order_batch` and `Report.of` hold of what's saved and printed.
  claim before print(report, min_chance, _) {
    last storage.encode(saved) returned _
      and last plan.order_batch(planned, budget) returned batch
      and budget == options.budget
      and identical(planned, saved)
      and report == Report.of(saved, batch)
      and min_chance == saved.thresholds.min_chance
  }

  given = Given.read(options)
  (report, min_chance) = storage.update(file.path(), (edit network) => {
    (advance(edit network, options, given), network.thresholds.min_chance)
  })

  print(report, min_chance, options.json)
}

// Each threshold is the one that was given, or else the one that was remembered.
spec fn has_thresholds(saved: Network, loaded: Network, options: RunOptions) -> Bool {
  saved.thresholds.min_quality == (options.min_quality else loaded.thresholds.min_quality)
    and saved.thresholds.tolerance == (options.tolerance else loaded.thresholds.tolerance)
    and saved.thresholds.min_chance == (options.min_chance else loaded.thresholds.min_chance)
}

spec fn has_dates(saved: Network, loaded: Network, given: [Date]) -> Bool {
  every date: Date {
    saved.dates.has(date) == (loaded.dates.has(date) or given.has(date))
  }
}

// Every result that was given is there, and none has been made up. Each correction is its pair's
// current result, and a finished pair that wasn't corrected has just the results that it had.
spec fn has_results(
  saved: Network,
  loaded: Network,
  results: [input.ResultLine],
  corrections: [input.ResultLine],
) -> Bool {
  (every pair: Pair, comparison: Comparison {
    saved.results(pair).has(comparison)
      == (loaded.results(pair).has(comparison)
        or gives(results, pair, comparison)
        or gives(corrections, pair, comparison))
  })
    and (every line in corrections {
      saved.pairs.get(line.pair) == Progress.finished(line.comparison)
    })
    and every pair, progress in loaded.pairs {
      progress is :pending
        or saved.results(pair) == loaded.results(pair)
        or any line in corrections { line.pair == pair }
    }
}

spec fn gives(lines: [input.ResultLine], pair: Pair, comparison: Comparison) -> Bool {
  any line in lines { line.pair == pair and line.comparison == comparison }
}

// What was named has been set aside or restored, and all else is as it was.
spec fn has_set_aside(
  saved: Network,
  loaded: Network,
  set_aside: [input.ItemLine],
  restore: [input.ItemLine],
) -> Bool {
  every item: Item {
    if saved.set_aside.has(item) {
      not names(restore, item) and (names(set_aside, item) or loaded.set_aside.has(item))
    } else {
      not names(set_aside, item) and (names(restore, item) or not loaded.set_aside.has(item))
    }
  }
}

spec fn names(lines: [input.ItemLine], item: Item) -> Bool {
  any line in lines { line.item == item }
}

// All that a run does between reading the network and saving it.
fn advance(edit network: Network, options: RunOptions, given: Given) -> Report {
  proved require input.are_consistent(given.corrections.lines)
  claim network.remembers(old network)
  claim has_thresholds(network, old network, options)
  claim has_dates(network, old network, given.dates.lines)
  claim if succeeds {
    has_results(network, old network, given.results.lines, given.corrections.lines)
  }

  claim if succeeds {
    has_set_aside(network, old network, given.set_aside.lines, given.restore.lines)
  }

  claim if succeeds { result.next.size <= options.budget }
  claim if succeeds { result.lists_new_orders(old network, network) }
  claim if succeeds {
    last plan.order_batch(planned, budget) returned batch
      and budget == options.budget
      and identical(planned, network)
      and result == Report.of(network, batch)
  }

  if options.min_quality is some(quality) { network.thresholds.min_quality = quality }
  if options.tolerance is some(tolerance) { network.thresholds.tolerance = tolerance }
  if options.min_chance is some(chance) { network.thresholds.min_chance = chance }
  for date in given.dates.lines { network.add_date(date) }
  record_results(edit network, given.results, given.corrections.lines)
  record_corrections(edit network, given.corrections)
  record_set_aside(edit network, given.set_aside, given.restore)
  prove every pair, _ in (old network).pairs { network.pairs.has(pair) }
  prove every pair, progress in network.pairs {
    if progress is :pending { (old network).pairs.has(pair) }
  }

  batch = plan.order_batch(edit network, options.budget)
  Report.of(network, batch)
}

// A different result that's also its pair's correction is left for `record_corrections`.
fn record_results(
  edit network: Network,
  results: InputFile<input.ResultLine>,
  corrections: [input.ResultLine],
) {
  claim network.remembers(old network)
  claim identical(network.dates, (old network).dates)
    and identical(network.set_aside, (old network).set_aside)
    and network.thresholds == (old network).thresholds
  claim every pair: Pair, comparison: Comparison {
    if network.results(pair).has(comparison) {
      (old network).results(pair).has(comparison) or gives(results.lines, pair, comparison)
    }
  }

  claim if succeeds {
    every line in results.lines {
      network.results(line.pair).has(line.comparison)
        or gives(corrections, line.pair, line.comparison)
    }
  }

  claim every pair, progress in (old network).pairs {
    progress is :pending or network.results(pair) == (old network).results(pair)
  }

  claim every pair, progress in network.pairs {
    if progress is :pending { (old network).pairs.has(pair) }
  }

  corrected = Set.of(corrections.map(line => (line.pair, line.comparison)))
  for result in results.lines {
    network.record(result.pair, result.comparison) catch refusal {
      if refusal is :different_result(_) and corrected.has((result.pair, result.comparison)) {
        continue
      }

      fail failure.refused(results.name, result.line, refusal)
    }
  }
}

fn record_corrections(edit network: Network, corrections: InputFile<input.ResultLine>) {
  proved require input.are_consistent(corrections.lines)
  claim network.remembers(old network)
  claim identical(network.dates, (old network).dates)
    and identical(network.set_aside, (old network).set_aside)
    and network.thresholds == (old network).thresholds
  claim if succeeds { has_results(network, old network, [], corrections.lines) }
  claim every pair, progress in network.pairs {
    if progress is :pending { (old network).pairs.has(pair) }
  }

  for at, correction in corrections.lines {
    invariant has_results(network, old network, [], corrections.lines[..at])

    network.correct(correction.pair, correction.comparison) catch refusal {
      fail failure.refused(corrections.name, correction.line, refusal)
    }
  }
}

fn record_set_aside(
  edit network: Network,
  set_aside: InputFile<input.ItemLine>,
  restore: InputFile<input.ItemLine>,
) {
  claim identical(network.dates, (old network).dates)
    and identical(network.pairs, (old network).pairs)
    and identical(network.replaced, (old network).replaced)
    and network.thresholds == (old network).thresholds
  claim if succeeds {
    has_set_aside(network, old network, set_aside.lines, restore.lines)
  }

  var lines_aside = Map<Item, Int>()
  for at, named in set_aside.lines {
    invariant has_set_aside(network, old network, set_aside.lines[..at], [])
    invariant every item: Item { lines_aside.has(item) == names(set_aside.lines[..at], item) }

    network.put_aside(named.item) catch refusal {
      fail failure.refused(set_aside.name, named.line, refusal)
    }

    lines_aside[named.item] = named.line
  }

  for named in restore.lines {
    if lines_aside.get(named.item) is some(line) {
      problem = "{named.item} is also set aside in this run, by line {line} of {set_aside.name}"
      fail failure.bad_line(restore.name, input.BadLine { line: named.line, problem })
    }

    network.restore(named.item) catch refusal {
      fail failure.refused(restore.name, named.line, refusal)
    }
  }
}

fn show(file: cli.File, options: ShowOptions) {
  claim never uses files except [files.read]
  claim before print(report, min_chance, _) {
    last storage.decode returned loaded
      and report == Report.of(loaded, Batch {})
      and min_chance == loaded.thresholds.min_chance
  }

  network = storage.load(file.path())
  print(Report.of(network, Batch {}), network.thresholds.min_chance, options.json)
}

fn show_rate(file: cli.File, options: RateOptions) {
  claim never uses files except [files.read]
  claim plan.order_batch never called
  claim never uses Stdout except [write_output]
  claim if succeeds { write_output returned _ }
  claim before storage.load(path) { path == file.path() }

  // A rate that can be given is never withheld, unless its warning can't be written.
  claim after storage.load returned _ { Rate.of called }
  claim after Rate.of returned _ { write_output called or Stderr.write returned :failed(_) }

  // What it prints is the rate of the history that `show` prints, over the period that was given.
  claim before write_output(output) {
    last storage.decode returned loaded
      and last Rate.of(history, period) returned fitted
      and (if Report.of(loaded, Batch {}) returns shown { history == shown.history })
      and period == Period { from: options.from, to: options.to }
      and output == if options.json { fitted.to_json() } else { fitted.to_text() }
  }

  // No rate is printed between dates that lack a chain of accepted pairs.
  claim before write_output(_) {
    last storage.decode returned loaded
      and last Rate.of returned fitted
      and is_chained(Review.of(loaded).accepted.keys(), fitted.first, fitted.last)
  }

  // A warning has been written before the rate just when its history has an unchecked pair.
  claim before write_output(_) {
    last storage.decode returned loaded
      and last Rate.of returned fitted
      and if Review.of(loaded).has_unchecked_chained_to(fitted.first) {
        Stderr.write returned :done
      } else {
        Stderr.write never called
      }
  }

  (history, review) = report.history_of(storage.load(file.path()))
  period = Period { from: options.from, to: options.to }
  fitted = Rate.of(history, period) catch reason { fail failure.no_rate(reason) }
  if Warning.of(review, fitted.first) is some(warning) { write_warning(warning.to_text()) }
  write_output(if options.json { fitted.to_json() } else { fitted.to_text() })
}

// Unlike `io.print_error`, this fails if the warning is lost, so that no rate follows without it.
fn write_warning(warning: Str) {
  if Stderr.write(warning) is not :done { fail failure.lost_warning() }
}

fn print(report: Report, min_chance: Percent, as_json: Bool) {
  claim if succeeds {
    io.printed() == if as_json { report.to_json().bytes } else { report.to_text(min_chance).bytes }
  }

  write_output(if as_json { report.to_json() } else { report.to_text(min_chance) })
}

fn write_output(output: Str) {
  claim if succeeds { io.printed() == output.bytes }

  io.write_stdout(output) catch e { fail failure.lost_report(e) }
}
