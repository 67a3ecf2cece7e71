// Carries out the pairnet commands. The claims here are about what each one saves and prints.
import cli
import io
import json
import ./advance { advance, has_dates, has_results, has_set_aside, has_thresholds }
import ./closure { Review }
import ./command_line { Command, RateOptions, RunOptions, ShowOptions }
import ./failure { Failure }
import ./given { Given }
import ./groups { is_chained }
import ./history { History }
import ./layout { report_text }
import ./plan { Batch }
import ./rate { Period, Rate, Warning }
import ./report { Printout, Report }
import ./storage

// The network file is only started by `create`, and only changed by a run.
claim never uses files except [files.read, storage.create, storage.update]
claim never uses storage.update except [run]

fn main() -> u8 {
  // So what `run` claims of its file and options is about the ones on the command line.
  claim before run(file, options) {
    any cli.read<Command>(_, _, _, _, _) returned command { command == Command.run(file, options) }
  }

  claim run.calls.size <= 1

  // Otherwise the last of two --results files would be read, and the other silently left out.
  command = cli.read<Command>("pairnet", reject_repeats: true) catch e { return cli.report(e) }
  perform(command) catch e {
    // The other files have failures of their own, so the first two are about the network file.
    failed = match e {
      io.Error(error) => failure.storage_failed(error)
      json.Error(error) => failure.damaged(command.network_file().text(), error)
      Failure(other) => other
    }

    return failed.report()
  }

  0
}

fn perform(command: Command) {
  match command {
    :init(file) => storage.create(file.path())
    :run(file, options) => run(file, options)
    :show(file, options) => show(file, options)
    :rate(file, options) => show_rate(file, options)
  }
}

fn run(file: cli.File, options: RunOptions) {
  // An order that was printed but not saved would be ordered again.
  claim before print(_, _) {
    last storage.update(path, _) returned _ and path == file.path()
  }

  claim storage.update.calls.size <= 1
  claim never uses Stdout except [print]
  claim if succeeds { print returned _ }

  // The orders that it prints are the ones that it saved, and the save forgot nothing.
  claim before print(printout, _) { printout.report.next.size <= options.budget }
  claim before print(printout, _) {
    last storage.decode returned loaded
      and last storage.encode(saved) returned _
      and saved.remembers(loaded)
      and printout.report.lists_new_orders(loaded, saved)
  }

  // What it was given has been saved.
  claim before print(_, _) {
    last storage.decode returned loaded
      and last storage.encode(saved) returned _
      and last Given.read(options) returned inputs
      and has_thresholds(saved, loaded, options)
      and has_dates(saved, loaded, inputs.dates.lines)
      and has_results(saved, loaded, inputs.results.lines, inputs.corrections.lines)
      and has_set_aside(saved, loaded, inputs.set_aside.lines, inputs.restore.lines)
  }

  // So the claims of `order_batch` and `Report.of` hold of what's saved and printed.
  claim before print(printout, _) {
    last storage.encode(saved) returned _
      and last plan.order_batch(planned, budget) returned batch
      and budget == options.budget
      and identical(planned, saved)
      and printout == Printout.of(saved, batch)
  }

  given = Given.read(options)
  printout = storage.update(file.path(), (edit network) => advance(edit network, options, given))
  print(printout, options.json)
}

fn show(file: cli.File, options: ShowOptions) {
  claim never uses files except [files.read]
  claim before print(printout, _) {
    last storage.decode returned loaded and printout == Printout.of(loaded, Batch {})
  }

  print(Printout.of(storage.load(file.path()), Batch {}), options.json)
}

fn show_rate(file: cli.File, options: RateOptions) {
  claim never uses files except [files.read]
  claim plan.order_batch never called
  claim never uses Stdout except [write_output]
  claim if succeeds { write_output returned _ }
  claim before storage.load(path) { path == file.path() }

  // A rate that can be given is never withheld, unless its warning can't be written.
  claim after storage.load returned _ { Rate.of called }
  claim after Rate.of returned _ { write_output called or Stderr.write returned :failed(_) }

  // What it prints is the rate of the history that `show` prints, over the period that was given.
  claim before write_output(output) {
    last storage.decode returned loaded
      and last Rate.of(segments, period) returned fitted
      and (if Report.of(loaded, Batch {}) returns shown { segments == shown.history })
      and period == Period { from: options.from, to: options.to }
      and output == if options.json { fitted.to_json() } else { fitted.to_text() }
  }

  // No rate is printed between dates that lack a chain of accepted pairs.
  claim before write_output(_) {
    last storage.decode returned loaded
      and last Rate.of returned fitted
      and is_chained(Review.of(loaded).accepted.keys(), fitted.first, fitted.last)
  }

  // A warning has been written before the rate just when its history has an unchecked pair.
  claim before write_output(_) {
    last storage.decode returned loaded
      and last Rate.of returned fitted
      and if Review.of(loaded).has_unchecked_chained_to(fitted.first) {
        Stderr.write returned :done
      } else {
        Stderr.write never called
      }
  }

  // It needs only the report's history, and the rest of a report can take far longer to work out.
  network = storage.load(file.path())
  review = Review.of(network)
  segments = History.of(network.dates_in_use(), review.accepted).segments
  period = Period { from: options.from, to: options.to }
  fitted = Rate.of(segments, period) catch reason { fail failure.no_rate(reason) }
  if Warning.of(review, fitted.first) is some(warning) { write_warning(warning.to_text()) }
  write_output(if options.json { fitted.to_json() } else { fitted.to_text() })
}

// Unlike `io.print_error`, this fails if the warning is lost, so that no rate follows without it.
fn write_warning(warning: Str) {
  if Stderr.write(warning) is not :done { fail failure.lost_warning() }
}

fn print(printout: Printout, as_json: Bool) {
  claim if succeeds {
    io.printed()
      == if as_json { printout.report.to_json().bytes } else { report_text(printout).bytes }
  }

  write_output(if as_json { printout.report.to_json() } else { report_text(printout) })
}

fn write_output(output: Str) {
  claim if succeeds { io.printed() == output.bytes }

  io.write_stdout(output) catch e { fail failure.lost_report(e) }
}
