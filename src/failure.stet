// The ways in which a command can fail, with their messages and exit codes.
import io
import json
import system
import ./input { BadLine }
import ./network { Refusal }
import ./rate { NoRate }

// Each case holds the message for the user.
pub type Failure = storage_failed(Text) | bad_input(Text) | output_lost(Text) | no_rate(Text)

// Prints the message, and returns the exit code.
pub fn Failure.report(self) -> u8 {
  match self {
    :storage_failed(message) => report_error(1, message)
    :bad_input(message) => report_error(2, message)
    :output_lost(message) => report_error(3, message)
    :no_rate(message) => report_error(4, message)
  }
}

fn report_error(exit_code: u8, message: Str) -> u8 {
  io.report(exit_code, "pairnet: {system.unquoted_line(message)}")
}

pub fn storage_failed(error: io.Error) -> Failure { :storage_failed("{error.unquoted()}") }

pub fn damaged(file_name: Str, error: json.Error) -> Failure {
  :storage_failed("{file_name} isn't a network file, or is damaged: {error}")
}

pub fn unreadable_input(error: io.Error) -> Failure { :bad_input("{error.unquoted()}") }

pub fn bad_line(file_name: Str, error: BadLine) -> Failure {
  :bad_input("{file_name}: line {error.line}: {error.problem}")
}

pub fn refused(file_name: Str, line: Int, refusal: Refusal) -> Failure {
  problem = match refusal {
    :unknown_date(date) => "{date} isn't an image date, so add it with --dates"
    :different_result(pair) =>
      "{pair} has already finished, with a different result. To replace it, use --corrections"
    :no_result(pair) => "{pair} has no result to correct, so give this one with --results"
  }

  bad_line(file_name, BadLine { line, problem })
}

pub fn lost_report(error: io.Error) -> Failure { :output_lost("the report is incomplete: {error}") }

pub fn lost_warning() -> Failure { :output_lost("the warning was lost") }

pub fn no_rate(reason: NoRate) -> Failure {
  problem = match reason {
    :no_dates => "it takes two dates with a known movement, and the period has none"
    :one_date(date) => "it takes two dates with a known movement, and the period has only {date}"
    :separated(pair) => "no chain of accepted pairs joins {pair.first} and {pair.second}. "
      + "Use --from and --to to keep within one movement history"
  }

  :no_rate("no rate: {problem}")
}
