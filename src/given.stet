// Reads the files that a run's options name.
import cli
import io
import time { Date }
import ./command_line { RunOptions }
import ./failure
import ./input { BadLine, ItemLine, ResultLine }

// The name is for messages about its lines.
pub data InputFile<T> { name: Text = "", lines: List<T> = [] }

// A file that isn't named counts as empty.
pub data Given {
  dates: InputFile<Date> = InputFile {},
  results: InputFile<ResultLine> = InputFile {},
  corrections: InputFile<ResultLine> = InputFile {},
  set_aside: InputFile<ItemLine> = InputFile {},
  restore: InputFile<ItemLine> = InputFile {},
}

pub fn Given.read(options: RunOptions) -> Given {
  claim if succeeds { input.are_consistent(result.corrections.lines) }

  // Each field has just what its parser made of the file that its option names.
  claim if succeeds {
    is_left_out(options.dates, result.dates.lines) or any input.parse_dates(text) returned lines {
      was_read(options.dates, text) and result.dates.lines == lines
    }
  }

  claim if succeeds {
    is_left_out(options.results, result.results.lines)
      or any input.parse_results(text) returned lines {
        was_read(options.results, text) and result.results.lines == lines
      }
  }

  claim if succeeds {
    is_left_out(options.corrections, result.corrections.lines)
      or any input.parse_corrections(text) returned lines {
        was_read(options.corrections, text) and result.corrections.lines == lines
      }
  }

  claim if succeeds {
    is_left_out(options.set_aside, result.set_aside.lines)
      or any input.parse_items(text) returned lines {
        was_read(options.set_aside, text) and result.set_aside.lines == lines
      }
  }

  claim if succeeds {
    is_left_out(options.restore, result.restore.lines)
      or any input.parse_items(text) returned lines {
        was_read(options.restore, text) and result.restore.lines == lines
      }
  }

  Given {
    dates: read_file(options.dates, input.parse_dates),
    results: read_file(options.results, input.parse_results),
    corrections: read_file(options.corrections, input.parse_corrections),
    set_aside: read_file(options.set_aside, input.parse_items),
    restore: read_file(options.restore, input.parse_items),
  }
}

spec fn is_left_out<T: Exact>(option: cli.File?, lines: [T]) -> Bool {
  option is none and lines.is_empty()
}

spec fn was_read(option: cli.File?, text: Str) -> Bool {
  any read_text(file) returned contents { option == file and contents == text }
}

fn read_file<T: Owned>(option: cli.File?, parse: fn(Str) -> List<T> fails BadLine) -> InputFile<T> {
  file = option else return InputFile {}
  text = read_text(file)
  lines = parse(text) catch e { fail failure.bad_line(file.text(), e) }
  InputFile { name: file.text(), lines }
}

fn read_text(file: cli.File) -> Text {
  io.read_text(file.path()) catch e { fail failure.unreadable_input(e) }
}
