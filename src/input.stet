// Reads the files that a run is given.
import csv
import time { Date }
import ./pair { Comparison, Fraction, Item, Millimeters, Movement, Pair, Quality }

pub data BadLine { line: Int, problem: Text }

pub data ResultLine { line: Int, pair: Pair, comparison: Comparison }

pub data ItemLine { line: Int, item: Item }

const result_columns: List<Text> = ["first", "second", "quality", "movement_mm"]

// Reads one date from each line that isn't blank.
pub fn parse_dates(text: Str) -> List<Date> {
  var dates = List<Date>()
  for index, line in text.trim_prefix("\u{feff}").lines() {
    if not line.is_blank() { dates.push(parse_date(line.trim(), index + 1)) }
  }

  dates
}

// Reads a date or a pair from each line that isn't blank.
pub fn parse_items(text: Str) -> List<ItemLine> {
  var items = List<ItemLine>()
  for index, line in text.trim_prefix("\u{feff}").lines() {
    if not line.is_blank() {
      items.push(ItemLine { line: index + 1, item: parse_item(line, index + 1) })
    }
  }

  items
}

fn parse_item(text: Str, line: Int) -> Item {
  parts = if text.has(',') { text.split(',').list() } else { text.words().list() }
  match parts {
    [date] => :date(parse_date(date, line))
    [first, second] => :pair(parse_pair(first.trim(), second.trim(), line))
    else => fail BadLine { line, problem: "expected a date, or two parted by spaces or a comma" }
  }
}

// Reads CSV that has a header. Other columns than `result_columns` are ignored.
pub fn parse_results(text: Str) -> List<ResultLine> {
  if text.is_blank() { return [] }
  check_line_breaks(text)
  read_rows(text) catch csv.ParseError(error) {
    fail BadLine { line: error.line, problem: "{error.kind.message()}" }
  }
}

// Reads a results file in which no pair has two different rows.
pub fn parse_corrections(text: Str) -> List<ResultLine> {
  claim if succeeds { last parse_results returned rows and result == rows }
  claim if succeeds { are_consistent(result) }

  rows = parse_results(text)
  var firsts = Map<Pair, ResultLine>()
  for at, row in rows {
    invariant every done in rows[..at] {
      firsts.get(done.pair) is some(kept) and kept.comparison == done.comparison
    }

    first = firsts.get_or_insert(row.pair, row)
    if first.comparison != row.comparison {
      problem = "{row.pair} has a different correction on line {first.line}"
      fail BadLine { line: row.line, problem }
    }
  }

  rows
}

pub spec fn are_consistent(rows: [ResultLine]) -> Bool {
  every a in rows, b in rows {
    if a.pair == b.pair { a.comparison == b.comparison }
  }
}

// CSV lets a quoted cell run over lines, so two stray quotes would hide the rows between them.
fn check_line_breaks(text: Str) {
  var line = 1, is_quoted = false
  for byte in text.bytes {
    match byte {
      '"' => is_quoted = not is_quoted
      '\n' | '\r' if is_quoted => {
        problem =
          "a quote is still open at a line break, which no cell may hold. Look for a stray quote"
        fail BadLine { line, problem }
      }
      '\n' => line += 1
      else => {}
    }
  }
}

fn read_rows(text: Str) -> List<ResultLine> {
  var reader = csv.named_reader(text, ','), results = List<ResultLine>()
  reader.rename_columns(name => name.trim().lower_ascii())
  for column in result_columns {
    if not reader.names.has(column) {
      fail BadLine { line: 1, problem: "the header has no column named {column}" }
    }
  }

  // A row that's cut in its last number would still parse, and be recorded for good.
  if not text.ends_with("\n") {
    has_rows = reader.next() catch csv.ParseError(_) { true }
    if not has_rows { return [] }
    problem = "the file may be cut short. If it's whole, add a line break after its last row"
    fail BadLine { line: text.count("\n") + 1, problem }
  }

  while reader.next() { results.push(parse_row(reader)) }
  results
}

fn parse_row(reader: csv.Reader) -> ResultLine {
  line = reader.line
  pair = parse_pair(cell(reader, "first"), cell(reader, "second"), line)
  quality = parse_quality(cell(reader, "quality"))
    else fail BadLine { line, problem: "expected a quality from 0 to 1" }
  movement = parse_movement(cell(reader, "movement_mm"), line)
  ResultLine { line, pair, comparison: Comparison { quality, movement } }
}

fn cell(reader: csv.Reader, column: Str) -> Text {
  text = reader.get(column) else panic("the header was checked")
  text.trim()
}

fn parse_date(text: Str, line: Int) -> Date {
  Date.parse(text) else fail BadLine { line, problem: "expected a date such as 2026-03-14" }
}

fn parse_pair(first_text: Str, second_text: Str, line: Int) -> Pair {
  first = parse_date(first_text, line)
  second = parse_date(second_text, line)

  // Swapping them would mean guessing the movement's sign.
  if first >= second {
    fail BadLine { line, problem: "the first date has to be the earlier one" }
  }

  Pair { first, second }
}

// Numbers are rounded, since radar processors print more digits than mean anything.
fn parse_quality(text: Str) -> Quality? {
  Quality.of(try Fraction.from_float(try text.to_float(), :half_even))
}

fn parse_millimeters(text: Str) -> Movement? {
  Movement.of(try Millimeters.from_float(try text.to_float(), :half_even))
}

fn is_nan(text: Str) -> Bool {
  text.bytes.to_inf_or_nan() is some(number) and number.is_nan()
}

fn parse_movement(text: Str, line: Int) -> Movement? {
  if text.is_empty() or is_nan(text) { return none }
  movement = parse_millimeters(text)
    else fail BadLine { line, problem: "expected a movement from -1000000 to 1000000, or nothing" }
  movement
}
