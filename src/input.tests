import ./samples { day, pair_of }

const header = "first,second,quality,movement_mm\n"

fn comparison_in(cells: Str) -> Comparison {
  parse_results("{header}2026-01-01,2026-01-13,{cells}\n")[0].comparison
}

expect "{parse_dates("\u{feff}2026-01-13\r\n\n 2026-01-01 ")}" == "[2026-01-13, 2026-01-01]"
expect parse_dates("2026-01-01\n2026-02-30") fails BadLine { line: 2, .. }

test "columns are found by name, and others are ignored" {
  text = "\u{feff}Quality, job, movement_mm, second, first\r\n\r\n0.8, x, -2.5, 2026-01-13, 2026-01-01\r\n"
  [result] = parse_results(text) else panic("there's one row")
  expect "{result.pair}" == "2026-01-01 2026-01-13" and result.line == 3
  expect result.comparison == Comparison { quality: 0.8, movement: -2.5 }
}

expect parse_results(each("", "\n", "\n ", header, header.trim(), "\n{header.trim()}")).is_empty()
expect parse_results("first,second,quality\n") fails BadLine { line: 1, .. }
expect comparison_in("0.12345678,-1.23456e1") == Comparison { quality: 0.123457, movement: -12.346 }
expect comparison_in(each("0,", "0,NaN")) == Comparison { quality: 0, movement: none }

// C's printf writes 0.0 / 0.0 as -nan.
expect comparison_in(each("0,-nan", "0,+NAN")) == Comparison { quality: 0, movement: none }
expect comparison_in("1,-1000000") == Comparison { quality: 1, movement: -1_000_000 }

test "a bad row is refused, with its line" {
  expect comparison_in(each("1.1,0", "-0.1,0", "nan,0", ",0")) fails BadLine { line: 2, .. }
  expect comparison_in(each("1,x", "1,inf", "1,3.4e38", "1,1000001")) fails BadLine { line: 2, .. }
  expect comparison_in(each("1,-inf", "1,-", "1,--nan")) fails BadLine { line: 2, .. }
  expect comparison_in(each("1", "1,2,3", "1,\"2")) fails BadLine { line: 2, .. }
  first = each("2026-01-13", "2026-01-14", "20260101")
  expect parse_results("{header}{first},2026-01-13,1,0\n") fails BadLine { line: 2, .. }
}

test "damaged results are read or refused, and never crash" (position: u16, new_byte: u8?) {
  var bytes = concat([header, "2026-01-01,2026-01-13,0.8,-2.5\n2026-01-13,2026-01-25,\"0\",\n"])
  index = Int(position) % bytes.size
  if new_byte is some(byte) { bytes[index] = byte } else { bytes.truncate(index) }
  results = parse_results(bytes.utf8_lossy()) catch error {
    expect 1 <= error.line <= 4
    return
  }

  expect results.size <= 2
}

test "a file that's cut at a line break inside quotes is refused" {
  expect parse_results("{header}2026-01-01,2026-01-13,0.8,\"-1\n") fails BadLine { line: 2, .. }
}

// The line that's named, if the file is refused as one that may be cut short.
fn cut_short_at(text: Str) -> Int? {
  _ = parse_results(text) catch error {
    if error.problem.contains("may be cut short") { return error.line }
  }

  none
}

type Layout = Int where 0 <= it < 5

// Each layout has another column last.
fn written_row(cells: [Text], layout: Layout, ending: Str) -> Text {
  (cells[layout..] + cells[..layout]).join(",") + ending
}

test "a file that's cut inside a row is refused, and one that's cut after a row is read as written" (
  comparisons: [Comparison; 3],
  layout: Layout,
  has_carriage_returns: Bool,
) {
  ending = if has_carriage_returns { "\r\n" } else { "\n" }
  var text = written_row(["first", "second", "quality", "movement_mm", "job"], layout, ending)
  var written = List<ResultLine>()
  for at, comparison in comparisons {
    (line, pair) = (at + 2, pair_of(at, at + 1))
    movement = if comparison.movement is some(number) { "{number}" } else { "" }
    cells: List<Text> = ["{pair.first}", "{pair.second}", "{comparison.quality}", movement, `"a,b"`]
    row = written_row(cells, layout, ending)
    for size in 1..row.size { expect cut_short_at(text + row[..size]) == line }

    text += row
    written.push(ResultLine { line, pair, comparison })
    expect parse_results(text) == written
  }
}

// A stray quote may open a cell, or close the one that an earlier line left open.
table Note     | written: Str | is_stray: Bool {
  empty        | ""           | false
  plain        | "dry"        | false
  quoted       | `"a, b"`     | false
  quoted_empty | `""`         | false
  quoted_ditto | `""""`       | false
  ditto        | `"`          | true
  opened       | `"dry`       | true
  closed       | `dry"`       | true
  tripled      | `"""`        | true
}

test "every line of a file is read as a row, or else the first with a stray quote is named" (
  notes: [Note; 4],
  layout: Layout,
  has_carriage_returns: Bool,
) {
  ending = if has_carriage_returns { "\r\n" } else { "\n" }
  var text =
    written_row(["first", "second", "quality", "movement_mm", notes[0].written], layout, ending)
  for at in 1..4 {
    text += written_row(["{day(0)}", "{day(at)}", "0.8", "-2", notes[at].written], layout, ending)
  }

  stray = notes.find_where(note => note.is_stray)
  rows = parse_results(text) catch error {
    expect stray == error.line - 1 and error.problem.ends_with("Look for a stray quote")
    return
  }

  expect stray is none
  expect rows.map(row => row.pair) == [pair_of(0, 1), pair_of(0, 2), pair_of(0, 3)]
}

test "no row can hide in a cell, whatever breaks its line and however the file ends" {
  hidden = "\"{each("\n", "\r\n", "\r")}2026-01-01,2026-01-25,0.8,-2,\"{each("", "\n")}"
  start = "\n{header.trim()},"
  expect parse_results(start + hidden) fails BadLine { line: 2, .. }
  expect parse_results("{start}note\n\n2026-01-01,2026-01-13,0.8,-2,{hidden}") fails BadLine {
    line: 4,
    ..,
  }
}

test "a correction may be repeated in its file, but not contradicted" {
  rows = "{header}2026-01-01,2026-01-13,0.8,-2\n2026-01-13,2026-01-25,0.8,5\n"
  expect parse_corrections("{rows}2026-01-01,2026-01-13,0.80,-2.0001\n").size == 3
  expect parse_corrections(
    "{rows}2026-01-01,2026-01-13,{each("0.7,-2", "0.8,-3", "0.8,")}\n"
  ) fails BadLine { line: 4, .. }
}

expect parse_items(each("", "\n", " \r\n")).is_empty()

test "a line has a date, or two that are parted by spaces or a comma" {
  between = each(" ", "   ", "\t", ",", ", ", " , ")
  expect parse_items("\u{feff}2026-01-25 \r\n\r\n 2026-01-01{between}2026-01-13{each("", " \r\n")}")
    == [ItemLine { line: 1, item: :date(day(2)) }, ItemLine { line: 3, item: :pair(pair_of(0, 1)) }]
}

test "any other line is refused" {
  line = each(
    "2026-02-30",
    ",",
    "2026-01-01,",
    ",2026-01-01",
    "2026-01-01,,2026-01-13",
    "2026-01-01;2026-01-13",
    "2026-01-01 2026-01",
    "2026-01-01 2026-01-01",
    "2026-01-13 2026-01-01",
    "2026-01-01 2026-01-13 2026-01-25",
    "2026-01-01 2026-01-13,2026-01-25",
  )

  expect parse_items("2026-01-01\n\n{line}\n") fails BadLine { line: 3, .. }
}
