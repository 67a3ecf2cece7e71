// Reads the files that a run is given.
import time { Date }

pub data BadLine { line: Int, problem: Text }

// Reads one date from each line that isn't blank.
pub fn parse_dates(text: Str) -> List<Date> {
  var dates = List<Date>()
  for index, line in text.trim_prefix("\u{feff}").lines() {
    if line.is_blank() { continue }
    date = Date.parse(line.trim())
      else fail BadLine { line: index + 1, problem: "expected a date such as 2026-03-14" }
    dates.push(date)
  }

  dates
}

expect "{parse_dates("\u{feff}2026-01-13\r\n\n 2026-01-01 ")}" == "[2026-01-13, 2026-01-01]"
expect parse_dates("2026-01-01\n2026-02-30") fails BadLine { line: 2, .. }
