// What a run or `show` prints.
import unicode
import ./history { Segment }
import ./network { Network }

pub data Report { dates: Int, accepted: Int, failed: Int, history: List<Segment> }

pub fn Report.of(network: Network) -> Report {
  accepted = network.measurements()
  Report {
    dates: network.dates.size,
    accepted: accepted.size,
    failed: network.pairs.size - accepted.size,
    history: history.segments(network.dates.keys(), accepted),
  }
}

pub fn Report.to_text(self) -> Text {
  var text = "{@dates.with_noun("date", "dates")}. Pairs: {@accepted} accepted, {@failed} failed.\n"
  for segment in @history.filter(segment => segment.points.size > 1) {
    title = "Movement since {segment.points[0].date}, in mm"
    text += section(title, segment.points, [:left, :right], point => {
      ["{point.date}", "{point.movement}"]
    })
  }

  alone = @history.filter(segment => segment.points.size == 1)
  text
    + section("Dates with no accepted pair, so their movement is unknown", alone, [], segment => {
      ["{segment.points[0].date}"]
    })
}

// A section that has no rows is left out.
fn section<T>(
  title: Str,
  items: [T],
  alignments: [unicode.Align],
  row: fn(T) -> List<Text>,
) -> Text {
  if items.is_empty() { return "" }
  lines = unicode.format_table(items.map(row), alignments)
  "\n{title}:\n" + lines.lines().map(line => "  {line}\n").join("")
}
