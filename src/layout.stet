// Lays out a report as text, for people to read.
import time { Date }
import unicode
import ./closure { Tally }
import ./history { Segment }
import ./network { Percent }
import ./pair { Pair }
import ./reconnect { HeldBack }
import ./report { Counts, Lesson, Order, Printout, Replaced, SetAside, Suspect }

pub fn report_text(printout: Printout) -> Text {
  report = printout.report
  counts_text(report.counts)
    + orders_text(report.next)
    + held_back_text(report.held_back, printout.min_chance)
    + pairs_text("Still pending from earlier runs", report.pending)
    + suspects_text(report.suspects)
    + pairs_text("Unchecked pairs", report.unchecked)
    + set_aside_text(report.set_aside)
    + replaced_text(report.replaced)
    + report.history.map(segment => segment_text(segment)).join("")
    + unconnected_text(report.unconnected)
    + lessons_text("Pairs that worked, by season", report.seasons)
    + lessons_text("Pairs that worked, by gap", report.gaps)
}

fn counts_text(counts: Counts) -> Text {
  Counts { dates, accepted, unchecked, suspect, failed, pending } = counts
  "{dates.with_noun("date", "dates")}. Pairs: {accepted} accepted ({unchecked} unchecked), "
    + "{suspect} suspect, {failed} failed, {pending} pending.\n"
}

fn orders_text(next: [Order]) -> Text {
  section("Next pairs to process", next, [:left, :right, :left, :right], order => {
    [
      "{order.pair}",
      order.pair.gap_days().with_noun("day", "days"),
      order.reason.name,
      "{order.chance_percent}% likely to work",
    ]
  })
}

fn held_back_text(held_back: HeldBack?, min_chance: Percent) -> Text {
  held = held_back else return ""
  pairs = held.pairs.with_noun("pair", "pairs")
  line = "{pairs} that would join separated dates, up to {held.best_chance_percent}% likely to work"
  lines_text("Held back by --min-chance {min_chance}", [line])
}

fn pairs_text(title: Str, pairs: [Pair]) -> Text { section(title, pairs, [], pair => ["{pair}"]) }

fn suspects_text(suspects: [Suspect]) -> Text {
  section("Suspect pairs", suspects, [], suspect => {
    Tally { closed, failed, worst_miss } = suspect.triangles
    [
      "{suspect.pair}",
      "off in {failed} of {(closed + failed).with_noun("triangle", "triangles")}, by up to {worst_miss} mm",
    ]
  })
}

fn set_aside_text(aside: SetAside) -> Text {
  lines_text("Set aside", aside.dates.map(date => "{date}") + aside.pairs.map(pair => "{pair}"))
}

fn replaced_text(results: [Replaced]) -> Text {
  section("Replaced results", results, [], was => {
    movement = if was.movement is some(amount) { "{amount} mm" } else { "no movement" }
    ["{was.pair}", "quality {was.quality}, {movement}"]
  })
}

fn segment_text(segment: Segment) -> Text {
  title = "Movement since {segment.points[0].date}, in mm"
  section(title, segment.points, [:left, :right], point => ["{point.date}", "{point.movement}"])
}

fn unconnected_text(dates: [Date]) -> Text {
  title = "Dates with no accepted pair, so their movement is unknown"
  section(title, dates, [], date => ["{date}"])
}

fn lessons_text(title: Str, lessons: [Lesson]) -> Text {
  section(title, lessons, [], lesson => [lesson.name, "{lesson.worked} of {lesson.tried}"])
}

fn lines_text(title: Str, lines: [Text]) -> Text { section(title, lines, [], line => [line]) }

// A section that has no rows is left out.
fn section<T>(
  title: Str,
  items: [T],
  alignments: [unicode.Align],
  row: fn(T) -> List<Text>,
) -> Text {
  if items.is_empty() { return "" }
  lines = unicode.format_table(items.map(row), alignments)
  "\n{title}:\n" + lines.lines().map(line => "  {line}\n").join("")
}
