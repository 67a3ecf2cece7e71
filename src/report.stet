// What a run or `show` prints.
import unicode
import ./closure { Tally }
import ./history { Segment }
import ./network { Network }
import ./outlook { Feature, Gap, Outlook, Season }
import ./pair { Pair }

pub data Report {
  counts: Counts,
  suspects: List<Suspect>,
  history: List<Segment>,
  seasons: List<Lesson>,
  gaps: List<Lesson>,
}

// `unchecked` counts the accepted pairs that are in no triangle.
pub data Counts { dates: Int, accepted: Int, unchecked: Int, suspect: Int, failed: Int }

pub data Suspect { pair: Pair, triangles: Tally }

// How the pairs in one season, or with one gap, have turned out.
pub data Lesson { name: Text, tried: Int, worked: Int }

pub fn Report.of(network: Network) -> Report {
  review = closure.review(network.measurements(), network.thresholds.tolerance)
  outlook = Outlook.learn(network)
  Report {
    counts: count(network, review),
    suspects: in_order(review.suspects.keys())
      .map(pair => Suspect { pair, triangles: review.tallies[pair] }),
    history: history.segments(network.dates.keys(), review.accepted),
    seasons: Season.all.filter_map(season => lesson(outlook, :season(season), season.label)),
    gaps: Gap.all.filter_map(gap => lesson(outlook, :gap(gap), gap.label)),
  }
}

fn count(network: Network, review: closure.Review) -> Counts {
  Counts {
    dates: network.dates.size,
    accepted: review.accepted.size,
    unchecked: review.accepted.count((pair, _) => not review.tallies.has(pair)),
    suspect: review.suspects.size,
    failed: network.pairs.count(
      (pair, progress) => progress is :finished(_) and network.measurement(pair) is none
    ),
  }
}

fn lesson(outlook: Outlook, feature: Feature, name: Str) -> Lesson? {
  record = try outlook.record(feature)
  Lesson { name, tried: record.tried, worked: record.worked }
}

fn in_order(pairs: [Pair]) -> List<Pair> { pairs.sorted_by(pair => (pair.first, pair.second)) }

pub fn Report.to_text(self) -> Text {
  @counts.to_text()
    + suspects_text(@suspects)
    + history_text(@history)
    + lessons_text("Pairs that worked, by season", @seasons)
    + lessons_text("Pairs that worked, by gap", @gaps)
}

fn Counts.to_text(self) -> Text {
  "{@dates.with_noun("date", "dates")}. Pairs: {@accepted} accepted ({@unchecked} unchecked), "
    + "{@suspect} suspect, {@failed} failed.\n"
}

fn suspects_text(suspects: [Suspect]) -> Text {
  section("Suspect pairs", suspects, [], suspect => {
    Tally { closed, failed, worst_miss } = suspect.triangles
    [
      "{suspect.pair}",
      "off in {failed} of {(closed + failed).with_noun("triangle", "triangles")}, by up to {worst_miss} mm",
    ]
  })
}

fn history_text(segments: [Segment]) -> Text {
  var text = ""
  for segment in segments.filter(segment => segment.points.size > 1) {
    title = "Movement since {segment.points[0].date}, in mm"
    text += section(title, segment.points, [:left, :right], point => {
      ["{point.date}", "{point.movement}"]
    })
  }

  alone = segments.filter(segment => segment.points.size == 1)
  text
    + section("Dates with no accepted pair, so their movement is unknown", alone, [], segment => {
      ["{segment.points[0].date}"]
    })
}

fn lessons_text(title: Str, lessons: [Lesson]) -> Text {
  section(title, lessons, [], lesson => [lesson.name, "{lesson.worked} of {lesson.tried}"])
}

// A section that has no rows is left out.
fn section<T>(
  title: Str,
  items: [T],
  alignments: [unicode.Align],
  row: fn(T) -> List<Text>,
) -> Text {
  if items.is_empty() { return "" }
  lines = unicode.format_table(items.map(row), alignments)
  "\n{title}:\n" + lines.lines().map(line => "  {line}\n").join("")
}
