import ./pair { Comparison }
import ./plan
import ./samples { days, network_with, pair_of }

// The text has to say all that the report holds, and nothing else. Only its spacing is ignored.
pub fn judge_text(printout: Printout, min_chance: Percent) {
  report = printout.report
  Counts { dates, accepted, unchecked, suspect, failed, pending } = report.counts
  var expected: List<Text> = [
    "{dates} {if dates == 1 { "date" } else { "dates" }}. Pairs: {accepted} accepted ({unchecked} unchecked), "
      + "{suspect} suspect, {failed} failed, {pending} pending.",
  ]

  expected += titled("Next pairs to process", report.next.map(order => {
    days = time.days_between(order.pair.first, order.pair.second)
    "{order.pair} {days} days {order.reason.name} {order.chance_percent}% likely to work"
  }))

  if report.held_back is some(held) {
    pairs = if held.pairs == 1 { "1 pair" } else { "{held.pairs} pairs" }
    expected += titled("Held back by --min-chance {min_chance}", [
      "{pairs} that would join separated dates, up to {held.best_chance_percent}% likely to work",
    ])
  }

  expected += titled("Still pending from earlier runs", report.pending.map(pair => "{pair}"))
  expected += titled("Suspect pairs", report.suspects.map(entry => {
    tally = entry.triangles
    total = if tally.closed + tally.failed == 1 {
      "1 triangle"
    } else {
      "{tally.closed + tally.failed} triangles"
    }

    "{entry.pair} off in {tally.failed} of {total}, by up to {tally.worst_miss} mm"
  }))

  expected += titled("Unchecked pairs", report.unchecked.map(pair => "{pair}"))
  aside = report.set_aside
  expected += titled(
    "Set aside",
    aside.dates.map(date => "{date}") + aside.pairs.map(pair => "{pair}"),
  )
  expected += titled("Replaced results", report.replaced.map(was => match was.movement {
    some(movement) => "{was.pair} quality {was.quality}, {movement} mm"
    none => "{was.pair} quality {was.quality}, no movement"
  }))

  for segment in report.history {
    rows = segment.points.map(point => "{point.date} {point.movement}")
    expected += titled("Movement since {segment.points[0].date}, in mm", rows)
  }

  lone = report.unconnected.map(date => "{date}")
  expected += titled("Dates with no accepted pair, so their movement is unknown", lone)
  for (kind, lessons) in [("season", report.seasons), ("gap", report.gaps)] {
    rows = lessons.map(lesson => "{lesson.name} {lesson.worked} of {lesson.tried}")
    expected += titled("Pairs that worked, by {kind}", rows)
  }

  expect report_text(printout).lines().map(line => line.words().list().join(" ")) == expected
}

fn titled(title: Str, rows: [Text]) -> List<Text> {
  if rows.is_empty() { return [] }
  heading: List<Text> = ["", "{title}:"]
  heading + rows
}

// Generated networks are too small to show a list that's cut short.
test "a long report is printed whole" {
  var network = network_with(days(600))
  for image in 0..600 by 6 {
    for (a, b) in [(0, 1), (2, 3), (3, 4), (2, 4)] {
      network.record(pair_of(image + a, image + b), Comparison { quality: 0.8, movement: 28 })
    }
  }

  _ = plan.order_batch(edit network, 100)
  batch = plan.order_batch(edit network, 100)
  printout = Printout.of(network, batch)
  report = printout.report
  expect (report.next.size, report.pending.size, report.history.size) == (100, 100, 100)
  expect (report.suspects.size, report.unchecked.size, report.unconnected.size) == (300, 100, 400)
  judge_text(printout, 0)
}
