// How far the ground had moved at each date.
import json { Json }
import time { Date }
import ./difference { Difference }
import ./fit
import ./groups { Groups, is_chained, is_in_a_pair }
import ./network { Measurement }
import ./pair { Millimeters, Pair }

pub data Point { date: Date, movement: Millimeters }

pub Point is Json { movement as "movement_mm" }

// Dates that are connected, in order, with the movement since the first of them.
pub data Segment { points: List<Point> }

pub spec fn Segment.has(self, date: Date) -> Bool {
  any point in @points { point.date == date }
}

// Whether the segment has all the dates that `pairs` connect to its first one, and no others. Each
// is there once, and they're in order.
pub spec fn Segment.is_group(self, dates: [Date], pairs: [Pair]) -> Bool {
  @points.size > 0
    and (every i in 0..@points.size, j in 0..i { @points[j].date < @points[i].date })
    and every point in @points, date: Date {
      @has(date) == (dates.has(date) and is_chained(pairs, point.date, date))
    }
}

// Whether no date is in two of the segments.
pub spec fn are_apart(segments: [Segment]) -> Bool {
  every i in 0..segments.size, j in 0..i, point in segments[i].points {
    not segments[j].has(point.date)
  }
}

// A date that's in no accepted pair is unconnected, so not even a zero is reported for it.
pub data History { segments: List<Segment>, unconnected: List<Date> }

pub fn History.of(dates: [Date], accepted: Map<Pair, Measurement>) -> History {
  proved require every i in 0..dates.size, j in 0..i { dates[i] != dates[j] }
  proved require every pair, _ in accepted { dates.has(pair.first) and dates.has(pair.second) }
  claim every segment in result.segments {
    segment.points.size > 1 and segment.is_group(dates, accepted.keys())
  }

  claim every pair, _ in accepted {
    any segment in result.segments { segment.has(pair.first) and segment.has(pair.second) }
  }

  claim are_apart(result.segments)
  claim every date: Date {
    result.unconnected.has(date) == (dates.has(date) and not is_in_a_pair(date, accepted.keys()))
  }

  all = segments(dates, accepted)
  spec pairs = accepted.keys()
  prove every segment in all, date: Date {
    if segment.has(date) {
      dates.has(date) and (segment.points.size > 1) == is_in_a_pair(date, pairs)
    }
  } by {
    has_company_if_paired(segment, date, dates, pairs)
  }

  prove every pair in pairs { is_chained(pairs, pair.first, pair.second) } by {
    groups.a_pair_is_a_chain(pairs, pair)
  }

  History { segments: with_movement(all), unconnected: lone_dates(all) }
}

proof fn has_company_if_paired(segment: Segment, date: Date, dates: [Date], pairs: [Pair]) {
  require segment.is_group(dates, pairs) and segment.has(date)
  require every pair in pairs { dates.has(pair.first) and dates.has(pair.second) }
  claim (segment.points.size > 1) == is_in_a_pair(date, pairs)

  if segment.points.size > 1 {
    groups.no_chain_leaves_an_unpaired_date(pairs, date, segment.points[0].date)
  }

  if pairs.first_where(pair => pair.first == date or pair.second == date) is some(pair) {
    groups.a_pair_is_a_chain(pairs, pair)
  }
}

fn with_movement(all: [Segment]) -> List<Segment> {
  claim if are_apart(all) { are_apart(result) }

  all.filter(segment => segment.points.size > 1)
}

fn lone_dates(all: [Segment]) -> List<Date> {
  claim every date: Date {
    result.has(date) == any segment in all { segment.points.size == 1 and segment.has(date) }
  }

  all.filter(segment => segment.points.size == 1).map(alone => alone.points[0].date)
}

// Puts each date in one segment. A date that's in no accepted pair has a segment to itself.
fn segments(dates: [Date], accepted: Map<Pair, Measurement>) -> List<Segment> {
  proved require every i in 0..dates.size, j in 0..i { dates[i] != dates[j] }
  claim every segment in result { segment.is_group(dates, accepted.keys()) }
  claim are_apart(result)
  claim every date in dates {
    any segment in result { segment.has(date) }
  }

  positions = fit_positions(dates, accepted)
  connected_dates(dates.sorted(), accepted.keys()).map(members => Segment.of(members, positions))
}

fn connected_dates(dates: [Date], pairs: [Pair]) -> List<List<Date>> {
  proved require every i in 0..dates.size, j in 0..i { dates[j] < dates[i] }
  claim every members in result { members.size > 0 }
  claim every members in result, i in 0..members.size, j in 0..i { members[j] < members[i] }
  claim every members in result, a in members, b: Date {
    members.has(b) == (dates.has(b) and is_chained(pairs, a, b))
  }

  claim every i in 0..result.size, j in 0..i, date in result[i] { not result[j].has(date) }

  claim every date in dates {
    any members in result { members.has(date) }
  }

  groups = Groups.of(pairs)
  by_leader = dates.group_by(date => groups.leader(date))
  by_leader.values()
}

fn Segment.of(dates: [Date], positions: Map<Date, F64>) -> Segment {
  claim result.points.map(point => point.date) == dates
  claim every date: Date { result.has(date) == dates.has(date) }

  Segment { points: dates.map(date => Point { date, movement: moved(positions, dates[0], date) }) }
}

// A pair counts in proportion to its quality.
fn fit_positions(dates: [Date], accepted: Map<Pair, Measurement>) -> Map<Date, F64> {
  var nodes = Map<Date, Size>()
  for node, date in dates { nodes[date] = node }
  differences = accepted.map((pair, measured) => Difference {
    from: nodes[pair.first],
    to: nodes[pair.second],
    amount: F64(measured.movement),
    weight: F64(measured.quality),
  })

  positions = fit.positions(dates.size, differences)
  Map.of(dates, date => (date, positions[nodes[date]]))
}

fn moved(positions: Map<Date, F64>, since: Date, date: Date) -> Millimeters {
  Millimeters.from_float(positions[date] - positions[since], :half_even)
    else panic("a fitted movement is at most the sum of the measured ones")
}
