// How far the ground had moved at each date.
import json { Json }
import time { Date }
import ./fit
import ./groups { Groups, is_chained }
import ./network { Measurement }
import ./pair { Millimeters, Pair }

pub data Point { date: Date, movement: Millimeters }

pub Point is Json { movement as "movement_mm" }

// Dates that are connected, in order, with the movement since the first of them.
pub data Segment { points: List<Point> }

// Puts each date in one segment. A date that's in no accepted pair has a segment to itself.
pub fn segments(dates: [Date], accepted: Map<Pair, Measurement>) -> List<Segment> {
  claim every segment in result {
    every a in segment.points, b in segment.points { is_chained(accepted.keys(), a.date, b.date) }
  }

  claim every date in dates {
    any segment in result {
      any point in segment.points { point.date == date }
    }
  }

  positions = fit_positions(dates, accepted)
  connected_dates(dates.sorted(), accepted.keys()).map(members => Segment.of(members, positions))
}

fn connected_dates(dates: [Date], pairs: [Pair]) -> List<List<Date>> {
  claim every members in result {
    every a in members, b in members { is_chained(pairs, a, b) }
  }

  claim every date in dates {
    any members in result { members.has(date) }
  }

  groups = Groups.of(pairs)
  by_leader = dates.group_by(date => groups.leader(date))
  by_leader.values()
}

fn Segment.of(dates: [Date], positions: Map<Date, F64>) -> Segment {
  claim every date in dates {
    any point in result.points { point.date == date }
  }

  claim every point in result.points { dates.has(point.date) }

  Segment { points: dates.map(date => Point { date, movement: moved(positions, dates[0], date) }) }
}

// A pair counts in proportion to its quality.
fn fit_positions(dates: [Date], accepted: Map<Pair, Measurement>) -> Map<Date, F64> {
  var nodes = Map<Date, Size>()
  for node, date in dates { nodes[date] = node }
  differences = accepted.map((pair, measured) => fit.Difference {
    from: nodes[pair.first],
    to: nodes[pair.second],
    amount: F64(measured.movement),
    weight: F64(measured.quality),
  })

  positions = fit.positions(dates.size, differences)
  Map.of(dates, date => (date, positions[nodes[date]]))
}

fn moved(positions: Map<Date, F64>, since: Date, date: Date) -> Millimeters {
  Millimeters.from_float(positions[date] - positions[since], :half_even)
    else panic("a fitted movement is at most the sum of the measured ones")
}
