import ./failure { Failure }
import ./pair { Millimeters }
import ./samples { days, network_with, pair_of }

type Slot = Int where 0 <= it < 2
type Version = Int where 0 <= it < 4

fn result_line(line: Int, slot: Int, version: Version) -> ResultLine {
  comparison = Comparison { quality: 0.8, movement: Millimeters(version) }
  ResultLine { line, pair: pair_of(slot, slot + 1), comparison }
}

// Runs with no budget, and with the thresholds that are remembered.
fn refusal_of(edit network: Network, given: Given) -> Failure? {
  options = RunOptions {
    budget: 0,
    dates: none,
    results: none,
    corrections: none,
    set_aside: none,
    restore: none,
    min_quality: none,
    tolerance: none,
    min_chance: none,
    json: false,
  }

  _ = advance(edit network, options, given) catch e { return e }
  none
}

// Each of two pairs has had some versions of its result, and may have a correction.
test "a run is refused just for a result that's neither first, on record nor its correction" (
  had: [List<Version>; 2],
  rows: List<(Slot, Version)>,
  corrected: [Version?; 2],
) {
  var network = network_with(days(3)), versions = List.filled(2, List<Version>())
  var corrections = InputFile<ResultLine> { name: "fixed" }
  for slot in 0..2 {
    for at, version in had[slot] {
      row = result_line(0, slot, version)
      if at == 0 { network.record(row.pair, row.comparison) }
      network.correct(row.pair, row.comparison)
    }

    versions[slot] = had[slot]
    if had[slot].is_empty() and rows.first_where(row => row.0 == slot) is some(first) {
      versions[slot].push(first.1)
    }

    if corrected[slot] is some(version) and not versions[slot].is_empty() {
      corrections.lines.push(result_line(0, slot, version))
      versions[slot].push(version)
    }
  }

  lines = List.filled_by(rows.size, at => result_line(at, rows[at].0, rows[at].1))
  results = InputFile { name: "all", lines }
  given = Given { results, corrections }
  if rows.find_where(((slot, version)) => not versions[slot].has(version)) is some(at) {
    expect refusal_of(edit network, given)
      == failure.refused("all", at, :different_result(lines[at].pair))
    return
  }

  // Giving the same files again changes nothing.
  for _ in 0..2 {
    expect refusal_of(edit network, given) is none
    for slot, edit expected in versions {
      expected.dedup()
      pair = pair_of(slot, slot + 1)
      var kept = copy network.replaced.get(pair) else []
      if network.pairs.get(pair) is some(:finished(current)) { kept.push(current) }
      expect kept == expected.map(version => result_line(0, slot, version).comparison)
    }
  }
}
