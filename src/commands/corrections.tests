// Replacing results with --corrections.
import server/scenarios { read_file, run_command, write_file }
import /src/main {
  refusal, success, with_network, write_network, write_network_with_a_wrong_pair, write_results,
}

table BadCorrection | row: Str                       | problem: Str {
  pending           | "2026-04-13,2026-04-25,0.8,-2" | "2026-04-13 2026-04-25 has no result to correct, so give this one with --results"
  untried           | "2026-04-01,2026-05-07,0.8,-2" | "2026-04-01 2026-05-07 has no result to correct, so give this one with --results"
  unknown           | "2026-04-01,2026-04-02,0.8,-2" | "2026-04-02 isn't an image date, so add it with --dates"
  malformed         | "2026-04-01,2026-04-13,80,-2"  | "expected a quality from 0 to 1"
  different         | "2026-04-01,2026-04-13,0.8,-2" | "2026-04-01 2026-04-13 has a different correction on line 2"
}

test "a correction replaces a result, and any result that a pair ever had may be given again"
    with scenarios {
  with_network(() => {
    write_results(["2026-04-01,2026-04-13,0.8,26"])
    write_results(["2026-04-01,2026-04-13,0.8,-2"], "fixed")
    expect run_command(
      "run net --budget 0 --dates spring --results results --corrections fixed"
    ).stdout.contains("  2026-04-13  -2.000\n")
    saved = read_file("net")
    for again in ["--results results", "--results fixed", "--corrections fixed"] {
      expect run_command("run net --budget 0 {again}").exit_code == 0
      expect read_file("net") == saved
    }

    write_results(["2026-04-01,2026-04-13,0.8,-3"], "third")
    expect run_command("run net --budget 0 --results third").exit_code == 2
    expect run_command("run net --budget 0 --corrections results").stdout
      .contains("  2026-04-13  26.000\n")
  })
}

test "a correction counts for every purpose, and each replaced result is listed" with scenarios {
  with_network(() => {
    write_network_with_a_wrong_pair()
    write_results(["2026-04-25,2026-05-19,0.61,-4.1", "2026-04-13,2026-05-07,0.45,-3.9"], "fixed")
    expect run_command("run net --budget 3 --corrections fixed") == success("""
      5 dates. Pairs: 7 accepted (0 unchecked), 0 suspect, 0 failed, 0 pending.

      Replaced results:
        2026-04-13 2026-05-07  quality 0.100000, no movement
        2026-04-25 2026-05-19  quality 0.580000, 23.600 mm

      Movement since 2026-04-01, in mm:
        2026-04-01   0.000
        2026-04-13  -2.183
        2026-04-25  -4.094
        2026-05-07  -6.046
        2026-05-19  -8.277

      Pairs that worked, by season:
        Mar-May  7 of 7

      Pairs that worked, by gap:
        8-14 days   4 of 4
        15-30 days  3 of 3

      """)

    write_results([
      "2026-04-01,2026-04-13,0.82,-2.1",
      "2026-04-13,2026-04-25,0.77,-1.8",
      "2026-04-01,2026-04-25,0.64,-4.2",
      "2026-04-25,2026-05-07,0.71,-2.0",
      "2026-05-07,2026-05-19,0.74,-2.3",
      "2026-04-25,2026-05-19,0.58,23.6",
      "2026-04-13,2026-05-07,0.1,",
    ])
    write_results(["2026-04-25,2026-05-19,0.66,-4.3", "2026-04-13,2026-05-07,0.45,-3.9"], "fixed")
    expect run_command("run net --budget 3 --results results --corrections fixed") == success("""
      5 dates. Pairs: 7 accepted (0 unchecked), 0 suspect, 0 failed, 0 pending.

      Replaced results:
        2026-04-13 2026-05-07  quality 0.100000, no movement
        2026-04-25 2026-05-19  quality 0.580000, 23.600 mm
        2026-04-25 2026-05-19  quality 0.610000, -4.100 mm

      Movement since 2026-04-01, in mm:
        2026-04-01   0.000
        2026-04-13  -2.189
        2026-04-25  -4.086
        2026-05-07  -6.087
        2026-05-19  -8.386

      Pairs that worked, by season:
        Mar-May  7 of 7

      Pairs that worked, by gap:
        8-14 days   4 of 4
        15-30 days  3 of 3

      """)
  })
}

test "a growing results file may hold the row that the same run corrects to" with scenarios {
  with_network(() => {
    recorded: List<Str> = [
      "2026-04-01,2026-04-13,0.8,-3.6",
      "2026-04-01,2026-04-25,0.8,-7.2",
      "2026-04-13,2026-04-25,0.58,24.4",
    ]

    // The old row is either on record, or first recorded in this run.
    write_network("2026-04-01 2026-04-13 2026-04-25", recorded[..each(3, 0)])
    rows: List<Str> = [
      "2026-04-01,2026-04-13,0.8,-3.6",
      "2026-04-01,2026-04-25,0.8,-7.2",
      "2026-04-13,2026-04-25,0.58,24.4",
      "2026-04-13,2026-04-25,0.61,-3.6",
    ]

    write_results(rows)
    write_results(["2026-04-13,2026-04-25,0.61,-3.6"], "fixed")
    expect run_command("run net --budget 3 --results results --corrections fixed") == success("""
      3 dates. Pairs: 3 accepted (0 unchecked), 0 suspect, 0 failed, 0 pending.

      Replaced results:
        2026-04-13 2026-04-25  quality 0.580000, 24.400 mm

      Movement since 2026-04-01, in mm:
        2026-04-01   0.000
        2026-04-13  -3.600
        2026-04-25  -7.200

      Pairs that worked, by season:
        Mar-May  3 of 3

      Pairs that worked, by gap:
        8-14 days   2 of 2
        15-30 days  1 of 1

      """)

    saved = read_file("net")
    write_results(rows + ["2026-04-13,2026-04-25,0.7,-3.9"])
    write_results(["2026-04-13,2026-04-25,0.7,-3.8"], "fixed")
    expect run_command("run net --budget 3 --results results --corrections fixed") == refusal(
      2,
      "results: line 6: 2026-04-13 2026-04-25 has already finished, with a different result. "
        + "To replace it, use --corrections",
    )
    expect read_file("net") == saved
  })
}

test "a bad correction is refused, along with the whole run" with scenarios {
  with_network(() => {
    write_results(["2026-04-01,2026-04-13,0.8,-2"])
    expect run_command("run net --budget 1 --dates spring --results results").stdout
      .contains("process:\n  2026-04-13 2026-04-25")
    saved = read_file("net")
    bad = each(BadCorrection.all)
    write_results(["2026-04-01,2026-04-13,0.9,-3", bad.row], "fixed")
    expect run_command("run net --budget 9 --corrections fixed")
      == refusal(2, "fixed: line 3: {bad.problem}")

    write_file("cut", "first,second,quality,movement_mm\n2026-04-01,2026-04-13,0.9,-3")
    expect run_command("run net --budget 9 --corrections cut").stderr
      .contains("cut: line 2: the file may be cut short")
    expect read_file("net") == saved
  })
}
