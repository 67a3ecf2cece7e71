// What the report says of the results, under each threshold.
import server/scenarios { CommandResult, run_command, write_file }
import /src/main { refusal, spring, success, with_network, write_results }

// The columns come in another order, and some figures are just on the thresholds that are given.
fn run_on_a_spreadsheet() -> CommandResult {
  write_file("dates", "2026-10-19\n2026-09-25\n2026-09-13\n2026-09-01\n2026-08-20\n")
  write_file(
    "results",
    "\u{feff}Job,Movement_mm,Quality,Second,First\r\n"
      + "j1,-2,0.8,2026-09-01,2026-08-20\r\n"
      + "j2,-3,0.25,2026-09-13,2026-09-01\r\n"
      + "j3,-12,0.5,2026-09-13,2026-08-20\r\n"
      + "j4,NaN,0.9,2026-09-25,2026-09-13\r\n"
      + "j5,-4.8,0.7,2026-10-19,2026-09-25\r\n",
  )

  run_command("run net --budget 1 --dates dates --results results --min-quality 0.25 --tolerance 7")
}

test "the lowest quality is remembered, and applies to earlier results" with scenarios {
  with_network(() => {
    write_results([
      "2026-04-01,2026-04-13,0.3,-2",
      "2026-04-13,2026-04-25,0.299,-2",
      "2026-04-25,2026-05-07,0.9,",
    ])
    expect run_command("run net --budget 0 --dates spring --results results").stdout
      .contains("1 accepted")
    expect run_command("run net --budget 0 --min-quality 0.2").exit_code == 0
    expect run_command("show net").stdout.contains("2 accepted")
    expect run_command("run net --budget 0 --min-quality {each("0", "1.1")}").exit_code == 2
  })
}

test "the history starts again after a gap, until a pair spans it" with scenarios {
  with_network(() => {
    write_results([
      "2026-04-01,2026-04-13,0.8,-2",
      "2026-04-13,2026-04-25,0.1,40",
      "2026-04-25,2026-05-07,0.8,-3",
    ])
    expect run_command("run net --budget 0 --dates spring --results results").stdout.contains("""
      Movement since 2026-04-01, in mm:
        2026-04-01   0.000
        2026-04-13  -2.000

      Movement since 2026-04-25, in mm:
        2026-04-25   0.000
        2026-05-07  -3.000
      """)

    write_results(["2026-04-13,2026-05-07,0.6,-7"])
    expect run_command("run net --budget 0 --results results").stdout.contains("""
      Movement since 2026-04-01, in mm:
        2026-04-01   0.000
        2026-04-13  -2.000
        2026-04-25  -6.000
        2026-05-07  -9.000
      """)
  })
}

test "suspect pairs are listed and left out of the history, until the tolerance allows them"
    with scenarios {
  with_network(() => {
    write_results([
      "2026-04-01,2026-04-13,0.8,-2",
      "2026-04-01,2026-04-25,0.8,24",
      "2026-04-13,2026-04-25,0.8,-2",
      "2026-04-13,2026-05-07,0.8,-4",
      "2026-04-25,2026-05-07,0.8,-2",
    ])
    expect run_command("run net --budget 0 --dates spring --results results").stdout.contains("""
      Suspect pairs:
        2026-04-01 2026-04-13  off in 1 of 1 triangle, by up to 28.000 mm
        2026-04-01 2026-04-25  off in 1 of 1 triangle, by up to 28.000 mm

      Movement since 2026-04-13, in mm:
        2026-04-13   0.000
        2026-04-25  -2.000
        2026-05-07  -4.000

      Dates with no accepted pair, so their movement is unknown:
        2026-04-01
      """)

    expect run_command("show net --json").stdout.contains(
      [
        `"suspects":[{"pair":{"first":"2026-04-01","second":"2026-04-13"},`,
        `"triangles":{"closed":0,"failed":1,"worst_miss_mm":28.000}}`,
      ].join("")
    )
    expect run_command("run net --budget 0 --tolerance 27.999").stdout.contains("2 suspect")
    expect run_command("run net --budget 0 --tolerance 28").stdout.contains("0 suspect")
    expect run_command("show net").stdout.contains("5 accepted (0 unchecked), 0 suspect")
  })
}

test "the report says which seasons and gaps have worked" with scenarios {
  with_network(() => {
    write_file("dates", "{spring}2026-02-24\n")
    write_results([
      "2026-02-24,2026-04-01,0.1,",
      "2026-04-01,2026-04-13,0.8,-2",
      "2026-04-01,2026-05-07,0.5,-6",
    ])
    expect run_command("run net --budget 0 --dates dates --results results").stdout.ends_with("""
      Pairs that worked, by season:
        Dec-Feb  0 of 1
        Mar-May  2 of 3

      Pairs that worked, by gap:
        8-14 days   1 of 1
        31-60 days  1 of 2

      """)
  })
}

test "the report can be JSON" with scenarios {
  with_network(() => {
    write_file("dates", "2026-04-01\n2026-04-13\n2026-04-25\n")
    write_results(["2026-04-01,2026-04-13,0.8,-2"])
    expect run_command("run net --budget 1 --dates dates --results results --json").stdout
      == [
        `{"counts":{"dates":3,"accepted":1,"unchecked":1,"suspect":0,"failed":0,"pending":1},`,
        `"next":[{"pair":{"first":"2026-04-13","second":"2026-04-25"},`,
        `"reason":"reconnect","chance_percent":89}],"held_back":null,"pending":[],"suspects":[],`,
        `"unchecked":[{"first":"2026-04-01","second":"2026-04-13"}],`,
        `"set_aside":{"dates":[],"pairs":[]},"replaced":[],`,
        `"history":[{"points":[{"date":"2026-04-01","movement_mm":0.000},`,
        `{"date":"2026-04-13","movement_mm":-2.000}]}],"unconnected":["2026-04-25"],`,
        `"seasons":[{"name":"Mar-May","tried":1,"worked":1}],`,
        `"gaps":[{"name":"8-14 days","tried":1,"worked":1}]}`,
        "\n",
      ].join("")
    expect run_command("show net --json").stdout.contains(
      `"next":[],"held_back":null,"pending":[{"first":"2026-04-13","second":"2026-04-25"}]`
    )
  })
}

test "a pair that only a suspect vouches for is unchecked, and gets a check" with scenarios {
  with_network(() => {
    write_file("dates", "{spring}2026-05-19\n")
    write_results([
      "2026-04-01,2026-04-13,0.8,0",
      "2026-04-01,2026-04-25,0.8,28",
      "2026-04-13,2026-04-25,0.8,28",
      "2026-04-13,2026-05-07,0.8,0",
      "2026-04-13,2026-05-19,0.8,0",
      "2026-04-25,2026-05-07,0.8,0",
      "2026-04-25,2026-05-19,0.8,0",
      "2026-05-07,2026-05-19,0.8,0",
      "2026-04-01,2026-05-19,0.1,",
    ])
    expect run_command("run net --budget 5 --dates dates --results results") == success("""
      5 dates. Pairs: 7 accepted (2 unchecked), 1 suspect, 1 failed, 1 pending.

      Next pairs to process:
        2026-04-01 2026-05-07  36 days  check  67% likely to work

      Suspect pairs:
        2026-04-13 2026-04-25  off in 2 of 3 triangles, by up to 28.000 mm

      Unchecked pairs:
        2026-04-01 2026-04-13
        2026-04-01 2026-04-25

      Movement since 2026-04-01, in mm:
        2026-04-01   0.000
        2026-04-13   9.333
        2026-04-25  18.667
        2026-05-07  14.000
        2026-05-19  14.000

      Pairs that worked, by season:
        Mar-May  8 of 9

      Pairs that worked, by gap:
        8-14 days   4 of 4
        15-30 days  3 of 3
        31-60 days  1 of 2

      """)
    expect run_command("show net --json").stdout.contains(
      [
        `"worst_miss_mm":28.000}}],"unchecked":[{"first":"2026-04-01","second":"2026-04-13"},`,
        `{"first":"2026-04-01","second":"2026-04-25"}],"set_aside":`,
      ].join("")
    )
  })
}

test "unchecked pairs are listed, even if no check is left to order" with scenarios {
  with_network(() => {
    write_results([
      "2026-04-01,2026-04-13,0.8,0",
      "2026-04-13,2026-04-25,0.8,0",
      "2026-04-25,2026-05-07,0.8,0",
      "2026-04-01,2026-05-07,0.8,28",
      "2026-04-01,2026-04-25,0.1,",
      "2026-04-13,2026-05-07,0.1,",
    ])
    expect run_command("run net --budget 5 --dates spring --results results") == success("""
      4 dates. Pairs: 4 accepted (4 unchecked), 0 suspect, 2 failed, 0 pending.

      Unchecked pairs:
        2026-04-01 2026-04-13
        2026-04-01 2026-05-07
        2026-04-13 2026-04-25
        2026-04-25 2026-05-07

      Movement since 2026-04-01, in mm:
        2026-04-01   0.000
        2026-04-13   7.000
        2026-04-25  14.000
        2026-05-07  21.000

      Pairs that worked, by season:
        Mar-May  4 of 6

      Pairs that worked, by gap:
        8-14 days   3 of 3
        15-30 days  0 of 2
        31-60 days  1 of 1

      """)
  })
}

test "a spreadsheet's results are judged by the run's thresholds, and refusals change nothing"
    with scenarios {
  with_network(() => {
    counts = "5 dates. Pairs: 4 accepted (1 unchecked), 0 suspect, 1 failed, 1 pending.\n\n"
    next = "Next pairs to process:\n  2026-09-01 2026-09-25  24 days  reconnect  84% likely to work"
    findings = """


      Unchecked pairs:
        2026-09-25 2026-10-19

      Movement since 2026-08-20, in mm:
        2026-08-20    0.000
        2026-09-01   -3.207
        2026-09-13  -10.069

      Movement since 2026-09-25, in mm:
        2026-09-25   0.000
        2026-10-19  -4.800

      Pairs that worked, by season:
        Jun-Aug  2 of 2
        Sep-Nov  4 of 5

      Pairs that worked, by gap:
        8-14 days   2 of 3
        15-30 days  2 of 2

      """
    expect run_on_a_spreadsheet() == success(counts + next + findings)

    expect run_command("init net") == refusal(1, "net: it already exists")
    expect run_command("rate net") == refusal(
      4,
      "no rate: no chain of accepted pairs joins 2026-09-13 and 2026-09-25. "
        + "Use --from and --to to keep within one movement history",
    )

    write_file("aside", "2026-10-19\n2026-08-20 2026-09-13\n")
    write_file("back", "2026-08-20,2026-09-13\n")
    expect run_command("run net --budget 3 --tolerance 1 --set-aside aside --restore back")
      == refusal(
        2,
        "back: line 1: 2026-08-20 2026-09-13 is also set aside in this run, by line 2 of aside",
      )
    expect run_command("show net")
      == success("{counts}Still pending from earlier runs:\n  2026-09-01 2026-09-25{findings}")
  })
}

test "a tolerance that's just below a triangle's miss makes its pairs suspect" with scenarios {
  with_network(() => {
    expect run_on_a_spreadsheet().exit_code == 0
    off = `"triangles":{"closed":0,"failed":1,"worst_miss_mm":7.000}`
    expect run_command("run net --budget 0 --tolerance 6.999 --json") == success(
      [
        `{"counts":{"dates":5,"accepted":1,"unchecked":1,"suspect":3,"failed":1,"pending":1},`,
        `"next":[],"held_back":null,"pending":[{"first":"2026-09-01","second":"2026-09-25"}],`,
        `"suspects":[{"pair":{"first":"2026-08-20","second":"2026-09-01"},` + off + "},",
        `{"pair":{"first":"2026-08-20","second":"2026-09-13"},` + off + "},",
        `{"pair":{"first":"2026-09-01","second":"2026-09-13"},` + off + "}],",
        `"unchecked":[{"first":"2026-09-25","second":"2026-10-19"}],`,
        `"set_aside":{"dates":[],"pairs":[]},"replaced":[],`,
        `"history":[{"points":[{"date":"2026-09-25","movement_mm":0.000},`,
        `{"date":"2026-10-19","movement_mm":-4.800}]}],`,
        `"unconnected":["2026-08-20","2026-09-01","2026-09-13"],`,
        `"seasons":[{"name":"Jun-Aug","tried":2,"worked":2},`,
        `{"name":"Sep-Nov","tried":5,"worked":4}],`,
        `"gaps":[{"name":"8-14 days","tried":3,"worked":2},`,
        `{"name":"15-30 days","tried":2,"worked":2}]}`,
        "\n",
      ].join("")
    )
  })
}
