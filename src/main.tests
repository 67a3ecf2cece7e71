// These tests run the real main on a simulated machine.
import server/scenarios {
  CommandResult, check_all_or_nothing, check_concurrent, read_file, start_command, run_command,
  write_file,
}
import ./input
import ./samples

const spring = "2026-04-01\n2026-04-13\n2026-04-25\n2026-05-07\n"

// Runs a test's commands on a machine that has an empty network in the file `net`.
fn with_network(scene: fn()) {
  scenarios.run(main, autostart: false, files: [("spring", spring)], () => {
    expect run_command("init net") == CommandResult {}
    scene()
  })
}

fn results_file(rows: [Str]) -> Text { "first,second,quality,movement_mm\n{rows.join("\n")}\n" }

fn write_results(rows: [Str], name: Str = "results") { write_file(name, results_file(rows)) }

fn success(stdout: Str) -> CommandResult { CommandResult { stdout } }

fn refusal(exit_code: u8, message: Str) -> CommandResult {
  CommandResult { exit_code, stderr: "pairnet: {message}\n" }
}

test "dates are remembered, and one that's given twice counts once" with scenarios {
  with_network(() => {
    write_file("more", "2026-05-07\n2026-03-20\n")
    expect run_command("run net --budget 0 --dates spring").stdout.starts_with("4 dates")
    expect run_command("run net --budget 0 --dates more").stdout.starts_with("5 dates")
    expect run_command("show net").stdout.starts_with("5 dates")
  })
}

test "a network is never replaced, or started by a mistyped name" with scenarios {
  with_network(() => {
    expect run_command("init net") == refusal(1, "net: it already exists")
    expect run_command("run nett --budget 0") == refusal(1, "nett: no such file or folder")
    expect run_command("show nett") == refusal(1, "nett: no such file or folder")
    expect run_command("rate nett") == refusal(1, "nett: no such file or folder")
  })
}

// Every command that reads it has to refuse the file `net`, and leave it as it is.
fn expect_damaged(contents: Str, problem: Str) {
  write_file("net", contents)
  expect run_command(each("run net --budget 9 --dates spring", "show net", "rate net"))
    == refusal(1, "net isn't a network file, or is damaged: {problem}")
  expect read_file("net") == contents
}

test "a damaged network file is left as it is" with scenarios {
  with_network(() => {
    expect_damaged(`{"dates":[`, "must be JSON, but ends too soon")
    expect_damaged(`{}`, `"thresholds": is needed`)
  })
}

// The fields come from a real save, so one that's added later is tried too.
test "a network file that has lost a field is refused" with scenarios {
  with_network(() => {
    write_results(["2026-04-01,2026-04-13,0.8,-2"])
    expect run_command("run net --budget 1 --dates spring --results results").exit_code == 0
    saved = json.parse(read_file("net") else panic("it was just saved"))
    var paths = List<List<Text>>()
    for field in saved.root().entries() { paths.push([field.name]) }
    for field in saved.at("thresholds").entries() { paths.push(["thresholds", field.name]) }

    path = each(paths)
    var damaged = saved.root().tree()
    expect damaged.remove_at(path.map(name => name[..])) is not none
    expect_damaged(damaged.json(), "\"{path.join(".")}\": is needed")
  })
}

test "a bad date is refused, along with the rest of its file" with scenarios {
  with_network(() => {
    write_file("bad", "2026-04-01\n1 May\n")
    expect run_command("run net --budget 0 --dates bad")
      == refusal(2, "bad: line 2: expected a date such as 2026-03-14")
    expect run_command("run net --budget 0 --dates absent")
      == refusal(2, "absent: no such file or folder")
    expect run_command("show net").stdout.starts_with("0 dates")
  })
}

test "a bad result is refused, along with the whole run" with scenarios {
  with_network(() => {
    saved = read_file("net")
    write_results(["2026-04-01,2026-04-13,0.8,-2", "2026-04-13,2026-04-25,80,-2"])
    expect run_command("run net --budget 9 --dates spring --tolerance 1 --results results")
      == refusal(2, "results: line 3: expected a quality from 0 to 1")
    expect run_command("run net --budget 9 --dates spring --results absent")
      == refusal(2, "absent: no such file or folder")
    expect read_file("net") == saved
  })
}

test "an option that's given twice is refused, since one of its values would be lost"
    with scenarios {
  with_network(() => {
    saved = read_file("net")
    write_file("more", "2026-03-20\n")
    write_file("others", "first,second,quality,movement_mm\n2026-04-13,2026-04-25,0.8,-2\n")
    write_results(["2026-04-01,2026-04-13,0.8,-2"])
    (option, value) = each(("--results", "others"), ("--dates", "more"), ("--budget", "9"))
    expect run_command("run net {option} {value} --budget 1 --dates spring --results results")
      == refusal(2, "{option} was given twice (see --help)")
    expect read_file("net") == saved
  })
}

test "a result may be given again, but a different one is refused" with scenarios {
  with_network(() => {
    write_results(["2026-04-01,2026-04-13,0.8,-2"])
    expect run_command("run net --budget 0 --dates spring --results results").exit_code == 0
    saved = read_file("net")
    expect run_command("run net --budget 0 --results results").exit_code == 0

    write_results(["2026-04-13,2026-04-25,0.8,-2", "2026-04-01,2026-04-13,0.8,-3"])
    expect run_command("run net --budget 0 --results results") == refusal(
      2,
      "results: line 3: 2026-04-01 2026-04-13 has already finished, with a different result. "
        + "To replace it, use --corrections",
    )
    expect read_file("net") == saved
  })
}

test "a result for an unknown date is refused, along with the whole run" with scenarios {
  with_network(() => {
    saved = read_file("net")
    write_results([each("2026-04-01,2026-04-02,0.8,-2", "2026-04-02,2026-04-13,0.8,-2")])
    expect run_command("run net --budget 0 --dates spring --results results")
      == refusal(2, "results: line 2: 2026-04-02 isn't an image date, so add it with --dates")
    expect read_file("net") == saved
  })
}

test "the lowest quality is remembered, and applies to earlier results" with scenarios {
  with_network(() => {
    write_results([
      "2026-04-01,2026-04-13,0.3,-2",
      "2026-04-13,2026-04-25,0.299,-2",
      "2026-04-25,2026-05-07,0.9,",
    ])
    expect run_command("run net --budget 0 --dates spring --results results").stdout
      .contains("1 accepted")
    expect run_command("run net --budget 0 --min-quality 0.2").exit_code == 0
    expect run_command("show net").stdout.contains("2 accepted")
    expect run_command("run net --budget 0 --min-quality {each("0", "1.1")}").exit_code == 2
  })
}

test "the history starts again after a gap, until a pair spans it" with scenarios {
  with_network(() => {
    write_results([
      "2026-04-01,2026-04-13,0.8,-2",
      "2026-04-13,2026-04-25,0.1,40",
      "2026-04-25,2026-05-07,0.8,-3",
    ])
    expect run_command("run net --budget 0 --dates spring --results results").stdout.contains("""
      Movement since 2026-04-01, in mm:
        2026-04-01   0.000
        2026-04-13  -2.000

      Movement since 2026-04-25, in mm:
        2026-04-25   0.000
        2026-05-07  -3.000
      """)

    write_results(["2026-04-13,2026-05-07,0.6,-7"])
    expect run_command("run net --budget 0 --results results").stdout.contains("""
      Movement since 2026-04-01, in mm:
        2026-04-01   0.000
        2026-04-13  -2.000
        2026-04-25  -6.000
        2026-05-07  -9.000
      """)
  })
}

test "suspect pairs are listed and left out of the history, until the tolerance allows them"
    with scenarios {
  with_network(() => {
    write_results([
      "2026-04-01,2026-04-13,0.8,-2",
      "2026-04-01,2026-04-25,0.8,24",
      "2026-04-13,2026-04-25,0.8,-2",
      "2026-04-13,2026-05-07,0.8,-4",
      "2026-04-25,2026-05-07,0.8,-2",
    ])
    expect run_command("run net --budget 0 --dates spring --results results").stdout.contains("""
      Suspect pairs:
        2026-04-01 2026-04-13  off in 1 of 1 triangle, by up to 28.000 mm
        2026-04-01 2026-04-25  off in 1 of 1 triangle, by up to 28.000 mm

      Movement since 2026-04-13, in mm:
        2026-04-13   0.000
        2026-04-25  -2.000
        2026-05-07  -4.000

      Dates with no accepted pair, so their movement is unknown:
        2026-04-01
      """)

    expect run_command("show net --json").stdout.contains(
      [
        `"suspects":[{"pair":{"first":"2026-04-01","second":"2026-04-13"},`,
        `"triangles":{"closed":0,"failed":1,"worst_miss_mm":28.000}}`,
      ].join("")
    )
    expect run_command("run net --budget 0 --tolerance 27.999").stdout.contains("2 suspect")
    expect run_command("run net --budget 0 --tolerance 28").stdout.contains("0 suspect")
    expect run_command("show net").stdout.contains("5 accepted (0 unchecked), 0 suspect")
  })
}

test "the report says which seasons and gaps have worked" with scenarios {
  with_network(() => {
    write_file("dates", "{spring}2026-02-24\n")
    write_results([
      "2026-02-24,2026-04-01,0.1,",
      "2026-04-01,2026-04-13,0.8,-2",
      "2026-04-01,2026-05-07,0.5,-6",
    ])
    expect run_command("run net --budget 0 --dates dates --results results").stdout.ends_with("""
      Pairs that worked, by season:
        Dec-Feb  0 of 1
        Mar-May  2 of 3

      Pairs that worked, by gap:
        8-14 days   1 of 1
        31-60 days  1 of 2

      """)
  })
}

test "each run orders new pairs, up to its budget" with scenarios {
  with_network(() => {
    expect run_command("run net --budget 2 --dates spring").stdout.starts_with("""
      4 dates. Pairs: 0 accepted (0 unchecked), 0 suspect, 0 failed, 2 pending.

      Next pairs to process:
        2026-04-01 2026-04-13  12 days  reconnect  82% likely to work
        2026-04-13 2026-04-25  12 days  reconnect  82% likely to work

      Dates with
      """)
    expect run_command("run net --budget 1").stdout.contains("""
      Next pairs to process:
        2026-04-25 2026-05-07  12 days  reconnect  82% likely to work

      Still pending from earlier runs:
        2026-04-01 2026-04-13
        2026-04-13 2026-04-25

      Dates with
      """)
    expect run_command(each("run net", "run net --budget -1")).exit_code == 2
  })
}

test "where every pair has worked, a new date gets the shortest pairs" with scenarios {
  with_network(() => {
    write_network(spring, [
      "2026-04-01,2026-04-13,0.8,-3.6",
      "2026-04-01,2026-04-25,0.8,-7.2",
      "2026-04-13,2026-04-25,0.8,-3.6",
      "2026-04-13,2026-05-07,0.8,-7.2",
      "2026-04-25,2026-05-07,0.8,-3.6",
    ])
    write_file("new", "2026-05-19\n")
    expect run_command("run net --budget 3 --dates new") == success("""
      5 dates. Pairs: 5 accepted (0 unchecked), 0 suspect, 0 failed, 2 pending.

      Next pairs to process:
        2026-05-07 2026-05-19  12 days  reconnect  93% likely to work
        2026-04-25 2026-05-19  24 days  check      93% likely to work

      Movement since 2026-04-01, in mm:
        2026-04-01    0.000
        2026-04-13   -3.600
        2026-04-25   -7.200
        2026-05-07  -10.800

      Dates with no accepted pair, so their movement is unknown:
        2026-05-19

      Pairs that worked, by season:
        Mar-May  5 of 5

      Pairs that worked, by gap:
        8-14 days   3 of 3
        15-30 days  2 of 2

      """)
  })
}

test "a short pair that will probably fail gives way to the shortest that's likely to work"
    with scenarios {
  with_network(() => {
    write_network(spring, [
      "2026-04-01,2026-04-13,0.1,",
      "2026-04-01,2026-05-07,0.8,-10.8",
      "2026-04-13,2026-04-25,0.8,-3.6",
      "2026-04-25,2026-05-07,0.1,",
    ])
    write_file("new", "2026-05-19\n")
    expect run_command("run net --budget 3 --dates new") == success("""
      5 dates. Pairs: 2 accepted (2 unchecked), 0 suspect, 2 failed, 3 pending.

      Next pairs to process:
        2026-04-25 2026-05-19  24 days  reconnect  66% likely to work
        2026-04-01 2026-04-25  24 days  reconnect  65% likely to work
        2026-04-13 2026-05-19  36 days  check      74% likely to work

      Unchecked pairs:
        2026-04-01 2026-05-07
        2026-04-13 2026-04-25

      Movement since 2026-04-01, in mm:
        2026-04-01    0.000
        2026-05-07  -10.800

      Movement since 2026-04-13, in mm:
        2026-04-13   0.000
        2026-04-25  -3.600

      Dates with no accepted pair, so their movement is unknown:
        2026-05-19

      Pairs that worked, by season:
        Mar-May  2 of 4

      Pairs that worked, by gap:
        8-14 days   1 of 3
        31-60 days  1 of 1

      """)
  })
}

test "orders whose report was lost are shown as pending" with scenarios {
  with_network(() => {
    process = start_command("run net --budget 1 --dates spring")
    process.close_output()
    expect process.wait_for_exit(1m) == 3
    expect run_command("show net").stdout.contains("earlier runs:\n  2026-04-01 2026-04-13\n")
  })
}

test "the lowest chance is remembered, and applies to checks too" with scenarios {
  with_network(() => {
    // With no results, 12 days has a chance of 82%, and 24 days 77%.
    expect run_command("run net --budget 9 --dates spring --min-chance 83").stdout
      .contains(" 0 pending")
    expect run_command("run net --budget 9").stdout.contains(" 0 pending")
    expect run_command("run net --budget 9 --min-chance 80").stdout.contains(" 3 pending")
    expect run_command("run net --budget 9 --min-chance 0").stdout.contains(" 5 pending")
  })
}

test "the report can be JSON" with scenarios {
  with_network(() => {
    write_file("dates", "2026-04-01\n2026-04-13\n2026-04-25\n")
    write_results(["2026-04-01,2026-04-13,0.8,-2"])
    expect run_command("run net --budget 1 --dates dates --results results --json").stdout
      == [
        `{"counts":{"dates":3,"accepted":1,"unchecked":1,"suspect":0,"failed":0,"pending":1},`,
        `"next":[{"pair":{"first":"2026-04-13","second":"2026-04-25"},`,
        `"reason":"reconnect","chance_percent":89}],"held_back":null,"pending":[],"suspects":[],`,
        `"unchecked":[{"first":"2026-04-01","second":"2026-04-13"}],`,
        `"set_aside":{"dates":[],"pairs":[]},"replaced":[],`,
        `"history":[{"points":[{"date":"2026-04-01","movement_mm":0.000},`,
        `{"date":"2026-04-13","movement_mm":-2.000}]}],"unconnected":["2026-04-25"],`,
        `"seasons":[{"name":"Mar-May","tried":1,"worked":1}],`,
        `"gaps":[{"name":"8-14 days","tried":1,"worked":1}]}`,
        "\n",
      ].join("")
    expect run_command("show net --json").stdout.contains(
      `"next":[],"held_back":null,"pending":[{"first":"2026-04-13","second":"2026-04-25"}]`
    )
  })
}

test "a pair that only a suspect vouches for is unchecked, and gets a check" with scenarios {
  with_network(() => {
    write_file("dates", "{spring}2026-05-19\n")
    write_results([
      "2026-04-01,2026-04-13,0.8,0",
      "2026-04-01,2026-04-25,0.8,28",
      "2026-04-13,2026-04-25,0.8,28",
      "2026-04-13,2026-05-07,0.8,0",
      "2026-04-13,2026-05-19,0.8,0",
      "2026-04-25,2026-05-07,0.8,0",
      "2026-04-25,2026-05-19,0.8,0",
      "2026-05-07,2026-05-19,0.8,0",
      "2026-04-01,2026-05-19,0.1,",
    ])
    expect run_command("run net --budget 5 --dates dates --results results") == success("""
      5 dates. Pairs: 7 accepted (2 unchecked), 1 suspect, 1 failed, 1 pending.

      Next pairs to process:
        2026-04-01 2026-05-07  36 days  check  67% likely to work

      Suspect pairs:
        2026-04-13 2026-04-25  off in 2 of 3 triangles, by up to 28.000 mm

      Unchecked pairs:
        2026-04-01 2026-04-13
        2026-04-01 2026-04-25

      Movement since 2026-04-01, in mm:
        2026-04-01   0.000
        2026-04-13   9.333
        2026-04-25  18.667
        2026-05-07  14.000
        2026-05-19  14.000

      Pairs that worked, by season:
        Mar-May  8 of 9

      Pairs that worked, by gap:
        8-14 days   4 of 4
        15-30 days  3 of 3
        31-60 days  1 of 2

      """)
    expect run_command("show net --json").stdout.contains(
      [
        `"worst_miss_mm":28.000}}],"unchecked":[{"first":"2026-04-01","second":"2026-04-13"},`,
        `{"first":"2026-04-01","second":"2026-04-25"}],"set_aside":`,
      ].join("")
    )
  })
}

test "unchecked pairs are listed, even if no check is left to order" with scenarios {
  with_network(() => {
    write_results([
      "2026-04-01,2026-04-13,0.8,0",
      "2026-04-13,2026-04-25,0.8,0",
      "2026-04-25,2026-05-07,0.8,0",
      "2026-04-01,2026-05-07,0.8,28",
      "2026-04-01,2026-04-25,0.1,",
      "2026-04-13,2026-05-07,0.1,",
    ])
    expect run_command("run net --budget 5 --dates spring --results results") == success("""
      4 dates. Pairs: 4 accepted (4 unchecked), 0 suspect, 2 failed, 0 pending.

      Unchecked pairs:
        2026-04-01 2026-04-13
        2026-04-01 2026-05-07
        2026-04-13 2026-04-25
        2026-04-25 2026-05-07

      Movement since 2026-04-01, in mm:
        2026-04-01   0.000
        2026-04-13   7.000
        2026-04-25  14.000
        2026-05-07  21.000

      Pairs that worked, by season:
        Mar-May  4 of 6

      Pairs that worked, by gap:
        8-14 days   3 of 3
        15-30 days  0 of 2
        31-60 days  1 of 1

      """)
  })
}

test "a no-data marker is a failed comparison, and not a movement" with scenarios {
  with_network(() => {
    write_file("dates", "2026-04-01\n2026-04-13\n2026-04-25\n")
    write_results(["2026-04-01,2026-04-13,0.8,-2", "2026-04-13,2026-04-25,0.6,-9999"])
    expect run_command("run net --budget 3 --dates dates --results results") == success("""
      3 dates. Pairs: 1 accepted (1 unchecked), 0 suspect, 1 failed, 1 pending.

      Next pairs to process:
        2026-04-01 2026-04-25  24 days  reconnect  63% likely to work

      Unchecked pairs:
        2026-04-01 2026-04-13

      Movement since 2026-04-01, in mm:
        2026-04-01   0.000
        2026-04-13  -2.000

      Dates with no accepted pair, so their movement is unknown:
        2026-04-25

      Pairs that worked, by season:
        Mar-May  1 of 2

      Pairs that worked, by gap:
        8-14 days  1 of 2

      """)
  })
}

test "a marker that's already recorded has failed too, and may be given again" with scenarios {
  with_network(() => {
    saved = [
      `{"thresholds":{"min_quality":0.300000,"tolerance":5.000,"min_chance":0},`,
      `"dates":["2026-04-01","2026-04-13","2026-04-25","2026-05-07"],"pairs":[`,
      `[{"first":"2026-04-01","second":"2026-04-13"},`,
      `{"finished":{"quality":0.800000,"movement":-9998.999}}],`,
      `[{"first":"2026-04-13","second":"2026-04-25"},`,
      `{"finished":{"quality":0.600000,"movement":9999.000}}],`,
      `[{"first":"2026-04-25","second":"2026-05-07"},`,
      `{"finished":{"quality":0.700000,"movement":-32768.000}}]],`,
      `"set_aside":[],"replaced":[]}`,
      "\n",
    ].join("")
    write_file("net", saved)
    write_results([
      "2026-04-01,2026-04-13,0.8,-9998.999",
      "2026-04-13,2026-04-25,0.6,9999",
      "2026-04-25,2026-05-07,0.7,-32768",
    ])
    expect run_command(each("run net --budget 0 --results results", "show net")) == success("""
      4 dates. Pairs: 1 accepted (1 unchecked), 0 suspect, 2 failed, 0 pending.

      Unchecked pairs:
        2026-04-01 2026-04-13

      Movement since 2026-04-01, in mm:
        2026-04-01      0.000
        2026-04-13  -9998.999

      Dates with no accepted pair, so their movement is unknown:
        2026-04-25
        2026-05-07

      Pairs that worked, by season:
        Mar-May  1 of 3

      Pairs that worked, by gap:
        8-14 days  1 of 3

      """)
    expect read_file("net") == saved
  })
}

test "a results file that's cut short is refused, so the whole one can follow" with scenarios {
  with_network(() => {
    write_file("dates", "2026-04-01\n2026-04-13\n2026-04-25")
    expect run_command("run net --budget 0 --dates dates").exit_code == 0
    saved = read_file("net")
    write_results(["2026-04-01,2026-04-13,0.8,-2", "2026-04-13,2026-04-25,0.6,-12.5"])
    whole = read_file("results") else panic("it was just written")
    write_file("cut", whole.trim_suffix("2.5\n"))
    expect run_command("run net --budget 1 --results cut") == refusal(
      2,
      "cut: line 3: the file may be cut short. If it's whole, add a line break after its last row",
    )
    expect read_file("net") == saved

    expect run_command("run net --budget 1 --results results") == success("""
      3 dates. Pairs: 2 accepted (2 unchecked), 0 suspect, 0 failed, 1 pending.

      Next pairs to process:
        2026-04-01 2026-04-25  24 days  check  86% likely to work

      Unchecked pairs:
        2026-04-01 2026-04-13
        2026-04-13 2026-04-25

      Movement since 2026-04-01, in mm:
        2026-04-01    0.000
        2026-04-13   -2.000
        2026-04-25  -14.500

      Pairs that worked, by season:
        Mar-May  2 of 2

      Pairs that worked, by gap:
        8-14 days  2 of 2

      """)
  })
}

fn write_noted_results(notes: [Str; 3]) {
  write_file(
    "noted",
    """
      first,second,quality,movement_mm,note
      2026-04-01,2026-04-13,0.8,-3.6,{notes[0]}
      2026-04-13,2026-04-25,0.8,-3.6,{notes[1]}
      2026-04-25,2026-05-07,0.8,-3.6,{notes[2]}

      """,
  )
}

test "bare ditto marks are refused, and quoted ones are read" with scenarios {
  with_network(() => {
    write_network(spring)
    saved = read_file("net")
    write_noted_results(["clear", `"`, `"`])
    expect run_command("run net --budget 1 {each("--results", "--corrections")} noted") == refusal(
      2,
      "noted: line 3: a quote is still open at a line break, which no cell may hold. "
        + "Look for a stray quote",
    )
    expect read_file("net") == saved

    write_noted_results([`"clear, dry"`, `""""`, `""""`])
    expect run_command("run net --budget 0 --results noted") == success("""
      4 dates. Pairs: 3 accepted (3 unchecked), 0 suspect, 0 failed, 0 pending.

      Unchecked pairs:
        2026-04-01 2026-04-13
        2026-04-13 2026-04-25
        2026-04-25 2026-05-07

      Movement since 2026-04-01, in mm:
        2026-04-01    0.000
        2026-04-13   -3.600
        2026-04-25   -7.200
        2026-05-07  -10.800

      Pairs that worked, by season:
        Mar-May  3 of 3

      Pairs that worked, by gap:
        8-14 days  3 of 3

      """)
  })
}

test "the report says what the lowest chance holds back, and what would allow it" with scenarios {
  with_network(() => {
    write_file("dates", "2026-04-01\n2026-04-13\n2026-07-30\n")
    expect run_command("run net --budget 5 --dates dates --min-chance 70") == success("""
      3 dates. Pairs: 0 accepted (0 unchecked), 0 suspect, 0 failed, 1 pending.

      Next pairs to process:
        2026-04-01 2026-04-13  12 days  reconnect  82% likely to work

      Held back by --min-chance 70:
        2 pairs that would join separated dates, up to 59% likely to work

      Dates with no accepted pair, so their movement is unknown:
        2026-04-01
        2026-04-13
        2026-07-30

      """)
    expect run_command("show net --json").stdout
      == [
        `{"counts":{"dates":3,"accepted":0,"unchecked":0,"suspect":0,"failed":0,"pending":1},`,
        `"next":[],"held_back":{"pairs":2,"best_chance_percent":59},`,
        `"pending":[{"first":"2026-04-01","second":"2026-04-13"}],"suspects":[],"unchecked":[],`,
        `"set_aside":{"dates":[],"pairs":[]},"replaced":[],`,
        `"history":[],"unconnected":["2026-04-01","2026-04-13","2026-07-30"],`,
        `"seasons":[],"gaps":[]}`,
        "\n",
      ].join("")

    expect run_command("run net --budget 5 --min-chance 60").stdout
      .contains("1 pending.\n\nHeld back by --min-chance 60:\n  2 pairs")
    allowed = run_command("run net --budget 5 --min-chance 59").stdout
    expect allowed.contains("2026-04-13 2026-07-30  108 days") and not allowed.contains("Held back")
  })
}

test "one pair that's held back is \"1 pair\", and its chance is rounded down" with scenarios {
  with_network(() => {
    // With no results, 12 days has a chance of 81.98%.
    write_file("dates", "2026-04-01\n2026-04-13\n")
    expect run_command("run net --budget 0 --dates dates --min-chance 82").exit_code == 0
    expect run_command("show net").stdout
      .contains("82:\n  1 pair that would join separated dates, up to 81% likely to work\n")
  })
}

test "a correction replaces a result, and any result that a pair ever had may be given again"
    with scenarios {
  with_network(() => {
    write_results(["2026-04-01,2026-04-13,0.8,26"])
    write_results(["2026-04-01,2026-04-13,0.8,-2"], "fixed")
    expect run_command(
      "run net --budget 0 --dates spring --results results --corrections fixed"
    ).stdout.contains("  2026-04-13  -2.000\n")
    saved = read_file("net")
    for again in ["--results results", "--results fixed", "--corrections fixed"] {
      expect run_command("run net --budget 0 {again}").exit_code == 0
      expect read_file("net") == saved
    }

    write_results(["2026-04-01,2026-04-13,0.8,-3"], "third")
    expect run_command("run net --budget 0 --results third").exit_code == 2
    expect run_command("run net --budget 0 --corrections results").stdout
      .contains("  2026-04-13  26.000\n")
  })
}

// Saves a network with the usual thresholds. Its dates are parted by spaces or line breaks, each of
// `finished` is a row of a results file, and each of `pending` is two dates.
fn write_network(dates: Str, finished: [Str] = [], pending: [Str] = []) {
  var network = samples.network_with(
    input.parse_dates(dates.replace(" ", "\n")),
    input.parse_results(results_file(finished)).map(row => (row.pair, row.comparison)),
  )

  for line in input.parse_items(pending.join("\n")) {
    :pair(pair) = line.item else panic("only a pair can be pending")
    network.order(pair)
  }

  write_file("net", json.encode(network) + "\n")
}

// The pair from 04-25 to 05-19 is wrong, and makes two good ones suspect with it.
fn write_network_with_a_wrong_pair(pending: [Str] = []) {
  finished: List<Str> = [
    "2026-04-01,2026-04-13,0.82,-2.1",
    "2026-04-13,2026-04-25,0.77,-1.8",
    "2026-04-01,2026-04-25,0.64,-4.2",
    "2026-04-25,2026-05-07,0.71,-2",
    "2026-05-07,2026-05-19,0.74,-2.3",
    "2026-04-25,2026-05-19,0.58,23.6",
    "2026-04-13,2026-05-07,0.1,",
  ]

  write_network("{spring}2026-05-19", finished, pending)
}

test "a correction counts for every purpose, and each replaced result is listed" with scenarios {
  with_network(() => {
    write_network_with_a_wrong_pair()
    write_results(["2026-04-25,2026-05-19,0.61,-4.1", "2026-04-13,2026-05-07,0.45,-3.9"], "fixed")
    expect run_command("run net --budget 3 --corrections fixed") == success("""
      5 dates. Pairs: 7 accepted (0 unchecked), 0 suspect, 0 failed, 0 pending.

      Replaced results:
        2026-04-13 2026-05-07  quality 0.100000, no movement
        2026-04-25 2026-05-19  quality 0.580000, 23.600 mm

      Movement since 2026-04-01, in mm:
        2026-04-01   0.000
        2026-04-13  -2.183
        2026-04-25  -4.094
        2026-05-07  -6.046
        2026-05-19  -8.277

      Pairs that worked, by season:
        Mar-May  7 of 7

      Pairs that worked, by gap:
        8-14 days   4 of 4
        15-30 days  3 of 3

      """)

    write_results([
      "2026-04-01,2026-04-13,0.82,-2.1",
      "2026-04-13,2026-04-25,0.77,-1.8",
      "2026-04-01,2026-04-25,0.64,-4.2",
      "2026-04-25,2026-05-07,0.71,-2.0",
      "2026-05-07,2026-05-19,0.74,-2.3",
      "2026-04-25,2026-05-19,0.58,23.6",
      "2026-04-13,2026-05-07,0.1,",
    ])
    write_results(["2026-04-25,2026-05-19,0.66,-4.3", "2026-04-13,2026-05-07,0.45,-3.9"], "fixed")
    expect run_command("run net --budget 3 --results results --corrections fixed") == success("""
      5 dates. Pairs: 7 accepted (0 unchecked), 0 suspect, 0 failed, 0 pending.

      Replaced results:
        2026-04-13 2026-05-07  quality 0.100000, no movement
        2026-04-25 2026-05-19  quality 0.580000, 23.600 mm
        2026-04-25 2026-05-19  quality 0.610000, -4.100 mm

      Movement since 2026-04-01, in mm:
        2026-04-01   0.000
        2026-04-13  -2.189
        2026-04-25  -4.086
        2026-05-07  -6.087
        2026-05-19  -8.386

      Pairs that worked, by season:
        Mar-May  7 of 7

      Pairs that worked, by gap:
        8-14 days   4 of 4
        15-30 days  3 of 3

      """)
  })
}

test "a growing results file may hold the row that the same run corrects to" with scenarios {
  with_network(() => {
    recorded: List<Str> = [
      "2026-04-01,2026-04-13,0.8,-3.6",
      "2026-04-01,2026-04-25,0.8,-7.2",
      "2026-04-13,2026-04-25,0.58,24.4",
    ]

    // The old row is either on record, or first recorded in this run.
    write_network("2026-04-01 2026-04-13 2026-04-25", recorded[..each(3, 0)])
    rows: List<Str> = [
      "2026-04-01,2026-04-13,0.8,-3.6",
      "2026-04-01,2026-04-25,0.8,-7.2",
      "2026-04-13,2026-04-25,0.58,24.4",
      "2026-04-13,2026-04-25,0.61,-3.6",
    ]

    write_results(rows)
    write_results(["2026-04-13,2026-04-25,0.61,-3.6"], "fixed")
    expect run_command("run net --budget 3 --results results --corrections fixed") == success("""
      3 dates. Pairs: 3 accepted (0 unchecked), 0 suspect, 0 failed, 0 pending.

      Replaced results:
        2026-04-13 2026-04-25  quality 0.580000, 24.400 mm

      Movement since 2026-04-01, in mm:
        2026-04-01   0.000
        2026-04-13  -3.600
        2026-04-25  -7.200

      Pairs that worked, by season:
        Mar-May  3 of 3

      Pairs that worked, by gap:
        8-14 days   2 of 2
        15-30 days  1 of 1

      """)

    saved = read_file("net")
    write_results(rows + ["2026-04-13,2026-04-25,0.7,-3.9"])
    write_results(["2026-04-13,2026-04-25,0.7,-3.8"], "fixed")
    expect run_command("run net --budget 3 --results results --corrections fixed") == refusal(
      2,
      "results: line 6: 2026-04-13 2026-04-25 has already finished, with a different result. "
        + "To replace it, use --corrections",
    )
    expect read_file("net") == saved
  })
}

table BadCorrection | row: Str                       | problem: Str {
  pending           | "2026-04-13,2026-04-25,0.8,-2" | "2026-04-13 2026-04-25 has no result to correct, so give this one with --results"
  untried           | "2026-04-01,2026-05-07,0.8,-2" | "2026-04-01 2026-05-07 has no result to correct, so give this one with --results"
  unknown           | "2026-04-01,2026-04-02,0.8,-2" | "2026-04-02 isn't an image date, so add it with --dates"
  malformed         | "2026-04-01,2026-04-13,80,-2"  | "expected a quality from 0 to 1"
  different         | "2026-04-01,2026-04-13,0.8,-2" | "2026-04-01 2026-04-13 has a different correction on line 2"
}

test "a bad correction is refused, along with the whole run" with scenarios {
  with_network(() => {
    write_results(["2026-04-01,2026-04-13,0.8,-2"])
    expect run_command("run net --budget 1 --dates spring --results results").stdout
      .contains("process:\n  2026-04-13 2026-04-25")
    saved = read_file("net")
    bad = each(BadCorrection.all)
    write_results(["2026-04-01,2026-04-13,0.9,-3", bad.row], "fixed")
    expect run_command("run net --budget 9 --corrections fixed")
      == refusal(2, "fixed: line 3: {bad.problem}")

    write_file("cut", "first,second,quality,movement_mm\n2026-04-01,2026-04-13,0.9,-3")
    expect run_command("run net --budget 9 --corrections cut").stderr
      .contains("cut: line 2: the file may be cut short")
    expect read_file("net") == saved
  })
}

test "setting a wrong pair aside clears the good ones" with scenarios {
  with_network(() => {
    write_network_with_a_wrong_pair()
    write_file("aside", "2026-04-25 2026-05-19\n")
    expect run_command("run net --budget 1 --set-aside aside") == success("""
      5 dates. Pairs: 5 accepted (2 unchecked), 0 suspect, 1 failed, 1 pending.

      Next pairs to process:
        2026-04-01 2026-05-07  36 days  check  73% likely to work

      Unchecked pairs:
        2026-04-25 2026-05-07
        2026-05-07 2026-05-19

      Set aside:
        2026-04-25 2026-05-19

      Movement since 2026-04-01, in mm:
        2026-04-01   0.000
        2026-04-13  -2.190
        2026-04-25  -4.085
        2026-05-07  -6.085
        2026-05-19  -8.385

      Pairs that worked, by season:
        Mar-May  6 of 7

      Pairs that worked, by gap:
        8-14 days   4 of 4
        15-30 days  2 of 3

      """)
  })
}

test "snowy dates are set aside, still take results, and come back as they were" with scenarios {
  with_network(() => {
    write_network(
      "2025-11-14 2025-11-26 2026-01-13 2026-03-14 2026-03-26",
      [
        "2025-11-14,2025-11-26,0.8,-1",
        "2025-11-26,2026-01-13,0.35,9",
        "2026-01-13,2026-03-14,0.31,-2",
        "2026-03-14,2026-03-26,0.78,-1.2",
        "2025-11-14,2026-01-13,0.12,",
      ],
      pending: ["2026-01-13 2026-03-26"],
    )
    write_file("new", "2026-01-25\n")
    write_file("aside", "2026-01-25\n2025-11-26,2026-03-14\n\n2026-01-13\n")
    expect run_command("run net --budget 1 --dates new --set-aside aside") == success("""
      4 dates. Pairs: 2 accepted (2 unchecked), 0 suspect, 0 failed, 1 pending.

      Next pairs to process:
        2025-11-26 2026-03-26  120 days  reconnect  78% likely to work

      Unchecked pairs:
        2025-11-14 2025-11-26
        2026-03-14 2026-03-26

      Set aside:
        2026-01-13
        2026-01-25
        2025-11-26 2026-03-14

      Movement since 2025-11-14, in mm:
        2025-11-14   0.000
        2025-11-26  -1.000

      Movement since 2026-03-14, in mm:
        2026-03-14   0.000
        2026-03-26  -1.200

      Pairs that worked, by season:
        Dec-Feb  2 of 3
        Mar-May  2 of 2
        Sep-Nov  2 of 3

      Pairs that worked, by gap:
        8-14 days   2 of 2
        31-60 days  2 of 3

      """)

    write_results(["2026-01-25,2026-03-14,0.2,"])
    write_file("back", "2026-01-13\n2026-03-26\n")
    write_file("aside", "2025-11-26 2026-01-13\n2026-01-25\n")
    expect run_command("run net --budget 0 --results results --restore back --set-aside aside")
      == success("""
        5 dates. Pairs: 3 accepted (3 unchecked), 0 suspect, 1 failed, 2 pending.

        Still pending from earlier runs:
          2025-11-26 2026-03-26
          2026-01-13 2026-03-26

        Unchecked pairs:
          2025-11-14 2025-11-26
          2026-01-13 2026-03-14
          2026-03-14 2026-03-26

        Set aside:
          2026-01-25
          2025-11-26 2026-01-13
          2025-11-26 2026-03-14

        Movement since 2025-11-14, in mm:
          2025-11-14   0.000
          2025-11-26  -1.000

        Movement since 2026-01-13, in mm:
          2026-01-13   0.000
          2026-03-14  -2.000
          2026-03-26  -3.200

        Pairs that worked, by season:
          Dec-Feb  2 of 4
          Mar-May  2 of 3
          Sep-Nov  2 of 3

        Pairs that worked, by gap:
          8-14 days   2 of 2
          31-60 days  2 of 4

        """)
  })
}

test "a pending pair that's set aside frees its gap, and nothing out of use is held back"
    with scenarios {
  with_network(() => {
    write_network("2026-04-01 2026-04-13 2026-04-25 2026-07-30 2026-08-11", pending: [
      "2026-04-01 2026-04-13",
      "2026-04-13 2026-04-25",
    ])
    write_file("aside", "2026-04-01 2026-04-13\n2026-08-11\n2026-04-13 2026-07-30\n")
    expect run_command("run net --budget 5 --set-aside aside --min-chance 70") == success("""
      4 dates. Pairs: 0 accepted (0 unchecked), 0 suspect, 0 failed, 2 pending.

      Next pairs to process:
        2026-04-01 2026-04-25  24 days  reconnect  77% likely to work

      Held back by --min-chance 70:
        2 pairs that would join separated dates, up to 61% likely to work

      Still pending from earlier runs:
        2026-04-13 2026-04-25

      Set aside:
        2026-08-11
        2026-04-01 2026-04-13
        2026-04-13 2026-07-30

      Dates with no accepted pair, so their movement is unknown:
        2026-04-01
        2026-04-13
        2026-04-25
        2026-07-30

      """)
  })
}

test "a pair that's out of use takes a correction, and the JSON lists both" with scenarios {
  with_network(() => {
    write_network_with_a_wrong_pair(pending: ["2026-04-13 2026-05-19"])
    saved = read_file("net")
    write_file("aside", "2026-05-07\n")
    write_results(["2026-04-01,2026-04-13,0.9,-2.0", "2026-04-13,2026-05-19,0.6,-6.0"], "fixed")
    expect run_command("run net --budget 3 --set-aside aside --corrections fixed") == refusal(
      2,
      "fixed: line 3: 2026-04-13 2026-05-19 has no result to correct, so give this one with --results",
    )
    expect read_file("net") == saved

    write_file("aside", "2026-04-25 2026-05-19\n2026-04-01\n")
    write_results(["2026-04-13,2026-05-07,0.45,-3.9", "2026-04-01,2026-04-25,0.7,-4.0"], "fixed")
    expect run_command("run net --budget 0 --set-aside aside --corrections fixed --json").stdout
      == [
        `{"counts":{"dates":4,"accepted":4,"unchecked":1,"suspect":0,"failed":0,"pending":1},`,
        `"next":[],"held_back":null,`,
        `"pending":[{"first":"2026-04-13","second":"2026-05-19"}],`,
        `"suspects":[],"unchecked":[{"first":"2026-05-07","second":"2026-05-19"}],`,
        `"set_aside":{"dates":["2026-04-01"],"pairs":[{"first":"2026-04-25","second":"2026-05-19"}]},`,
        `"replaced":[{"pair":{"first":"2026-04-01","second":"2026-04-25"},`,
        `"quality":0.640000,"movement_mm":-4.200},`,
        `{"pair":{"first":"2026-04-13","second":"2026-05-07"},`,
        `"quality":0.100000,"movement_mm":null}],`,
        `"history":[{"points":[{"date":"2026-04-13","movement_mm":0.000},`,
        `{"date":"2026-04-25","movement_mm":-1.826},{"date":"2026-05-07","movement_mm":-3.855},`,
        `{"date":"2026-05-19","movement_mm":-6.155}]}],"unconnected":[],`,
        `"seasons":[{"name":"Mar-May","tried":7,"worked":7}],`,
        `"gaps":[{"name":"8-14 days","tried":4,"worked":4},`,
        `{"name":"15-30 days","tried":3,"worked":3}]}`,
        "\n",
      ].join("")
  })
}

test "a date and its pair are set aside and restored apart, and only as they're named"
    with scenarios {
  with_network(() => {
    write_file("date", "2026-04-01\n")
    write_file("pair", "2026-04-01 2026-04-13\n")
    (first, second) = each(("date", "pair"), ("pair", "date"))
    expect run_command("run net --budget 1 --dates spring").exit_code == 0
    before = run_command("show net")
    expect run_command("run net --budget 0 --set-aside {first}").stdout.contains(" 0 pending")
    saved = read_file("net")
    for again in ["--set-aside {first}", "--restore {second}", "--dates spring"] {
      expect run_command("run net --budget 0 {again}").exit_code == 0
      expect read_file("net") == saved
    }

    expect run_command("run net --budget 0 --set-aside {second} --restore {first}").stdout
      .contains(" 0 pending")
    expect run_command("run net --budget 0 --restore {second}") == before
  })
}

test "a bad line to set aside or restore is refused, along with the whole run" with scenarios {
  with_network(() => {
    saved = read_file("net")
    (line, problem) = each(
      ("2026-04-02", "2026-04-02 isn't an image date, so add it with --dates"),
      ("2026-04-01 2026-04-02", "2026-04-02 isn't an image date, so add it with --dates"),
      ("2026-04-02 2026-04-13", "2026-04-02 isn't an image date, so add it with --dates"),
      ("2026-04-13 2026-04-01", "the first date has to be the earlier one"),
      ("winter", "expected a date such as 2026-03-14"),
    )

    write_file("bad", "2026-04-25\n\n{line}\n")
    expect run_command("run net --budget 9 --dates spring {each("--set-aside", "--restore")} bad")
      == refusal(2, "bad: line 3: {problem}")
    expect read_file("net") == saved
  })
}

test "nothing is both set aside and restored in one run" with scenarios {
  with_network(() => {
    saved = read_file("net")
    item = each("2026-04-01", "2026-04-01 2026-04-13")
    write_file("aside", "{item}\n")
    write_file("back", "2026-04-25\n{item.replace(" ", ",")}\n")
    expect run_command("run net --budget 9 --dates spring --set-aside aside --restore back")
      == refusal(2, "back: line 2: {item} is also set aside in this run, by line 1 of aside")
    expect read_file("net") == saved
  })
}

// The last pair has `last_movement`, which makes its triangle add up unless it's changed.
fn write_sinking_network(last_movement: Str = "-6.9") {
  write_network("{spring}2026-05-31", [
    "2026-04-01,2026-04-13,0.82,-2.1",
    "2026-04-13,2026-04-25,0.77,-1.8",
    "2026-04-01,2026-04-25,0.64,-4.2",
    "2026-04-25,2026-05-07,0.71,-3",
    "2026-05-07,2026-05-31,0.74,-3.3",
    "2026-04-25,2026-05-31,0.58,{last_movement}",
  ])
}

fn warned(stdout: Str, counts: Str) -> CommandResult {
  stderr =
    "warning: this history has unchecked pairs ({counts} accepted), so the rate may be wrong\n"
  CommandResult { stdout, stderr }
}

test "a rate that rests on unchecked pairs comes with a warning" with scenarios {
  with_network(() => {
    write_network(spring, [
      "2026-04-01,2026-04-13,0.8,-2",
      "2026-04-01,2026-04-25,0,",
      "2026-04-01,2026-05-07,0.8,-6",
      "2026-04-13,2026-04-25,0.8,26",
      "2026-04-13,2026-05-07,0,",
      "2026-04-25,2026-05-07,0.8,-2",
    ])
    expect run_command("rate net")
      == warned("66.962 mm a year, from 2026-04-01 to 2026-05-07 (4 dates)\n", "4 of 4")
  })
}

test "the warning counts the whole history that's fitted, and no other" with scenarios {
  with_network(() => {
    write_network("{spring}2026-05-19 2026-05-31", [
      "2026-04-01,2026-04-13,0.8,-3.6",
      "2026-04-25,2026-05-07,0.8,-3.6",
      "2026-05-07,2026-05-19,0.8,-3.6",
      "2026-05-07,2026-05-31,0.8,-7.2",
      "2026-05-19,2026-05-31,0.8,-3.6",
    ])
    rate = `{"first":"2026-05-07","last":"2026-05-31","dates":3,"mm_per_year":-109.575}` + "\n"
    expect run_command("rate net --from 2026-05-07 --json") == warned(rate, "1 of 4")

    write_file("aside", "2026-04-25\n")
    expect run_command("run net --budget 0 --set-aside aside").stdout.contains("(1 unchecked)")
    expect run_command("rate net --from 2026-05-07 --json") == success(rate)
  })
}

test "the rate is of the whole history or of a period, and changes no file" with scenarios {
  with_network(() => {
    write_sinking_network()
    saved = read_file("net")
    expect run_command(each("rate net", "rate net --from 2026-04-01 --to 2026-05-31"))
      == success("-66.809 mm a year, from 2026-04-01 to 2026-05-31 (5 dates)\n")
    expect run_command("rate net --from 2026-04-02 --to 2026-05-07 --json") == success(
      `{"first":"2026-04-13","last":"2026-05-07","dates":3,"mm_per_year":-77.372}` + "\n"
    )
    expect run_command("rate net --json --json") == run_command("rate net --json")
    expect read_file("net") == saved
  })
}

test "the rate leaves out suspects and what's set aside, and follows a correction" with scenarios {
  with_network(() => {
    write_sinking_network("23.6")
    expect run_command("rate net --from 2026-04-13")
      == success("-57.679 mm a year, from 2026-04-13 to 2026-04-25 (2 dates)\n")

    write_file("aside", "2026-04-01\n")
    write_results(["2026-04-25,2026-05-31,0.61,-6.1"], "fixed")
    expect run_command("run net --budget 0 --set-aside aside --corrections fixed").exit_code == 0
    expect run_command("rate net")
      == warned("-61.841 mm a year, from 2026-04-13 to 2026-05-31 (4 dates)\n", "1 of 4")
  })
}

test "a rate's tie goes to the even digit, and zero has no sign" with scenarios {
  with_network(() => {
    write_network("2024-02-23 2024-03-06", ["2024-02-23,2024-03-06,0.8,0.024"])
    expect run_command("rate net")
      == warned("0.730 mm a year, from 2024-02-23 to 2024-03-06 (2 dates)\n", "1 of 1")

    write_network("2023-06-01 2026-06-03", ["2023-06-01,2026-06-03,0.5,-0.001"])
    expect run_command("rate net")
      == warned("0.000 mm a year, from 2023-06-01 to 2026-06-03 (2 dates)\n", "1 of 1")
    expect run_command("rate net --json") == warned(
      `{"first":"2023-06-01","last":"2026-06-03","dates":2,"mm_per_year":0.000}` + "\n",
      "1 of 1",
    )
  })
}

test "there's no rate for fewer than two dates" with scenarios {
  with_network(() => {
    form = each("", " --json")
    too_few = "no rate: it takes two dates with a known movement, and the period has"
    expect run_command("rate net{form}") == refusal(4, "{too_few} none")

    write_sinking_network()
    expect run_command("rate net --from 2026-06-01{form}") == refusal(4, "{too_few} none")
    expect run_command("rate net --to 2026-04-12{form}") == refusal(4, "{too_few} only 2026-04-01")
    expect run_command("rate net --from 2026-04-13 --to 2026-04-13{form}")
      == refusal(4, "{too_few} only 2026-04-13")
  })
}

test "there's no rate across a gap in the history, until a pair spans it" with scenarios {
  with_network(() => {
    write_results(["2026-04-01,2026-04-13,0.8,-12", "2026-04-25,2026-05-07,0.8,-24"])
    expect run_command("run net --budget 9 --dates spring --results results").exit_code == 0
    expect run_command("rate net{each("", " --json", " --to 2026-04-25", " --from 2026-04-13")}")
      == refusal(
        4,
        "no rate: no chain of accepted pairs joins 2026-04-13 and 2026-04-25. "
          + "Use --from and --to to keep within one movement history",
      )
    expect run_command("rate net --to 2026-04-24")
      == warned("-365.250 mm a year, from 2026-04-01 to 2026-04-13 (2 dates)\n", "1 of 1")
    expect run_command("rate net --from 2026-04-14")
      == warned("-730.500 mm a year, from 2026-04-25 to 2026-05-07 (2 dates)\n", "1 of 1")

    // The chain between these two dates leaves the period on both sides.
    write_results(["2026-04-01,2026-05-07,0.8,-48"])
    expect run_command("run net --budget 0 --results results").exit_code == 0
    expect run_command("rate net --from 2026-04-13 --to 2026-04-25")
      == warned("-365.250 mm a year, from 2026-04-13 to 2026-04-25 (2 dates)\n", "3 of 3")
  })
}

test "a period that's malformed or backward is refused" with scenarios {
  with_network(() => {
    write_sinking_network()
    expect run_command("rate net --from 2026-05-07 --to 2026-04-13")
      == refusal(2, "--from is later than --to (see --help)")
    option = each("--from", "--to")
    date = each("2026-02-30", "2026-4-1", "May")
    expect run_command("rate net {option} {date}")
      == refusal(2, "{option} must be a date, such as 2026-01-02 (see --help)")
    expect run_command("rate net {option} 2026-04-13 {option} 2026-04-25")
      == refusal(2, "{option} was given twice (see --help)")
  })
}

test "a rate that can't be printed is a failure, as for show" with scenarios {
  with_network(() => {
    write_sinking_network()
    process = start_command("rate net")
    process.close_output()
    expect process.wait_for_exit(1m) == 3
  })
}

// Each kind of command that can meet another on one network.
table Job       | arguments: Str {
  order         | "run net --budget 2 --dates summer"
  record        | "run net --budget 1 --dates summer --results results"
  set_aside     | "run net --budget 1 --set-aside aside"
  restore       | "run net --budget 1 --restore aside"
  correct       | "run net --budget 0 --corrections fixed"
  correct_again | "run net --budget 0 --corrections refixed"
  show          | "show net"
  rate          | "rate net"
}

// These are for `write_network_with_a_wrong_pair`. The result is for one of the pairs that `order`
// would choose, and the rest overrule the wrong pair.
fn write_job_files() {
  write_file("summer", "2026-06-01\n2026-06-13\n2026-06-25\n2026-07-07\n")
  write_results(["2026-06-01,2026-06-13,0.1,"])
  write_file("aside", "2026-04-25 2026-05-19\n")
  write_results(["2026-04-25,2026-05-19,0.61,-4.1"], "fixed")
  write_results(["2026-04-25,2026-05-19,0.66,-4.3"], "refixed")
}

test "two commands at once act as if one ran after the other" with scenarios {
  with_network(() => {
    write_network_with_a_wrong_pair()
    write_job_files()
    check_concurrent(each(Job.all).arguments, each(Job.all).arguments)
  })
}

test "two of those commands compete for one pair" with scenarios {
  with_network(() => {
    write_network_with_a_wrong_pair()
    write_job_files()
    expect run_command(Job.order.arguments).stdout.contains("2026-06-01 2026-06-13  12 days")
  })
}

test "whatever fails, a run that overrules is saved whole or not at all" with scenarios {
  with_network(() => {
    write_network_with_a_wrong_pair()
    write_job_files()
    check_all_or_nothing("run net --budget 9 --set-aside aside --corrections fixed", reads: [
      "show net",
    ])
  })
}

// This is `write_network_with_a_wrong_pair` with one pair pending, as it was saved before anything
// could be set aside or replaced.
const old_file = [
  `{"thresholds":{"min_quality":0.300000,"tolerance":5.000,"min_chance":0},`,
  `"dates":["2026-04-01","2026-04-13","2026-04-25","2026-05-07","2026-05-19"],"pairs":[`,
  `[{"first":"2026-04-01","second":"2026-04-13"},`,
  `{"finished":{"quality":0.820000,"movement":-2.100}}],`,
  `[{"first":"2026-04-13","second":"2026-04-25"},`,
  `{"finished":{"quality":0.770000,"movement":-1.800}}],`,
  `[{"first":"2026-04-01","second":"2026-04-25"},`,
  `{"finished":{"quality":0.640000,"movement":-4.200}}],`,
  `[{"first":"2026-04-25","second":"2026-05-07"},`,
  `{"finished":{"quality":0.710000,"movement":-2.000}}],`,
  `[{"first":"2026-05-07","second":"2026-05-19"},`,
  `{"finished":{"quality":0.740000,"movement":-2.300}}],`,
  `[{"first":"2026-04-25","second":"2026-05-19"},`,
  `{"finished":{"quality":0.580000,"movement":23.600}}],`,
  `[{"first":"2026-04-13","second":"2026-05-07"},`,
  `{"finished":{"quality":0.100000}}],`,
  `[{"first":"2026-04-13","second":"2026-05-19"},"pending"]]}`,
  "\n",
].join("")

test "a command answers for an old file as for a new one, and only a run brings it up to date"
    with scenarios {
  with_network(() => {
    write_job_files()
    job = each(Job.all)
    command = "{job.arguments}{each("", " --json")}"
    write_network_with_a_wrong_pair(pending: ["2026-04-13 2026-05-19"])
    answer = run_command(command)
    saved = read_file("net")
    expect answer.exit_code == 0

    write_file("net", old_file)
    expect run_command(command) == answer
    expect read_file("net") == if job is :show | :rate { old_file } else { saved }
  })
}

test "a run that's refused leaves an old file as it is" with scenarios {
  with_network(() => {
    write_file("net", old_file)
    write_results([each("2026-04-13,2026-05-19,0.6,-6", "2026-04-01,2026-04-13,0.9,\"")], "fixed")
    expect run_command("run net --budget 3 --corrections fixed").exit_code == 2
    expect read_file("net") == old_file
  })
}

test "two commands at once on an old file act as if one ran after the other" with scenarios {
  with_network(() => {
    write_file("net", old_file)
    write_job_files()
    check_concurrent(each(Job.all).arguments, each(Job.all).arguments)
  })
}

test "whatever fails, an old file is brought up to date whole or not at all" with scenarios {
  with_network(() => {
    write_file("net", old_file)
    write_job_files()
    check_all_or_nothing("run net --budget 9 --set-aside aside --corrections fixed", reads: [
      "show net",
    ])
  })
}

test "whatever fails, a run is saved whole or not at all" with scenarios {
  with_network(() => {
    write_results(["2026-04-01,2026-04-13,0.8,-2"])
    check_all_or_nothing("run net --budget 9 --dates spring --results results", reads: ["show net"])
  })
}

// The columns come in another order, and some figures are just on the thresholds that are given.
fn run_on_a_spreadsheet() -> CommandResult {
  write_file("dates", "2026-10-19\n2026-09-25\n2026-09-13\n2026-09-01\n2026-08-20\n")
  write_file(
    "results",
    "\u{feff}Job,Movement_mm,Quality,Second,First\r\n"
      + "j1,-2,0.8,2026-09-01,2026-08-20\r\n"
      + "j2,-3,0.25,2026-09-13,2026-09-01\r\n"
      + "j3,-12,0.5,2026-09-13,2026-08-20\r\n"
      + "j4,NaN,0.9,2026-09-25,2026-09-13\r\n"
      + "j5,-4.8,0.7,2026-10-19,2026-09-25\r\n",
  )

  run_command("run net --budget 1 --dates dates --results results --min-quality 0.25 --tolerance 7")
}

test "a spreadsheet's results are judged by the run's thresholds, and refusals change nothing"
    with scenarios {
  with_network(() => {
    counts = "5 dates. Pairs: 4 accepted (1 unchecked), 0 suspect, 1 failed, 1 pending.\n\n"
    next = "Next pairs to process:\n  2026-09-01 2026-09-25  24 days  reconnect  84% likely to work"
    findings = """


      Unchecked pairs:
        2026-09-25 2026-10-19

      Movement since 2026-08-20, in mm:
        2026-08-20    0.000
        2026-09-01   -3.207
        2026-09-13  -10.069

      Movement since 2026-09-25, in mm:
        2026-09-25   0.000
        2026-10-19  -4.800

      Pairs that worked, by season:
        Jun-Aug  2 of 2
        Sep-Nov  4 of 5

      Pairs that worked, by gap:
        8-14 days   2 of 3
        15-30 days  2 of 2

      """
    expect run_on_a_spreadsheet() == success(counts + next + findings)

    expect run_command("init net") == refusal(1, "net: it already exists")
    expect run_command("rate net") == refusal(
      4,
      "no rate: no chain of accepted pairs joins 2026-09-13 and 2026-09-25. "
        + "Use --from and --to to keep within one movement history",
    )

    write_file("aside", "2026-10-19\n2026-08-20 2026-09-13\n")
    write_file("back", "2026-08-20,2026-09-13\n")
    expect run_command("run net --budget 3 --tolerance 1 --set-aside aside --restore back")
      == refusal(
        2,
        "back: line 1: 2026-08-20 2026-09-13 is also set aside in this run, by line 2 of aside",
      )
    expect run_command("show net")
      == success("{counts}Still pending from earlier runs:\n  2026-09-01 2026-09-25{findings}")
  })
}

test "a tolerance that's just below a triangle's miss makes its pairs suspect" with scenarios {
  with_network(() => {
    expect run_on_a_spreadsheet().exit_code == 0
    off = `"triangles":{"closed":0,"failed":1,"worst_miss_mm":7.000}`
    expect run_command("run net --budget 0 --tolerance 6.999 --json") == success(
      [
        `{"counts":{"dates":5,"accepted":1,"unchecked":1,"suspect":3,"failed":1,"pending":1},`,
        `"next":[],"held_back":null,"pending":[{"first":"2026-09-01","second":"2026-09-25"}],`,
        `"suspects":[{"pair":{"first":"2026-08-20","second":"2026-09-01"},` + off + "},",
        `{"pair":{"first":"2026-08-20","second":"2026-09-13"},` + off + "},",
        `{"pair":{"first":"2026-09-01","second":"2026-09-13"},` + off + "}],",
        `"unchecked":[{"first":"2026-09-25","second":"2026-10-19"}],`,
        `"set_aside":{"dates":[],"pairs":[]},"replaced":[],`,
        `"history":[{"points":[{"date":"2026-09-25","movement_mm":0.000},`,
        `{"date":"2026-10-19","movement_mm":-4.800}]}],`,
        `"unconnected":["2026-08-20","2026-09-01","2026-09-13"],`,
        `"seasons":[{"name":"Jun-Aug","tried":2,"worked":2},`,
        `{"name":"Sep-Nov","tried":5,"worked":4}],`,
        `"gaps":[{"name":"8-14 days","tried":3,"worked":2},`,
        `{"name":"15-30 days","tried":2,"worked":2}]}`,
        "\n",
      ].join("")
    )
  })
}

test "a file that has set_aside without replaced is damaged, and not old" with scenarios {
  with_network(() => {
    contents = [
      `{"thresholds":{"min_quality":0.300000,"tolerance":5.000,"min_chance":0},`,
      `"dates":["2026-08-20","2026-09-01"],"pairs":[[{"first":"2026-08-20","second":"2026-09-01"},`,
      `{"finished":{"quality":0.800000,"movement":-2.000}}]],"set_aside":[]}`,
      "\n",
    ].join("")
    expect_damaged(contents, `"replaced": is needed`)
  })
}
