// What a run takes or refuses, of its options, dates and results.
import server/scenarios { read_file, run_command, write_file }
import /src/main { refusal, spring, success, with_network, write_network, write_results }

fn write_noted_results(notes: [Str; 3]) {
  write_file(
    "noted",
    """
      first,second,quality,movement_mm,note
      2026-04-01,2026-04-13,0.8,-3.6,{notes[0]}
      2026-04-13,2026-04-25,0.8,-3.6,{notes[1]}
      2026-04-25,2026-05-07,0.8,-3.6,{notes[2]}

      """,
  )
}

test "dates are remembered, and one that's given twice counts once" with scenarios {
  with_network(() => {
    write_file("more", "2026-05-07\n2026-03-20\n")
    expect run_command("run net --budget 0 --dates spring").stdout.starts_with("4 dates")
    expect run_command("run net --budget 0 --dates more").stdout.starts_with("5 dates")
    expect run_command("show net").stdout.starts_with("5 dates")
  })
}

test "a bad date is refused, along with the rest of its file" with scenarios {
  with_network(() => {
    write_file("bad", "2026-04-01\n1 May\n")
    expect run_command("run net --budget 0 --dates bad")
      == refusal(2, "bad: line 2: expected a date such as 2026-03-14")
    expect run_command("run net --budget 0 --dates absent")
      == refusal(2, "absent: no such file or folder")
    expect run_command("show net").stdout.starts_with("0 dates")
  })
}

test "a bad result is refused, along with the whole run" with scenarios {
  with_network(() => {
    saved = read_file("net")
    write_results(["2026-04-01,2026-04-13,0.8,-2", "2026-04-13,2026-04-25,80,-2"])
    expect run_command("run net --budget 9 --dates spring --tolerance 1 --results results")
      == refusal(2, "results: line 3: expected a quality from 0 to 1")
    expect run_command("run net --budget 9 --dates spring --results absent")
      == refusal(2, "absent: no such file or folder")
    expect read_file("net") == saved
  })
}

test "an option that's given twice is refused, since one of its values would be lost"
    with scenarios {
  with_network(() => {
    saved = read_file("net")
    write_file("more", "2026-03-20\n")
    write_file("others", "first,second,quality,movement_mm\n2026-04-13,2026-04-25,0.8,-2\n")
    write_results(["2026-04-01,2026-04-13,0.8,-2"])
    (option, value) = each(("--results", "others"), ("--dates", "more"), ("--budget", "9"))
    expect run_command("run net {option} {value} --budget 1 --dates spring --results results")
      == refusal(2, "{option} was given twice (see --help)")
    expect read_file("net") == saved
  })
}

test "a result may be given again, but a different one is refused" with scenarios {
  with_network(() => {
    write_results(["2026-04-01,2026-04-13,0.8,-2"])
    expect run_command("run net --budget 0 --dates spring --results results").exit_code == 0
    saved = read_file("net")
    expect run_command("run net --budget 0 --results results").exit_code == 0

    write_results(["2026-04-13,2026-04-25,0.8,-2", "2026-04-01,2026-04-13,0.8,-3"])
    expect run_command("run net --budget 0 --results results") == refusal(
      2,
      "results: line 3: 2026-04-01 2026-04-13 has already finished, with a different result. "
        + "To replace it, use --corrections",
    )
    expect read_file("net") == saved
  })
}

test "a result for an unknown date is refused, along with the whole run" with scenarios {
  with_network(() => {
    saved = read_file("net")
    write_results([each("2026-04-01,2026-04-02,0.8,-2", "2026-04-02,2026-04-13,0.8,-2")])
    expect run_command("run net --budget 0 --dates spring --results results")
      == refusal(2, "results: line 2: 2026-04-02 isn't an image date, so add it with --dates")
    expect read_file("net") == saved
  })
}

test "a no-data marker is a failed comparison, and not a movement" with scenarios {
  with_network(() => {
    write_file("dates", "2026-04-01\n2026-04-13\n2026-04-25\n")
    write_results(["2026-04-01,2026-04-13,0.8,-2", "2026-04-13,2026-04-25,0.6,-9999"])
    expect run_command("run net --budget 3 --dates dates --results results") == success("""
      3 dates. Pairs: 1 accepted (1 unchecked), 0 suspect, 1 failed, 1 pending.

      Next pairs to process:
        2026-04-01 2026-04-25  24 days  reconnect  63% likely to work

      Unchecked pairs:
        2026-04-01 2026-04-13

      Movement since 2026-04-01, in mm:
        2026-04-01   0.000
        2026-04-13  -2.000

      Dates with no accepted pair, so their movement is unknown:
        2026-04-25

      Pairs that worked, by season:
        Mar-May  1 of 2

      Pairs that worked, by gap:
        8-14 days  1 of 2

      """)
  })
}

test "a marker that's already recorded has failed too, and may be given again" with scenarios {
  with_network(() => {
    saved = [
      `{"thresholds":{"min_quality":0.300000,"tolerance":5.000,"min_chance":0},`,
      `"dates":["2026-04-01","2026-04-13","2026-04-25","2026-05-07"],"pairs":[`,
      `[{"first":"2026-04-01","second":"2026-04-13"},`,
      `{"finished":{"quality":0.800000,"movement":-9998.999}}],`,
      `[{"first":"2026-04-13","second":"2026-04-25"},`,
      `{"finished":{"quality":0.600000,"movement":9999.000}}],`,
      `[{"first":"2026-04-25","second":"2026-05-07"},`,
      `{"finished":{"quality":0.700000,"movement":-32768.000}}]],`,
      `"set_aside":[],"replaced":[]}`,
      "\n",
    ].join("")
    write_file("net", saved)
    write_results([
      "2026-04-01,2026-04-13,0.8,-9998.999",
      "2026-04-13,2026-04-25,0.6,9999",
      "2026-04-25,2026-05-07,0.7,-32768",
    ])
    expect run_command(each("run net --budget 0 --results results", "show net")) == success("""
      4 dates. Pairs: 1 accepted (1 unchecked), 0 suspect, 2 failed, 0 pending.

      Unchecked pairs:
        2026-04-01 2026-04-13

      Movement since 2026-04-01, in mm:
        2026-04-01      0.000
        2026-04-13  -9998.999

      Dates with no accepted pair, so their movement is unknown:
        2026-04-25
        2026-05-07

      Pairs that worked, by season:
        Mar-May  1 of 3

      Pairs that worked, by gap:
        8-14 days  1 of 3

      """)
    expect read_file("net") == saved
  })
}

test "a results file that's cut short is refused, so the whole one can follow" with scenarios {
  with_network(() => {
    write_file("dates", "2026-04-01\n2026-04-13\n2026-04-25")
    expect run_command("run net --budget 0 --dates dates").exit_code == 0
    saved = read_file("net")
    write_results(["2026-04-01,2026-04-13,0.8,-2", "2026-04-13,2026-04-25,0.6,-12.5"])
    whole = read_file("results") else panic("it was just written")
    write_file("cut", whole.trim_suffix("2.5\n"))
    expect run_command("run net --budget 1 --results cut") == refusal(
      2,
      "cut: line 3: the file may be cut short. If it's whole, add a line break after its last row",
    )
    expect read_file("net") == saved

    expect run_command("run net --budget 1 --results results") == success("""
      3 dates. Pairs: 2 accepted (2 unchecked), 0 suspect, 0 failed, 1 pending.

      Next pairs to process:
        2026-04-01 2026-04-25  24 days  check  86% likely to work

      Unchecked pairs:
        2026-04-01 2026-04-13
        2026-04-13 2026-04-25

      Movement since 2026-04-01, in mm:
        2026-04-01    0.000
        2026-04-13   -2.000
        2026-04-25  -14.500

      Pairs that worked, by season:
        Mar-May  2 of 2

      Pairs that worked, by gap:
        8-14 days  2 of 2

      """)
  })
}

test "bare ditto marks are refused, and quoted ones are read" with scenarios {
  with_network(() => {
    write_network(spring)
    saved = read_file("net")
    write_noted_results(["clear", `"`, `"`])
    expect run_command("run net --budget 1 {each("--results", "--corrections")} noted") == refusal(
      2,
      "noted: line 3: a quote is still open at a line break, which no cell may hold. "
        + "Look for a stray quote",
    )
    expect read_file("net") == saved

    write_noted_results([`"clear, dry"`, `""""`, `""""`])
    expect run_command("run net --budget 0 --results noted") == success("""
      4 dates. Pairs: 3 accepted (3 unchecked), 0 suspect, 0 failed, 0 pending.

      Unchecked pairs:
        2026-04-01 2026-04-13
        2026-04-13 2026-04-25
        2026-04-25 2026-05-07

      Movement since 2026-04-01, in mm:
        2026-04-01    0.000
        2026-04-13   -3.600
        2026-04-25   -7.200
        2026-05-07  -10.800

      Pairs that worked, by season:
        Mar-May  3 of 3

      Pairs that worked, by gap:
        8-14 days  3 of 3

      """)
  })
}
