// Taking dates and pairs out of use, and bringing them back.
import server/scenarios { read_file, run_command, write_file }
import /src/main {
  refusal, success, with_network, write_network, write_network_with_a_wrong_pair, write_results,
}

test "setting a wrong pair aside clears the good ones" with scenarios {
  with_network(() => {
    write_network_with_a_wrong_pair()
    write_file("aside", "2026-04-25 2026-05-19\n")
    expect run_command("run net --budget 1 --set-aside aside") == success("""
      5 dates. Pairs: 5 accepted (2 unchecked), 0 suspect, 1 failed, 1 pending.

      Next pairs to process:
        2026-04-01 2026-05-07  36 days  check  73% likely to work

      Unchecked pairs:
        2026-04-25 2026-05-07
        2026-05-07 2026-05-19

      Set aside:
        2026-04-25 2026-05-19

      Movement since 2026-04-01, in mm:
        2026-04-01   0.000
        2026-04-13  -2.190
        2026-04-25  -4.085
        2026-05-07  -6.085
        2026-05-19  -8.385

      Pairs that worked, by season:
        Mar-May  6 of 7

      Pairs that worked, by gap:
        8-14 days   4 of 4
        15-30 days  2 of 3

      """)
  })
}

test "snowy dates are set aside, still take results, and come back as they were" with scenarios {
  with_network(() => {
    write_network(
      "2025-11-14 2025-11-26 2026-01-13 2026-03-14 2026-03-26",
      [
        "2025-11-14,2025-11-26,0.8,-1",
        "2025-11-26,2026-01-13,0.35,9",
        "2026-01-13,2026-03-14,0.31,-2",
        "2026-03-14,2026-03-26,0.78,-1.2",
        "2025-11-14,2026-01-13,0.12,",
      ],
      pending: ["2026-01-13 2026-03-26"],
    )
    write_file("new", "2026-01-25\n")
    write_file("aside", "2026-01-25\n2025-11-26,2026-03-14\n\n2026-01-13\n")
    expect run_command("run net --budget 1 --dates new --set-aside aside") == success("""
      4 dates. Pairs: 2 accepted (2 unchecked), 0 suspect, 0 failed, 1 pending.

      Next pairs to process:
        2025-11-26 2026-03-26  120 days  reconnect  78% likely to work

      Unchecked pairs:
        2025-11-14 2025-11-26
        2026-03-14 2026-03-26

      Set aside:
        2026-01-13
        2026-01-25
        2025-11-26 2026-03-14

      Movement since 2025-11-14, in mm:
        2025-11-14   0.000
        2025-11-26  -1.000

      Movement since 2026-03-14, in mm:
        2026-03-14   0.000
        2026-03-26  -1.200

      Pairs that worked, by season:
        Dec-Feb  2 of 3
        Mar-May  2 of 2
        Sep-Nov  2 of 3

      Pairs that worked, by gap:
        8-14 days   2 of 2
        31-60 days  2 of 3

      """)

    write_results(["2026-01-25,2026-03-14,0.2,"])
    write_file("back", "2026-01-13\n2026-03-26\n")
    write_file("aside", "2025-11-26 2026-01-13\n2026-01-25\n")
    expect run_command("run net --budget 0 --results results --restore back --set-aside aside")
      == success("""
        5 dates. Pairs: 3 accepted (3 unchecked), 0 suspect, 1 failed, 2 pending.

        Still pending from earlier runs:
          2025-11-26 2026-03-26
          2026-01-13 2026-03-26

        Unchecked pairs:
          2025-11-14 2025-11-26
          2026-01-13 2026-03-14
          2026-03-14 2026-03-26

        Set aside:
          2026-01-25
          2025-11-26 2026-01-13
          2025-11-26 2026-03-14

        Movement since 2025-11-14, in mm:
          2025-11-14   0.000
          2025-11-26  -1.000

        Movement since 2026-01-13, in mm:
          2026-01-13   0.000
          2026-03-14  -2.000
          2026-03-26  -3.200

        Pairs that worked, by season:
          Dec-Feb  2 of 4
          Mar-May  2 of 3
          Sep-Nov  2 of 3

        Pairs that worked, by gap:
          8-14 days   2 of 2
          31-60 days  2 of 4

        """)
  })
}

test "a pending pair that's set aside frees its gap, and nothing out of use is held back"
    with scenarios {
  with_network(() => {
    write_network("2026-04-01 2026-04-13 2026-04-25 2026-07-30 2026-08-11", pending: [
      "2026-04-01 2026-04-13",
      "2026-04-13 2026-04-25",
    ])
    write_file("aside", "2026-04-01 2026-04-13\n2026-08-11\n2026-04-13 2026-07-30\n")
    expect run_command("run net --budget 5 --set-aside aside --min-chance 70") == success("""
      4 dates. Pairs: 0 accepted (0 unchecked), 0 suspect, 0 failed, 2 pending.

      Next pairs to process:
        2026-04-01 2026-04-25  24 days  reconnect  77% likely to work

      Held back by --min-chance 70:
        2 pairs that would join separated dates, up to 61% likely to work

      Still pending from earlier runs:
        2026-04-13 2026-04-25

      Set aside:
        2026-08-11
        2026-04-01 2026-04-13
        2026-04-13 2026-07-30

      Dates with no accepted pair, so their movement is unknown:
        2026-04-01
        2026-04-13
        2026-04-25
        2026-07-30

      """)
  })
}

test "a pair that's out of use takes a correction, and the JSON lists both" with scenarios {
  with_network(() => {
    write_network_with_a_wrong_pair(pending: ["2026-04-13 2026-05-19"])
    saved = read_file("net")
    write_file("aside", "2026-05-07\n")
    write_results(["2026-04-01,2026-04-13,0.9,-2.0", "2026-04-13,2026-05-19,0.6,-6.0"], "fixed")
    expect run_command("run net --budget 3 --set-aside aside --corrections fixed") == refusal(
      2,
      "fixed: line 3: 2026-04-13 2026-05-19 has no result to correct, so give this one with --results",
    )
    expect read_file("net") == saved

    write_file("aside", "2026-04-25 2026-05-19\n2026-04-01\n")
    write_results(["2026-04-13,2026-05-07,0.45,-3.9", "2026-04-01,2026-04-25,0.7,-4.0"], "fixed")
    expect run_command("run net --budget 0 --set-aside aside --corrections fixed --json").stdout
      == [
        `{"counts":{"dates":4,"accepted":4,"unchecked":1,"suspect":0,"failed":0,"pending":1},`,
        `"next":[],"held_back":null,`,
        `"pending":[{"first":"2026-04-13","second":"2026-05-19"}],`,
        `"suspects":[],"unchecked":[{"first":"2026-05-07","second":"2026-05-19"}],`,
        `"set_aside":{"dates":["2026-04-01"],"pairs":[{"first":"2026-04-25","second":"2026-05-19"}]},`,
        `"replaced":[{"pair":{"first":"2026-04-01","second":"2026-04-25"},`,
        `"quality":0.640000,"movement_mm":-4.200},`,
        `{"pair":{"first":"2026-04-13","second":"2026-05-07"},`,
        `"quality":0.100000,"movement_mm":null}],`,
        `"history":[{"points":[{"date":"2026-04-13","movement_mm":0.000},`,
        `{"date":"2026-04-25","movement_mm":-1.826},{"date":"2026-05-07","movement_mm":-3.855},`,
        `{"date":"2026-05-19","movement_mm":-6.155}]}],"unconnected":[],`,
        `"seasons":[{"name":"Mar-May","tried":7,"worked":7}],`,
        `"gaps":[{"name":"8-14 days","tried":4,"worked":4},`,
        `{"name":"15-30 days","tried":3,"worked":3}]}`,
        "\n",
      ].join("")
  })
}

test "a date and its pair are set aside and restored apart, and only as they're named"
    with scenarios {
  with_network(() => {
    write_file("date", "2026-04-01\n")
    write_file("pair", "2026-04-01 2026-04-13\n")
    (first, second) = each(("date", "pair"), ("pair", "date"))
    expect run_command("run net --budget 1 --dates spring").exit_code == 0
    before = run_command("show net")
    expect run_command("run net --budget 0 --set-aside {first}").stdout.contains(" 0 pending")
    saved = read_file("net")
    for again in ["--set-aside {first}", "--restore {second}", "--dates spring"] {
      expect run_command("run net --budget 0 {again}").exit_code == 0
      expect read_file("net") == saved
    }

    expect run_command("run net --budget 0 --set-aside {second} --restore {first}").stdout
      .contains(" 0 pending")
    expect run_command("run net --budget 0 --restore {second}") == before
  })
}

test "a bad line to set aside or restore is refused, along with the whole run" with scenarios {
  with_network(() => {
    saved = read_file("net")
    (line, problem) = each(
      ("2026-04-02", "2026-04-02 isn't an image date, so add it with --dates"),
      ("2026-04-01 2026-04-02", "2026-04-02 isn't an image date, so add it with --dates"),
      ("2026-04-02 2026-04-13", "2026-04-02 isn't an image date, so add it with --dates"),
      ("2026-04-13 2026-04-01", "the first date has to be the earlier one"),
      ("winter", "expected a date such as 2026-03-14"),
    )

    write_file("bad", "2026-04-25\n\n{line}\n")
    expect run_command("run net --budget 9 --dates spring {each("--set-aside", "--restore")} bad")
      == refusal(2, "bad: line 3: {problem}")
    expect read_file("net") == saved
  })
}

test "nothing is both set aside and restored in one run" with scenarios {
  with_network(() => {
    saved = read_file("net")
    item = each("2026-04-01", "2026-04-01 2026-04-13")
    write_file("aside", "{item}\n")
    write_file("back", "2026-04-25\n{item.replace(" ", ",")}\n")
    expect run_command("run net --budget 9 --dates spring --set-aside aside --restore back")
      == refusal(2, "back: line 2: {item} is also set aside in this run, by line 1 of aside")
    expect read_file("net") == saved
  })
}
