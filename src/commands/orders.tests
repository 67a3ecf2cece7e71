// Which pairs a run orders, and which it holds back.
import server/scenarios { run_command, start_command, write_file }
import /src/main { spring, success, with_network, write_network }

test "each run orders new pairs, up to its budget" with scenarios {
  with_network(() => {
    expect run_command("run net --budget 2 --dates spring").stdout.starts_with("""
      4 dates. Pairs: 0 accepted (0 unchecked), 0 suspect, 0 failed, 2 pending.

      Next pairs to process:
        2026-04-01 2026-04-13  12 days  reconnect  82% likely to work
        2026-04-13 2026-04-25  12 days  reconnect  82% likely to work

      Dates with
      """)
    expect run_command("run net --budget 1").stdout.contains("""
      Next pairs to process:
        2026-04-25 2026-05-07  12 days  reconnect  82% likely to work

      Still pending from earlier runs:
        2026-04-01 2026-04-13
        2026-04-13 2026-04-25

      Dates with
      """)
    expect run_command(each("run net", "run net --budget -1")).exit_code == 2
  })
}

test "where every pair has worked, a new date gets the shortest pairs" with scenarios {
  with_network(() => {
    write_network(spring, [
      "2026-04-01,2026-04-13,0.8,-3.6",
      "2026-04-01,2026-04-25,0.8,-7.2",
      "2026-04-13,2026-04-25,0.8,-3.6",
      "2026-04-13,2026-05-07,0.8,-7.2",
      "2026-04-25,2026-05-07,0.8,-3.6",
    ])
    write_file("new", "2026-05-19\n")
    expect run_command("run net --budget 3 --dates new") == success("""
      5 dates. Pairs: 5 accepted (0 unchecked), 0 suspect, 0 failed, 2 pending.

      Next pairs to process:
        2026-05-07 2026-05-19  12 days  reconnect  93% likely to work
        2026-04-25 2026-05-19  24 days  check      93% likely to work

      Movement since 2026-04-01, in mm:
        2026-04-01    0.000
        2026-04-13   -3.600
        2026-04-25   -7.200
        2026-05-07  -10.800

      Dates with no accepted pair, so their movement is unknown:
        2026-05-19

      Pairs that worked, by season:
        Mar-May  5 of 5

      Pairs that worked, by gap:
        8-14 days   3 of 3
        15-30 days  2 of 2

      """)
  })
}

test "a short pair that will probably fail gives way to the shortest that's likely to work"
    with scenarios {
  with_network(() => {
    write_network(spring, [
      "2026-04-01,2026-04-13,0.1,",
      "2026-04-01,2026-05-07,0.8,-10.8",
      "2026-04-13,2026-04-25,0.8,-3.6",
      "2026-04-25,2026-05-07,0.1,",
    ])
    write_file("new", "2026-05-19\n")
    expect run_command("run net --budget 3 --dates new") == success("""
      5 dates. Pairs: 2 accepted (2 unchecked), 0 suspect, 2 failed, 3 pending.

      Next pairs to process:
        2026-04-25 2026-05-19  24 days  reconnect  66% likely to work
        2026-04-01 2026-04-25  24 days  reconnect  65% likely to work
        2026-04-13 2026-05-19  36 days  check      74% likely to work

      Unchecked pairs:
        2026-04-01 2026-05-07
        2026-04-13 2026-04-25

      Movement since 2026-04-01, in mm:
        2026-04-01    0.000
        2026-05-07  -10.800

      Movement since 2026-04-13, in mm:
        2026-04-13   0.000
        2026-04-25  -3.600

      Dates with no accepted pair, so their movement is unknown:
        2026-05-19

      Pairs that worked, by season:
        Mar-May  2 of 4

      Pairs that worked, by gap:
        8-14 days   1 of 3
        31-60 days  1 of 1

      """)
  })
}

test "orders whose report was lost are shown as pending" with scenarios {
  with_network(() => {
    process = start_command("run net --budget 1 --dates spring")
    process.close_output()
    expect process.wait_for_exit(1m) == 3
    expect run_command("show net").stdout.contains("earlier runs:\n  2026-04-01 2026-04-13\n")
  })
}

test "the lowest chance is remembered, and applies to checks too" with scenarios {
  with_network(() => {
    // With no results, 12 days has a chance of 82%, and 24 days 77%.
    expect run_command("run net --budget 9 --dates spring --min-chance 83").stdout
      .contains(" 0 pending")
    expect run_command("run net --budget 9").stdout.contains(" 0 pending")
    expect run_command("run net --budget 9 --min-chance 80").stdout.contains(" 3 pending")
    expect run_command("run net --budget 9 --min-chance 0").stdout.contains(" 5 pending")
  })
}

test "the report says what the lowest chance holds back, and what would allow it" with scenarios {
  with_network(() => {
    write_file("dates", "2026-04-01\n2026-04-13\n2026-07-30\n")
    expect run_command("run net --budget 5 --dates dates --min-chance 70") == success("""
      3 dates. Pairs: 0 accepted (0 unchecked), 0 suspect, 0 failed, 1 pending.

      Next pairs to process:
        2026-04-01 2026-04-13  12 days  reconnect  82% likely to work

      Held back by --min-chance 70:
        2 pairs that would join separated dates, up to 59% likely to work

      Dates with no accepted pair, so their movement is unknown:
        2026-04-01
        2026-04-13
        2026-07-30

      """)
    expect run_command("show net --json").stdout
      == [
        `{"counts":{"dates":3,"accepted":0,"unchecked":0,"suspect":0,"failed":0,"pending":1},`,
        `"next":[],"held_back":{"pairs":2,"best_chance_percent":59},`,
        `"pending":[{"first":"2026-04-01","second":"2026-04-13"}],"suspects":[],"unchecked":[],`,
        `"set_aside":{"dates":[],"pairs":[]},"replaced":[],`,
        `"history":[],"unconnected":["2026-04-01","2026-04-13","2026-07-30"],`,
        `"seasons":[],"gaps":[]}`,
        "\n",
      ].join("")

    expect run_command("run net --budget 5 --min-chance 60").stdout
      .contains("1 pending.\n\nHeld back by --min-chance 60:\n  2 pairs")
    allowed = run_command("run net --budget 5 --min-chance 59").stdout
    expect allowed.contains("2026-04-13 2026-07-30  108 days") and not allowed.contains("Held back")
  })
}

test "one pair that's held back is \"1 pair\", and its chance is rounded down" with scenarios {
  with_network(() => {
    // With no results, 12 days has a chance of 81.98%.
    write_file("dates", "2026-04-01\n2026-04-13\n")
    expect run_command("run net --budget 0 --dates dates --min-chance 82").exit_code == 0
    expect run_command("show net").stdout
      .contains("82:\n  1 pair that would join separated dates, up to 81% likely to work\n")
  })
}
