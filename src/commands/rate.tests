// The rate command, with its warning and its refusals.
import server/scenarios { CommandResult, read_file, run_command, start_command, write_file }
import /src/main { refusal, spring, success, with_network, write_network, write_results }

// The last pair has `last_movement`, which makes its triangle add up unless it's changed.
fn write_sinking_network(last_movement: Str = "-6.9") {
  write_network("{spring}2026-05-31", [
    "2026-04-01,2026-04-13,0.82,-2.1",
    "2026-04-13,2026-04-25,0.77,-1.8",
    "2026-04-01,2026-04-25,0.64,-4.2",
    "2026-04-25,2026-05-07,0.71,-3",
    "2026-05-07,2026-05-31,0.74,-3.3",
    "2026-04-25,2026-05-31,0.58,{last_movement}",
  ])
}

fn warned(stdout: Str, counts: Str) -> CommandResult {
  stderr =
    "warning: this history has unchecked pairs ({counts} accepted), so the rate may be wrong\n"
  CommandResult { stdout, stderr }
}

test "a rate that rests on unchecked pairs comes with a warning" with scenarios {
  with_network(() => {
    write_network(spring, [
      "2026-04-01,2026-04-13,0.8,-2",
      "2026-04-01,2026-04-25,0,",
      "2026-04-01,2026-05-07,0.8,-6",
      "2026-04-13,2026-04-25,0.8,26",
      "2026-04-13,2026-05-07,0,",
      "2026-04-25,2026-05-07,0.8,-2",
    ])
    expect run_command("rate net")
      == warned("66.962 mm a year, from 2026-04-01 to 2026-05-07 (4 dates)\n", "4 of 4")
  })
}

test "the warning counts the whole history that's fitted, and no other" with scenarios {
  with_network(() => {
    write_network("{spring}2026-05-19 2026-05-31", [
      "2026-04-01,2026-04-13,0.8,-3.6",
      "2026-04-25,2026-05-07,0.8,-3.6",
      "2026-05-07,2026-05-19,0.8,-3.6",
      "2026-05-07,2026-05-31,0.8,-7.2",
      "2026-05-19,2026-05-31,0.8,-3.6",
    ])
    rate = `{"first":"2026-05-07","last":"2026-05-31","dates":3,"mm_per_year":-109.575}` + "\n"
    expect run_command("rate net --from 2026-05-07 --json") == warned(rate, "1 of 4")

    write_file("aside", "2026-04-25\n")
    expect run_command("run net --budget 0 --set-aside aside").stdout.contains("(1 unchecked)")
    expect run_command("rate net --from 2026-05-07 --json") == success(rate)
  })
}

test "the rate is of the whole history or of a period, and changes no file" with scenarios {
  with_network(() => {
    write_sinking_network()
    saved = read_file("net")
    expect run_command(each("rate net", "rate net --from 2026-04-01 --to 2026-05-31"))
      == success("-66.809 mm a year, from 2026-04-01 to 2026-05-31 (5 dates)\n")
    expect run_command("rate net --from 2026-04-02 --to 2026-05-07 --json") == success(
      `{"first":"2026-04-13","last":"2026-05-07","dates":3,"mm_per_year":-77.372}` + "\n"
    )
    expect run_command("rate net --json --json") == run_command("rate net --json")
    expect read_file("net") == saved
  })
}

test "the rate leaves out suspects and what's set aside, and follows a correction" with scenarios {
  with_network(() => {
    write_sinking_network("23.6")
    expect run_command("rate net --from 2026-04-13")
      == success("-57.679 mm a year, from 2026-04-13 to 2026-04-25 (2 dates)\n")

    write_file("aside", "2026-04-01\n")
    write_results(["2026-04-25,2026-05-31,0.61,-6.1"], "fixed")
    expect run_command("run net --budget 0 --set-aside aside --corrections fixed").exit_code == 0
    expect run_command("rate net")
      == warned("-61.841 mm a year, from 2026-04-13 to 2026-05-31 (4 dates)\n", "1 of 4")
  })
}

test "a rate's tie goes to the even digit, and zero has no sign" with scenarios {
  with_network(() => {
    write_network("2024-02-23 2024-03-06", ["2024-02-23,2024-03-06,0.8,0.024"])
    expect run_command("rate net")
      == warned("0.730 mm a year, from 2024-02-23 to 2024-03-06 (2 dates)\n", "1 of 1")

    write_network("2023-06-01 2026-06-03", ["2023-06-01,2026-06-03,0.5,-0.001"])
    expect run_command("rate net")
      == warned("0.000 mm a year, from 2023-06-01 to 2026-06-03 (2 dates)\n", "1 of 1")
    expect run_command("rate net --json") == warned(
      `{"first":"2023-06-01","last":"2026-06-03","dates":2,"mm_per_year":0.000}` + "\n",
      "1 of 1",
    )
  })
}

test "there's no rate for fewer than two dates" with scenarios {
  with_network(() => {
    form = each("", " --json")
    too_few = "no rate: it takes two dates with a known movement, and the period has"
    expect run_command("rate net{form}") == refusal(4, "{too_few} none")

    write_sinking_network()
    expect run_command("rate net --from 2026-06-01{form}") == refusal(4, "{too_few} none")
    expect run_command("rate net --to 2026-04-12{form}") == refusal(4, "{too_few} only 2026-04-01")
    expect run_command("rate net --from 2026-04-13 --to 2026-04-13{form}")
      == refusal(4, "{too_few} only 2026-04-13")
  })
}

test "there's no rate across a gap in the history, until a pair spans it" with scenarios {
  with_network(() => {
    write_results(["2026-04-01,2026-04-13,0.8,-12", "2026-04-25,2026-05-07,0.8,-24"])
    expect run_command("run net --budget 9 --dates spring --results results").exit_code == 0
    expect run_command("rate net{each("", " --json", " --to 2026-04-25", " --from 2026-04-13")}")
      == refusal(
        4,
        "no rate: no chain of accepted pairs joins 2026-04-13 and 2026-04-25. "
          + "Use --from and --to to keep within one movement history",
      )
    expect run_command("rate net --to 2026-04-24")
      == warned("-365.250 mm a year, from 2026-04-01 to 2026-04-13 (2 dates)\n", "1 of 1")
    expect run_command("rate net --from 2026-04-14")
      == warned("-730.500 mm a year, from 2026-04-25 to 2026-05-07 (2 dates)\n", "1 of 1")

    // The chain between these two dates leaves the period on both sides.
    write_results(["2026-04-01,2026-05-07,0.8,-48"])
    expect run_command("run net --budget 0 --results results").exit_code == 0
    expect run_command("rate net --from 2026-04-13 --to 2026-04-25")
      == warned("-365.250 mm a year, from 2026-04-13 to 2026-04-25 (2 dates)\n", "3 of 3")
  })
}

test "a period that's malformed or backward is refused" with scenarios {
  with_network(() => {
    write_sinking_network()
    expect run_command("rate net --from 2026-05-07 --to 2026-04-13")
      == refusal(2, "--from is later than --to (see --help)")
    option = each("--from", "--to")
    date = each("2026-02-30", "2026-4-1", "May")
    expect run_command("rate net {option} {date}")
      == refusal(2, "{option} must be a date, such as 2026-01-02 (see --help)")
    expect run_command("rate net {option} 2026-04-13 {option} 2026-04-25")
      == refusal(2, "{option} was given twice (see --help)")
  })
}

test "a rate that can't be printed is a failure, as for show" with scenarios {
  with_network(() => {
    write_sinking_network()
    process = start_command("rate net")
    process.close_output()
    expect process.wait_for_exit(1m) == 3
  })
}
