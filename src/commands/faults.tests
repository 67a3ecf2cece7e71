// Commands that run at the same time, or meet a crash or a failing disk.
import server/scenarios { check_all_or_nothing, check_concurrent, run_command, write_file }
import /src/main { with_network, write_network_with_a_wrong_pair, write_results }

// Each kind of command that can meet another on one network.
pub table Job   | arguments: Str {
  order         | "run net --budget 2 --dates summer"
  record        | "run net --budget 1 --dates summer --results results"
  set_aside     | "run net --budget 1 --set-aside aside"
  restore       | "run net --budget 1 --restore aside"
  correct       | "run net --budget 0 --corrections fixed"
  correct_again | "run net --budget 0 --corrections refixed"
  show          | "show net"
  rate          | "rate net"
}

// These are for `write_network_with_a_wrong_pair`. The result is for one of the pairs that `order`
// would choose, and the rest overrule the wrong pair.
pub fn write_job_files() {
  write_file("summer", "2026-06-01\n2026-06-13\n2026-06-25\n2026-07-07\n")
  write_results(["2026-06-01,2026-06-13,0.1,"])
  write_file("aside", "2026-04-25 2026-05-19\n")
  write_results(["2026-04-25,2026-05-19,0.61,-4.1"], "fixed")
  write_results(["2026-04-25,2026-05-19,0.66,-4.3"], "refixed")
}

test "two commands at once act as if one ran after the other" with scenarios {
  with_network(() => {
    write_network_with_a_wrong_pair()
    write_job_files()
    check_concurrent(each(Job.all).arguments, each(Job.all).arguments)
  })
}

test "two of those commands compete for one pair" with scenarios {
  with_network(() => {
    write_network_with_a_wrong_pair()
    write_job_files()
    expect run_command(Job.order.arguments).stdout.contains("2026-06-01 2026-06-13  12 days")
  })
}

test "whatever fails, a run is saved whole or not at all" with scenarios {
  with_network(() => {
    write_results(["2026-04-01,2026-04-13,0.8,-2"])
    check_all_or_nothing("run net --budget 9 --dates spring --results results", reads: ["show net"])
  })
}

test "whatever fails, a run that overrules is saved whole or not at all" with scenarios {
  with_network(() => {
    write_network_with_a_wrong_pair()
    write_job_files()
    check_all_or_nothing("run net --budget 9 --set-aside aside --corrections fixed", reads: [
      "show net",
    ])
  })
}
