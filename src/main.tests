// Helpers for the tests in commands/, which run the real main on a simulated machine.
import server/scenarios { CommandResult, run_command, write_file }
import ./input
import ./samples

pub const spring = "2026-04-01\n2026-04-13\n2026-04-25\n2026-05-07\n"

// Runs a test's commands on a machine that has an empty network in the file `net`, and four dates
// in the file `spring`.
pub fn with_network(scene: fn()) {
  scenarios.run(main, autostart: false, files: [("spring", spring)], () => {
    expect run_command("init net") == CommandResult {}
    scene()
  })
}

fn results_file(rows: [Str]) -> Text { "first,second,quality,movement_mm\n{rows.join("\n")}\n" }

pub fn write_results(rows: [Str], name: Str = "results") { write_file(name, results_file(rows)) }

pub fn success(stdout: Str) -> CommandResult { CommandResult { stdout } }

pub fn refusal(exit_code: u8, message: Str) -> CommandResult {
  CommandResult { exit_code, stderr: "pairnet: {message}\n" }
}

// Saves a network with the usual thresholds. Its dates are parted by spaces or line breaks, each of
// `finished` is a row of a results file, and each of `pending` is two dates.
pub fn write_network(dates: Str, finished: [Str] = [], pending: [Str] = []) {
  var network = samples.network_with(
    input.parse_dates(dates.replace(" ", "\n")),
    input.parse_results(results_file(finished)).map(row => (row.pair, row.comparison)),
  )

  for line in input.parse_items(pending.join("\n")) {
    :pair(pair) = line.item else panic("only a pair can be pending")
    network.order(pair)
  }

  write_file("net", json.encode(network) + "\n")
}

// The pair from 04-25 to 05-19 is wrong, and makes two good ones suspect with it.
pub fn write_network_with_a_wrong_pair(pending: [Str] = []) {
  finished: List<Str> = [
    "2026-04-01,2026-04-13,0.82,-2.1",
    "2026-04-13,2026-04-25,0.77,-1.8",
    "2026-04-01,2026-04-25,0.64,-4.2",
    "2026-04-25,2026-05-07,0.71,-2",
    "2026-05-07,2026-05-19,0.74,-2.3",
    "2026-04-25,2026-05-19,0.58,23.6",
    "2026-04-13,2026-05-07,0.1,",
  ]

  write_network("{spring}2026-05-19", finished, pending)
}
