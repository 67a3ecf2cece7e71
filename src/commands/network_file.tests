// Starting the network file, and refusing one that is damaged.
import json
import server/scenarios { read_file, run_command, write_file }
import /src/main { refusal, with_network, write_results }

// Every command that reads it has to refuse the file `net`, and leave it as it is.
fn expect_damaged(contents: Str, problem: Str) {
  write_file("net", contents)
  expect run_command(each("run net --budget 9 --dates spring", "show net", "rate net"))
    == refusal(1, "net isn't a network file, or is damaged: {problem}")
  expect read_file("net") == contents
}

test "a network is never replaced, or started by a mistyped name" with scenarios {
  with_network(() => {
    expect run_command("init net") == refusal(1, "net: it already exists")
    expect run_command("run nett --budget 0") == refusal(1, "nett: no such file or folder")
    expect run_command("show nett") == refusal(1, "nett: no such file or folder")
    expect run_command("rate nett") == refusal(1, "nett: no such file or folder")
  })
}

test "a damaged network file is left as it is" with scenarios {
  with_network(() => {
    expect_damaged(`{"dates":[`, "must be JSON, but ends too soon")
    expect_damaged(`{}`, `"thresholds": is needed`)
  })
}

// The fields come from a real save, so one that's added later is tried too.
test "a network file that has lost a field is refused" with scenarios {
  with_network(() => {
    write_results(["2026-04-01,2026-04-13,0.8,-2"])
    expect run_command("run net --budget 1 --dates spring --results results").exit_code == 0
    saved = json.parse(read_file("net") else panic("it was just saved"))
    var paths = List<List<Text>>()
    for field in saved.root().entries() { paths.push([field.name]) }
    for field in saved.at("thresholds").entries() { paths.push(["thresholds", field.name]) }

    path = each(paths)
    var damaged = saved.root().tree()
    expect damaged.remove_at(path.map(name => name[..])) is not none
    expect_damaged(damaged.json(), "\"{path.join(".")}\": is needed")
  })
}

test "a file that has set_aside without replaced is damaged, and not old" with scenarios {
  with_network(() => {
    contents = [
      `{"thresholds":{"min_quality":0.300000,"tolerance":5.000,"min_chance":0},`,
      `"dates":["2026-08-20","2026-09-01"],"pairs":[[{"first":"2026-08-20","second":"2026-09-01"},`,
      `{"finished":{"quality":0.800000,"movement":-2.000}}]],"set_aside":[]}`,
      "\n",
    ].join("")
    expect_damaged(contents, `"replaced": is needed`)
  })
}
