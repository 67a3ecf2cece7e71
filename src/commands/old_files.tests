// Network files from before anything could be set aside or replaced.
import server/scenarios {
  check_all_or_nothing, check_concurrent, read_file, run_command, write_file,
}
import /src/main { with_network, write_network_with_a_wrong_pair, write_results }
import ./faults { Job, write_job_files }

// This is `write_network_with_a_wrong_pair` with one pair pending, as it was saved before anything
// could be set aside or replaced.
const old_file = [
  `{"thresholds":{"min_quality":0.300000,"tolerance":5.000,"min_chance":0},`,
  `"dates":["2026-04-01","2026-04-13","2026-04-25","2026-05-07","2026-05-19"],"pairs":[`,
  `[{"first":"2026-04-01","second":"2026-04-13"},`,
  `{"finished":{"quality":0.820000,"movement":-2.100}}],`,
  `[{"first":"2026-04-13","second":"2026-04-25"},`,
  `{"finished":{"quality":0.770000,"movement":-1.800}}],`,
  `[{"first":"2026-04-01","second":"2026-04-25"},`,
  `{"finished":{"quality":0.640000,"movement":-4.200}}],`,
  `[{"first":"2026-04-25","second":"2026-05-07"},`,
  `{"finished":{"quality":0.710000,"movement":-2.000}}],`,
  `[{"first":"2026-05-07","second":"2026-05-19"},`,
  `{"finished":{"quality":0.740000,"movement":-2.300}}],`,
  `[{"first":"2026-04-25","second":"2026-05-19"},`,
  `{"finished":{"quality":0.580000,"movement":23.600}}],`,
  `[{"first":"2026-04-13","second":"2026-05-07"},`,
  `{"finished":{"quality":0.100000}}],`,
  `[{"first":"2026-04-13","second":"2026-05-19"},"pending"]]}`,
  "\n",
].join("")

test "a command answers for an old file as for a new one, and only a run brings it up to date"
    with scenarios {
  with_network(() => {
    write_job_files()
    job = each(Job.all)
    command = "{job.arguments}{each("", " --json")}"
    write_network_with_a_wrong_pair(pending: ["2026-04-13 2026-05-19"])
    answer = run_command(command)
    saved = read_file("net")
    expect answer.exit_code == 0

    write_file("net", old_file)
    expect run_command(command) == answer
    expect read_file("net") == if job is :show | :rate { old_file } else { saved }
  })
}

test "a run that's refused leaves an old file as it is" with scenarios {
  with_network(() => {
    write_file("net", old_file)
    write_results([each("2026-04-13,2026-05-19,0.6,-6", "2026-04-01,2026-04-13,0.9,\"")], "fixed")
    expect run_command("run net --budget 3 --corrections fixed").exit_code == 2
    expect read_file("net") == old_file
  })
}

test "two commands at once on an old file act as if one ran after the other" with scenarios {
  with_network(() => {
    write_file("net", old_file)
    write_job_files()
    check_concurrent(each(Job.all).arguments, each(Job.all).arguments)
  })
}

test "whatever fails, an old file is brought up to date whole or not at all" with scenarios {
  with_network(() => {
    write_file("net", old_file)
    write_job_files()
    check_all_or_nothing("run net --budget 9 --set-aside aside --corrections fixed", reads: [
      "show net",
    ])
  })
}
