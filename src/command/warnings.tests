// The warning for a policy that's too large for the lanes.
import server/scenarios { CommandResult, run_command }
import /src/main { run_study, with_tool }
import ./studies { StudyFile, policy, short_queue }
import ./tables

fn warning(name: Str) -> Text {
  "retry-storm: \"{name}\" will be slow, since its counts are too large for SIMD: try fewer trials\n"
}

test "a policy that has to run plainly is named in a warning" with scenarios {
  study = StudyFile {
    ..short_queue,
    policies: [
      policy("once", 1),
      policy("deep reserve", 2, `"budget": { "percent": 10, "reserve": 1000000000 }`),
    ],
  }

  expected = """
    2 outages for each policy, with seed 1

    policy        verdict  recovered  median   p95  worst  abandoned  wasted work
    once          safe           2/2    1.0s  1.0s   1.0s      33.3%        11.1%
    deep reserve  safe           2/2    1.0s  1.0s   1.0s      25.0%        10.0%

    Totals over all trials
    policy        requests  served  abandoned  waiting  attempts  wasted
    once                48      32         16        0        48       4
    deep reserve        48      36         12        0        64       4

    """

  with_tool(() => {
    run = run_study(study, "-n 2")
    expect run.stderr == warning("deep reserve")
    expect run.exit_code == 0 and run.stdout == expected
  })
}

// Policies for a very busy service, by when their counts are too large for a lane. `soon_recovered`
// is too large for a longer run, but needs none.
table Load          | attempts: Int | settings: Str {
  light             | 1             | ""
  soon_recovered    | 2             | `"delay": "1s"`
  in_longer_runs    | 2             | `"delay": "10s"`
  always_and_safe   | 1             | `"budget": { "percent": 200 }`
  always_and_unsafe | 2             | `"delay": "10s", "budget": { "percent": 200 }`
}

// Its policies are named p0, p1 and so on.
fn busy(loads: [Load]) -> StudyFile {
  StudyFile {
    traffic: 20_000_000,
    service: 60_000_000,
    queue_limit: 0,
    outage: ("1s", "1s"),
    timeout: "1s",
    duration: "12s",
    settle: "2s",
    policies: List.filled_by(
      loads.size,
      at => policy("p{at}", loads[at].attempts, loads[at].settings),
    ),
  }
}

// The warnings for the policies that have one of these loads.
fn warnings(loads: [Load], slow: [Load]) -> Text {
  List.filled_by(loads.size, at => if slow.has(loads[at]) { warning("p{at}") } else { "" }).join("")
}

type Loads = List<Load> where 1 <= it.size <= 6

test "each policy that runs plainly has one warning, and no other has any" (loads: Loads)
    with scenarios {
  for_report = warnings(loads, [:always_and_safe, :always_and_unsafe])
  for_why = warnings(loads, [:in_longer_runs])
  with_tool(() => {
    for (options, stderr) in [("-n 2", for_report), ("-n 2 --why", for_report + for_why)] {
      plainly = run_study(busy(loads), "{options} --plain")
      expect plainly.exit_code == 0 and plainly.stderr == ""
      expect run_study(busy(loads), options) == CommandResult { ..plainly, stderr }
    }

    watched = run_study(busy(loads), "--watch p0")
    expect watched.exit_code == 0 and watched.stderr == ""
  })
}

test "--why has no warning for a longer run that no trial needs" with scenarios {
  // With so much noise, each trial fails within its duration even with no outage.
  study = StudyFile { ..busy([:in_longer_runs]), noise_percent: 100, service: 20_000_000 }
  with_tool(() => {
    run = run_study(study, "-n 2 --why")
    expect tables.causes(run.stdout).map(row => row.pick(["policy", "cause", "trials"]))
      == [["p0", "baseline", "2"]]
    expect run.stderr == ""
  })
}

test "a warning is one line, with the whole name as the report shows it" with scenarios {
  (in_file, shown) =
    each((`a\nb\u001b[31m`, "a\u{fffd}b\u{fffd}[31m"), ("x".repeat(2000), "x".repeat(2000)))
  with_tool(() => {
    file = busy([:always_and_safe]).json().replace("p0", in_file)
    expect run_command("- -n 1", input: file).stderr == warning(shown)
  })
}

test "--why warns of a policy that's too large only in a longer run" with scenarios {
  study = StudyFile { ..busy([]), policies: [policy("tardy", 2, `"delay": "10s"`)] }

  expected = """
    1 outage for each policy, with seed 1

    policy  verdict  recovered  median    p95  worst  abandoned  wasted work
    tardy   UNSAFE         0/1   never  never  never       0.0%         0.0%

    Totals over all trials
    policy   requests     served  abandoned  waiting   attempts  wasted
    tardy   240000000  240000000          0        0  260000000       0

    Why trials failed (a longer run is 120.0s)
    policy  cause  trials  shortest  longest  recovery  watch
    tardy   slow        1      1.0s     1.0s      0.0s      1

    """

  with_tool(() => {
    expect run_study(study, "-n 1 --why")
      == CommandResult { stdout: expected, stderr: warning("tardy") }
  })
}
