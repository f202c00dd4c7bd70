// These tests run the real main on a simulated machine.
import server/scenarios { CommandResult, run_command, start_command }

// Nothing here is random. These are the outages that plain.tests works out by hand.
const small = """
  \{
    "traffic": \{ "per_second": 10 },
    "service": \{ "per_second": 20 },
    "outage": \{ "shortest": "3s", "longest": "3s" },
    "timeout": "1s", "tick": "1s", "duration": "20s", "settle": "0s",
    "policies": [
      \{ "name": "give up", "attempts": 1 },
      \{ "name": "retry", "attempts": 2 },
      \{ "name": "wait", "attempts": 1, "timeout": "10s" }
    ]
  }
  """

const small_report = """
  2 outages for each policy, with seed 1

  policy   verdict  recovered  median    p95  worst  abandoned  wasted work
  give up  safe           2/2    3.0s   3.0s   3.0s      25.0%        25.0%
  retry    UNSAFE         0/2   never  never  never      95.0%       100.0%
  wait     safe           2/2    3.0s   3.0s   3.0s       0.0%         0.0%

  Totals over all trials
  policy   requests  served  abandoned  waiting  attempts  wasted
  give up       400     300        100        0       400     100
  retry         400       0        380       20       780     680
  wait          400     400          0        0       400       0

  """

fn with_tool(scene: fn()) {
  varied = small.replace(`"longest": "3s"`, `"longest": "14s"`)
  scenarios.run(main, autostart: false, files: [("small", small), ("varied", varied)], scene)
}

fn refusal(message: Str) -> CommandResult {
  CommandResult { exit_code: 2, stderr: "retry-storm: {message}\n" }
}

test "the report compares the policies" with scenarios {
  with_tool(() => {
    expect run_command("small -n 2") == CommandResult { stdout: small_report }
    expect run_command("- --trials 2", input: small) == CommandResult { stdout: small_report }
  })
}

test "a policy that survives only the shorter outages is unsafe" with scenarios {
  with_tool(() => {
    row = run_command("varied -n 40").stdout.lines()[3].words().list()
    (recovered, _) = row[3].cut('/')
    expect row[..3] == ["give", "up", "UNSAFE"]
    expect recovered.to_int() is some(count) and 0 < count < 40
  })
}

// The backlog of 15,000 shrinks by 100 a second, and is gone 300 seconds into the run.
const slow_to_drain = """
  \{
    "traffic": \{ "per_second": 100 },
    "service": \{ "per_second": 200 },
    "outage": \{ "shortest": "150s", "longest": "150s" },
    "timeout": "200s", "tick": "TICK", "duration": "DURATION", "settle": "10s",
    "policies": [\{ "name": "patient", "attempts": 1 }]
  }
  """

test "a backlog has to be gone for the whole settling time, at any tick" with scenarios {
  (duration, row) = each(("300s", "patient UNSAFE 0/1 never"), ("310s", "patient safe 1/1 150.0s"))
  study = slow_to_drain.replace("TICK", each("10s", "1s")).replace("DURATION", duration)
  with_tool(() => {
    report = run_command(each("- -n 1", "- -n 1 --plain"), input: study).stdout
    expect report.lines()[3].words().list()[..4].join(" ") == row
  })
}

test "a slowed service keeps its share of its rate, at any tick" with scenarios {
  // It does 1.5 attempts a second during the outage, which is enough for all of the traffic.
  study = """
    \{
      "traffic": \{ "per_second": 1, "herd": 3 },
      "service": \{ "per_second": 3 },
      "outage": \{ "shortest": "8s", "longest": "8s", "capacity_percent": 50 },
      "timeout": "3s", "tick": "{each("100ms", "1ms")}", "duration": "9s", "settle": "0s",
      "policies": [\{ "name": "p", "attempts": 1 }]
    }
    """

  with_tool(() => {
    report = run_command("- -n 1", input: study).stdout
    expect report.lines()[7].words().list().join(" ") == "p 12 12 0 0 12 0"
  })
}

test "the seed decides the outages" with scenarios {
  with_tool(() => {
    first = run_command("varied -n 9 --seed 5").stdout
    expect run_command("varied -n 9 --seed 5").stdout == first
    expect run_command("varied -n 9 --seed 6").stdout.lines()[1..] != first.lines()[1..]
  })
}

test "--plain prints the same report" with scenarios {
  with_tool(() => {
    expect run_command("varied -n 20 --plain") == run_command("varied -n 20")
  })
}

test "bad input is refused with a reason" with scenarios {
  with_tool(() => {
    expect run_command("x") == refusal(`"x": no such file or folder`)
    expect run_command("-", input: small.replace(`"attempts": 2`, `"attempts": 0`))
      == refusal(`"policies[1].attempts": must be 1 to 100`)
    expect run_command("-", input: small.replace(`"10s"`, `"1500ms"`))
      == refusal(`"policies[2].timeout": is 1.5s, which isn't a whole number of ticks of 1s`)
    expect run_command(each("", "small -n 0", "small -n 1000001", "small --seed -1")).exit_code == 2
  })
}

test "a reader that goes away ends the tool with 141" with scenarios {
  with_tool(() => {
    process = start_command("small -n 1")
    process.close_output()
    expect process.wait_for_exit(1m) == 141
  })
}
