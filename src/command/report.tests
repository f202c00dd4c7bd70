// The report, and the options that choose its trials and its engine.
import server/scenarios { CommandResult, run_command }
import /src/main { run_study, with_tool }
import ./studies { StudyFile, small }
import ./tables

const small_report = """
  2 outages for each policy, with seed 1

  policy   verdict  recovered  median    p95  worst  abandoned  wasted work
  give up  safe           2/2    3.0s   3.0s   3.0s      25.0%        25.0%
  retry    UNSAFE         0/2   never  never  never      95.0%       100.0%
  wait     safe           2/2    3.0s   3.0s   3.0s       0.0%         0.0%

  Totals over all trials
  policy   requests  served  abandoned  waiting  attempts  wasted
  give up       400     300        100        0       400     100
  retry         400       0        380       20       780     680
  wait          400     400          0        0       400       0

  """

test "the report compares the policies" with scenarios {
  with_tool(() => {
    expect run_command("small -n 2") == CommandResult { stdout: small_report }
    expect run_command("- --trials 2", input: small.json())
      == CommandResult { stdout: small_report }
  })
}

const varied = StudyFile { ..small, outage: ("3s", "14s") }

test "a policy that survives only the shorter outages is unsafe" with scenarios {
  with_tool(() => {
    row = tables.comparison(run_study(varied, "-n 40").stdout, "give up")
    expect row.cell("verdict") == "UNSAFE"
    expect row.cell("recovered").trim_suffix("/40").to_int() is some(count) and 0 < count < 40
  })
}

test "the seed decides the outages" with scenarios {
  with_tool(() => {
    first = run_study(varied, "-n 9 --seed 5").stdout
    expect run_study(varied, "-n 9 --seed 5").stdout == first
    expect run_study(varied, "-n 9 --seed 6").stdout.replace("seed 6", "seed 5") != first
  })
}

test "--plain prints the same report" with scenarios {
  with_tool(() => {
    expect run_study(varied, "-n 20 --plain") == run_study(varied, "-n 20")
  })
}
