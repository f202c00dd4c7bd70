// --watch, which shows one trial over time.
import server/scenarios
import /src/main { expect_output, run_study, with_tool }
import ./studies { StudyFile, brief, noisy, small }
import ./tables

pub const brief_timeline = """
  Trial 1 of twice, with seed 1: outage 3.0s, recovery 3.0s

  until  requests  served  abandoned  waiting  attempts  wasted  backlog
   2.0s         4       0          0        4         4       0        4
   4.0s         4       2          0        6         6       4        4
   6.0s         4      10          0        0         6       0        0
   8.0s         4       4          0        0         4       0        0
   9.0s         2       2          0        0         2       0        0

  """

test "--watch shows one trial over time" with scenarios {
  expect_output(brief, "--watch twice --every 2s", brief_timeline)
}

test "--watch shows the trial and the seed that it's given" with scenarios {
  expected = """
    Trial 7 of budget, with seed 2: outage 2.0s, recovery 5.0s

    until  requests  served  abandoned  waiting  attempts  wasted  backlog
     3.0s        20       4          2       14        23       6       13
     6.0s        16      23          4        3        20       7        3
     9.0s        19      22          0        0        19       0        0
    12.0s        19      19          0        0        19       0        0
    15.0s        19      19          0        0        19       0        0
    18.0s        16      16          0        0        16       0        0
    21.0s        21      21          0        0        21       0        0
    24.0s        18      18          0        0        18       0        0
    27.0s        17      17          0        0        17       0        0
    30.0s        21      21          0        0        21       0        0
    33.0s        18      18          0        0        18       0        0
    36.0s        16      16          0        0        16       0        0
    39.0s        17      17          0        0        17       0        0
    42.0s        19      19          0        0        19       0        0
    45.0s        16      16          0        0        16       0        0
    48.0s        19      19          0        0        19       0        0
    51.0s        19      19          0        0        19       0        0
    54.0s        17      17          0        0        17       0        0
    57.0s        16      16          0        0        16       0        0
    60.0s        18      18          0        0        18       0        0
    63.0s        18      18          0        0        18       0        0
    66.0s        19      19          0        0        19       0        0
    69.0s        19      19          0        0        19       0        0
    70.0s         7       7          0        0         7       0        0

    """

  study = StudyFile { ..noisy, duration: "70s" }
  expect_output(study, "--watch budget --trial 7 --seed 2", expected)
}

test "a watched trial is the one that its number adds to the totals" with scenarios {
  name = each("eager", "budget")
  with_tool(() => {
    before = tables.totals(run_study(noisy, "-n 6 --seed 3").stdout, name)
    after = tables.totals(run_study(noisy, "-n 7 --seed 3").stdout, name)
    rows = tables.periods(run_study(noisy, "--watch {name} --trial 7 --seed 3").stdout)
    for column in ["requests", "served", "abandoned", "attempts", "wasted"] {
      expect rows.sum(row => row.count(column)) == after.count(column) - before.count(column)
    }

    expect rows.last()?.count("waiting") == after.count("waiting") - before.count("waiting")
  })
}

test "a watched trial has at most 30 rows, unless --every says otherwise" with scenarios {
  (duration, options, row_count) = each(
    ("30s", "", 30),
    ("31s", "", 16),
    ("60s", "", 30),
    ("60s", " --every 1s", 60),
    ("60s", " --every 59s", 2),
    ("60s", " --every 1m", 1),
    ("60s", " --every 1000h", 1),
  )

  with_tool(() => {
    study = StudyFile { ..small, duration }
    watched = run_study(study, "--watch retry --trial 1000000{options}").stdout
    [title, _] = tables.sections(watched) else panic("it has more than a title and a table")
    expect title == "Trial 1000000 of retry, with seed 1: outage 3.0s, recovery never"

    rows = tables.periods(watched)
    expect rows.size == row_count and rows.last()?.cell("until") == duration.replace("s", ".0s")
  })
}

test "an option that can't be followed is refused by name" with scenarios {
  (options, name) = each(
    ("--watch Twice", "Twice"),
    ("--watch twice --every 1500ms", "--every"),
    ("--watch twice --every 0s", "--every"),
    ("--watch twice --every -2s", "--every"),
    ("--watch twice --every 2", "--every"),
    ("--watch twice --trial 0", "--trial"),
    ("--watch twice --trial 1000001", "--trial"),
    ("--trial 1", "--trial"),
    ("--every 1s", "--every"),
    ("--watch twice -n 1000", "--trials"),
    ("--watch twice --why", "--why"),
    ("--why --trial 1", "--trial"),
  )

  with_tool(() => {
    refused = run_study(brief, options)
    expect refused.exit_code == 2 and refused.stdout == "" and refused.stderr.contains(name)
  })
}
