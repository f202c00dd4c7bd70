// Policies' names, in the file and after --watch.
import server/scenarios { CommandResult, run_command }
import /src/main { refusal, run_study, with_tool }
import ./studies { StudyFile, brief, policy }
import ./watch { brief_timeline }

test "two policies that would print under one name are refused" with scenarios {
  (first, second) = each(("backoff", `back\u200boff`), (`a\tb`, `a\nb`))
  study = StudyFile { ..brief, policies: [policy(first, 1), policy(second, 2, `"delay": "1s"`)] }
  with_tool(() => {
    expect run_study(study, "-n 2")
      == refusal(`"policies[1].name": is the name of an earlier policy`)
  })
}

test "--watch matches a name as the file does, and shows the file's spelling" with scenarios {
  (in_file, asked, shown) = each(
    (" twice ", "twice", " twice "),
    ("twice", "twice\u{a0}", "twice"),
    (`e\u0301`, "\u{e9}", "e\u{301}"),
    (`\u00e9`, "e\u{301}", "\u{e9}"),
    (`\u001btwice\n`, "\u{1b}twice\u{fffd}", "\u{fffd}twice\u{fffd}"),
  )

  with_tool(() => {
    file = brief.json().replace("twice", in_file)
    watched = run_command("- --watch {asked} --every 2s", input: file)
    expect watched == CommandResult { stdout: brief_timeline.replace("twice", shown) }
  })
}
