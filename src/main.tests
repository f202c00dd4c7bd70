// Runs the real main on a simulated machine. The tests of bad input and lost output are here, and
// command/ has a file for each other subject.
import server/scenarios { CommandResult, run_command, start_command }
import ./command/studies { StudyFile, policy, small }

// The machine has a file named "small".
pub fn with_tool(scene: fn()) {
  scenarios.run(main, autostart: false, files: [("small", small.json())], scene)
}

// Gives the study on standard input.
pub fn run_study(study: StudyFile, options: Str) -> CommandResult {
  run_command("- {options}", input: study.json())
}

// Either engine prints this and nothing else.
pub fn expect_output(study: StudyFile, options: Str, expected: Str) {
  engine = each("", " --plain")
  with_tool(() => {
    expect run_study(study, options + engine) == CommandResult { stdout: expected }
  })
}

pub fn refusal(message: Str) -> CommandResult {
  CommandResult { exit_code: 2, stderr: "retry-storm: {message}\n" }
}

test "bad input is refused with a reason" with scenarios {
  with_tool(() => {
    expect run_command("x") == refusal(`"x": no such file or folder`)
    expect run_command("-", input: small.json().replace(`"attempts": 2`, `"attempts": 0`))
      == refusal(`"policies[1].attempts": must be 1 to 100`)
    expect run_command("-", input: small.json().replace(`"10s"`, `"1500ms"`))
      == refusal(`"policies[2].timeout": is 1.5s, which isn't a whole number of ticks of 1s`)
    expect run_command(each("", "small -n 0", "small -n 1000001", "small --seed -1")).exit_code == 2
  })
}

fn expect_refused(policies: [Text], message: Str) {
  study = StudyFile {
    ..small,
    outage: ("2s", "5s"),
    tick: none,
    duration: none,
    settle: none,
    policies,
  }

  with_tool(() => { expect run_study(study, "") == refusal(message) })
}

test "a delay of part of a tick is refused" with scenarios {
  expect_refused(
    [policy("quick", 3, `"delay": "50ms"`)],
    `"policies[0].delay": is 50ms, which isn't a whole number of ticks of 100ms`,
  )
}

test "a delay that outgrows the run is refused, with what to set" with scenarios {
  expect_refused(
    [policy("once", 1), policy("endless", 11, `"delay": "1s", "growth": 2`)],
    `"policies[1]": waits longer than the whole run before attempt 11: `
      + "set max_delay, or raise duration",
  )
}

test "a reader that goes away ends the tool with 141" with scenarios {
  with_tool(() => {
    process = start_command("small -n 1")
    process.close_output()
    expect process.wait_for_exit(1m) == 141
  })
}
