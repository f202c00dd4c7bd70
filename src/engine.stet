// Chooses the engine that runs a policy's trials, and warns if that will be slow.
import io
import ./fits { fits }
import ./names
import ./scenario { Candidate, Policy, Scenario }

pub type Engine = vector | plain

// The one that really runs, when this one is asked for.
pub fn Engine.choose(self, scenario: Scenario, policy: Policy) -> Engine {
  claim (result is :vector) == (self is :vector and fits(scenario, policy))

  if self is :vector and fits(scenario, policy) { :vector } else { :plain }
}

// The same, with a warning if the policy is too large for the lanes that were asked for.
pub fn Engine.choose_and_warn(self, scenario: Scenario, candidate: Candidate) -> Engine {
  claim (result is :vector) == (self is :vector and fits(scenario, candidate.policy))

  chosen = @choose(scenario, candidate.policy)
  if chosen != self { Warnings.will_be_slow(candidate.name) }
  chosen
}

pub port Warnings {
  will_be_slow(name: Str)
}

default Warnings = PrintedWarnings {}

// Gives a policy one warning on standard error, however many of its runs are slow.
data PrintedWarnings { warned: Set<Text> = Set() }

PrintedWarnings is Warnings {
  fn will_be_slow(edit self, name: Str) {
    if not @warned.add(name) { return }

    reason = "since its counts are too large for SIMD: try fewer trials"
    io.print_error("retry-storm: \"{names.shown(name)}\" will be slow, {reason}")
  }
}
