// retry-storm FILE
//
// Runs each of a file's retry policies through the same simulated outages, and compares them.
import cli
import io
import system
import ./causes
import ./config { Span, Study }
import ./engine { Engine }
import ./report
import ./scenario { Candidate, Ticks }
import ./shortlist
import ./trials

const most_trials = 1_000_000

type TrialCount = Int where 1 <= it <= most_trials
type TrialNumber = Int where 1 <= it <= most_trials

// Tests retry and backoff policies against simulated outages.
data Options {
  file: cli.FileOrDash,  // the scenario and its policies, in JSON, or - for standard input
  trials: TrialCount?,   // how many outages to run for each policy (1000 by default)
  seed: u64 = 1,         // the same seed gives the same report
  plain: Bool,           // run one trial at a time, without SIMD, to check the report
  why: Bool,             // after the report, say why trials failed
  target: Span?,         // then list the safe policies with a p95 this quick, or exit with 1
  watch: Text?,          // show one trial of this policy over time, in place of the report
  trial: TrialNumber?,   // which trial to watch (1 by default)
  row_length: Span?,     // the length of each row of --watch (at most 30 rows by default)
}
  where watch is none or target is none, "--watch can't be used with --target",
    watch is not none or trial is none, "--trial needs --watch",
    watch is not none or row_length is none, "--every needs --watch",
    watch is none or trials is none, "--watch can't be used with --trials",
    watch is none or not why, "--watch can't be used with --why"

Options is cli.Cli {
  file as "FILE",
  trials as "-n --trials",
  target as "--target TIME",
  watch as "--watch NAME",
  row_length as "--every TIME"
}

fn Options.count(self) -> TrialCount { @trials else 1000 }

fn Options.engine(self) -> Engine {
  if @plain { :plain } else { :vector }
}

// An option that doesn't suit the file.
data Misfit { reason: Text }

// What to print, and how to exit once it's printed.
data Answer { text: Text, exit_code: u8 = 0 }

// Each name goes with its own policy's trials, with the seed and the number that were asked for.
spec fn are_judged(entries: [report.Entry], study: Study, options: Options) -> Bool {
  entries.size == study.candidates.size and every at, candidate in study.candidates {
    entries[at].name == candidate.name
      and entries[at].summary.is_of(
        trials.numbered_trials(study.scenario, candidate.policy, options.seed, options.count())
      )
  }
}

fn run_trials(study: Study, options: Options) -> List<report.Entry> {
  claim are_judged(result, study, options)

  // Nothing in the report would show if --plain were ignored, and every check by it would pass.
  claim before trials.run(engine: chosen) { (chosen is :plain) == options.plain }

  summaries =
    trials.run(study.scenario, study.candidates, options.seed, options.count(), options.engine())
  List.filled_by(summaries.size, at => report.Entry {
    name: study.candidates[at].name,
    summary: summaries[at],
  })
}

spec fn series(study: Study, candidate: Candidate, options: Options) -> causes.Series {
  causes.Series { scenario: study.scenario, policy: candidate.policy, seed: options.seed }
}

// `entries` are the report's, which save running a safe policy's trials again.
fn find_causes(
  study: Study,
  entries: [report.Entry],
  options: Options,
) -> List<report.Explanation> {
  proved require are_judged(entries, study, options)
  claim result.size == study.candidates.size
  claim every at, candidate in study.candidates {
    result[at].name == candidate.name
      and series(study, candidate, options).is_explained(options.count(), result[at].findings)
  }

  claim before causes.explain(engine: chosen) { (chosen is :plain) == options.plain }

  List.filled_by(study.candidates.size, at => {
    candidate = study.candidates[at]
    proof series(study, candidate, options).matches_report(entries[at].summary, options.count())
    findings: List<causes.Finding> = if entries[at].summary.verdict is :safe {
      []
    } else {
      causes.explain(study.scenario, candidate, options.seed, options.count(), options.engine())
    }

    report.Explanation { name: candidate.name, findings }
  })
}

// All that comes above the shortlist.
fn render_report(study: Study, entries: [report.Entry], options: Options) -> Text {
  proved require are_judged(entries, study, options)

  usual =
    "{options.count().with_noun("outage", "outages")} for each policy, with seed {options.seed}\n\n"
      + report.render(entries, study.tick)
  if not options.why { return usual }

  longer_run = causes.longer(study.scenario).ticks
  explanations = find_causes(study, entries, options)
  usual + "\n" + report.render_causes(explanations, longer_run, study.tick)
}

spec fn is_whole_ticks(span: Span, study: Study) -> Bool {
  span.length > 0s and span.length.micros().floor_mod(study.tick.micros()) == 0
}

fn in_ticks(study: Study, span: Span, option: Str) -> Int {
  require study.tick > 0s
  claim succeeds == is_whole_ticks(span, study)
  claim if succeeds {
    result >= 1 and result * study.tick.micros() == span.length.micros()
  }

  if span.length == 0s or span.length.micros() % study.tick.micros() != 0 {
    fail Misfit {
      reason: "{option} is {span}, which isn't a positive multiple of the tick, {study.tick}",
    }
  }

  span.length / study.tick
}

spec fn is_target(ticks: Ticks, study: Study, given: Span?) -> Bool {
  given is some(span) and ticks * study.tick.micros() == span.length.micros()
}

fn target_ticks(study: Study, given: Span?) -> Ticks? {
  require study.tick > 0s
  claim if succeeds {
    if result is some(ticks) { is_target(ticks, study, given) } else { given is none }
  }

  span = try given
  ticks = in_ticks(study, span, "--target")
  if ticks > study.scenario.ticks {
    duration = study.tick * study.scenario.ticks
    fail Misfit { reason: "--target is {span}, which is longer than the duration, {duration}" }
  }

  ticks
}

fn report_on_policies(study: Study, options: Options) -> Answer {
  // The shortlist is made from the report's own trials, for the time that was asked for.
  claim before report.render_shortlist(choices, entries, ticks, _) {
    are_judged(entries, study, options)
      and is_target(ticks, study, options.target)
      and shortlist.is_shortlist(choices, entries.map(entry => entry.summary), ticks)
  }

  claim if succeeds and options.target is none { result.exit_code == 0 }
  claim if succeeds and options.target is not none {
    any report.render_shortlist() returned list {
      result.text.ends_with(list)
        and result.exit_code == if list.starts_with("No safe choice") { 1 } else { 0 }
    }
  }

  // The trials can take minutes, so a bad target is refused first.
  target = target_ticks(study, options.target)
  entries = run_trials(study, options)
  text = render_report(study, entries, options)
  some(ticks) = target else return Answer { text }

  choices = shortlist.choose(entries.map(entry => entry.summary), ticks)
  Answer {
    text: text + "\n" + report.render_shortlist(choices, entries, ticks, study.tick),
    exit_code: if choices.is_empty() { 1 } else { 0 },
  }
}

const most_rows = 30

// It's the time that was given, or else the fewest ticks that give no more than 30 rows.
spec fn is_row_length(ticks: Int, study: Study, given: Span?) -> Bool {
  match given {
    some(span) => ticks >= 1 and ticks * study.tick.micros() == span.length.micros()
    none => 30 * (ticks - 1) < study.scenario.ticks <= 30 * ticks
  }
}

// In ticks. One that's longer than the run just gives a single row.
fn row_length(study: Study, given: Span?) -> Int {
  require study.tick > 0s
  claim if succeeds { is_row_length(result, study, given) }

  span = given else return study.scenario.ticks.ceil_div(most_rows)
  in_ticks(study, span, "--every")
}

fn watch_trial(study: Study, name: Str, options: Options) -> Text {
  // It's the named policy's trial, with the seed that the report would use.
  claim before trials.watch(scenario: scenario, policy: policy, seed: seed, trial: trial) {
    scenario == study.scenario
      and policy == study.named(name)?.policy
      and seed == options.seed
      and trial + 1 == (options.trial else 1)
  }

  claim before trials.watch(length: ticks) { is_row_length(ticks, study, options.row_length) }
  claim before trials.watch(engine: chosen) { (chosen is :plain) == options.plain }

  candidate = study.named(name)
    else fail Misfit { reason: "--watch: no policy is named \"{name}\"" }
  length = row_length(study, options.row_length)

  // Users number the trials from 1, and the simulators from 0.
  number = options.trial else 1
  timeline = trials.watch(
    study.scenario,
    candidate.policy,
    options.seed,
    u32(number - 1),
    length,
    options.engine(),
  )
  title = "Trial {number} of {candidate.name}, with seed {options.seed}"
  report.render_timeline(title, timeline, study.tick)
}

fn watch_or_report(study: Study, options: Options) -> Answer {
  claim if succeeds and options.target is none { result.exit_code == 0 }
  claim if succeeds and options.watch is none {
    any report_on_policies returned given { result == given }
  }

  name = options.watch else return report_on_policies(study, options)
  Answer { text: watch_trial(study, name, options) }
}

fn report_error(exit_code: u8, message: Str) -> u8 {
  io.report(exit_code, "retry-storm: {system.unquoted_line(message)}")
}

fn main() -> u8 {
  // A script can trust a 0 or a 1, since either means that the whole answer was printed.
  claim every watch_or_report returned given {
    result == 3 or (result == given.exit_code and io.printed() == given.text.bytes)
  }

  claim if result == 1 { watch_or_report returned _ }

  options = cli.read<Options>("retry-storm") catch e { return cli.report(e) }
  source = io.reader_or_stdin(options.file.path()).read_all() catch e {
    return report_error(2, "{e}")
  }

  study = config.parse(source) catch e { return report_error(2, "{e}") }
  Answer { text, exit_code } = watch_or_report(study, options) catch e {
    return report_error(2, e.reason)
  }

  io.with_stdout(add => add(text)) catch e {
    return report_error(3, "the report is incomplete: {e.text()}")
  }

  exit_code
}
