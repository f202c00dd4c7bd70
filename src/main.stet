// retry-storm FILE
//
// Runs each of a file's retry policies through the same simulated outages, and compares them.
import cli
import io
import system
import ./config { Study }
import ./report
import ./trials

type Trials = Int where 1 <= it <= 1_000_000

// Tests retry and backoff policies against simulated outages.
data Options {
  file: cli.FileOrDash,   // the scenario and its policies, in JSON, or - for standard input
  trials: Trials = 1000,  // how many outages to run for each policy
  seed: u64 = 1,          // the same seed gives the same report
  plain: Bool,            // run one trial at a time, without SIMD, to check the report
}

Options is cli.Cli { file as "FILE", trials as "-n --trials" }

fn judge(study: Study, options: Options) -> List<report.Entry> {
  // Each name goes with its own policy's trials, with the seed and the number that were asked for.
  claim result.size == study.candidates.size
  claim every at, candidate in study.candidates {
    result[at].name == candidate.name
      and result[at].summary.is_of(
        trials.numbered_trials(study.scenario, candidate.policy, options.seed, options.trials)
      )
  }

  // Nothing in the report would show if --plain were ignored, and every check by it would pass.
  claim before trials.run(engine: chosen) { (chosen is :plain) == options.plain }

  engine: trials.Engine = if options.plain { :plain } else { :vector }
  policies = study.candidates.map(candidate => candidate.policy)
  summaries = trials.run(study.scenario, policies, options.seed, options.trials, engine)
  List.filled_by(summaries.size, at => report.Entry {
    name: study.candidates[at].name,
    summary: summaries[at],
  })
}

fn compare(study: Study, options: Options) -> Text {
  "{options.trials.with_noun("outage", "outages")} for each policy, with seed {options.seed}\n\n"
    + report.render(judge(study, options), study.tick)
}

fn report_error(exit_code: u8, message: Str) -> u8 {
  io.report(exit_code, "retry-storm: {system.unquoted_line(message)}")
}

fn main() -> u8 {
  options = cli.read<Options>("retry-storm") catch e { return cli.report(e) }
  source = io.reader_or_stdin(options.file.path()).read_all() catch e {
    return report_error(2, "{e}")
  }

  study = config.parse(source) catch e { return report_error(2, "{e}") }
  text = compare(study, options)
  io.with_stdout(add => add(text)) catch e {
    return report_error(3, "the report is incomplete: {e.text()}")
  }

  0
}
