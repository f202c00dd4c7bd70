// Lays out the comparison of the policies, why their trials failed, a shortlist and a watched
// trial.
import unicode
import ./causes { Finding }
import ./scenario { Ticks }
import ./shortlist { Choice }
import ./summary { Summary }
import ./timeline { Period, Timeline }

pub data Entry { name: Text, summary: Summary }

pub fn render(entries: [Entry], tick: Duration) -> Text {
  var comparison = [comparison_heading] + entries.map(entry => comparison_row(entry, tick))
  var totals = [totals_heading] + entries.map(entry => totals_row(entry))
  layout(comparison, 2) + "\nTotals over all trials\n" + layout(totals, 1)
}

const comparison_heading: List<Text> = [
  "policy", "verdict", "recovered", "median", "p95", "worst", "abandoned", "wasted work",
]

fn comparison_row(entry: Entry, tick: Duration) -> List<Text> {
  claim (result[1] == "safe") == (entry.summary.verdict is :safe)
  claim result[0] == entry.name

  summary = entry.summary
  totals = summary.totals
  [
    entry.name,
    if summary.verdict is :safe { "safe" } else { "UNSAFE" },
    "{summary.recovered()}/{summary.trials}",
    recovery_time(summary.recovery_percentile(50), tick),
    recovery_time(summary.recovery_percentile(95), tick),
    recovery_time(summary.recovery_percentile(100), tick),
    share(totals.abandoned, totals.requests),
    share(totals.wasted, totals.wasted + totals.served),
  ]
}

const totals_heading: List<Text> = [
  "policy", "requests", "served", "abandoned", "waiting", "attempts", "wasted",
]

fn totals_row(entry: Entry) -> List<Text> {
  totals = entry.summary.totals
  counts = [
    totals.requests,
    totals.served,
    totals.abandoned,
    totals.waiting,
    totals.attempts,
    totals.wasted,
  ]
  [entry.name] + counts.map(count => "{count}")
}

pub data Explanation { name: Text, findings: List<Finding> }

pub fn render_causes(explanations: [Explanation], longer_run: Ticks, tick: Duration) -> Text {
  rows = explanations.flat_map(
    policy => policy.findings.map(finding => cause_row(policy.name, finding, tick))
  )
  if rows.is_empty() { return "No trial failed\n" }

  "Why trials failed (a longer run is {seconds(longer_run, tick)})\n"
    + layout([cause_heading] + rows, 2)
}

const cause_heading: List<Text> = [
  "policy", "cause", "trials", "shortest", "longest", "recovery", "watch",
]

fn cause_row(name: Str, finding: Finding, tick: Duration) -> List<Text> {
  [
    name,
    finding.cause.name,
    "{finding.trials}",
    seconds(finding.shortest, tick),
    seconds(finding.longest, tick),
    if finding.recovery is some(ticks) { seconds(ticks, tick) } else { "-" },
    "{Int(finding.watch) + 1}",
  ]
}

// `entries` are all of the report's, in the file's order.
pub fn render_shortlist(
  choices: [Choice],
  entries: [Entry],
  target: Ticks,
  tick: Duration,
) -> Text {
  claim result.starts_with("No safe choice") == choices.is_empty()

  time = seconds(target, tick)
  if choices.is_empty() { return "No safe choice for a target of {time}\n" }

  rows = choices.map(choice => choice_row(choice, entries[choice.policy], tick))
  "Safe choices for a target of {time}\n" + layout([choice_heading] + rows, 1)
}

const choice_heading: List<Text> = ["policy", "p95", "abandoned"]

fn choice_row(choice: Choice, entry: Entry, tick: Duration) -> List<Text> {
  [entry.name, seconds(choice.p95, tick), share(choice.abandoned, entry.summary.totals.requests)]
}

pub fn render_timeline(title: Str, timeline: Timeline, tick: Duration) -> Text {
  outage = seconds(timeline.outage, tick)
  heading = "{title}: outage {outage}, recovery {recovery_time(timeline.recovery, tick)}"
  var rows = [period_heading] + timeline.periods.map(period => period_row(period, tick))

  // The title has a name from the file, and a table makes that safe to print.
  layout([[heading]], 1) + "\n" + layout(rows, 0)
}

const period_heading: List<Text> = [
  "until", "requests", "served", "abandoned", "waiting", "attempts", "wasted", "backlog",
]

fn period_row(period: Period, tick: Duration) -> List<Text> {
  counts = [
    period.requests,
    period.served,
    period.abandoned,
    period.waiting,
    period.attempts,
    period.wasted,
    period.backlog,
  ]
  [seconds(period.until, tick)] + counts.map(count => "{count}")
}

// The first columns hold words, and the rest hold numbers.
fn layout(rows: [List<Text>], word_columns: Int) -> Text {
  alignments: List<unicode.Align> =
    List.filled_by(rows[0].size, column => if column < word_columns { :left } else { :right })
  unicode.format_table(rows, alignments)
}

fn recovery_time(ticks: Ticks?, tick: Duration) -> Text { seconds(ticks else return "never", tick) }

// With as many places as a tick needs, so that a column's points line up.
fn seconds(ticks: Ticks, tick: Duration) -> Text {
  time = tick * ticks
  places = if tick.ms() % 100 == 0 { 1 } else if tick.ms() % 10 == 0 { 2 } else { 3 }
  "{time.float_seconds().to_fixed(places)}s"
}

// A percentage, which is never rounded to nothing or to everything.
fn share(part: i128, whole: i128) -> Text {
  require 0 <= part <= whole

  if whole == 0 { return "-" }
  tenths = Int((2000 * part + whole) / (2 * whole))
  if tenths == 0 and part > 0 { return "<0.1%" }
  if tenths == 1000 and part < whole { return ">99.9%" }
  "{tenths / 10}.{tenths % 10}%"
}
