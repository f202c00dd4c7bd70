// Picks out the policies that meet a recovery target, and ranks them.
import ./scenario { Ticks }
import ./summary { Summary }

// `policy` is its position in the file.
pub data Choice { policy: Size, p95: Ticks, abandoned: i128 }

// The best comes first.
pub fn choose(summaries: [Summary], target: Ticks) -> List<Choice> {
  var choices = List<Choice>()
  for policy, summary in summaries {
    // A policy can fail one trial in twenty and still have a quick p95, but it's no safe choice.
    if summary.verdict is :safe and summary.recovery_percentile(95) is some(p95) and p95 <= target {
      choices.push(Choice { policy, p95, abandoned: summary.totals.abandoned })
    }
  }

  choices.sort_by(choice => (choice.abandoned, choice.p95, choice.policy))
  choices
}
