// Picks out the policies that meet a recovery target, and ranks them.
import ./scenario { Ticks, max_ticks }
import ./summary { Summary }

// `policy` is its position in the file.
pub data Choice { policy: Size, p95: Ticks, abandoned: i128 }

// At least 95% of the trials recovered in this time.
spec fn is_quick(summary: Summary, ticks: Ticks) -> Bool {
  100 * summary.measure(:within(ticks)) >= 95 * summary.trials
}

spec fn qualifies(summary: Summary, target: Ticks) -> Bool {
  summary.verdict is :safe and is_quick(summary, target)
}

spec fn Choice.is_from(self, summaries: [Summary], target: Ticks) -> Bool {
  summaries.get(@policy) is some(summary)
    and qualifies(summary, target)
    and @abandoned == summary.totals.abandoned
    and every ticks: Ticks { (@p95 <= ticks) == is_quick(summary, ticks) }
}

spec fn Choice.beats(self, other: Choice) -> Bool {
  if @abandoned != other.abandoned { return @abandoned < other.abandoned }
  if @p95 != other.p95 { @p95 < other.p95 } else { @policy < other.policy }
}

// It has each policy that qualifies once, with its own figures, and the best comes first.
pub spec fn is_shortlist(choices: [Choice], summaries: [Summary], target: Ticks) -> Bool {
  (every choice in choices { choice.is_from(summaries, target) })
    and (every policy, summary in summaries {
      if qualifies(summary, target) {
        any choice in choices { choice.policy == policy }
      }
    })
    and every later in 0..choices.size {
      every earlier in 0..later { choices[earlier].beats(choices[later]) }
    }
}

pub fn choose(summaries: [Summary], target: Ticks) -> List<Choice> {
  proved require every summary in summaries { summary.trials > 0 }
  claim is_shortlist(result, summaries, target)

  // Nobody is offered a policy that's too slow, or that ever left the service down.
  claim every choice in result {
    summary = summaries[choice.policy]
    choice.p95 <= target and summary.measure(:within(max_ticks)) == summary.trials
  }

  var choices = List<Choice>()
  for policy, summary in summaries {
    invariant every choice in choices {
      choice.policy < policy and choice.is_from(summaries, target)
    }

    invariant choices.all_distinct(choice => choice.policy)
    invariant every at in 0..policy {
      if qualifies(summaries[at], target) {
        any choice in choices { choice.policy == at }
      }
    }

    // A policy can fail one trial in twenty and still have a quick p95, but it's no safe choice.
    if summary.verdict is :safe and summary.recovery_percentile(95) is some(p95) and p95 <= target {
      choices.push(Choice { policy, p95, abandoned: summary.totals.abandoned })
    }
  }

  choices.sort_by(choice => (choice.abandoned, choice.p95, choice.policy))
  choices
}
