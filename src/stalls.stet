// Decides when a stalled run has to make way for a waiting job.
import ./admission
import ./history { History }
import ./jobs { Job, JobId, Run }
import ./policy { Policy }

// The run at this position is to be stopped, so that this job can start.
pub data Stop { at: Size, for_job: JobId }

// Returns the next run to stop, if one has to go. Stop it and ask again, until there's none.
pub fn next_stop(waiting: [Job], runs: [Run], past: History, rules: Policy) -> Stop? {
  at = try find_longest_stalled(runs, rules)

  // This only saves the time that a long queue takes to review.
  if waiting.all(job => job.waited < rules.patience) { return none }

  unstalled = runs.filter(run => not run.has_stalled(rules))
  for place, verdict in admission.review(waiting, unstalled, past, rules) {
    job = waiting[place]
    if verdict is :ready
        and job.waited >= rules.patience
        and needs_more_room(job, runs, past, rules) {
      return Stop { at, for_job: job.id }
    }
  }

  none
}

fn find_longest_stalled(runs: [Run], rules: Policy) -> Size? {
  var longest: Size? = none
  for at, run in runs {
    if not run.is_stalled(rules) { continue }
    if longest is some(best) and runs[best].idle_for >= run.idle_for { continue }
    longest = at
  }

  longest
}

// Room that's already being made mustn't cost a second run its work.
fn needs_more_room(job: Job, runs: [Run], past: History, rules: Policy) -> Bool {
  admission.review([job], runs.filter(run => not run.is_stopping()), past, rules)[0] is not :ready
}
