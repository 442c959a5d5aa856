// Decides when a stalled run has to make way for a waiting job.
import ./admission
import ./history { History }
import ./jobs { Job, JobId, Run }
import ./policy { Policy }
import ./stall_specs { is_stalled, is_stalled_or_making_way }

// The run at this position is to be stopped, so that this job can start.
pub data Stop { at: Size, for_job: JobId }

spec fn is_longest_stalled(run: Run, rivals: [Run], rules: Policy) -> Bool {
  is_stalled(run, rules) and every rival in rivals {
    if is_stalled(rival, rules) { rival.idle_for <= run.idle_for }
  }
}

// Returns the next run to stop, if one has to go. Stop it and ask again, until there's none.
pub fn next_stop(waiting: [Job], runs: [Run], past: History, rules: Policy) -> Stop? {
  // A run that's working or paused is never chosen, and nor is one while another has been idle
  // longer.
  claim if result is some(stop) {
    stop.at < runs.size and is_longest_stalled(runs[stop.at], runs, rules)
  }

  // It's for a job that's out of patience, and that could start if the stalled runs were gone.
  claim if result is some(stop) {
    verdicts = admission.review(waiting, without_stalled(runs, rules), past, rules)
    any place, job in waiting {
      job.id == stop.for_job
        and job.waited >= rules.patience
        and verdicts[place] is :ready
        and needs_more_room(job, runs, past, rules)
    }
  }

  // No stalled run is left alone while such a job needs more room than is being made.
  claim if result is none and runs.any(run => is_stalled(run, rules)) {
    verdicts = admission.review(waiting, without_stalled(runs, rules), past, rules)
    every place, job in waiting {
      if job.waited >= rules.patience and verdicts[place] is :ready {
        not needs_more_room(job, runs, past, rules)
      }
    }
  }

  // So hung runs can't hold up the queue for good: if they're all that's left, and the first job is
  // out of patience, either it can start beside them or one of them goes.
  claim if waiting.size > 0
      and waiting[0].waited >= rules.patience
      and runs.size > 0
      and runs.all(run => is_stalled(run, rules)) {
    result is not none or admission.review([waiting[0]], runs, past, rules)[0] is :ready
  }

  at = try find_longest_stalled(runs, rules)

  // This only saves the time that a long queue takes to review.
  if waiting.all(job => job.waited < rules.patience) { return none }

  for place, verdict in admission.review(waiting, without_stalled(runs, rules), past, rules) {
    job = waiting[place]
    if verdict is :ready
        and job.waited >= rules.patience
        and needs_more_room(job, runs, past, rules) {
      return Stop { at, for_job: job.id }
    }
  }

  none
}

fn find_longest_stalled(runs: [Run], rules: Policy) -> Size? {
  claim if result is some(at) {
    at < runs.size and is_longest_stalled(runs[at], runs, rules)
  } else {
    every run in runs { not is_stalled(run, rules) }
  }

  var longest: Size? = none
  for at, run in runs {
    if not run.is_stalled(rules) { continue }
    if longest is some(best) and runs[best].idle_for >= run.idle_for { continue }
    longest = at
  }

  longest
}

fn without_stalled(runs: [Run], rules: Policy) -> List<Run> {
  claim result == runs.filter(run => not is_stalled_or_making_way(run, rules))

  runs.filter(run => not run.is_stalled_or_making_way(rules))
}

// Room that's already being made mustn't cost a second run its work.
fn needs_more_room(job: Job, runs: [Run], past: History, rules: Policy) -> Bool {
  claim {
    staying = runs.filter(run => run.state is :running | :paused)
    result == (admission.review([job], staying, past, rules)[0] is not :ready)
  }

  admission.review([job], runs.filter(run => not run.is_stopping()), past, rules)[0] is not :ready
}
