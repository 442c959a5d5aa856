// Decides which waiting job may start, and says why each of the others may not.
//
// The future is cut into periods that get longer with distance. A job fits if, in every period that
// it's expected to be running, its memory and everyone else's stay under the start line. Its cores
// have to be free as well.
part fit, proofs/admission

import ./curve { Curve, Memory }
import ./history { Forecast, History }
import ./jobs { Job, JobId, Run, booked_cores, total_held }
import ./policy { Policy }
import ./stall_specs { is_stalled_or_making_way }

const period_count = 90

// When each period begins, counted from now. The last one ends after three years.
const period_starts: List<Duration> = lay_out_periods()

fn lay_out_periods() -> List<Duration> {
  var starts: List<Duration> = [0s], next = 250ms
  for _ in 0..period_count {
    starts.push(next)
    next = next * 5 / 4
  }

  starts
}

// A run may go a quarter faster or slower than its curve says.
fn need_on_curve(shape: Curve, worked: Duration, period: Int) -> Memory {
  earliest = (worked + period_starts[period]) * 4 / 5
  latest = (worked + period_starts[period + 1]) * 5 / 4
  shape.peak_between(earliest, latest)
}

fn need_if_started(forecast: Forecast, period: Int) -> Memory {
  if forecast is :learned(shape) { need_on_curve(shape, 0s, period) } else { forecast.peak() }
}

// Returns what a run is expected to hold in each period.
fn expected_memory(run: Run, forecast: Forecast) -> List<Memory> {
  claim result.size == period_count
  claim every period, expected in result { expected == room_for_run(run, forecast, period) }

  if forecast is :learned(shape) and run.state is :running {
    expected_now = need_on_curve(shape, run.worked, 0)
    if expected_now > 0 and run.held <= expected_now {
      return List.filled_by(period_count, period => need_on_curve(shape, run.worked, period))
    }
  }

  // It has no curve, or is paused, early or overdue, so nobody knows when it will grow or end.
  List.filled(period_count, max(forecast.peak(), run.held))
}

// In `after` from now, the job would need `needed` while the runs hold `taken`.
pub data Shortage { after: Duration, needed: Memory, taken: Int }

pub type Verdict =
  | ready
  | behind(JobId)           // That earlier job has waited too long to be overtaken.
  | after_protected(JobId)  // That run is protected, and so is this job.
  | no_room(Shortage)
  | no_cores  // Its memory would fit.

// Returns what all the runs together are expected to hold in each period.
fn expected_totals(runs: [Run], past: History, rules: Policy) -> List<Int> {
  claim result.size == period_count
  claim every period, total in result { total == room_for_runs(runs, past, rules, period) }

  var totals = List.filled(period_count, 0)
  for at, run in runs {
    invariant totals.size == period_count
    invariant every period, total in totals {
      total == room_for_runs(runs[..at], past, rules, period)
    }

    for period, expected in expected_memory(run, run.job.forecast(past, rules)) {
      invariant totals.size == period_count
      invariant every each, total in totals {
        total == room_for_runs(runs[..if each < period { at + 1 } else { at }], past, rules, each)
      }

      totals[period] += expected
    }
  }

  totals
}

// Returns the first period in which a job wouldn't fit. `held` is what the runs have right now.
fn find_shortage(forecast: Forecast, held: Int, totals: [Int], limit: Memory) -> Shortage? {
  proved require totals.size == period_count
  claim if result is none and totals.size > 0 { held + room_for_job(forecast, 0) <= limit }
  claim if held <= totals[0] {
    (result is none) == every period, total in totals {
      needed = room_for_job(forecast, period)
      (period > 0 and needed == 0) or total + needed <= limit
    }
  }

  for period, total in totals {
    needed = need_if_started(forecast, period)
    taken = if period == 0 { max(total, held) } else { total }
    if (period == 0 or needed > 0) and taken + needed > limit {
      return Shortage { after: period_starts[period], needed, taken }
    }
  }

  none
}

// Whether a job's cores don't fit beside those that are `booked`.
pub fn is_short_of_cores(job: Job, booked: i128, rules: Policy) -> Bool {
  rules.cores is some(cores) and booked > cores - job.needs.cores
}

// A job that's out of patience is only overtaken while it waits for a run that can be expected to
// end by itself.
spec fn may_be_overtaken(job: Job, runs: [Run], rules: Policy) -> Bool {
  job.waited < rules.patience
    or (job.evictions >= 2
      and runs.any(
        run => run.job.evictions >= 2
          and not is_stalled_or_making_way(run, rules)
          and run.state is not :stopping(:out_of_time)
      ))
}

spec fn has_its_turn(at: Int, waiting: [Job], runs: [Run], rules: Policy) -> Bool {
  waiting.get(at) is some(job)
    and (job.evictions < 2 or runs.all(run => run.job.evictions < 2))
    and every earlier in 0..at { may_be_overtaken(waiting[earlier], runs, rules) }
}

// Returns a verdict for each waiting job, as if it were the only one to start. `waiting` is in the
// order of submission.
pub fn review(waiting: [Job], runs: [Run], past: History, rules: Policy) -> List<Verdict> {
  claim result.size == waiting.size

  // No job joins other runs if all that they hold, whatever their states, and its own predicted
  // need at its start come to over 85% of the budget.
  claim every at in 0..waiting.size {
    if result[at] is :ready and not runs.is_empty() {
      (runs.sum(run => run.held) + room_for_job(waiting[at].forecast(past, rules), 0)) * 100
        <= rules.budget * 85
    }
  }

  // Nor does one if it would leave them with more cores than there are.
  claim every at, job in waiting {
    if result[at] is :ready and not runs.is_empty() and rules.cores is some(cores) {
      runs.sum(run => run.job.needs.cores) + job.needs.cores <= cores
    }
  }

  // A job is cleared if its cores fit, and its memory does for its whole run, and only then, unless
  // it's alone or has to wait for its turn.
  claim every at, job in waiting {
    (result[at] is :ready)
      == (has_its_turn(at, waiting, runs, rules)
        and (runs.is_empty() or fits_beside(job, runs, past, rules)))
  }

  // Nothing overtakes a job that has waited too long.
  claim every later in 0..waiting.size {
    every earlier in 0..later {
      if result[later] is :ready { may_be_overtaken(waiting[earlier], runs, rules) }
    }
  }

  // So the runs end, and then the first job starts, however big it is.
  claim if runs.is_empty() and waiting.size > 0 { result[0] is :ready }

  // Two jobs that can't be evicted never run together.
  claim every at in 0..waiting.size {
    if result[at] is :ready and waiting[at].evictions >= 2 {
      runs.all(run => run.job.evictions < 2)
    }
  }

  held = total_held(runs)
  booked = booked_cores(runs)
  totals = expected_totals(runs, past, rules)
  prove held <= room_for_runs(runs, past, rules, 0)
  protected_run = runs.first_where(run => run.job.is_protected())?.job.id
  is_protected_run_going = runs.any(
    run => run.job.is_protected()
      and not run.is_stalled_or_making_way(rules)
      and run.state is not :stopping(:out_of_time)
  )
  var verdicts = List<Verdict>(), overdue: JobId? = none
  for at, job in waiting {
    invariant if overdue is none {
      every earlier in 0..at { may_be_overtaken(waiting[earlier], runs, rules) }
    } else {
      any earlier in 0..at { not may_be_overtaken(waiting[earlier], runs, rules) }
    }

    invariant verdicts.size == at and every place in 0..at {
      (verdicts[place] is :ready)
        == (has_its_turn(place, waiting, runs, rules)
          and (runs.is_empty() or fits_beside(waiting[place], runs, past, rules)))
    }

    if overdue is some(earlier) {
      verdicts.push(:behind(earlier))
    } else if job.is_protected() and protected_run is some(other) {
      // Two protected jobs could outgrow the budget together, with nobody left to evict. Holding
      // back the queue wouldn't make the other one end sooner, so this job doesn't. But one that
      // has stalled is only stopped once there's room for this job, so then that room has to be
      // kept, even if that run's time limit stops it first.
      verdicts.push(:after_protected(other))
      if job.waited >= rules.patience and not is_protected_run_going { overdue = job.id }
    } else {
      // Any job may try its luck on an empty machine, since the forecast may be too high.
      verdict: Verdict = if runs.is_empty() {
        :ready
      } else if find_shortage(job.forecast(past, rules), held, totals, rules.start_line())
          is some(shortage) {
        :no_room(shortage)
      } else if is_short_of_cores(job, booked, rules) {
        :no_cores
      } else {
        :ready
      }

      verdicts.push(verdict)
      if job.waited >= rules.patience { overdue = job.id }
    }
  }

  verdicts
}
