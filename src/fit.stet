// What it means for a job to fit, for the claims alone. It's kept apart from the code that it
// checks, so that one slip can't change both.
part of admission

// The most that a curve shows during a period, for a run that has already worked this long, and may
// go a quarter faster or slower.
spec fn most_on_curve(shape: Curve, worked: Duration, period: Int) -> Int {
  from = worked + (period_starts.get(period) else 0s)
  to = worked + (period_starts.get(period + 1) else 0s)
  shape.peak_between(from * 4 / 5, to * 5 / 4)
}

spec fn peak_of(forecast: Forecast) -> Int {
  match forecast {
    :unfamiliar(peak) | :extrapolated(peak) | :outgrown(peak) | :declared(peak) => peak
    :learned(shape) => shape.peak()
  }
}

spec fn room_for_job(forecast: Forecast, period: Int) -> Int {
  if forecast is :learned(shape) { most_on_curve(shape, 0s, period) } else { peak_of(forecast) }
}

// A run's curve is only believed while it's running, and holds no more than the curve says.
spec fn room_for_run(run: Run, forecast: Forecast, period: Int) -> Int {
  if forecast is :learned(shape)
      and run.state is :running
      and most_on_curve(shape, run.worked, 0) >= max(run.held, 1) {
    most_on_curve(shape, run.worked, period)
  } else {
    max(peak_of(forecast), run.held)
  }
}

spec fn room_for_runs(runs: [Run], past: History, rules: Policy, period: Int) -> Int {
  runs.sum(run => room_for_run(run, run.job.forecast(past, rules), period))
}

// Whether the total stays within 85% at the start, and in every period until the job is over.
spec fn fits(forecast: Forecast, runs: [Run], past: History, rules: Policy) -> Bool {
  every period in 0..period_count {
    needed = room_for_job(forecast, period)
    (period > 0 and needed == 0)
      or (room_for_runs(runs, past, rules, period) + needed) * 100 <= rules.budget * 85
  }
}

spec fn cores_fit(job: Job, runs: [Run], rules: Policy) -> Bool {
  cores = rules.cores else return true
  runs.sum(run => run.job.needs.cores) + job.needs.cores <= cores
}

spec fn fits_beside(job: Job, runs: [Run], past: History, rules: Policy) -> Bool {
  cores_fit(job, runs, rules) and fits(job.forecast(past, rules), runs, past, rules)
}

const year = 24h * 365

// What a job is predicted to hold once it has worked this long.
spec fn predicted(forecast: Forecast, worked: Duration) -> Int {
  if forecast is :learned(shape) { shape.held_at(worked) } else { peak_of(forecast) }
}

// Nobody knows when a run that's paused or stopping will grow or end, so it counts in full.
spec fn predicted_later(run: Run, forecast: Forecast, after: Duration) -> Int {
  if forecast is :learned(shape) and run.state is :running {
    shape.held_at(run.worked + after)
  } else {
    max(peak_of(forecast), run.held)
  }
}

// If the predictions come true, there's no moment in a cleared job's run when the total is over
// 85%.
pub proof fn no_moment_is_overbooked(
  waiting: [Job],
  runs: [Run],
  past: History,
  rules: Policy,
  at: Size,
  after: Duration,
) {
  require at < waiting.size and not runs.is_empty()
  require 0s <= after <= year * 3 and runs.all(run => run.worked <= year * 1000)

  spec own = predicted(waiting[at].forecast(past, rules), after)
  spec others = runs.sum(run => predicted_later(run, run.job.forecast(past, rules), after))
  claim if review(waiting, runs, past, rules) returns verdicts {
    if verdicts[at] is :ready and (after == 0s or own > 0) {
      (own + others) * 100 <= rules.budget * 85
    }
  }

  prove periods_cover_three_years
  period = period_of(after, period_starts)
  prove own <= room_for_job(waiting[at].forecast(past, rules), period) by {
    if waiting[at].forecast(past, rules) is :learned(shape) {
      period_covers(shape, 0s, after, period)
    }
  }

  prove every run in runs {
    predicted_later(run, run.job.forecast(past, rules), after)
      <= room_for_run(run, run.job.forecast(past, rules), period)
  } by {
    if run.job.forecast(past, rules) is :learned(shape) {
      period_covers(shape, run.worked, after, period)
    }
  }

  prove others <= room_for_runs(runs, past, rules, period)
}

// Caution never keeps the first job waiting if its cores are free, and everyone could be at their
// peak at once.
pub proof fn room_for_every_peak_is_enough(
  waiting: [Job],
  runs: [Run],
  past: History,
  rules: Policy,
) {
  require waiting.size > 0 and cores_fit(waiting[0], runs, rules)
  require waiting[0].evictions < 2 or runs.all(run => run.job.evictions < 2)

  spec own = peak_of(waiting[0].forecast(past, rules))
  spec others = runs.sum(run => max(peak_of(run.job.forecast(past, rules)), run.held))
  claim if review(waiting, runs, past, rules) returns verdicts {
    if (own + others) * 100 <= rules.budget * 85 { verdicts[0] is :ready }
  }

  prove every period in 0..period_count { room_for_runs(runs, past, rules, period) <= others }
}
