// Puts the scheduler's state into words.
import unicode
import ./admission { Shortage, Verdict }
import ./history { Forecast }
import ./jobs { Job, JobId, Run, RunState, booked_cores, total_held }
import ./policy { Policy }
import ./scheduler { Exit, Outcome, Scheduler }
import ./units { exact_time_text, memory_text, time_text }

const ended_jobs_listed = 10

pub fn status(queue: Scheduler, rules: Policy) -> Text {
  var rows: List<List<Text>> = [
    ["JOB", "USER", "METHOD", "SIZE", "HOLDS", "PEAK", "CORES", "STATE"],
  ]
  for ended in queue.ended.last_items(ended_jobs_listed) {
    rows.push(row(ended.job, "-", memory_text(ended.job.peak), outcome_text(ended.outcome)))
  }

  for run in queue.runs {
    rows.push(
      row(
        run.job,
        memory_text(run.held),
        expected_peak(run.job, queue, rules),
        run_state_text(run, rules),
      )
    )
  }

  for job in queue.waiting {
    rows.push(row(job, "-", expected_peak(job, queue, rules), "waiting"))
  }

  held = memory_text(total_held(queue.runs))
  "Jobs hold {held} of {memory_text(rules.budget)}. They have booked {booked_text(queue.runs, rules)}.\n"
    + unicode.format_table(rows, [])
}

fn booked_text(runs: [Run], rules: Policy) -> Text {
  booked = booked_cores(runs)
  if rules.cores is some(cores) { "{booked} of {cores_text(cores)}" } else { cores_text(booked) }
}

fn cores_text(count: i128) -> Text {
  if count == 1 { "1 core" } else { "{count} cores" }
}

fn row(job: Job, held: Str, peak: Str, state: Str) -> List<Text> {
  ["{job.id}", "{job.owner}", job.method, "{job.size}", held, peak, "{job.needs.cores}", state]
}

fn expected_peak(job: Job, queue: Scheduler, rules: Policy) -> Text {
  "~{memory_text(max(job.forecast(queue.past, rules).peak(), job.peak))}"
}

fn run_state_text(run: Run, rules: Policy) -> Text {
  if run.is_stalled(rules) { "stalled" } else { state_text(run.state) }
}

pub fn state_text(state: RunState) -> Text {
  match state {
    :running => "running"
    :paused => "paused"
    :stopping(:evicted) => "being evicted"
    :stopping(:canceled) => "being canceled"
    :stopping(:too_large) => "being stopped, as it's too large for the budget"
    :stopping(:out_of_time) => "out of time, and being stopped"
    :stopping(:stalled(for_job)) => "stalled, and being stopped to make way for job {for_job}"
  }
}

pub fn outcome_text(outcome: Outcome) -> Text {
  match outcome {
    :finished(:exited(0)) => "done"
    :finished(:exited(code)) => "failed with exit code {code}"
    :finished(:killed(signal)) => "killed by signal {signal}"
    :finished(:cannot_start(cause)) => "couldn't start: {cause}"
    :canceled => "canceled"
    :too_large => "too large for the budget, even alone"
    :out_of_time => "out of time"
    :stalled(_) | :evicted_stalled => "stalled"
    :lost => "lost: nobody saw how it ended, so it wasn't run again"
  }
}

// Returns none if there's no record of the job.
pub fn why(queue: Scheduler, id: JobId, rules: Policy) -> Text? {
  if queue.waiting.find_where(job => job.id == id) is some(at) {
    job = queue.waiting[at]
    return "Job {id} has waited {time_text(job.waited)}. "
      + verdict_text(queue.verdicts(rules)[at], queue.runs, rules)
      + core_shortage_text(job, queue.runs, rules)
      + forecast_text(job, job.forecast(queue.past, rules))
      + evictions_text(job)
  }

  if queue.find_run(id) is some(at) {
    run = queue.runs[at]
    return run_text(run, total_held(queue.runs), rules)
      + forecast_text(run.job, run.job.forecast(queue.past, rules))
      + evictions_text(run.job)
  }

  ended = try queue.ended.first_where(each => each.job.id == id)
  cause = if ended.outcome is :stalled(for_job) {
    "It was stopped to make way for job {for_job}.\n"
  } else if ended.outcome is :evicted_stalled {
    "It was stopped to free memory.\n"
  } else if ended.outcome is :out_of_time and ended.job.needs.time_limit is some(limit) {
    "It reached its time limit of {exact_time_text(limit)}.\n"
  } else {
    ""
  }

  "Job {id} has ended: {outcome_text(ended.outcome)}.\n"
    + cause
    + earlier_exit_text(ended.earlier_exit)
    + "It held at most {memory_text(ended.job.peak)}.\n"
    + evictions_text(ended.job)
}

fn earlier_exit_text(exit: Exit?) -> Text {
  match exit {
    some(:exited(code)) => "Its command had already exited with code {code}.\n"
    some(:killed(signal)) => "Its command had already been killed by signal {signal}.\n"
    some(:cannot_start(_)) | none => ""
  }
}

fn verdict_text(verdict: Verdict, runs: [Run], rules: Policy) -> Text {
  match verdict {
    :ready => "There's room for it, so it starts next unless an earlier job takes that room.\n"
    :behind(other) => "Job {other} has waited over {time_text(rules.patience)}, so room is being kept for that one first.\n"
    :after_protected(other) =>
      "Neither it nor job {other} can be evicted again, so they can't run together.\n"
    :no_room(shortage) => shortage_text(shortage, runs, rules)
    :no_cores => "There aren't enough cores for it.\n"
  }
}

// A job may be short of cores whatever its verdict.
fn core_shortage_text(job: Job, runs: [Run], rules: Policy) -> Text {
  cores = rules.cores else return ""
  booked = booked_cores(runs)
  if runs.is_empty() or not admission.is_short_of_cores(job, booked, rules) { return "" }

  // After a restart with fewer cores, more may be booked or needed than there are.
  free = max(cores - booked, 0)
  alone = if job.needs.cores > cores {
    " The daemon has only {cores}, so it will run alone."
  } else {
    ""
  }

  holders = runs.map(
    run => "  job {run.job.id} has {cores_text(run.job.needs.cores)} ({run_state_text(run, rules)})\n"
  )
  "It needs {cores_text(job.needs.cores)}, and {free} {if free == 1 { "is" } else { "are" }} free.{alone} Right now:\n"
    + holders.join("")
}

fn shortage_text(shortage: Shortage, runs: [Run], rules: Policy) -> Text {
  when = if shortage.after == 0s {
    "At once"
  } else {
    "In about {time_text(shortage.after + 999ms)}"
  }

  holders = runs.map(
    run => "  job {run.job.id} holds {memory_text(run.held)} ({run_state_text(run, rules)})\n"
  )
  "There isn't room for it.\n"
    + "{when} it could need {memory_text(shortage.needed)} while the others need {memory_text(shortage.taken)}, "
    + "and jobs may plan on {memory_text(rules.start_line())} in all. Right now:\n"
    + holders.join("")
}

fn run_text(run: Run, held_by_all: Int, rules: Policy) -> Text {
  var text = "Job {run.job.id} is {run_state_text(run, rules)}, and holds {memory_text(run.held)}. "
    + "It has worked for {time_text(run.worked)}, of which {time_text(run.unsaved_work())} isn't in a checkpoint.\n"
  if run.job.needs.time_limit is some(limit) and run.time_left() is some(left) {
    text += "It has {time_text(left)} left of its time limit of {exact_time_text(limit)}.\n"
  }

  if run.state is :paused {
    text += "It was growing when memory got tight. Jobs hold {memory_text(held_by_all)}, and it resumes "
      + "at {memory_text(rules.start_line())}, when nothing else is running, or in {time_text(rules.patience - run.paused_for)}.\n"
  }

  if run.is_stalled(rules) {
    text += "It has used no processor time for {time_text(run.idle_for)}.\n"
  }

  text
}

fn forecast_text(job: Job, forecast: Forecast) -> Text {
  basis = match forecast {
    :unfamiliar(_) => "a cautious guess, as no {job.method} run has been learned from yet"
    :extrapolated(_) => "extrapolated from {job.method} runs of other sizes"
    :outgrown(_) => "allowing for the {memory_text(job.peak)} that it has reached"
    :declared(_) => "as declared when it was submitted"
    :learned(shape) =>
      "from past {job.method} runs, which suggest {time_text(shape.duration())} of work"
  }

  "Its expected peak is {memory_text(forecast.peak())}: {basis}.\n"
}

fn evictions_text(job: Job) -> Text {
  if job.evictions == 0 { return "" }
  protection = if job.is_protected() { ", which is the most that a job can be" } else { "" }
  "It has been evicted {job.evictions.with_noun("time", "times")}{protection}.\n"
}
