// Runs generated mixes of calculations through the scheduler, a minute at a time, and looks for the
// harm that its users would notice. The calculations are plain arithmetic.
import ./fixtures { gb }
import ./jobs { JobId, Needs, total_held }
import ./policy { Policy }
import ./pressure
import ./scheduler { Sample, Scheduler }

// There's a core for each job of the largest workload, so only those that ask for more can be
// short.
const rules = Policy {
  budget: 100 * gb,
  patience: 20m,
  grace: 3m,
  interval: 1m,
  stall_after: 10m,
  cores: 12,
}

type Method = ccsd | mp2
type Shape = steady | balloon | spike
type Minutes = Int where 1 <= it <= 40
type PeakGb = Int where 1 <= it <= 110

// A method's name says nothing about its memory here, so the forecasts are often badly wrong.
data Calculation {
  method: Method,
  shape: Shape,
  minutes: Minutes,
  peak_gb: PeakGb,
  checkpoints: Bool = false,
  is_stubborn: Bool = false,
  hangs: Bool = false,  // where it would have finished
}

type Workload = List<Calculation> where it.size <= 12

fn Calculation.held_gb(self, minute: Int) -> Int {
  match @shape {
    :steady => @peak_gb
    :balloon => max(1, @peak_gb * (2 * minute - @minutes) / @minutes)
    :spike => if @minutes / 2 <= minute <= @minutes / 2 + 3 { @peak_gb } else { 1 }
  }
}

data Progress {
  plan: Calculation,
  minute: Int = 0,
  saved: Int = 0,
  starts: Int = 0,
  minutes_paused: Int = 0,
  minutes_run: Int = 0,  // since its last start
}

fn Progress.is_hung(self) -> Bool { @plan.hangs and @minute >= @plan.minutes }

type Workstation {
  queue: Scheduler = Scheduler.new(),
  progress: Map<JobId, Progress> = Map(),
  evictions: Int = 0,
}

fn Workstation.submit(edit self, plan: Calculation, needs: Needs = Needs {}) -> JobId {
  id = @queue.submit(1000, plan.method.name, 10, none, needs)
  @progress[id] = Progress { plan }
  id
}

fn Workstation.of(self, id: JobId) -> Progress { @progress.get(id) else panic("it was submitted") }

fn Workstation.pass_minute(edit self) {
  @end_runs()
  @sample_runs()
  while @queue.stop_out_of_time() is not none {}
  while @queue.relieve(rules) is some((_, state)) {
    if state is :stopping(:evicted) { @evictions += 1 }
  }

  expect total_held(@queue.runs.filter(run => not run.is_stopping())) <= 95 * gb
  expect @queue.runs.is_empty() or @queue.runs.any(run => run.state is not :paused)
  while @queue.start_next(rules) is some(job) {
    expect total_held(@queue.runs) <= 85 * gb
    expect @queue.runs.size == 1 or @queue.runs.sum(run => Int(run.job.needs.cores)) <= 12
    edit progress = @progress.get(job.id) else panic("it was submitted")
    progress.starts += 1
    progress.minutes_run = 0
    progress.minute = progress.saved
  }

  while @queue.make_way(rules) is some((id, _)) {
    expect @of(id).is_hung() and @queue.waiting.any(job => job.waited >= 20m)
  }
}

fn Workstation.end_runs(edit self) {
  held = total_held(@queue.runs)
  for at in reverse 0..@queue.runs.size {
    run = copy @queue.runs[at]
    progress = @of(run.job.id)
    if run.is_stopping() {
      if not progress.plan.is_stubborn or pressure.must_kill(run, held, rules) {
        _ = @queue.finish(at, :interrupted)
      }
    } else if run.state is :running
        and progress.minute >= progress.plan.minutes
        and not progress.plan.hangs {
      _ = @queue.finish(at, :by_itself(:exited(0)))
    }
  }
}

fn Workstation.sample_runs(edit self) {
  var samples = List<Sample>()
  for run in @queue.runs {
    edit progress = @progress.get(run.job.id) else panic("it was submitted")
    if run.state is :paused { progress.minutes_paused += 1 }
    if run.state is :running { progress.minutes_run += 1 }
    works = run.state is :running and not progress.is_hung()
    if works { progress.minute += 1 }
    saves = works and progress.plan.checkpoints and progress.minute % 5 == 0
    if saves { progress.saved = progress.minute }
    samples.push(Sample {
      held: progress.plan.held_gb(progress.minute) * gb,
      checkpoint: if saves { :written(0s) } else { :no_news },
      activity: if works { :working } else { :idle },
      since_asked: if run.is_stopping() { run.stopping_for + 1m } else { 0s },
    })
  }

  @queue.observe(1m, samples)
}

// Whether this job has had its turn, and will do no more by itself.
fn Workstation.is_through(self, id: JobId) -> Bool {
  @queue.ended.any(ended => ended.job.id == id)
    or @queue.runs.any(run => run.job.id == id and run.state is :running and @of(id).is_hung())
}

fn Workstation.drain(edit self) {
  for _ in 0..3000 {
    if @progress.all((id, _) => @is_through(id)) { return }
    @pass_minute()
  }

  panic("some job never had its turn")
}

test "every job that can fit finishes, after two evictions at most, whichever others hang" (
  workload: Workload,
) {
  var machine = Workstation {}
  for plan in workload { _ = machine.submit(plan) }
  machine.drain()
  expect machine.queue.ended.size + machine.queue.runs.size == workload.size
  for ended in machine.queue.ended {
    plan = machine.of(ended.job.id).plan
    if plan.peak_gb > 95 {
      expect ended.outcome == :too_large
    } else if not plan.hangs {
      expect ended.outcome == :finished(:exited(0))
    } else {
      expect ended.outcome is :stalled(_)
    }
  }

  expect machine.progress.all(
    (_, progress) => progress.starts <= 3 and progress.minutes_paused <= 40
  )
}

type SomeCores = Int where 1 <= it <= 13

// What's declared has nothing to do with what the calculation will hold.
data Request { plan: Calculation, cores: SomeCores, declared_gb: PeakGb?, limit: Minutes? }
type Requests = List<Request> where it.size <= 12

test "whatever jobs say that they need, each has its turn, and none runs past its time limit" (
  requests: Requests,
) {
  var machine = Workstation {}
  for request in requests {
    _ = machine.submit(request.plan, Needs {
      cores: request.cores,
      memory: request.declared_gb.map(peak => Size(peak * gb)),
      time_limit: if request.limit is some(minutes) { 1m * minutes } else { none },
    })
  }

  machine.drain()
  for ended in machine.queue.ended {
    request = requests[ended.job.id - 1]
    minutes_run = machine.of(ended.job.id).minutes_run
    if request.limit is some(limit) { expect minutes_run <= limit }
    expect match ended.outcome {
      :out_of_time => request.limit is some(limit) and minutes_run == limit
      :too_large => request.plan.peak_gb > 95
      :stalled(_) => request.plan.hangs
      else => ended.outcome == :finished(:exited(0))
    }
  }
}

test "a big job gets its turn in an endless stream of small ones" {
  small = Calculation { method: :mp2, shape: :steady, minutes: 10, peak_gb: 10 }
  big = Calculation { method: :ccsd, shape: :steady, minutes: 10, peak_gb: 80 }
  var machine = Workstation {}
  for plan in [small, big] { _ = machine.submit(plan) }
  machine.drain()

  _ = machine.submit(small)
  id = machine.submit(big)
  for minute in 0..35 {
    if minute % 3 == 0 { _ = machine.submit(small) }
    machine.pass_minute()
    if minute == 19 { expect machine.of(id).starts == 0 }
  }

  expect machine.of(id).starts == 1
}

test "once a balloon has been seen, its like are kept apart" {
  plan = Calculation { method: :ccsd, shape: :balloon, minutes: 40, peak_gb: 70 }
  var machine = Workstation {}
  _ = machine.submit(plan)
  machine.drain()
  for _ in 0..5 { _ = machine.submit(plan) }
  machine.drain()
  expect machine.evictions == 0
    and machine.progress.all((_, progress) => progress.minutes_paused == 0)
}
