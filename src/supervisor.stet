// Carries out the scheduler's decisions on real processes, and keeps them through a crash.
import codec
import error
import system
import unix
import ./checkpoints { Watch }
import ./footprint
import ./history { ProblemSize }
import ./jobs { Job, JobId, Needs, total_held }
import ./keeper { Launch, Order }
import ./launcher { Keepers }
import ./layout { Layout }
import ./policy { Policy }
import ./pressure
import ./processes { Seen }
import ./procfs
import ./report
import ./save_schedule { SaveSchedule }
import ./scheduler { Caller, Ending, Sample, Scheduler }
import ./store { State }
import ./tracking { Tracker }

// Each start waits for the disk, and the runs aren't watched meanwhile.
const max_starts_per_round = 8

// A round that's later than this has left the runs unwatched. A large machine's take some seconds.
const longest_delay = 1m

pub type Supervisor {
  folders: Layout,
  pub readonly rules: Policy,
  pub readonly state: State,
  pub readonly trouble: Text? = none,  // why the last round failed
  saves: SaveSchedule = SaveSchedule.new(),
  has_sampled: Bool = false,
  accounted_until: Duration = 0s,  // the uptime until which the runs count as watched or unwatched
}

fn uptime() -> Duration {
  Duration.from_ms(Process.read_clock(:since_boot) / 1_000_000)
}

// Picks up where the last daemon left off. The caller has to hold the folder's lock.
pub fn Supervisor.open(take folders: Layout, rules: Policy) -> Supervisor {
  // After a reboot no run is left, so nothing is signaled for having an old run's numbers.
  claim if succeeds and any store.load_state(_) returned some(saved) {
    not procfs.boot_id() returned saved.boot
  } {
    result.state.queue.runs.is_empty()
  }

  boot = procfs.boot_id()
  state = store.load_state(folders) else State { boot, uptime: uptime() }
  var opened = Supervisor { folders, rules, state }
  if opened.state.boot != boot {
    // Nothing outlives a reboot, and a new process may match an old one in number and start time.
    for at in reverse 0..opened.state.queue.runs.size {
      invariant opened.state.queue.runs.size == at

      opened.collect(at)
    }

    opened.state.boot = boot
    opened.state.uptime = uptime()
  }

  opened.accounted_until = opened.state.uptime
  opened.note_absence(uptime())
  opened
}

// The job is on disk when this returns.
pub fn Supervisor.submit(
  edit self,
  method: Str,
  size: ProblemSize,
  take checkpoint: Text?,
  order: Order,
  needs: Needs,
) -> JobId {
  // The order is saved under the new job's number, and the job belongs to the order's account.
  claim before store.save_order(_, id, saved) {
    id == (old @state).queue.next_id and saved == order
  }

  claim if succeeds {
    store.save_order(_, result, _) returned _
      and last store.save_state(_, saved) returned _
      and saved.queue.waiting.last() is some(job)
      and job.id == result
      and job.owner == order.account.user
      and job.needs == needs
  }

  owner = Int(order.account.user)
  store.save_order(@folders, @state.queue.next_id, order)
  id = @state.queue.submit(owner, method, size, checkpoint, needs)
  @save() catch e {
    // Its owner is told that it failed, and will submit it again.
    @state.queue.cancel(id, Caller { user: owner }) catch _ { panic("it was just submitted") }
    fail e
  }

  id
}

pub fn Supervisor.cancel(edit self, id: JobId, caller: Caller) {
  claim before Scheduler.cancel(_, which, who) { which == id and who == caller }
  claim if succeeds { Scheduler.cancel returned _ and store.save_state returned _ }

  @state.queue.cancel(id, caller)
  @save()
  @enforce()  // Its grace doesn't begin until it hears.
}

// Samples every run, stops those that are out of time, relieves any pressure, starts what fits, and
// has stalled runs make way. Whatever fails is tried again in the next round.
pub fn Supervisor.round(edit self) {
  claim never uses Keepers.release except [Supervisor.launch]

  // The only command that starts is that of the job that the queue has just started, and it starts
  // only once the pressure on memory has been dealt with.
  claim before Keepers.release(_, launch) {
    last Scheduler.start_next(_, _) returned some(job) and job.id == launch.id
  }

  claim before Scheduler.start_next(_, _) { last Scheduler.relieve(_, _) returned none }

  // Nothing starts, and no run is stopped to make way, while there's no folder for the logs.
  claim before Scheduler.start_next(_, _) { Layout.prepare_logs returned _ }
  claim before Scheduler.make_way(_, _) { Layout.prepare_logs returned _ }

  // Once the runs have been sampled, the pressure is dealt with and they're sent their signals,
  // even if nothing can be saved.
  claim if @trouble is none { Supervisor.sample returned _ }
  claim after Supervisor.sample(_) returned _ { last Scheduler.relieve(_, _) returned none }
  claim after Scheduler.relieve(_, _) returned _ { Supervisor.enforce called }

  // So are the time limits. They come first, or an eviction could give a run its whole limit again.
  claim after Supervisor.sample(_) returned _ { last Scheduler.stop_out_of_time(_) returned none }
  claim before Scheduler.relieve(_, _) { last Scheduler.stop_out_of_time(_) returned none }

  // Stalled runs make way until none has to. A stop is only taken back if it couldn't be saved.
  claim if @trouble is none { last Scheduler.make_way(_, _) returned none }
  claim before Scheduler.undo_make_way(_, spared) {
    last Scheduler.make_way(_, _) returned some((id, _))
      and id == spared
      and store.save_state failed _
  }

  @try_round() catch e {
    if @trouble != "{e}" { Log.line("can't start jobs: {e}") }
    @trouble = "{e}"
    return
  }

  @trouble = none
}

fn Supervisor.try_round(edit self) {
  Keepers.reap()
  alive = procfs.scan()
  scanned_at = uptime()

  // The daemon may have been suspended or stuck, or its last rounds may have failed.
  if scanned_at - @accounted_until > @rules.interval + longest_delay { @note_absence(scanned_at) }
  @follow(alive)
  unsampled = copy @state.queue.runs
  @sample()
  @saves.note_sample(unsampled, @state.queue.runs, @rules)
  @accounted_until = scanned_at
  while (@state.queue.stop_out_of_time() else @state.queue.relieve(@rules)) is some((id, state)) {
    @saves.note(:run_state_changed)
    log(id, report.state_text(state))
  }

  // A full disk keeps jobs from starting, but mustn't leave the memory unguarded.
  @save_if_due() catch e {
    @enforce()
    fail e
  }

  @enforce()
  @folders.prepare_logs(Process.user())
  for _ in 0..max_starts_per_round { @launch(@state.queue.start_next(@rules) else break) }

  // This comes last, since a daemon that can't start jobs would stop a run for nothing.
  while @state.queue.make_way(@rules) is some((id, state)) {
    @save() catch e {
      // If it were stopped now, a crash would leave it lost, with no word of why.
      @state.queue.undo_make_way(id)
      fail e
    }

    log(id, report.state_text(state))
    @enforce()  // Its grace doesn't begin until it hears.
  }
}

fn Supervisor.note_absence(edit self, until: Duration) {
  @state.queue.note_downtime(until - @accounted_until)
  @accounted_until = until
}

// It isn't a method, so that the rest of the supervisor can be used while a tracker is edited.
fn tracker_of(trackers: Map<JobId, Tracker>, id: JobId) -> edit Tracker {
  trackers.get(id) else panic("every run has a tracker")
}

fn Supervisor.follow(edit self, alive: [Seen]) {
  // A run keeps its room, and can't be started again, while any of its processes is known to live.
  claim before Supervisor.finish(daemon, at, _) {
    daemon.state.queue.runs.get(at) is some(run)
      and daemon.state.trackers.get(run.job.id) is some(tracker)
      and tracker.has_nobody_left(alive)
  }

  for at in reverse 0..@state.queue.runs.size {
    edit tracker = tracker_of(edit @state.trackers, @state.queue.runs[at].job.id)
    tracker.refresh(alive)
    if tracker.is_over() { @collect(at) }
  }
}

// Ends a run whose processes are all gone.
fn Supervisor.collect(edit self, at: Size) {
  tracker = tracker_of(@state.trackers, @state.queue.runs[at].job.id)
  ending = store.load_ending(@folders, tracker.token)
  @finish(at, ending)
}

fn Supervisor.finish(edit self, at: Size, ending: Ending) {
  id = @state.queue.runs[at].job.id
  tracker = @state.trackers.swap_remove(id)  // A run that couldn't be prepared may have none.
  began_with_checkpoint = tracker?.checkpoint.value.began_with_checkpoint() else false
  @saves.note(:run_ended)
  if @state.queue.finish(at, ending, began_with_checkpoint) is some(outcome) {
    log(id, report.outcome_text(outcome))
  } else {
    log(id, "back in the queue")
  }
}

fn Supervisor.sample(edit self) {
  // Each run's grace is measured from its own first SIGTERM, and doesn't run before that.
  claim fails or every run in @state.queue.runs {
    if (old @state).trackers.get(run.job.id) is some(tracker) {
      run.stopping_for == if tracker.asked_at is some(then) { @state.uptime - then } else { 0s }
    }
  }

  // Each run holds what was just read of all of its own processes, even if it's paused.
  claim fails or every run in @state.queue.runs {
    if (old @state).trackers.get(run.job.id) is some(tracker) {
      footprint.memory_of(tracker.members.map(member => member.id)) returned run.held
    }
  }

  // The reads below can be slow, and the scan says nothing of what the runs do meanwhile.
  now = uptime()
  var samples = @read_processes(now)

  // This follows the reads that can fail, since news that's dropped isn't reported again.
  @add_checkpoint_news(edit samples)
  @advance_to(now, samples)
}

// Returns a sample for each run, in order, with no news of its checkpoint.
fn Supervisor.read_processes(self, now: Duration) -> List<Sample> {
  claim fails or result.size == @state.queue.runs.size
  claim fails or every at, sample in result {
    if @state.trackers.get(@state.queue.runs[at].job.id) is some(tracker) {
      sample.since_asked == tracker.since_asked(now)
        and footprint.memory_of(tracker.members.map(member => member.id)) returned sample.held
    }
  }

  var samples = List<Sample>()
  for run in @state.queue.runs {
    tracker = tracker_of(@state.trackers, run.job.id)

    // The last daemon may have died before it could resume this run, or save that it had paused it.
    was_left_stopped = not @has_sampled and tracker.is_stopped()
    samples.push(Sample {
      held: tracker.memory(),
      activity: tracker.activity(),
      since_asked: tracker.since_asked(now),
      held_back: if was_left_stopped {
        now - @state.uptime
      } else {
        tracker.held_back_after(@state.uptime)
      },
    })
  }

  samples
}

fn Supervisor.add_checkpoint_news(edit self, edit samples: [Sample]) {
  claim every at, sample in old samples {
    samples[at] == Sample { ..sample, checkpoint: samples[at].checkpoint }
  }

  for at, run in @state.queue.runs {
    edit watch = tracker_of(edit @state.trackers, run.job.id).checkpoint.value
    samples[at].checkpoint = watch.read_news(run.job.checkpoint)
  }
}

fn Supervisor.advance_to(edit self, now: Duration, samples: [Sample]) {
  @state.queue.observe(now - @state.uptime, samples)
  @state.uptime = now
  @has_sampled = true
  for _, edit tracker in @state.trackers { tracker.forget_activity() }
}

fn Supervisor.enforce(edit self) {
  // A run is killed only if it's being stopped, and its grace is over or the budget is spent. Any
  // other signal is for the state that the run is in.
  claim before Tracker.enforce(tracker, state, must_kill, _) {
    any run in (old @state).queue.runs {
      (old @state).trackers.get(run.job.id) is some(own)
        and tracker.members == own.members
        and state == run.state
        and must_kill == pressure.is_due_to_be_killed(run, (old @state).queue.runs, old @rules)
    }
  }

  // No run is passed over, and every process of one that's due to be killed is.
  claim every run in (old @state).queue.runs {
    if (old @state).trackers.get(run.job.id) is some(own) {
      any Tracker.enforce(tracker, state, _, _) returned _ {
        tracker.members == own.members and state == run.state
      }
    }
  }

  claim every run in (old @state).queue.runs {
    if pressure.is_due_to_be_killed(run, (old @state).queue.runs, @rules)
        and (old @state).trackers.get(run.job.id) is some(tracker) {
      every member in tracker.members { tracking.was_sent(member.id, :kill) }
    }
  }

  held = total_held(@state.queue.runs)
  for run in @state.queue.runs {
    edit tracker = tracker_of(edit @state.trackers, run.job.id)
    had_asked = tracker.asked_at is not none
    tracker.enforce(run.state, pressure.must_kill(run, held, @rules), uptime())
    if run.state is :running and tracker.is_stopped() { tracker.note_release(uptime()) }
    if not had_asked and tracker.asked_at is not none { @saves.note(:grace_began) }
  }
}

// Starts the command of a job that has just become a run, or else puts it back in the queue.
fn Supervisor.launch(edit self, job: Job) {
  // A command starts only once a state that names its keeper is safely on disk.
  claim before Keepers.release(token, launch) {
    last store.save_state(_, saved) returned _
      and saved.trackers.get(launch.id) is some(tracker)
      and tracker.token == token
      and saved.queue.runs.any(run => run.job.id == launch.id)
  }

  // It gets the command and the account that were saved for this job.
  claim before Keepers.release(_, launch) {
    last store.load_order(_, id) returned some(order) and id == launch.id and order == launch.order
  }

  at = @state.queue.find_run(job.id) else panic("it has just become a run")
  prepared = @prepare(job) catch e {
    Keepers.dismiss()
    @finish(at, :never_started)
    fail e
  }

  order =
    prepared else return @finish(at, :by_itself(:cannot_start("its saved command is damaged")))
  _ = Keepers.release(tracker_of(@state.trackers, job.id).token, Launch { id: job.id, order })
  log(job.id, "started")

  // Its time limit runs from now.
  tracker_of(edit @state.trackers, job.id).note_release(uptime())
  if job.needs.time_limit is not none { @saves.note(:time_limit_began) }
}

// Gets a keeper ready for the job and saves who it is. Returns none if the job's order is lost.
fn Supervisor.prepare(edit self, job: Job) -> Order? {
  order = try store.load_order(@folders, job.id)
  token = codec.hex(Random.bytes(16))
  keeper_id = match Keepers.spawn(token, job.id, job.owner) {
    :waiting(id) => id
    :failed(cause) => fail error.other("a keeper didn't start: {cause}")
    :timed_out | :canceled | :malformed | :cut_short(_) =>
      fail error.other("a keeper didn't start in time")
  }

  @state.trackers[job.id] = Tracker.new(token, keeper_id, Watch(job.checkpoint))
  @save()
  order
}

fn Supervisor.save_if_due(edit self) {
  if @saves.is_due(@state.uptime, @state.queue.runs) {
    @save()
    store.tidy(@folders, @state)
  }
}

fn Supervisor.save(edit self) {
  store.save_state(@folders, @state) catch e {
    @saves.note(:save_failed)
    fail e
  }

  @saves.note_saved(@state.uptime)
}

fn log(id: JobId, news: Str) { Log.line("job {id}: {system.unquoted_line(news)}") }
