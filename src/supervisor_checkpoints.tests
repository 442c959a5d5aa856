// How much of a run's work the supervisor takes to be saved.
import file_details
import io
import sim
import ./fixtures { folders, standard }
import ./supervisor { Supervisor, next_round, save_now, submit_one, work_for, write_checkpoint }

with supervisor

// Job 1 has worked for 10s and saved at 8s. Job 2 has worked for 5s, and has no checkpoint.
fn with_first_saved() -> Supervisor {
  var daemon = Supervisor.open(folders, standard)
  _ = submit_one(edit daemon, "/chk")
  work_for(edit daemon, 5)
  _ = submit_one(edit daemon)
  work_for(edit daemon, 4)
  write_checkpoint(Clock.now())
  work_for(edit daemon, 2)
  daemon
}

test "a job whose checkpoint has been removed isn't the cheaper one to evict" {
  (is_removed, victim) = each((false, 1), (true, 2))
  var daemon = with_first_saved()
  if is_removed { io.remove("/chk") }
  next_round(edit daemon, held_gb: 48)
  expect daemon.state.queue.runs.filter(run => run.is_stopping()).map(run => run.job.id) == [victim]
}

type Loss = removed | emptied | hidden

type CheckpointEvent =
  | wait
  | save
  | lose(Loss)
  | put_back(u8)  // one of the files that have been there, after a sample without any

data Turn { event: CheckpointEvent, restarts: Bool }
type Turns = List<Turn> where it.size <= 12

test "a run's unsaved work is what it has done since the checkpoint that's there now" (
  has_leftover: Bool,
  turns: Turns,
) {
  sim.set_max_delay(0ms)
  var dates: List<Moment> = [Clock.now() - 24h, Clock.now() - 1h]
  if has_leftover { write_checkpoint(dates[1]) }
  var daemon = Supervisor.open(folders, standard)
  _ = submit_one(edit daemon, "/chk")
  next_round(edit daemon)
  started = Clock.now()
  var saved_until = started
  for turn in turns {
    match turn.event {
      :wait => {}
      :save => {
        saved_until = Clock.now()
        dates.push(saved_until)
        write_checkpoint(saved_until)
      }
      :lose(loss) => {
        saved_until = started
        io.remove("/chk")
        if loss is :emptied { write_checkpoint(Clock.now(), "") }
        if loss is :hidden { file_details.make_symlink("chk", "/chk") }  // It leads to itself.
      }
      :put_back(which) => {
        io.remove("/chk")
        next_round(edit daemon)
        date = dates[which % dates.size]
        saved_until = max(date, started)
        write_checkpoint(date)
      }
    }

    if turn.restarts { daemon = Supervisor.open(folders, standard) }
    next_round(edit daemon)
    expect daemon.state.queue.runs[0].unsaved_work() == Clock.now() - saved_until
  }
}

test "a checkpoint that was seen to be gone doesn't count while the next is being written" {
  sim.set_max_delay(0ms)
  var daemon = with_first_saved()
  save_now(edit daemon)
  io.remove("/chk")
  next_round(edit daemon)
  if each(false, true) { daemon = Supervisor.open(folders, standard) }
  write_checkpoint(Clock.now())
  daemon.round()
  expect daemon.state.queue.runs[0].unsaved_work() == 11s
}

test "a round that fails doesn't hide that an older checkpoint has replaced a newer one" {
  sim.set_max_delay(0ms)
  var daemon = with_first_saved()
  write_checkpoint(Clock.now() - 9s)
  io.remove("/proc/103/status")
  io.make_folders("/proc/103/status")
  daemon.round()
  expect daemon.trouble is not none

  io.remove("/proc/103/status")
  next_round(edit daemon)
  expect daemon.state.queue.runs[0].unsaved_work() == 10s
}
