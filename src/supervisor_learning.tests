// Which runs the supervisor learns from.
import io
import tasks
import ./fixtures { folders, gb, standard }
import ./jobs { Needs }
import ./launcher { Keepers }
import ./supervisor {
  Supervisor, end_keeper, finish_commands, next_round, outcomes, save_now, starts_of, submit_one,
  with_two_running, work_for, write_checkpoint,
}

with supervisor

fn has_learned(daemon: Supervisor) -> Bool {
  daemon.state.queue.past.forecast("ccsd", 10, gb) is :learned(_)
}

test "a run that ends while the daemon is suspended teaches nothing" {
  var daemon = with_two_running()
  next_round(edit daemon)
  _ = tasks.sleep(8h)
  finish_commands()
  next_round(edit daemon)
  expect outcomes(daemon).size == 2 and not has_learned(daemon)
}

type Found = nothing | empty_file | file | empty_folder | folder

fn put_checkpoint(found: Found) {
  io.remove_tree("/chk")
  match found {
    :nothing => {}
    :empty_file => write_checkpoint(Clock.now(), "")
    :file => write_checkpoint(Clock.now())
    :empty_folder => io.make_folders("/chk")
    :folder => {
      io.make_folders("/chk")
      io.save("/chk/orbitals", "saved")
    }
  }
}

// What's at the checkpoint's path as a run starts and while it works. Before that, a keeper may
// have given up without starting the command.
data Attempt { at_false_start: Found?, at_start: Found, later: Found, restarts: Bool }
type Attempts = List<Attempt> where 1 <= it.size <= 3

test "a job teaches unless it had something to resume from when its first run started" (
  at_submission: Found,
  attempts: Attempts,
) {
  var daemon = Supervisor.open(folders, standard)
  _ = submit_one(edit daemon, needs: Needs { memory: gb })  // This rival always has more to lose.
  work_for(edit daemon, 9)
  put_checkpoint(at_submission)
  id = submit_one(edit daemon, "/chk")
  for at, attempt in attempts {
    if attempt.at_false_start is some(found) {
      put_checkpoint(found)
      next_round(edit daemon)
      Keepers.all[Keepers.all.size - 1].job = none
    }

    put_checkpoint(attempt.at_start)
    next_round(edit daemon)
    put_checkpoint(attempt.later)
    if attempt.restarts { daemon = Supervisor.open(folders, standard) }
    work_for(edit daemon, 2)

    is_last = at == attempts.size - 1
    if not is_last { next_round(edit daemon, held_gb: 48) }
    end_keeper(Keepers.all.size - 1, if is_last { :by_itself(:exited(0)) } else { :interrupted })
  }

  next_round(edit daemon)
  expect starts_of(id) == attempts.size and outcomes(daemon) == [:finished(:exited(0))]
  expect has_learned(daemon) == (attempts[0].at_start is :nothing | :empty_file | :empty_folder)
}

type Absence = crashed | suspended | unable_to_scan

fn miss_ten_minutes(edit daemon: Supervisor, absence: Absence) {
  save_now(edit daemon)
  for _ in 0..20 {
    _ = tasks.sleep(30s)
    if absence is :unable_to_scan {
      Fs.read.answer_next(:failed(:other))
      daemon.round()
      expect daemon.trouble is not none
    }
  }

  if absence is :crashed { daemon = Supervisor.open(folders, standard) }
}

test "a run teaches just if it was watched for nearly all of its time, whatever kept the daemon away" {
  (absence, ends_meanwhile) = (each(Absence.all), each(false, true))
  (watched, teaches) = each((2h, false), (4h, true))
  var daemon = with_two_running()
  for _ in 0..watched / 1m {
    _ = tasks.sleep(55s)
    next_round(edit daemon)
  }

  miss_ten_minutes(edit daemon, absence)
  if not ends_meanwhile { next_round(edit daemon) }
  finish_commands()
  next_round(edit daemon)
  expect outcomes(daemon).size == 2 and has_learned(daemon) == teaches
}
