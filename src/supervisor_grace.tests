// How the supervisor asks a run to stop, and when it kills one.
import tasks
import ./fixtures { folders, standard }
import ./scheduler { Caller }
import ./supervisor {
  Supervisor, cancel_without_signals, end_keeper, expect_kill_after_full_grace, next_round,
  outcomes, signals_to_first, starts_of, with_two_running,
}

with supervisor

test "a canceled job is asked to stop at once, and stays canceled through a crash" {
  var daemon = with_two_running()
  next_round(edit daemon)
  daemon.cancel(1, Caller { user: 1000 })
  expect ProcessControl.signal_exact(pid: 101, what: :term) called

  end_keeper(0, :interrupted)
  daemon = Supervisor.open(folders, standard)
  next_round(edit daemon)
  expect outcomes(daemon) == [:canceled] and starts_of(1) == 1
}

test "a grace begins when a run is asked to stop, however long ago the last sample was" {
  var daemon = with_two_running()
  next_round(edit daemon)
  _ = tasks.sleep(each(0s, 10s, 1h))
  daemon.cancel(1, Caller { user: 1000 })
  expect_kill_after_full_grace(edit daemon)
}

test "a run whose stop was saved just before a crash is still asked before it's killed" {
  var daemon = with_two_running()
  next_round(edit daemon)
  cancel_without_signals(edit daemon, 1)
  _ = tasks.sleep(1h)
  daemon = Supervisor.open(folders, standard)
  next_round(edit daemon)
  expect_kill_after_full_grace(edit daemon)
}

test "a run that's canceled before its command has been seen gets all of its grace" {
  var daemon = with_two_running()
  daemon.cancel(1, Caller { user: 1000 })
  _ = tasks.sleep(1m)
  next_round(edit daemon)
  expect_kill_after_full_grace(edit daemon)
}

test "neither a second cancel nor a restart begins a grace again" {
  var daemon = with_two_running()
  next_round(edit daemon)
  daemon.cancel(1, Caller { user: 1000 })
  next_round(edit daemon)
  _ = tasks.sleep(1m)
  daemon = Supervisor.open(folders, standard)
  daemon.cancel(1, Caller { user: 1000 })
  next_round(edit daemon)
  expect signals_to_first() == ["term", "kill"]
}
