import ./fixtures { gb, job, run_of, standard }

fn just_saved() -> SaveSchedule {
  var saves = SaveSchedule()
  saves.note_saved(1h)
  saves
}

test "samples are saved every 30 seconds, unless nothing is running" {
  runs = [run_of(job(1), 1)]
  expect not just_saved().is_due(1h + 29s, runs) and just_saved().is_due(1h + 30s, runs)
  expect not just_saved().is_due(9h, [])
}

test "an urgent change is due at once, and until it's saved" {
  var saves = just_saved()
  saves.note(each(UrgentChange.all))
  expect saves.is_due(1h, [])
  saves.note_saved(1h)
  expect not saves.is_due(1h, [])
}

fn is_urgent(before: Run, after: Run) -> Bool {
  var saves = just_saved()
  saves.note_sample([before], [after], standard)
  saves.is_due(1h, [after])
}

test "a sample is only urgent if it's the first to find a stall or a checkpoint gone" {
  plain = run_of(job(1), 1)
  worse = each(Run { ..plain, idle_for: 1h }, Run { ..plain, is_checkpoint_gone: true })
  expect is_urgent(plain, worse)
  expect not is_urgent(worse, worse) and not is_urgent(worse, plain)
  expect not is_urgent(plain, Run { ..plain, held: 50 * gb })
}
