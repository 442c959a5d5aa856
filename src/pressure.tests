import ./fixtures { gb, job, run_of, standard }

fn growing(take run: Run) -> Run { Run { ..run, grew_at: run.worked } }

// With the standard rules, it's stalled after an hour.
fn idle(take run: Run, idle_for: Duration) -> Run { Run { ..run, idle_for } }

// Makes every change that's needed, and returns the states that result.
fn settled(take runs: List<Run>) -> List<RunState> {
  var changing = runs
  while next_step(changing, standard) is some(step) { changing[step.at].state = step.state }
  changing.map(run => run.state)
}

const evicted = RunState.stopping(:evicted)

test "nothing happens under the pause line" {
  expect settled([growing(run_of(job(1), 45)), growing(run_of(job(2), 45))]) == [:running, :running]
}

test "over the pause line, a growing job is paused and a steady one isn't" {
  runs: List<Run> = [growing(run_of(job(1), 46, 9h)), run_of(job(2), 45)]
  expect settled(runs) == [:paused, :running]
}

test "a stalled run isn't paused, however lately it grew" {
  stalled = Run { ..growing(run_of(job(1), 46)), idle_for: 1h }
  expect settled([stalled, run_of(job(2), 45)]) == [:running, :running]
}

test "if all are growing, the one with the most to lose goes on" {
  runs = [1h, 3h, 2h].map(worked => growing(run_of(job(1), 31, worked)))
  expect settled(runs) == [:paused, :running, :paused]
}

test "a paused job's memory keeps the pressure on" {
  paused = run_of(job(1), 60, 9h, :paused)
  expect settled([paused, run_of(job(2), 26)]) == [:paused, :running]
  expect settled([paused, run_of(job(2), 25)]) == [:running, :running]
  expect settled([paused, growing(run_of(job(2), 20)), run_of(job(3), 11)])
    == [:paused, :paused, :running]
  expect settled([paused, run_of(job(2), 36)]) == [:paused, evicted]
}

test "a job that's left alone resumes, however tight it is" {
  expect settled([growing(run_of(job(1), 93, state: :paused))]) == [:running]
}

test "a job doesn't wait forever for one that has stalled" {
  tired = Run { ..growing(run_of(job(1), 50, state: :paused)), paused_for: 1h }
  expect settled([tired, run_of(job(2), 42)]) == [:running, :running]
}

test "the victim is the one with the least work since its checkpoint" {
  old_but_saved = Run { ..run_of(job(1), 48, 50h), checkpointed_at: 50h - 1m }
  expect settled([old_but_saved, run_of(job(2), 48, 5m)]) == [evicted, :running]
}

test "several cheap jobs go before a costly one, but not if it has to go anyway" {
  cheap: List<Run> = [run_of(job(1), 2, 1m), run_of(job(2), 2, 2m)]
  expect settled(cheap + [run_of(job(3), 94, 9h)]) == [evicted, evicted, :running]
  costly: List<Run> = [run_of(job(3), 50, 8h), run_of(job(4), 50, 9h)]
  expect settled(cheap + costly) == [:running, :running, evicted, :running]
}

test "of two that cost the same, the larger goes" {
  expect settled([run_of(job(1), 1), run_of(job(2), 60), run_of(job(3), 39, 9h)])
    == [:running, evicted, :running]
}

test "a job that was evicted twice is left alone" {
  protected = growing(run_of(job(1, evictions: 2), 48, 1s))
  expect settled([protected, run_of(job(2), 44, 9h)]) == [:running, :running]
  expect settled([protected, run_of(job(2), 48, 9h)]) == [:running, evicted]
}

test "a stalled run goes before a working or a paused one, however much it has done" {
  other = run_of(job(2), 60, 1s, each(:running, :paused))
  expect settled([idle(run_of(job(1), 38, 9h), 1h), other]) == [evicted, other.state]
}

test "a run that isn't stalled at that moment has its idle time counted as work" {
  first = each(idle(run_of(job(1), 38, 9h), 59m), idle(run_of(job(1), 38, 9h, :paused), 8h))
  expect settled([first, run_of(job(2), 60, 2h)]) == [first.state, evicted]
}

test "the longest stalled goes first, whatever their checkpoints" {
  saved = Run { ..idle(run_of(job(1), 15, 9h), 2h), checkpointed_at: 9h }
  expect settled([saved, idle(run_of(job(2), 14, 9h), 3h), run_of(job(3), 69)])
    == [:running, evicted, :running]
}

test "of two that have been stalled equally long, the larger goes" {
  runs: List<Run> = [idle(run_of(job(1), 14, 2h), 2h), idle(run_of(job(2), 15, 9h), 2h)]
  expect settled(runs + [run_of(job(3), 69)]) == [:running, evicted, :running]
}

test "several stalled runs go before a working one, but not if it has to go anyway" {
  hung: List<Run> = [idle(run_of(job(1), 8, 9h), 3h), idle(run_of(job(2), 7, 9h), 2h)]
  expect settled(hung + [run_of(job(3), 91)]) == [evicted, evicted, :running]
  expect settled(hung + [run_of(job(3), 76, 2h), run_of(job(4), 25)])
    == [:running, :running, :running, evicted]
  expect settled(hung + [run_of(job(3), 85, 2h), run_of(job(4), 11)])
    == [evicted, :running, :running, evicted]
}

test "a stalled run stays at 95%, and beside a job that's too large" {
  hung = idle(run_of(job(1), 3, 9h), 8h)
  expect settled([hung, run_of(job(2), 92)]) == [:running, :running]
  expect settled([hung, run_of(job(2), 97)]) == [:running, :stopping(:too_large)]
}

test "a job that was evicted twice isn't evicted again for having stalled" {
  protected = idle(run_of(job(1, evictions: 2), 38, 9h), 8h)
  expect settled([protected, run_of(job(2), 60)]) == [:running, evicted]
}

test "a job that can't fit alone is stopped, and costs nobody else their work" {
  expect settled([run_of(job(1), 96, 9h), run_of(job(2), 2)]) == [:stopping(:too_large), :running]
}

test "a job that ignores the request to stop is killed after its grace, or at the budget" {
  stubborn = run_of(job(1), 50, state: evicted)
  expect not must_kill(stubborn, 100 * gb, standard)
  expect must_kill(stubborn, 101 * gb, standard)
  expect must_kill(Run { ..stubborn, stopping_for: 30s }, 50 * gb, standard)
  expect not must_kill(run_of(job(2), 50), 101 * gb, standard)
}

type Few = Int where 0 <= it <= 3
type HeldGb = Int where 0 <= it <= 40
type Condition = going | paused | leaving | protected

// Its times are few, so that ties are common.
data Drawn { held_gb: HeldGb, idle_hours: Few, saved_hours: Few, condition: Condition }
type Crowd = List<Drawn> where it.size <= 10

fn Drawn.run(self) -> Run {
  started = job(1, evictions: if @condition is :protected { 2 } else { 0 })
  state: RunState = match @condition {
    :going | :protected => :running
    :paused => :paused
    :leaving => :stopping(:canceled)
  }

  Run {
    ..run_of(started, @held_gb, 9h, state),
    idle_for: 1h * @idle_hours,
    checkpointed_at: 1h * @saved_hours,
  }
}

fn Drawn.place_in_order(self) -> (Int, Int, Int) {
  if @condition is :going and @idle_hours >= 1 {
    (0, -@idle_hours, -@held_gb)
  } else {
    (1, 9 - @saved_hours, -@held_gb)
  }
}

fn positions(crowd: Crowd) -> List<Int> { List.filled_by(crowd.size, at => at) }

// Goes down the order as far as it must, and then back up it to spare those that aren't needed.
fn victims_by_model(crowd: Crowd) -> List<Int> {
  order = positions(crowd)
    .filter(at => crowd[at].condition is :going | :paused)
    .sorted_by(at => crowd[at].place_in_order())
  var held_gb = crowd.filter(each => each.condition is not :leaving).sum(each => Int(each.held_gb))
  var victims = List<Int>()
  for at in order {
    if held_gb <= 95 { break }
    held_gb -= crowd[at].held_gb
    victims.push(at)
  }

  if held_gb > 95 { return [] }  // It takes several protected runs, which a Scheduler never has.

  for place in reverse 0..victims.size {
    if held_gb + crowd[victims[place]].held_gb <= 95 {
      held_gb += crowd[victims.remove(place)].held_gb
    }
  }

  victims.sorted()
}

test "the runs that are evicted are those that a plain walk down the order finds" (crowd: Crowd) {
  states = settled(crowd.map(each => each.run()))
  expect positions(crowd).filter(at => states[at] == evicted) == victims_by_model(crowd)
}
