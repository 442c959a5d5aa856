// What the daemon keeps on disk.
import error
import io
import json { Json }
import time { Milliseconds }
import ./jobs { JobId }
import ./keeper { Order }
import ./layout { Layout }
import ./scheduler { Ending, Scheduler }
import ./tracking { Tracker }

pub data State {
  boot: Text,
  uptime: Milliseconds,  // at the last sample
  queue: Scheduler = Scheduler.new(),
  trackers: Map<JobId, Tracker> = Map(),  // one for each run
}

pub State is Json { is_saved = true }

// Returns none if nothing has been saved yet. A damaged file is an error, since carrying on without
// it would forget the running jobs.
pub fn load_state(folders: Layout) -> State? {
  saved = io.read(folders.state()) catch io.Error { reason: :missing, .. } { return none }
  state = json.decode_saved<State>(saved)
  if state.queue.runs.map(run => run.job.id).sorted() != state.trackers.keys().sorted() {
    fail error.other("the saved state is damaged: its runs and their trackers don't match")
  }

  state
}

pub fn save_state(folders: Layout, state: State) { io.save(folders.state(), json.encode(state)) }

// Orders have files of their own, since environments are large and the state is saved often.
pub fn save_order(folders: Layout, id: JobId, order: Order) {
  io.save_private(folders.order(id), json.encode(order))
}

// Returns none if the order is missing or damaged.
pub fn load_order(folders: Layout, id: JobId) -> Order? {
  saved = io.read(folders.order(id)) catch io.Error { reason: :missing, .. } { return none }
  json.decode_saved<Order>(saved) catch _ { none }
}

// Call this only once the run's keeper is gone.
pub fn load_ending(folders: Layout, token: Str) -> Ending {
  saved = io.read(folders.ending(token)) catch io.Error { reason: :missing, .. } { return :unknown }
  json.decode_saved<Ending>(saved) catch _ { :unknown }
}

// Removes the orders and endings that a state has no more use for. That state has to be on disk.
pub fn tidy(folders: Layout, saved: State) {
  var needed = Set<Text>()
  for job in saved.queue.waiting { needed.add("{job.id}.json") }
  for id, tracker in saved.trackers { needed.extend(["{id}.json", "{tracker.token}.json"]) }
  for folder in [folders.orders(), folders.endings()] {
    for name in io.list_names(folder) {
      // A hidden file is a save that's under way.
      if not needed.has(name) and not name.starts_with(".") {
        io.remove("{folder}/{name}", durable: false)
      }
    }
  }
}
