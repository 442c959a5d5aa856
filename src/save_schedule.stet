// Decides when a round has to save the state. A submission, a cancel, a start and a stop to make
// way aren't listed here, since each saves it on the spot.
import ./jobs { Run }
import ./policy { Policy }

// Samples alone are saved this often.
const save_interval = 30s

// Every change that can't wait for that.
pub type UrgentChange =
  | daemon_started
  | run_state_changed
  | run_ended
  | checkpoint_lost   // The next daemon would count the lost file, if a new one was half written.
  | run_stalled       // The next daemon could take it for a working run, and evict another.
  | grace_began       // The next daemon would ask again, and give it a second grace.
  | time_limit_began  // The next daemon would count the wait for its start as work.
  | save_failed

// `unsaved` is the latest urgent change since the last save.
pub type SaveSchedule { unsaved: UrgentChange? = :daemon_started, saved_at: Duration = 0s }

pub fn SaveSchedule.new() -> SaveSchedule { SaveSchedule {} }

pub fn SaveSchedule.note(edit self, change: UrgentChange) { @unsaved = change }

// Takes the same runs, from before and after a sample.
pub fn SaveSchedule.note_sample(edit self, before: [Run], after: [Run], rules: Policy) {
  for at, run in after {
    if run.is_checkpoint_gone and not before[at].is_checkpoint_gone { @note(:checkpoint_lost) }
    if run.is_stalled(rules) and not before[at].is_stalled(rules) { @note(:run_stalled) }
  }
}

// This and `is_due` take the uptime at the last sample.
pub fn SaveSchedule.note_saved(edit self, sampled_at: Duration) {
  @unsaved = none
  @saved_at = sampled_at
}

pub fn SaveSchedule.is_due(self, sampled_at: Duration, runs: [Run]) -> Bool {
  @unsaved is not none or (not runs.is_empty() and sampled_at - @saved_at >= save_interval)
}
