// What it means for a run to be stalled, for the claims alone. It's kept apart from the code that
// it checks, so that one slip can't change both.
import ./jobs { Run }
import ./policy { Policy }

pub spec fn is_stalled(run: Run, rules: Policy) -> Bool {
  run.state is :running and run.idle_for >= rules.stall_after
}

pub spec fn is_stalled_or_making_way(run: Run, rules: Policy) -> Bool {
  is_stalled(run, rules) or run.state is :stopping(:stalled(_))
}
