// Helpers for the tests that expect a panic.

import runtime
import sim
import tasks

// The work's memory is limited, in case the store lets it run on.
pub fn ends_in_panic(work: concurrent fn()) -> Bool {
  sim.allow_panics(1)
  tasks.isolated(limits: tasks.Limits { memory: 1 << 30 }, work) catch stop {
    return stop.reason is :panic
  }

  false
}

// Whether the work ends in the panic that names the setting.
pub fn runs_out_of_steps(work: concurrent fn()) -> Bool {
  ends_in_panic(work) and runtime.last_stop() is some(stop) and stop.message.contains("max_steps")
}
