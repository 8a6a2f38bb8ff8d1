// A run that goes past `max_steps` panics.

import replica { Diagnosis, Replica, Setup }
import runtime
import sim
import tasks

data GaveUp {}

// Whether the work ends in the panic that names the setting. Its memory is limited, in case the
// store lets it run on.
fn runs_out_of_steps(work: concurrent fn()) -> Bool {
  sim.allow_panics(1)
  tasks.isolated(limits: tasks.Limits { memory: 1 << 30 }, work) catch _ {
    return runtime.last_stop() is some(stop) and stop.message.contains("max_steps")
  }

  false
}

// One stale read by a worker loses an update, and then the count never gets to 3.
fn count_to_three(edit store: Replica<Int>, most_tries: Int?) fails GaveUp {
  for worker in 0..3 {
    store.put("worker {worker}", "done", 1 + (store.get("worker {worker}", "done") else 0))
  }

  var tries = 0
  while store.get("boss", "done") != 3 {
    tries += 1
    if tries == most_tries { fail GaveUp {} }
    store.advance(100ms)
  }
}

test "a wait for a count that has lost an update is stopped" {
  set_time_limit(120s)
  expect runs_out_of_steps(() => {
    _ = Setup<Int> {}.check((edit store) => count_to_three(edit store, none)) catch _ {}
  })
}

test "if that wait gives up, the lost update is diagnosed" {
  set_time_limit(120s)
  expect Setup<Int> {}.check((edit store) => count_to_three(edit store, 1000)) fails Diagnosis {
    stale_reads: [_],
    needs: [[:strong]],
    ..,
  }
}
