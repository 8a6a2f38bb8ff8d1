// A run that goes past `max_steps` panics. test/steps_message.sh checks what a failing test prints.

import random
import replica { Diagnosis, Replica, Setup, Strategy }
import ./panics { runs_out_of_steps }

data GaveUp {}

// One stale read by a worker loses an update, and then the count never gets to 3.
fn count_to_three(edit store: Replica<Int>, most_tries: Int?) fails GaveUp {
  for worker in 0..3 {
    store.put("worker {worker}", "done", 1 + (store.get("worker {worker}", "done") else 0))
  }

  var tries = 0
  while store.get("boss", "done") != 3 {
    tries += 1
    if tries == most_tries { fail GaveUp {} }
    store.advance(100ms)
  }
}

test "a wait for a count that has lost an update is stopped" {
  set_time_limit(120s)
  expect runs_out_of_steps(() => {
    _ = Setup<Int> {}.check((edit store) => count_to_three(edit store, none)) catch _ {}
  })
}

test "if that wait gives up, the lost update is diagnosed" {
  set_time_limit(120s)
  expect Setup<Int> {}.check((edit store) => count_to_three(edit store, 1000)) fails Diagnosis {
    stale_reads: [_],
    needs: [[:strong]],
    ..,
  }
}

fn write_and_list(edit store: Replica<Int>) {
  store.put("ann", "a", 1)
  store.put("ann", "b", 2)
  store.delete("ann", "b")
  _ = store.list("bo", "")
}

test "a store that has taken its last step can still be inspected" {
  var store = Setup<Int> { max_steps: 5 }.start()
  write_and_list(edit store)
  expect store.contents().keys() == ["a"] and store.elapsed() == 0s and store.choices().size == 2
  expect runs_out_of_steps(() => {
    var spent = copy store
    spent.settle()
  })
}

test "a listing takes a step for a deleted key too" {
  expect runs_out_of_steps(() => {
    var store = Setup<Int> { max_steps: 4 }.start()
    write_and_list(edit store)
  })
}

fn pass_lock_on() -> Replica<Int> {
  var store = Setup<Int> { guarantees: [:causal], max_steps: 5 }.start(:oldest)
  expect store.put_if_missing("ann", "lock", 1) == 1
  expect store.put_if_missing("bo", "lock", 2) is none and store.get("bo", "lock") is none
  expect store.delete_if("ann", "lock", 1) == 2 and store.put_if_missing("bo", "lock", 2) == 3
  store
}

test "a conditional write is a step, even if it's refused" {
  expect pass_lock_on().contents().get("lock") == 2
  expect runs_out_of_steps(() => {
    var store = pass_lock_on()
    _ = store.delete_if("ann", "lock", 1)
  })
}

// Takes three steps to write, two for the gets, one for the empty listing and two for the other.
fn write_and_read_strongly(max_steps: Int) {
  var store = Setup<Int> { max_steps }.start()
  store.put("ann", "a", 1)
  store.put("ann", "b", 2)
  store.delete("ann", "b")
  expect store.get_strong("bo", "a") == 1 and store.get_tagged_strong("bo", "b").tag == 2
  expect store.list_strong("bo", "c").is_empty() and store.list_strong("bo", "").keys() == ["a"]
}

test "a strong read takes the steps of its plain call" {
  write_and_read_strongly(8)
  expect runs_out_of_steps(() => write_and_read_strongly(7))
}

fn write_and_settle_under(max_steps: Int, prefixes: [Text]) -> Replica<Int> {
  var store = Setup<Int> { max_steps }.start(:oldest)
  store.put("ann", "a/1", 1)
  store.put("ann", "a/2", 2)
  store.delete("ann", "a/2")
  for prefix in prefixes { store.settle_under(prefix) }
  store
}

test "settle_under takes a step for each key, even a deleted one, and at least one" {
  _ = write_and_settle_under(6, ["a/", "b"])
  expect runs_out_of_steps(() => {
    var store = write_and_settle_under(6, ["a/", "b"])
    _ = store.get("bo", "a/1")
  })

  expect runs_out_of_steps(() => { _ = write_and_settle_under(4, ["a/"]) })
}

test "each run of a check has all of the steps, and no more" {
  expect Setup<Int> { max_steps: 5 }.check(write_and_list).runs == 6
  expect runs_out_of_steps(() => {
    _ = Setup<Int> { max_steps: 4 }.check(write_and_list) catch _ {}
  })
}

// Makes the calls that a seed picks. Returns their answers, and their steps as README.md counts
// them.
fn wander(setup: Setup<Int>, strategy: Strategy, seed: Int) -> (List<List<Int>>, Int) {
  var store = setup.start(strategy), rng = random.new(seed)
  var known = Set.of(setup.initial.keys()), answers = List<List<Int>>(), steps = 0
  for call in 0..2 + rng.below(30) {
    client = "client {rng.below(2)}"
    key = "{rng.below(2)}/{rng.below(3)}"
    steps += 1
    match rng.below(7) {
      0 => {
        store.put(client, key, call)
        known.add(key)
      }
      1 => {
        store.delete(client, key)
        known.add(key)
      }
      2 => answers.push([store.get(client, key) else -1])
      3 => {
        prefix = key.first_bytes(rng.below(4))
        answers.push(store.list(client, prefix).values())
        steps += max(1, known.count(each => each.starts_with(prefix))) - 1
      }
      4 => store.advance(1s * rng.below(2))
      5 => {
        prefix = key.first_bytes(rng.below(4))
        store.settle_under(prefix)
        steps += max(1, known.count(each => each.starts_with(prefix))) - 1
      }
      else => store.settle()
    }

    // None of these is a step.
    _ = (
      store.contents(),
      store.elapsed(),
      store.choices(),
      store.stale_reads(),
      store.guarantees(),
    )
  }

  (answers, steps)
}

test "any calls get the same answers with just enough steps, and panic with one fewer" (seed: Int) {
  strategy = each(Strategy.oldest, :erratic(seed), :replay([]))
  setup = Setup<Int> { initial: Map.of_pairs([("0/0", -2)]) }
  (answers, steps) = wander(setup, strategy, seed)
  expect wander(Setup { ..setup, max_steps: steps }, strategy, seed).0 == answers
  expect runs_out_of_steps(() => {
    _ = wander(Setup { ..setup, max_steps: steps - 1 }, strategy, seed)
  })
}

test "the limit is three million steps by default" { expect Setup<Int> {}.max_steps == 3_000_000 }

fn ping(rounds: Int) -> Replica<Int> {
  var store = Setup<Int> { max_steps: 1000 }.start(:oldest)
  for index in 0..rounds {
    store.put("probe", "ping/{index}", index)
    expect store.get("watcher", "ping/{index}") is none
  }

  store
}

test "a loop that waits for a new write on each try is stopped at its 501st put" {
  expect ping(500).choices().size == 500
  expect runs_out_of_steps(() => {
    var store = ping(500)
    store.put("probe", "ping/500", 500)
  })
}

test "a retry under stronger guarantees has the same limit" {
  expect runs_out_of_steps(() => {
    _ = Setup<Int> { max_steps: 2 }.check((edit store) => {
      store.put("ann", "job", 1)
      if store.get("bo", "job") is none { fail GaveUp {} }
      if not store.guarantees().is_empty() { store.settle() }
    }) catch _ {}
  })
}

test "so has a search for strong reads, which can reach a loop that the first failure hid" {
  expect runs_out_of_steps(() => {
    _ = Setup<Int> { max_steps: 1000 }.check((edit store) => {
      store.put("ann", "job", 1)
      if store.get("bo", "job") is none { fail GaveUp {} }
      count_to_three(edit store, none)
    }) catch _ {}
  })
}
