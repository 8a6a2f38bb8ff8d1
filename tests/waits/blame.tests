// A diagnosis lists no stale read that only made a wait ask again. slow/waits.stet tries more
// seeds.

import random
import /harness { Harness }
import /reduction { reduce }
import /replica { Diagnosis, Replica, Setup }
import /samples { Broken }
import /tests/helpers { diagnosis_of, stale_get }
import /tests/scenarios { WentBack, follow_job }

test "after 110 waits that ended well, only the last get is blamed" {
  set_time_limit(120s)
  setup = Setup<Int> {}
  found = diagnosis_of(setup, (edit store) => follow_job(edit store, 1))
  expect found.choices() == [stale_get("bo", "job", 111)] and found.stale_reads[0].got == 109
  expect found.needs == [[:monotonic_reads]]
  var again = setup.start(:replay(found.choices()))
  expect follow_job(edit again, 1) fails WentBack {}
}

test "or the last two, if it takes both" {
  set_time_limit(120s)
  expect Setup<Int> {}.check((edit store) => follow_job(edit store, 2)) fails Diagnosis {
    stale_reads,
    ..,
  }
    and stale_reads.map(stale => stale.choice)
      == [stale_get("bo", "job", 111), stale_get("bo", "job", 112)]
}

test "one wait, late in a long test, isn't blamed" {
  set_time_limit(120s)
  expect Setup<Int> { seed: 3 }.check((edit store) => {
    for row in 0..600 { store.put("ann", "rows/{row}", row) }
    for row in 0..600 { _ = store.get("bo", "rows/{row}") }
    store.put("ann", "job", 1)
    while store.get("bo", "job") is none {}
    if store.get("bo", "job") is none { fail WentBack {} }
  }) fails Diagnosis { stale_reads, .. }
    and stale_reads.map(stale => stale.choice) == [stale_get("bo", "job", 2)]
}

// Who makes each try.
type Naming = one_client | new_clients | pool

type Reader { naming: Naming, tries: Int = 0 }

fn Reader.next_client(edit self) -> Text {
  @tries += 1
  match @naming {
    :one_client => "bo"
    :new_clients => "request {@tries}"
    :pool => "worker {@tries % 3}"
  }
}

type Wait = get | listing | two_keys | twice | conditional_write | sleeping | giving_up

fn is_over(edit store: Replica<Int>, wait: Wait, client: Str, round: Int) -> Bool {
  match wait {
    :get | :giving_up => store.get(client, "job") == round
    :listing => store.list(client, "").values() == [round, round, round]
    :two_keys => (store.get(client, "job"), store.get(client, "log")) == (round, round)
    :twice => store.get(client, "job") == round and store.get(client, "job") == round
    :conditional_write => {
      store.put_if(client, "job", store.get_tagged(client, "job").tag, round) is not none
    }
    :sleeping => {
      store.advance(1s)
      store.get(client, "job") == round
    }
  }
}

fn wait_for(edit store: Replica<Int>, edit reader: Reader, wait: Wait, round: Int) {
  for key in ["input", "job", "log"] { store.put("ann", key, round) }
  var tries = 1
  while not is_over(edit store, wait, reader.next_client(), round) {
    if wait == :giving_up and tries == 2 { return }
    tries += 1
  }

  // So giving up can make a run shorter.
  if wait == :giving_up { _ = store.get(reader.next_client(), "job") }
}

// Fails only if so many reads in a row miss the last round, after its wait has ended.
fn wait_then_trust(edit store: Replica<Int>, seed: Int, last_tries: Int) fails WentBack {
  var rng = random.new(seed)
  var reader = Reader { naming: Naming.all[rng.below(Naming.all.size)] }
  rounds = 1 + rng.below(4)
  for round in 1..=rounds {
    wait_for(edit store, edit reader, Wait.all[rng.below(Wait.all.size)], round)
  }

  store.put("ann", "job", 0)
  is_listing = rng.chance(0.5)
  for _ in 0..last_tries {
    client = reader.next_client()
    got = if is_listing { store.list(client, "").get("job") } else { store.get(client, "job") }
    if got == 0 { return }
  }

  fail WentBack {}
}

// With so few runs, a failure is met with many of the waits' tries stale.
test "however logic waits, and as whichever clients, no try is blamed" (seed: Int) {
  set_time_limit(120s)
  last_tries = each(1, 2)
  setup = Setup<Int> { patience: 5, runs: 4, seed }
  _ = setup.check(
    (edit store) => wait_then_trust(edit store, seed, last_tries)
  ) catch Diagnosis(found) {
    expect found.stale_reads.map(stale => stale.newest) == List.filled(last_tries, some(0))
    var again = setup.start(:replay(found.choices()))
    expect wait_then_trust(edit again, seed, last_tries) fails WentBack {}
    expect again.stale_reads() == found.stale_reads
    return
  }
}

// The tests below are for shapes of wait that the one above doesn't draw.

test "a try is cut from a wait that takes turns with other reads" {
  found = [stale_get("bo", "job", 1), stale_get("bo", "job", 3)]
  reduced = reduce(Harness.of(Setup<Int> {}), found, (edit store) => {
    store.put("ann", "job", 1)
    var has_job = false, is_done = false
    for _ in 0..10 {
      _ = store.get("cy", "job")
      if not has_job {
        has_job = store.get("bo", "job") is not none
      } else if not is_done {
        if store.get("bo", "job") is none { fail Broken { why: "the job vanished" } }
        is_done = true
      }
    }
  })

  expect reduced.choices() == [stale_get("bo", "job", 2)]
}

test "and from one whose turns are uneven" {
  found = [stale_get("bo", "job", 1), stale_get("bo", "job", 3)]
  reduced = reduce(Harness.of(Setup<Int> {}), found, (edit store) => {
    store.put("ann", "job", 1)
    var sightings = 0
    for client in ["bo", "bo", "cy", "cy", "bo"] {
      if sightings == 2 { return }
      has_job = store.get(client, "job") is not none
      if client == "cy" { continue }
      if sightings == 1 and not has_job { fail Broken { why: "the job vanished" } }
      if has_job { sightings += 1 }
    }
  })

  expect reduced.choices() == [stale_get("bo", "job", 2)]
}

test "a try is cut though it changes the name of a later key" {
  found = [stale_get("bo", "job", 1), stale_get("bo", "reply/2", 1)]
  reduced = reduce(Harness.of(Setup<Int> {}), found, (edit store) => {
    store.put("ann", "job", 1)
    var request = 1
    while store.get("bo", "job") is none { request += 1 }
    store.put("ann", "reply/{request}", 1)
    if store.get("bo", "reply/{request}") is none { fail Broken { why: "no reply" } }
  })

  expect reduced.choices() == [stale_get("bo", "reply/1", 1)]
}

test "a try is cut though the read that mattered comes early in the next" {
  found = [stale_get("request 1", "job", 1), stale_get("request 2", "input", 1)]
  reduced = reduce(Harness.of(Setup<Int> {}), found, (edit store) => {
    for key in ["input", "job"] { store.put("ann", key, 1) }
    for request in 1..=10 {
      input = store.get("request {request}", "input")
      if store.get("request {request}", "job") is none { continue }
      if input is none { fail Broken { why: "no input" } }
      return
    }
  })

  expect reduced.choices() == [stale_get("request 1", "input", 1)]
}

test "a try is cut though reads that mattered come both before and after the retry" {
  missed_input = stale_get("cy", "input", 1)
  found = [stale_get("request 1", "job", 1), missed_input, stale_get("request 3", "job", 1)]
  reduced = reduce(Harness.of(Setup<Int> {}), found, (edit store) => {
    for key in ["input", "job"] { store.put("ann", key, 1) }
    var request = 1, job = store.get("request 1", "job")
    input = store.get("cy", "input")
    while job is none {
      request += 1
      job = store.get("request {request}", "job")
    }

    if store.get("request {request + 1}", "job") is none and input is none {
      fail Broken { why: "nothing to go on" }
    }
  })

  expect reduced.choices() == [missed_input, stale_get("request 2", "job", 1)]
}

test "a try is cut from a poll that makes as many calls whatever it sees" {
  is_new_client = each(false, true)
  ask = if is_new_client {
    List.filled_by(10, tick => stale_get("request {tick}", "job", 1))
  } else {
    List.filled_by(10, tick => stale_get("bo", "job", tick + 1))
  }

  reduced = reduce(Harness.of(Setup<Int> {}), [ask[0], ask[2]], (edit store) => {
    for key in ["job", "log"] { store.put("ann", key, 1) }
    var sightings = 0
    for tick in 0..10 {
      _ = store.get("cy", "log")
      if store.get(ask[tick].client, "job") is not none {
        sightings += 1
      } else if sightings == 1 {
        fail Broken { why: "the job vanished" }
      }
    }
  })

  expect reduced.choices() == [ask[1]]
}
