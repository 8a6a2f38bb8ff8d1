// A diagnosis lists no stale read that only made a wait ask again. slow/waits.stet tries more
// seeds.

import replica { Choice, Diagnosis, Replica, Setup }

data WentBack {}

fn follow_job(edit store: Replica<Int>, last_tries: Int) fails WentBack {
  for round in 1..=110 {
    store.put("ann", "job", round)
    while store.get("bo", "job") != round {}
  }

  for _ in 0..last_tries {
    if store.get("bo", "job") == 110 { return }
  }

  fail WentBack {}
}

fn get_of_job(nth: Int) -> Choice {
  Choice { client: "bo", call: :get, key: "job", nth, behind: 1 }
}

test "after 110 waits that ended well, only the last get is blamed" {
  set_time_limit(120s)
  setup = Setup<Int> {}
  _ = setup.check((edit store) => follow_job(edit store, 1)) catch Diagnosis(found) {
    expect found.choices() == [get_of_job(111)] and found.stale_reads[0].got == 109
    expect found.needs == [[:monotonic_reads]]
    var again = setup.start(:replay(found.choices()))
    expect follow_job(edit again, 1) fails WentBack {}
    return
  }

  panic("it passed")
}

test "or the last two, if it takes both" {
  set_time_limit(120s)
  expect Setup<Int> {}.check((edit store) => follow_job(edit store, 2)) fails Diagnosis {
    stale_reads,
    ..,
  } and stale_reads.map(stale => stale.choice) == [get_of_job(111), get_of_job(112)]
}

test "one wait, late in a long test, isn't blamed" {
  set_time_limit(120s)
  expect Setup<Int> { seed: 3 }.check((edit store) => {
    for row in 0..600 { store.put("ann", "rows/{row}", row) }
    for row in 0..600 { _ = store.get("bo", "rows/{row}") }
    store.put("ann", "job", 1)
    while store.get("bo", "job") is none {}
    if store.get("bo", "job") is none { fail WentBack {} }
  }) fails Diagnosis { stale_reads, .. }
    and stale_reads.map(stale => stale.choice) == [get_of_job(2)]
}
