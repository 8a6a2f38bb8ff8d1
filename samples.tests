// Small pieces of logic, each of which leans on the store in its own way.

import ./replica { Replica }

pub data Broken { why: Text }

pub fn save_then_show(edit store: Replica<Int>) fails Broken {
  store.put("ann", "bio", 1)
  if store.get("ann", "bio") != 1 { fail Broken { why: "the edit vanished" } }
}

// Bo waits for Ann's album, and then expects its photo.
pub fn follow_link(edit store: Replica<Int>) fails Broken {
  store.put("ann", "photo", 1)
  store.put("ann", "album", 1)
  while store.get("bo", "album") is none {}
  if store.get("bo", "photo") is none { fail Broken { why: "the link is dead" } }
}

// Bo looks for Ann's job once a second, and gives up after so many tries.
pub fn retry(edit store: Replica<Int>, tries: Int) fails Broken {
  store.put("ann", "job", 1)
  for _ in 0..tries {
    if store.get("bo", "job") is not none { return }
    store.advance(1s)
  }

  fail Broken { why: "the job never came" }
}

// Many reads that may be stale, and that nothing depends on.
pub fn chatter(edit store: Replica<Int>, rounds: Int) {
  for round in 0..rounds {
    store.put("di", "noise/{round % 5}", round)
    _ = store.list("ed", "noise/")
  }
}
