// Logic that a test checks with one seed, and a script with many.

import replica { Replica }

pub data WentBack {}
pub data NoSetting {}

// Bo waits for each of 110 rounds, and then has so many tries to see the last one again.
pub fn follow_job(edit store: Replica<Int>, last_tries: Int) fails WentBack {
  for round in 1..=110 {
    store.put("ann", "job", round)
    while store.get("bo", "job") != round {}
  }

  for _ in 0..last_tries {
    if store.get("bo", "job") == 110 { return }
  }

  fail WentBack {}
}

// 5000 clients get a setting and don't mind what they see. Then billing does mind.
pub fn bill_after_crowd(edit store: Replica<Int>, tries: Int) fails NoSetting {
  store.put("ops", "setting", 1)
  for index in 0..5000 { _ = store.get("request {index}", "setting") }
  for _ in 0..tries {
    if store.get("billing", "setting") is not none { return }
  }

  fail NoSetting {}
}
