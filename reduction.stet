// Cuts a failure down to the stale reads that matter.

import ./choices { Choice }
import ./replica { Replica, Setup }
import ./search { Failure, Unrepeatable }
import ./tries { Probe }

// In the result, the logic passes if any one stale read is made fresh, or one version newer, and
// none is only a wait's try. Any failure counts as the same one, since an error often holds details
// that change along the way.
pub fn reduce<V: Owned + Copy, E>(
  setup: Setup<V>,
  found: [Choice],
  logic: fn(edit Replica<V>) fails E,
) -> Failure<E> {
  var best = search.attempt(setup, :replay(found), logic) else fail Unrepeatable {}

  // Each kind of change can make room for more of the others.
  loop {
    before = best.choices()
    drop_reads(setup, edit best, logic)
    freshen_reads(setup, edit best, logic)
    if best.choices() == before { drop_tries(setup, edit best, logic) }
    if best.choices() == before { break }
  }

  // A search begins with the run that has no stale read, so that run has passed before.
  if best.misses.is_empty() and not found.is_empty() { fail Unrepeatable {} }
  best
}

// Tries doing without all of the stale reads, then each half, and so on down to each single one.
fn drop_reads<V: Owned + Copy, E>(
  setup: Setup<V>,
  edit best: Failure<E>,
  logic: fn(edit Replica<V>) fails E,
) {
  var count = best.misses.size
  while count > 0 {
    var start = 0
    while start < best.misses.size {
      var fewer = best.choices()
      fewer.remove_range(start, min(start + count, fewer.size))
      if not adopt_if_failing(setup, edit best, fewer, logic) { start += count }
    }

    count /= 2
  }
}

// Tries moving each stale read toward the newest version, in smaller and smaller steps.
fn freshen_reads<V: Owned + Copy, E>(
  setup: Setup<V>,
  edit best: Failure<E>,
  logic: fn(edit Replica<V>) fails E,
) {
  var index = 0
  while index < best.misses.size {
    var step = best.misses[index].choice.behind - 1
    while step > 0 and index < best.misses.size {
      var fresher = best.choices()
      if step < fresher[index].behind {
        fresher[index].behind -= step
        if adopt_if_failing(setup, edit best, fresher, logic) { continue }
      }

      step /= 2
    }

    index += 1
  }
}

// Tries doing without stale reads and the retries that they brought. It works backward, since a
// wait's last stale try can go by itself, and takes twice as many after each success.
fn drop_tries<V: Owned + Copy, E>(
  setup: Setup<V>,
  edit best: Failure<E>,
  logic: fn(edit Replica<V>) fails E,
) {
  // Those of the last stale call have nothing after them to move.
  last_call = best.misses.last()?.call_number else return
  end = best.misses.count(miss => miss.call_number < last_call)
  if end == 0 { return }

  var longer = probe(setup, edit best, end, logic) else return
  var count = 1
  while 0 < longer.kept < best.misses.size {
    shorter = probe(setup, edit best, max(0, longer.kept - count), logic) else return
    is_cut = tries.ways_to_cut(best.misses, shorter, longer).any(way => {
      best = search.run_on(setup.start_with(way), logic) else return false
      true
    })

    if is_cut or count == 1 { longer = shorter }
    count = if is_cut { count * 2 } else { 1 }
  }
}

// Returns none if that run fails, and then adopts it.
fn probe<V: Owned + Copy, E>(
  setup: Setup<V>,
  edit best: Failure<E>,
  kept: Size,
  logic: fn(edit Replica<V>) fails E,
) -> Probe? {
  var store = setup.start(:replay(best.misses[..kept].map(miss => miss.choice)))
  logic(edit store) catch error {
    best = Failure { error, misses: store.misses() }
    return none
  }

  Probe.of(store, kept)
}

// What's kept is what the store really served, which may be less than was asked of it.
fn adopt_if_failing<V: Owned + Copy, E>(
  setup: Setup<V>,
  edit best: Failure<E>,
  wanted: [Choice],
  logic: fn(edit Replica<V>) fails E,
) -> Bool {
  best = search.attempt(setup, :replay(wanted), logic) else return false
  true
}
