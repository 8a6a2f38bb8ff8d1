// Cuts a failure down to the stale reads that matter.

import ./choices { Choice }
import ./chooser { Chooser }
import ./harness { Failure, Harness, run_on }
import ./reads { Miss }
import ./replica { Replica }
import ./search { Outcome, Unrepeatable }
import ./tries { Probe }

// In the result, the logic passes if any one stale read is made fresh, or one version newer, and
// none is only a wait's try. Any failure counts as the same one, since an error often holds details
// that change along the way.
pub fn reduce<V: Owned + Copy, E>(
  harness: Harness<V>,
  found: [Choice],
  logic: fn(edit Replica<V>) fails E,
) -> Failure<E> {
  var best = harness.replay(found, logic) else fail Unrepeatable {}

  // Each kind of change can make room for more of the others.
  loop {
    before = best.choices()
    drop_reads(harness, edit best, logic)
    freshen_reads(harness, edit best, logic)
    if best.choices() == before { best = without_tries(harness, best, logic) }
    if best.choices() == before { break }
  }

  // A search begins with the all-fresh run, so that run has passed before.
  if best.misses.is_empty() and not found.is_empty() { fail Unrepeatable {} }
  best
}

// Tries doing without all of the stale reads, then each half, and so on down to each single one.
fn drop_reads<V: Owned + Copy, E>(
  harness: Harness<V>,
  edit best: Failure<E>,
  logic: fn(edit Replica<V>) fails E,
) {
  var count = best.misses.size
  while count > 0 {
    var start = 0
    while start < best.misses.size {
      var fewer = best.choices()
      fewer.remove_range(start, min(start + count, fewer.size))
      if not adopt_if_failing(harness, edit best, fewer, logic) { start += count }
    }

    count /= 2
  }
}

// Tries moving each stale read toward the newest version, in smaller and smaller steps.
fn freshen_reads<V: Owned + Copy, E>(
  harness: Harness<V>,
  edit best: Failure<E>,
  logic: fn(edit Replica<V>) fails E,
) {
  var index = 0
  while index < best.misses.size {
    var step = best.misses[index].choice.behind - 1
    while step > 0 and index < best.misses.size {
      var fresher = best.choices()
      if step < fresher[index].behind {
        fresher[index].behind -= step
        if adopt_if_failing(harness, edit best, fresher, logic) { continue }
      }

      step /= 2
    }

    index += 1
  }
}

// Does without stale reads and the retries that they brought. It works backward, since a wait's
// last stale try can go by itself, and takes twice as many after each success. A probe that fails
// is already a smaller failure.
fn without_tries<V: Owned + Copy, E>(
  harness: Harness<V>,
  take best: Failure<E>,
  logic: fn(edit Replica<V>) fails E,
) -> Failure<E> {
  // Those of the last stale call have nothing after them to move.
  last_call = best.misses.last()?.call_number else return best
  end = best.misses.count(miss => miss.call_number < last_call)
  if end == 0 { return best }

  var longer = match probe(harness, best.misses[..end], logic) {
    :passed(run) => run
    :failed(smaller) => return smaller
  }

  var count = 1
  while 0 < longer.kept < best.misses.size {
    shorter = match probe(harness, best.misses[..max(0, longer.kept - count)], logic) {
      :passed(run) => run
      :failed(smaller) => return smaller
    }

    is_cut = tries.ways_to_cut(best.misses, shorter, longer).any(way => {
      best = harness.run(way, logic) else return false
      true
    })

    if is_cut or count == 1 { longer = shorter }
    count = if is_cut { count * 2 } else { 1 }
  }

  best
}

// Runs the logic with only these stale reads.
fn probe<V: Owned + Copy, E>(
  harness: Harness<V>,
  kept: [Miss],
  logic: fn(edit Replica<V>) fails E,
) -> Outcome<Probe, E> {
  var store = Replica.new(harness, Chooser.replayer(kept.map(miss => miss.choice)))
  if run_on(edit store, logic) is some(failure) { return :failed(failure) }
  :passed(Probe.of(store, kept.size))
}

// What's kept is what the store really served, which may be less than was asked of it.
fn adopt_if_failing<V: Owned + Copy, E>(
  harness: Harness<V>,
  edit best: Failure<E>,
  wanted: [Choice],
  logic: fn(edit Replica<V>) fails E,
) -> Bool {
  best = harness.replay(wanted, logic) else return false
  true
}
