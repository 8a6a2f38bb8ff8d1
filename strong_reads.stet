// Finds which reads to make strong, so that the caller's logic stops failing under the guarantees
// that it has.

import ./choices { Choice, ReadGroup }
import ./harness { Harness }
import ./reads { map_stale }
import ./reduction
import ./replica { Replica }
import ./search { Unrepeatable }

// The longest list that's looked for, and how a report says that.
const max_groups = 10
pub const max_groups_in_words = "ten"

// A strong read is the same as a plain one that happens to be fresh. So this run can still happen
// until one of its stale groups is made strong, even if a search would miss it.
pub type FailingRun { stale_groups: Set<ReadGroup>, choices: List<Choice> }

// A search passes with all of the result made strong, and some run fails with any one left out.
// It's empty if that took too many groups. `earlier` is from watching the rest of the diagnosis.
pub fn find<V: Owned + Copy, E>(
  harness: Harness<V>,
  earlier: [FailingRun],
  logic: fn(edit Replica<V>) fails E,
) -> List<ReadGroup> {
  // Some of those had stronger guarantees, so each is repeated and reduced under the chosen ones.
  var seen = List<FailingRun>()
  for run in earlier {
    if harness.replay(run.choices, logic) is none { continue }
    watch_reduction(harness, run.choices, edit seen, logic)
  }

  var gathered = List<ReadGroup>()
  loop {
    while not helps(harness, gathered, edit seen, logic) {
      if gathered.size == max_groups { return [] }
      gathered.push(next_group(seen, gathered))
    }

    var kept = copy gathered
    for group in gathered {
      fewer = kept.filter(other => other != group)
      if helps(harness, fewer, edit seen, logic) { kept = fewer }
    }

    // A later search may have met a failure that the one which passed had missed.
    if seen.all(run => run.is_stopped_by(kept)) { return kept.sorted_by(sort_key) }
  }
}

fn FailingRun.is_stopped_by(self, strong: [ReadGroup]) -> Bool {
  strong.any(group => @stale_groups.has(group))
}

// If they don't help, `seen` ends up with a run that they don't stop.
fn helps<V: Owned + Copy, E>(
  harness: Harness<V>,
  strong: [ReadGroup],
  edit seen: List<FailingRun>,
  logic: fn(edit Replica<V>) fails E,
) -> Bool {
  if not seen.all(run => run.is_stopped_by(strong)) { return false }
  mended = Harness { ..harness, made_strong: strong }
  outcome = search.search(mended, (edit store) => watch(edit store, edit seen, logic))
  :failed(failure) = outcome else return true
  watch_reduction(mended, failure.choices(), edit seen, logic)
  false
}

// Remembers a failure without the groups that just happened to be stale.
fn watch_reduction<V: Owned + Copy, E>(
  harness: Harness<V>,
  choices: [Choice],
  edit seen: List<FailingRun>,
  logic: fn(edit Replica<V>) fails E,
) {
  _ = reduction.reduce(harness, choices, (edit store) => watch(edit store, edit seen, logic))
}

// Runs the logic, and remembers the run if it fails. Of two runs, one that has all of the other's
// stale groups isn't kept, since whatever stops the other stops it too.
pub fn watch<V: Owned + Copy, E>(
  edit store: Replica<V>,
  edit seen: List<FailingRun>,
  logic: fn(edit Replica<V>) fails E,
) fails E {
  logic(edit store) catch error {
    stale_groups = Set.of(map_stale(store.open_reads, stale => stale.asked()))
    if not seen.any(run => stale_groups.has_all(run.stale_groups)) {
      seen.retain(run => not run.stale_groups.has_all(stale_groups))
      seen.push(FailingRun { stale_groups, choices: store.choices() })
    }

    fail error
  }
}

// One group is enough to stop a run, so this takes the one that stops the most others too.
fn next_group(seen: [FailingRun], gathered: [ReadGroup]) -> ReadGroup {
  unstopped = seen.first_where(run => not run.is_stopped_by(gathered))
    else panic("groups only fail to help if a run was seen that they don't stop")
  best =
    unstopped.stale_groups.keys().max_by(group => seen.count(run => run.stale_groups.has(group)))

  // The all-fresh run has passed before.
  best else fail Unrepeatable {}
}

fn sort_key(group: ReadGroup) -> (Text, Int) {
  match group {
    :gets(key) => (key, 0)
    :listings(prefix) => (prefix, 1)
  }
}
