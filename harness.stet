// Runs the caller's logic on new stores.

import ./choices { Choice, Count, ReadGroup }
import ./chooser { Chooser }
import ./guarantees { Guarantee }
import ./reads { Miss, map_stale }
import ./replica { Replica, Setup }
import ./values { Initial }

// A Setup that's ready for many runs. It's cheap to copy, so a diagnosis makes one for each mix of
// guarantees or strong reads that it tries.
pub data Harness<V: Owned + Copy> {
  guarantees: List<Guarantee>,
  initial: Initial<V>,
  patience: Count,
  runs: Count,
  seed: Int,
  max_steps: Count,
  // These reads act just as if the logic had made their strong calls.
  made_strong: List<ReadGroup> = [],
}

pub fn Harness.of(setup: Setup<V>) -> Harness<V> {
  Setup { guarantees, initial, patience, runs, seed, max_steps } = setup
  Harness { guarantees, initial: Initial.of(initial), patience, runs, seed, max_steps }
}

// It holds none of the store's values, since a run may read a large one thousands of times.
pub data Failure<E> { error: E, misses: List<Miss> }

pub fn Failure.choices(self) -> List<Choice> { @misses.map(miss => miss.choice) }

// Runs the logic once on a new store.
pub fn Harness.run<V: Owned + Copy, E>(
  self,
  take chooser: Chooser,
  logic: fn(edit Replica<V>) fails E,
) -> Failure<E>? {
  var store = Replica.new(self, chooser)
  run_on(edit store, logic)
}

pub fn Harness.replay<V: Owned + Copy, E>(
  self,
  choices: [Choice],
  logic: fn(edit Replica<V>) fails E,
) -> Failure<E>? {
  @run(Chooser.replayer(choices), logic)
}

// Runs the logic on a store that the caller can look at afterward.
pub fn run_on<V: Owned + Copy, E>(
  edit store: Replica<V>,
  logic: fn(edit Replica<V>) fails E,
) -> Failure<E>? {
  logic(edit store) catch error { return Failure { error, misses: misses_in(store) } }
  none
}

pub fn misses_in<V: Owned + Copy>(store: Replica<V>) -> List<Miss> {
  map_stale(store.open_reads, stale => stale.miss(store.tracker.history))
}
