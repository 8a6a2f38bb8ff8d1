// A fake eventually consistent store for tests, which gives the most awkward answers that the
// chosen guarantees allow.

pub module

import ./chooser { Chooser, Offer }
import ./guarantees { Rules }
import ./history { Version }
import ./tracker { KeyVersion, Tracker }

pub type Span = guarantees.Span

pub type Count = chooser.Count

pub type Guarantee = guarantees.Guarantee
pub type Strategy = chooser.Strategy

// Describes a store whose keys are text and whose values are Vs.
pub data Setup<V: Owned + Copy> {
  guarantees: List<Guarantee> = [],
  // What every replica begins with.
  initial: Map<Text, V> = Map(),
  // After this many stale reads of a key in a row, a client catches up with that key, so that code
  // which waits for a write comes to an end. Set it higher than any count of retries in your code.
  patience: Count = 100,
}

pub type Replica<V: Owned + Copy> {
  tracker: Tracker,
  chooser: Chooser,
  // Each version of each key, in order. It's none where the key was missing or deleted.
  values: Map<Text, List<V?>>,
}

pub fn Setup.start(self, strategy: Strategy = :oldest) -> Replica<V> {
  var values = Map<Text, List<V?>>()
  for key, value in @initial { values[key] = [some(copy value)] }
  Replica {
    tracker: Tracker.new(Rules.of(@guarantees)),
    chooser: Chooser.new(strategy, @patience),
    values,
  }
}

// A client is any name. Each has its own session.
pub fn Replica.put(edit self, client: Str, key: Str, take value: V) { @write(client, key, value) }

pub fn Replica.delete(edit self, client: Str, key: Str) { @write(client, key, none) }

fn Replica.write(edit self, client: Str, key: Str, take value: V?) {
  @values.get_or_insert(key, [none]).push(value)
  @tracker.record_write(client, key)
}

pub fn Replica.get(edit self, client: Str, key: Str) -> V? {
  @serve(client, key, @choose(client, key))
}

// Returns the entries whose keys begin with the prefix, in order of key. One replica answers for
// all of them.
pub fn Replica.list(edit self, client: Str, prefix: Str = "") -> Map<Text, V> {
  keys = @keys_under(prefix)
  wanted = keys.map(key => KeyVersion { key, version: @choose(client, key) })
  var entries = Map<Text, V>()
  for index, version in @tracker.reconcile(client, wanted) {
    if @serve(client, keys[index], version) is some(value) { entries[keys[index]] = value }
  }

  entries
}

// This has deleted keys too, since a listing may still show them.
fn Replica.keys_under(self, prefix: Str) -> List<Text> {
  var keys = List<Text>()
  for key, _ in @values {
    if key.starts_with(prefix) { keys.push(key) }
  }

  keys.sort()
  keys
}

fn Replica.choose(edit self, client: Str, key: Str) -> Version {
  oldest = @tracker.oldest_allowed(client, key)
  @chooser.choose(client, key, Offer { oldest, newest: @tracker.history.newest(key) })
}

fn Replica.serve(edit self, client: Str, key: Str, version: Version) -> V? {
  @tracker.record_read(client, key, version)
  @value_at(key, version)
}

fn Replica.value_at(self, key: Str, version: Version) -> V? { (try @values.get(key))[version] }

// Lets time pass, which only matters to a limit on staleness. Nothing else moves the store's clock.
pub fn Replica.advance(edit self, span: Span) { @tracker.advance(span) }

// How much time has passed since the store started.
pub fn Replica.elapsed(self) -> Duration { @tracker.now }

// Brings every write so far to every replica. Later writes can lag again.
pub fn Replica.settle(edit self) { @tracker.settle() }

// What the store will hold once it settles, in order of key. This doesn't count as a read.
pub fn Replica.contents(self) -> Map<Text, V> {
  var entries = Map<Text, V>()
  for key in @keys_under("") {
    if @value_at(key, @tracker.history.newest(key)) is some(value) { entries[key] = value }
  }

  entries
}
