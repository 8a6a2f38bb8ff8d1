// Tracks which versions each client may legally see.

import ./guarantees { Rules, Span }
import ./history { History, Position, Version }
import ./view { View }

// A Duration stops growing here, and writes would stop aging with it.
const end_of_time_micros = 1 << 60

pub data KeyVersion { key: Str, version: Version }

pub type Tracker {
  pub readonly rules: Rules,
  pub readonly history: History = History.new(),
  pub readonly now: Duration = 0s,
  // How many writes had been made when the store last settled.
  settled: Size = 0,
  // The writes that a replica needs before it may answer each client.
  needs: Map<Text, View> = Map(),
}

pub fn Tracker.new(rules: Rules) -> Tracker { Tracker { rules } }

pub fn Tracker.allows(self, client: Str, key: Str, version: Version) -> Bool {
  @oldest_allowed(client, key) <= version <= @history.newest(key)
}

pub fn Tracker.oldest_allowed(self, client: Str, key: Str) -> Version {
  everywhere = @history.version_after(@count_everywhere(), key)
  needs = @needs.get(client) else return everywhere
  max(everywhere, needs.version(@history, key))
}

// How many of the first writes every replica has.
fn Tracker.count_everywhere(self) -> Size {
  limit = @rules.staleness_limit else return @settled
  max(@settled, @history.count_by(@now - limit))
}

pub fn Tracker.record_write(edit self, client: Str, key: Str) {
  position = @history.add(client, key, @now)
  if @rules.monotonic_writes { @history.add_cause(client, position) }
  if @rules.read_your_writes { @add_need(client, position) }
}

pub fn Tracker.record_read(edit self, client: Str, key: Str, version: Version) {
  require @allows(client, key, version)

  if version == 0 { return }
  position = @history.position_of(key, version)
  if @rules.writes_follow_reads { @history.add_cause(client, position) }
  if @rules.monotonic_reads { @add_need(client, position) }
}

fn Tracker.add_need(edit self, client: Str, position: Position) {
  add_to_view(edit @needs.get_or_insert(client, View.new()), @history, @rules, position)
}

fn add_to_view(edit view: View, history: History, rules: Rules, position: Position) {
  if rules.consistent_prefix {
    view.add_through(position)
  } else {
    view.add_with_causes(history, position)
  }
}

// One replica answers for all the keys of a read, and to have the version that's wanted of one key,
// it may need a newer version of another. Returns the oldest versions that one replica can have
// together, without going below any that's wanted.
pub fn Tracker.reconcile(self, client: Str, wanted: [KeyVersion]) -> List<Version> {
  require wanted.all(want => @allows(client, want.key, want.version))

  // A write's causes are older than it is, so one key can't be in conflict with itself.
  if wanted.size == 1 { return [wanted[0].version] }

  // Starting from the client's needs saves following their causes again.
  var view = copy @needs.get(client) else View.new()
  for want in wanted {
    if want.version == 0 { continue }
    add_to_view(edit view, @history, @rules, @history.position_of(want.key, want.version))
  }

  wanted.map(want => view.version(@history, want.key))
}

pub fn Tracker.advance(edit self, span: Span) {
  require @now.micros() + span.micros() <= end_of_time_micros

  @now += span
}

pub fn Tracker.settle(edit self) { @settled = @history.writes.size }
