// Tracks which versions each client may legally see.

import ./guarantees { Rules, Span }
import ./history { History, Position, Version }
import ./view { View }

// A Duration stops growing here, and writes would stop aging with it.
const end_of_time_micros = 1 << 60

pub type Tracker {
  pub readonly rules: Rules,
  pub readonly history: History = History.new(),
  pub readonly now: Duration = 0s,
  // How many writes had been made when the store last settled.
  settled: Size = 0,
  // The writes that a replica needs before it may answer each client.
  needs: Map<Text, View> = Map(),
}

pub fn Tracker.new(rules: Rules) -> Tracker { Tracker { rules } }

// The client may be given any version from this one to the newest.
pub fn Tracker.oldest_allowed(self, client: Str, key: Str) -> Version {
  everywhere = @history.version_after(@count_everywhere(), key)
  needs = @needs.get(client) else return everywhere
  max(everywhere, needs.version(key))
}

// How many of the first writes every replica has.
fn Tracker.count_everywhere(self) -> Size {
  limit = @rules.staleness_limit else return @settled
  max(@settled, @history.count_by(@now - limit))
}

pub fn Tracker.record_write(edit self, client: Str, key: Str) {
  position = @history.add(client, key, @now)
  if @rules.read_your_writes { @add_need(client, position) }
}

pub fn Tracker.record_read(edit self, client: Str, key: Str, version: Version) {
  require @oldest_allowed(client, key) <= version <= @history.newest(key)

  if version == 0 { return }
  if @rules.monotonic_reads { @add_need(client, @history.position_of(key, version)) }
}

fn Tracker.add_need(edit self, client: Str, position: Position) {
  @needs.get_or_insert(client, View.new()).add(@history, position)
}

pub fn Tracker.advance(edit self, span: Span) {
  require @now.micros() + span.micros() <= end_of_time_micros

  @now += span
}

pub fn Tracker.settle(edit self) { @settled = @history.writes.size }
