// Tracks which versions each client may legally see.

part proofs/tracker

import ./guarantees { Rules, Span }
import ./history { History, Position, Version }
import ./view { View }

// A Duration stops growing here, and writes would stop aging with it.
const end_of_time_micros = 1 << 60

pub type Tracker {
  pub readonly rules: Rules,
  pub readonly history: History = History.new(),
  pub readonly now: Duration = 0s,
  // How many writes had been made when the store last settled.
  settled: Size = 0,
  // The version that each key had when it last settled by itself.
  settled_versions: Map<Text, Version> = Map(),
  // The writes up to those versions, and all that a replica has to have with them.
  settled_view: View = View.new(),
  // The writes that a replica needs before it may answer each client.
  needs: Map<Text, View> = Map(),
  // Every write that a client has been shown.
  pub readonly sightings: ProofOnly<List<Sighting>> = proof_only([]),
}
  claim @settled <= @history.writes.size
  claim every key, version in @settled_versions { version <= @history.newest(key) }
  claim is_sound(@settled_view, @history, @rules) and @settled_view.scope is none
  claim every position, write in @history.writes {
    if write.version <= (@settled_versions.get(write.key) else 0) {
      @settled_view.has(@history, position)
    }
  }
  claim every write in @history.writes { write.at <= @now }
  claim every _, view in @needs { is_sound(view, @history, @rules) and view.scope is none }
  claim if @rules.read_your_writes {
    every position, write in @history.writes { is_needed(@needs, @history, write.client, position) }
  }
  claim if @rules.monotonic_reads {
    every sighting in @sightings {
      is_needed(@needs, @history, sighting.client, sighting.position)
    }
  }
  claim every sighting in @sightings {
    sighting.position < sighting.write_count <= @history.writes.size
  }
  claim if @rules.monotonic_writes {
    every position, write in @history.writes {
      is_cause_from(@history, position, write.client, position + 1)
    }
  }
  claim if @rules.writes_follow_reads {
    every sighting in @sightings {
      is_cause_from(@history, sighting.position, sighting.client, sighting.write_count)
    }
  }

// A client was shown a write, when so many writes had been made.
pub data Sighting { client: Text, position: Position, write_count: Size }

pub fn Tracker.new(rules: Rules) -> Tracker { Tracker { rules } }

pub fn Tracker.allows(self, client: Str, key: Str, version: Version) -> Bool {
  @oldest_allowed(client, key) <= version <= @history.newest(key)
}

pub fn Tracker.oldest_allowed(self, client: Str, key: Str) -> Version {
  claim @is_legal(client, key, result)

  prove every position in 0..@history.writes.size {
    if @must_see(client, position) { is_enforced(self, client, position) }
  } by {
    enforces_all(self, client, position)
  }

  everywhere = @version_everywhere(key)
  needs = @needs.get(client) else return everywhere
  max(everywhere, needs.version(@history, key))
}

// The oldest version of a key that any replica has.
fn Tracker.version_everywhere(self, key: Str) -> Version {
  version = @history.version_after(@count_everywhere(), key)

  // Most stores never settle a key by itself, and asking the empty view would slow their reads.
  if @settled_versions.is_empty() { return version }
  max(version, @settled_view.version(@history, key))
}

// How many of the first writes every replica has.
fn Tracker.count_everywhere(self) -> Size {
  limit = @rules.staleness_limit else return @settled
  max(@settled, @history.count_by(@now - limit))
}

pub fn Tracker.record_write(edit self, client: Str, key: Str) {
  claim @continues(old self)
  claim @history.writes.size == old @history.writes.size + 1
  claim @history.writes.last() is some(write)
    and write.client == client
    and write.key == key
    and write.at == @now
  claim @history.newest(key) == (old @history).newest(key) + 1
  claim every other: Text {
    other == key or @history.newest(other) == (old @history).newest(other)
  }

  position = @history.add(client, key, @now)
  if @rules.monotonic_writes { @history.add_cause(client, position) }
  if @rules.read_your_writes { add_need(edit @needs, @history, @rules, client, position) }
}

pub fn Tracker.record_read(edit self, client: Str, key: Str, version: Version) {
  require @allows(client, key, version)
  claim @continues(old self) and @history.writes == old @history.writes
  claim @has_just_shown(client, key, version)
  claim every any_key: Text { @history.newest(any_key) == (old @history).newest(any_key) }
  claim @has_settled() == (old self).has_settled()
  claim if version > 0 {
    @sightings.size == old @sightings.size + 1
      and @sightings.last() is some(sighting)
      and sighting.client == client
      and sighting.position == @history.position_of(key, version)
      and sighting.write_count == @history.writes.size
  }

  if version == 0 { return }
  position = @history.position_of(key, version)
  if @rules.writes_follow_reads { @history.add_cause(client, position) }
  if @rules.monotonic_reads { add_need(edit @needs, @history, @rules, client, position) }
  @sightings =
    proof_only(@sightings + [Sighting { client, position, write_count: @history.writes.size }])
}

fn add_need(
  edit needs: Map<Text, View>,
  history: History,
  rules: Rules,
  client: Str,
  position: Position,
) {
  proved require position < history.writes.size
  proved require every _, view in needs { is_sound(view, history, rules) and view.scope is none }
  claim every _, view in needs { is_sound(view, history, rules) and view.scope is none }
  claim is_needed(needs, history, client, position)
  claim every anyone: Text {
    every other in 0..history.writes.size {
      if is_needed(old needs, history, anyone, other) { is_needed(needs, history, anyone, other) }
    }
  }

  add_to_view(edit needs.get_or_insert(client, View.new()), history, rules, position)
}

pub fn add_to_view(edit view: View, history: History, rules: Rules, position: Position) {
  if rules.consistent_prefix {
    view.add_through(position)
  } else {
    view.add_with_causes(history, position)
  }
}

// One replica answers for all the keys of a read, and to have the version that's wanted of one key,
// it may need a newer version of another. Returns the oldest versions that one replica can have
// together, without going below any that's wanted. Each of those has to be allowed.
pub fn Tracker.reconcile(
  self,
  client: Str,
  keys: [Text],
  take wanted: List<Version>,
) -> List<Version> {
  proved require wanted.size == keys.size
  claim result.size == keys.size
  claim every index, key in keys {
    if (old wanted)[index] <= @history.newest(key) {
      (old wanted)[index] <= result[index] <= @history.newest(key)
    }
  }

  claim every index, key in keys {
    every other, other_key in keys { @can_have_both(key, result[index], other_key, result[other]) }
  }

  // A write's causes are older than it is, so one key can't be in conflict with itself.
  if keys.size == 1 { return wanted }

  // Nor can the newest versions be.
  if every index, key in keys { wanted[index] == @history.newest(key) } { return wanted }

  // Starting from the client's needs saves following their causes again.
  var view = if @needs.get(client) is some(needs) { needs.narrowed(keys) } else { View.new() }
  for index, key in keys {
    invariant is_sound(view, @history, @rules)
    invariant every each in keys { view.knows(each) }
    invariant every done in 0..index {
      wanted[done] == 0
        or wanted[done] <= @history.newest(keys[done])
          and view.has(@history, @history.position_of(keys[done], wanted[done]))
    }

    if wanted[index] == 0 { continue }
    add_to_view(edit view, @history, @rules, @history.position_of(key, wanted[index]))
  }

  versions = keys.map(key => view.version(@history, key))
  prove every index, key in keys {
    every other, other_key in keys {
      @can_have_both(key, versions[index], other_key, versions[other])
    }
  } by {
    view_is_one_replica(self, view, key, other_key)
  }

  versions
}

pub fn Tracker.advance(edit self, span: Span) {
  require @now.micros() + span.micros() <= end_of_time_micros

  @now += span
}

pub fn Tracker.settle(edit self) {
  claim @has_settled()

  @settled = @history.writes.size
}

// Brings each write to one key to every replica. The newest isn't enough, since one that it
// overwrote may have other causes.
pub fn Tracker.settle_key(edit self, key: Str) {
  claim @settled_version(key) == @history.newest(key)
  claim every other: Text {
    other == key or @settled_version(other) == (old self).settled_version(other)
  }

  newest = @history.newest(key)
  for done in (@settled_versions.get(key) else 0)..newest {
    invariant is_sound(@settled_view, @history, @rules) and @settled_view.scope is none
    invariant every position, write in @history.writes {
      if write.version
          <= if write.key == key { done } else { (old self).settled_version(write.key) } {
        @settled_view.has(@history, position)
      }
    }

    add_to_view(edit @settled_view, @history, @rules, @history.position_of(key, done + 1))
  }

  @settled_versions[key] = newest
}

// The claims above rest on these definitions, which say what the guarantees mean.

// Whether a version exists, and misses no write that the client must see.
pub spec fn Tracker.is_legal(self, client: Str, key: Str, version: Int) -> Bool {
  0 <= version <= @history.newest(key) and every position, write in @history.writes {
    if write.key == key and @must_see(client, position) { write.version <= version }
  }
}

// Whether every answer to this client has to have a write, or a later one to the same key.
pub spec fn Tracker.must_see(self, client: Str, position: Int) -> Bool {
  decreases @history.writes.size - position

  @owes(client, position) or any later in position + 1..@history.writes.size {
    @must_precede(position, later) and @must_see(client, later)
  }
}

// Whether a guarantee promises this client the write itself, and not just as the cause of another.
pub spec fn Tracker.owes(self, client: Str, position: Int) -> Bool {
  0 <= position < @history.writes.size
    and (position < @settled
      or @history.writes[position].version <= @settled_version(@history.writes[position].key)
      or (@rules.staleness_limit is some(limit)
        and @now.micros() - @history.writes[position].at.micros() >= limit.micros())
      or (@rules.read_your_writes and @history.writes[position].client == client)
      or (@rules.monotonic_reads and any sighting in @sightings {
        sighting.client == client and sighting.position == position
      }))
}

// Whether the guarantees keep a replica from having the later write without the earlier one.
pub spec fn Tracker.must_precede(self, earlier: Int, later: Int) -> Bool {
  0 <= earlier < later < @history.writes.size
    and (@rules.consistent_prefix
      or (@rules.monotonic_writes
        and @history.writes[earlier].client == @history.writes[later].client)
      or (@rules.writes_follow_reads and any sighting in @sightings {
        sighting.position == earlier
          and sighting.client == @history.writes[later].client
          and sighting.write_count <= later
      }))
}

// Whether a replica that has the later write has to have the earlier one, however indirectly.
pub spec fn Tracker.comes_with(self, earlier: Int, later: Int) -> Bool {
  decreases later - earlier
  claim if result { earlier <= later }

  earlier == later or any between in earlier + 1..later + 1 {
    @must_precede(earlier, between) and @comes_with(between, later)
  }
}

// Whether one replica can have all of these versions at once.
pub spec fn Tracker.can_have_all(self, keys: [Text], versions: [Version]) -> Bool {
  keys.size == versions.size and every index, key in keys {
    every other, other_key in keys {
      @can_have_both(key, versions[index], other_key, versions[other])
    }
  }
}

// Whether the other key's version misses no write that comes with the first key's.
pub spec fn Tracker.can_have_both(
  self,
  key: Str,
  version: Int,
  other_key: Str,
  other_version: Int,
) -> Bool {
  every later, shown in @history.writes {
    every earlier, cause in @history.writes {
      if shown.key == key
          and shown.version == version
          and cause.key == other_key
          and @comes_with(earlier, later) {
        cause.version <= other_version
      }
    }
  }
}

// Whether nothing has been written since the store last settled.
pub spec fn Tracker.has_settled(self) -> Bool { @settled >= @history.writes.size }

// The version that a key had when it last settled by itself, or 0 if it never has.
pub spec fn Tracker.settled_version(self, key: Str) -> Int { @settled_versions.get(key) else 0 }

// Whether this record has all that an earlier one had, under the same rules.
pub spec fn Tracker.continues(self, earlier: Tracker) -> Bool {
  @rules == earlier.rules
    and @now >= earlier.now
    and @settled >= earlier.settled
    and (every key: Text { @settled_version(key) >= earlier.settled_version(key) })
    and @history.writes.size >= earlier.history.writes.size
    and (every position, write in earlier.history.writes { @history.writes[position] == write })
    and @sightings.size >= earlier.sightings.size
    and every index, sighting in earlier.sightings { @sightings[index] == sighting }
}

// Whether the record says that a client was shown a version, and that no write has been made since.
// The initial version comes from no write, so it needs no record.
pub spec fn Tracker.has_just_shown(self, client: Str, key: Str, version: Int) -> Bool {
  version == 0 or any sighting in @sightings {
    sighting.client == client
      and sighting.write_count == @history.writes.size
      and @history.writes.get(sighting.position) is some(write)
      and write.key == key
      and write.version == version
  }
}
