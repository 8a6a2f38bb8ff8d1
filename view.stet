// A set of writes that a replica could have. With each write, it has all of that write's causes.

import ./history { History, Position, Version }

pub type View {
  // It has this many of the store's first writes.
  prefix: Size = 0,
  // Of its other writes, the newest to each key. No other can be read.
  versions: Map<Text, Version> = Map(),
  // How much of each client's list of causes it has, so that no cause is followed twice.
  cause_counts: Map<Text, Size> = Map(),
  // The only keys whose versions it knows, if it has been narrowed.
  pub readonly scope: ProofOnly<List<Text>?> = proof_only(none),
}

pub fn View.new() -> View { View {} }

// The same set of writes, for questions about these keys alone. It doesn't copy the others.
pub fn View.narrowed(self, keys: [Text]) -> View {
  claim result.prefix == @prefix and result.cause_counts == @cause_counts
  claim result.scope == if @versions.is_empty() { @scope } else { some(copy keys) }
  claim every key: Text {
    result.versions.get(key) == if keys.has(key) { @versions.get(key) } else { none }
  }

  if @versions.is_empty() { return self }
  var versions = Map<Text, Version>()
  for key in keys {
    if @versions.get(key) is some(version) { versions[key] = version }
  }

  View { prefix: @prefix, versions, cause_counts: @cause_counts, scope: proof_only(copy keys) }
}

pub spec fn View.knows(self, key: Str) -> Bool {
  if @scope is some(keys) { keys.has(key) } else { true }
}

// Whether it has a write, or a later one to the same key, and has followed that write's causes.
pub spec fn View.has(self, history: History, position: Int) -> Bool {
  if position < 0 or position >= history.writes.size { return false }
  write = history.writes[position]
  position < @prefix
    or ((write.version <= (@versions.get(write.key) else 0) or not @knows(write.key))
      and write.cause_count <= @followed(write.client))
}

// Whether it has each cause that it has followed, apart from those that are still to be added.
pub spec fn View.has_causes(self, history: History, pending: [Position]) -> Bool {
  every client: Text {
    @followed(client) <= history.causes(client).size and every index in 0..@followed(client) {
      @has(history, history.causes(client)[index]) or pending.has(history.causes(client)[index])
    }
  }
}

// Whether it has followed the causes of the newest write that it has to each key.
pub spec fn View.has_newest(self, history: History) -> Bool {
  every position, write in history.writes {
    if @versions.get(write.key) == write.version { @has(history, position) }
  }
}

// A view is built either by prefixes or by causes, and never by both.
pub spec fn View.is_built(self, by_prefix: Bool) -> Bool {
  if by_prefix {
    @versions.is_empty() and @cause_counts.is_empty() and @scope is none
  } else {
    @prefix == 0
  }
}

fn View.followed(self, client: Str) -> Size { @cause_counts.get(client) else 0 }

// Whether it has only writes that were made.
pub spec fn View.is_within(self, history: History) -> Bool {
  every key, version in @versions { version <= history.newest(key) }
}

// The version that a replica with just these writes would answer with.
pub fn View.version(self, history: History, key: Str) -> Version {
  claim if @is_within(history) { result <= history.newest(key) }
  claim every position, write in history.writes {
    if @knows(key) and write.key == key and @has(history, position) { write.version <= result }
  }

  claim every position, write in history.writes {
    if @has_newest(history) and write.key == key and write.version == result {
      @has(history, position)
    }
  }

  max(history.version_after(@prefix, key), @versions.get(key) else 0)
}

// Adds a write and every earlier one.
pub fn View.add_through(edit self, position: Position) { @prefix = max(@prefix, position + 1) }

// Adds a write, its causes, their causes and so on.
pub fn View.add_with_causes(edit self, history: History, position: Position) {
  claim @has(history, position)
  claim every other in 0..history.writes.size {
    if (old self).has(history, other) { @has(history, other) }
  }

  claim if (old self).is_within(history) { @is_within(history) }
  claim if (old self).has_newest(history) { @has_newest(history) }
  claim if (old self).has_causes(history, []) { @has_causes(history, []) }

  var pending: List<Position> = [position]
  while pending.pop() is some(next) {
    invariant @has(history, position) or pending == [position]
    invariant every other in 0..history.writes.size {
      if (old self).has(history, other) { @has(history, other) }
    }

    invariant if (old self).is_within(history) { @is_within(history) }
    invariant if (old self).has_newest(history) { @has_newest(history) }
    invariant if (old self).has_causes(history, []) { @has_causes(history, pending) }

    write = history.writes[next]
    if write.version > (@versions.get(write.key) else 0) { @versions[write.key] = write.version }

    followed = @followed(write.client)
    if followed < write.cause_count {
      pending.extend(history.causes(write.client)[followed..write.cause_count])
      @cause_counts[write.client] = write.cause_count
    }
  }
}
