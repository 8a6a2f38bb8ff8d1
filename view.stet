// A set of writes that a replica has.

import ./history { History, Position, Version }

// Only the newest write to each key can be read, so the others aren't listed.
pub type View { versions: Map<Text, Version> = Map() }

pub fn View.new() -> View { View {} }

pub fn View.version(self, key: Str) -> Version { @versions.get(key) else 0 }

pub fn View.add(edit self, history: History, position: Position) {
  write = history.writes[position]
  if write.version > @version(write.key) { @versions[write.key] = write.version }
}
