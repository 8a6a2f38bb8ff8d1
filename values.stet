// What each version of each key holds.

import ./history { Version }

pub data Values<V: Owned + Copy> {
  // Version 0 of each key, which all the stores of a check share.
  initial: Frozen<Map<Text, V>>,
  // The versions after that, in order. A deletion is none.
  written: Map<Text, List<V?>> = Map(),
}

// Whether a key has ever existed.
pub spec fn Values.has(self, key: Str) -> Bool { @initial.has(key) or @written.has(key) }

pub fn Values.at(self, key: Str, version: Version) -> V? {
  if version == 0 { @initial.get(key) } else { @written[key][version - 1] }
}
