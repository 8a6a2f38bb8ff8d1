// What each version of each key holds.

import ./history { Version }
import ./key_index { KeyIndex }

// What a store begins with. It's copied and indexed once, and its own copies share all of that.
pub type Initial<V: Owned + Copy> {
  pub readonly contents: Frozen<Map<Text, V>>,
  pub readonly keys: KeyIndex,
}
  claim every key: Text { @keys.has(key) == @contents.has(key) }

pub fn Initial.of(contents: Map<Text, V>) -> Initial<V> {
  Initial { contents: Frozen.of(contents), keys: KeyIndex.of(contents.keys()) }
}

pub data Values<V: Owned + Copy> {
  // Version 0 of each key, which all the stores of a check share.
  initial: Frozen<Map<Text, V>>,
  // The versions after that, in order. A deletion is none.
  written: Map<Text, List<V?>> = Map(),
}

// Whether a key has ever existed.
pub spec fn Values.has(self, key: Str) -> Bool { @initial.has(key) or @written.has(key) }

pub fn Values.at(self, key: Str, version: Version) -> V? {
  if version == 0 { @initial.get(key) } else { @written[key][version - 1] }
}
