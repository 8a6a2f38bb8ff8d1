// Finds the keys that begin with a prefix, without looking at the others.

import sorted { Entry, SortedMap }

pub type KeyIndex { keys: SortedMap<Text, ()> }
  claim @keys.is_valid()

pub spec fn KeyIndex.has(self, key: Text) -> Bool { @keys.has(key) }

pub fn KeyIndex.new() -> KeyIndex {
  claim every key: Text { not result.has(key) }

  KeyIndex { keys: SortedMap.new() }
}

pub fn KeyIndex.add(edit self, key: Str) {
  claim every other: Text { @has(other) == (other == key or (old self).has(other)) }

  _ = @keys.put(key, ())
}

// In order of key.
pub fn KeyIndex.under(self, prefix: Str) -> List<Text> {
  claim every key: Text { result.has(key) == (@has(key) and key.starts_with(prefix)) }

  proof keeps_those_with_prefix(@keys.entries(), prefix)
  sorted.with_prefix(@keys.iter(), prefix).map((key, _) => copy key)
}

proof fn keeps_those_with_prefix(entries: [Entry<Text, ()>], prefix: Str) {
  decreases entries.size
  claim sorted.entries_with_prefix(entries, prefix)
    == entries.filter(entry => entry.key.starts_with(prefix))

  if entries.size > 0 { keeps_those_with_prefix(entries[1..], prefix) }
}
