// Finds the keys that begin with a prefix, without looking at the others.

import sorted { Entry, SortedMap }

type Keys = SortedMap<Text, ()>

// Its copies share the keys that it began with.
pub type KeyIndex { initial: Frozen<Keys>, added: Keys }
  claim @initial.is_valid() and @added.is_valid()

pub spec fn KeyIndex.has(self, key: Text) -> Bool { @initial.has(key) or @added.has(key) }

pub fn KeyIndex.of(keys: [Text]) -> KeyIndex {
  claim every key: Text { result.has(key) == keys.has(key) }

  var initial: Keys = SortedMap.new()
  for key in keys {
    invariant initial.is_valid()

    _ = initial.put(key, ())
  }

  KeyIndex { initial: Frozen.of(initial), added: SortedMap.new() }
}

pub fn KeyIndex.add(edit self, key: Str) {
  claim every other: Text { @has(other) == (other == key or (old self).has(other)) }

  if not @initial.has(key) { _ = @added.put(key, ()) }
}

// In order of key.
pub fn KeyIndex.under(self, prefix: Str) -> List<Text> {
  claim every key: Text { result.has(key) == (@has(key) and key.starts_with(prefix)) }

  merged(with_prefix(@initial, prefix), with_prefix(@added, prefix))
}

// Each list is in order, and so is the result. It works backward, since a key can be moved off the
// end of a list without copying it or shifting the others.
fn merged(take left: List<Text>, take right: List<Text>) -> List<Text> {
  claim every key: Text {
    result.has(key) == ((old left).has(key) or (old right).has(key))
  }

  if left.is_empty() { return right }
  var last = List<Text>()
  while not left.is_empty() and not right.is_empty() {
    decreases left.size + right.size

    if left[left.size - 1] > right[right.size - 1] {
      last.push(left.remove(left.size - 1))
    } else {
      last.push(right.remove(right.size - 1))
    }
  }

  last.reverse()
  left.append(right)
  left.append(last)
  left
}

fn with_prefix(keys: Keys, prefix: Str) -> List<Text> {
  proved require keys.is_valid()
  claim every key: Text {
    result.has(key) == (keys.has(key) and key.starts_with(prefix))
  }

  if keys.is_empty() { return [] }
  proof keeps_those_with_prefix(keys.entries(), prefix)
  sorted.with_prefix(keys.iter(), prefix).map((key, _) => copy key)
}

proof fn keeps_those_with_prefix(entries: [Entry<Text, ()>], prefix: Str) {
  decreases entries.size
  claim sorted.entries_with_prefix(entries, prefix)
    == entries.filter(entry => entry.key.starts_with(prefix))

  if entries.size > 0 { keeps_those_with_prefix(entries[1..], prefix) }
}
