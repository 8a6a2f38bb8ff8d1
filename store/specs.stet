// The terms that the store's claims are written in. Some look like the code that they check, but
// they have to stay apart from it, or one slip would change both.

part of replica

// What a version of a key holds. It's none if the key was missing, or has no such version.
pub spec fn Replica.held(self, key: Str, version: Int) -> V? {
  if version == 0 { return @values.initial.get(key) }
  try (try @values.written.get(key)).get(version - 1)
}

// Whether an answer is what some legal version of the key held.
pub spec fn Replica.may_answer(self, client: Str, key: Str, answer: V?) -> Bool {
  any version in 0..=@tracker.history.newest(key) {
    @tracker.is_legal(client, key, version) and identical(answer, @held(key, version))
  }
}

// Whether a legal version held the answer, and the record now says that the client has read it.
pub spec fn Replica.records_read(
  self,
  earlier: Replica<V>,
  client: Str,
  key: Str,
  answer: V?,
) -> Bool {
  any version in 0..=earlier.tracker.history.newest(key) {
    earlier.tracker.is_legal(client, key, version)
      and identical(answer, earlier.held(key, version))
      and @tracker.has_just_shown(client, key, version)
  }
}

// The same for a listing, which was given these versions of these keys, all by one replica.
pub spec fn Replica.records_listing(
  self,
  earlier: Replica<V>,
  client: Str,
  prefix: Str,
  listing: Map<Text, V>,
  keys: [Text],
  versions: [Version],
) -> Bool {
  earlier.tracker.can_have_all(keys, versions)
    and (every key: Text {
      if earlier.values.has(key) and key.starts_with(prefix) { keys.has(key) }
    })
    and every index, key in keys {
      earlier.tracker.is_legal(client, key, versions[index])
        and identical(listing.get(key), earlier.held(key, versions[index]))
        and @tracker.has_just_shown(client, key, versions[index])
    }
}

// Whether the record says that the client has read the key's newest version.
pub spec fn Replica.has_shown_newest(self, client: Str, key: Str) -> Bool {
  @tracker.has_just_shown(client, key, @tracker.history.newest(key))
}

// Whether nothing has been written, settled, counted or chosen.
pub spec fn Replica.is_undisturbed(self, earlier: Replica<V>) -> Bool {
  @has_same_writes_and_choices(earlier)
    and @tracker.has_settled() == earlier.tracker.has_settled()
    and every key: Text {
      @tracker.settled_version(key) == earlier.tracker.settled_version(key)
    }
}

// Whether nothing has been written, counted or chosen, and no time has passed.
pub spec fn Replica.has_same_writes_and_choices(self, earlier: Replica<V>) -> Bool {
  @tracker.history.writes == earlier.tracker.history.writes
    and @elapsed() == earlier.elapsed()
    and identical(@values, earlier.values)
    and identical(@counter, earlier.counter)
    and identical(@chooser, earlier.chooser)
    and @open_reads == earlier.open_reads
}

// Whether the record has one more write, by this client and at this time, which is the key's
// newest.
pub spec fn Replica.records_write(
  self,
  earlier: Replica<V>,
  client: Str,
  key: Str,
  value: V?,
) -> Bool {
  @tracker.history.writes.size == earlier.tracker.history.writes.size + 1
    and @tracker.history.writes.last() is some(write)
    and write.client == client
    and write.key == key
    and write.at == earlier.elapsed()
    and write.version == @tracker.history.newest(key)
    and identical(@newest_value(key), value)
}

// Whether a conditional write read nothing, and either made the key's next version and returned its
// tag, or changed nothing and returned none.
pub spec fn Replica.records_attempt(
  self,
  earlier: Replica<V>,
  client: Str,
  key: Str,
  value: V?,
  returned: Int?,
) -> Bool {
  if returned is some(tag) {
    @records_write(earlier, client, key, value)
      and tag == @tracker.history.newest(key)
      and tag == earlier.tracker.history.newest(key) + 1
      and @tracker.sightings == earlier.tracker.sightings
  } else {
    identical(@tracker, earlier.tracker) and identical(@values, earlier.values)
  }
}

// Whether this store has forgotten nothing that an earlier one had recorded, and changed no
// version.
pub spec fn Replica.continues(self, earlier: Replica<V>) -> Bool {
  @tracker.continues(earlier.tracker) and every key: Text {
    @tracker.history.newest(key) >= earlier.tracker.history.newest(key)
      and every version in 0..=earlier.tracker.history.newest(key) {
        identical(@held(key, version), earlier.held(key, version))
      }
  }
}

pub spec fn Replica.newest_value(self, key: Str) -> V? { @held(key, @tracker.history.newest(key)) }
