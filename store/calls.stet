// The calls of the Store port, each with what's proved about it.

part of replica

pub Replica<V> is Store<V> {
  pub fn put(edit self, client: Str, key: Str, take value: V) {
    claim @records_write(old self, client, key, some(old value))
    claim @steps == old @steps + 1

    @write(client, key, value)
  }

  pub fn delete(edit self, client: Str, key: Str) {
    claim @records_write(old self, client, key, none)
    claim @steps == old @steps + 1

    @write(client, key, none)
  }

  pub fn get(edit self, client: Str, key: Str) -> V? {
    claim (old self).may_answer(client, key, result)
    claim @records_read(old self, client, key, result)
    claim @steps == old @steps + 1
    claim @tracker.history.writes == old @tracker.history.writes
      and @elapsed() == (old self).elapsed()
    claim identical(@values, old @values)
    claim if (old @tracker).has_settled() {
      @tracker.has_settled() and identical(result, @newest_value(key))
    }

    @get_tagged(client, key).value
  }

  pub fn get_tagged(edit self, client: Str, key: Str) -> Tagged<V> {
    claim (old @tracker).is_legal(client, key, result.tag)
    claim identical(result.value, (old self).held(key, result.tag))
    claim @tracker.has_just_shown(client, key, result.tag)
    claim @steps == old @steps + 1
    claim @tracker.history.writes == old @tracker.history.writes
      and @elapsed() == (old self).elapsed()
    claim identical(@values, old @values)
    claim if (old @tracker).has_settled() {
      @tracker.has_settled() and result.tag == @tracker.history.newest(key)
    }

    versions = @serve(client, :gets(key), [key])
    Tagged { value: @value_at(key, versions[0]), tag: versions[0] }
  }

  pub fn put_if(edit self, client: Str, key: Str, tag: Int, take value: V) -> Int? {
    claim (result is not none) == (tag == (old @tracker).history.newest(key))
    claim @records_attempt(old self, client, key, some(old value), result)
    claim @steps == old @steps + 1

    @write_if(tag == @tracker.history.newest(key), client, key, value)
  }

  pub fn delete_if(edit self, client: Str, key: Str, tag: Int) -> Int? {
    claim (result is not none) == (tag == (old @tracker).history.newest(key))
    claim @records_attempt(old self, client, key, none, result)
    claim @steps == old @steps + 1

    @write_if(tag == @tracker.history.newest(key), client, key, none)
  }

  pub fn put_if_missing(edit self, client: Str, key: Str, take value: V) -> Int? {
    claim (result is not none) == ((old self).newest_value(key) is none)
    claim @records_attempt(old self, client, key, some(old value), result)
    claim @steps == old @steps + 1

    @write_if(@value_at(key, @tracker.history.newest(key)) is none, client, key, value)
  }

  pub fn list(edit self, client: Str, prefix: Str) -> Map<Text, V> {
    claim every key: Text {
      if key.starts_with(prefix) {
        (old self).may_answer(client, key, result.get(key))
      } else {
        not result.has(key)
      }
    }

    claim every key: Text {
      if key.starts_with(prefix) { @records_read(old self, client, key, result.get(key)) }
    }

    // One choice of versions explains every entry, and one replica can have them all.
    claim any keys: List<Text> {
      any versions: List<Version> {
        @records_listing(old self, client, prefix, result, keys, versions)
      }
    }

    claim @steps == old @steps + max(1, (old @keys).under(prefix).size)
    claim @tracker.history.writes == old @tracker.history.writes
      and @elapsed() == (old self).elapsed()
    claim identical(@values, old @values)
    claim if (old @tracker).has_settled() {
      @tracker.has_settled() and every key: Text {
        if key.starts_with(prefix) { identical(result.get(key), @newest_value(key)) }
      }
    }

    keys = @keys.under(prefix)
    versions = @serve(client, :listings(prefix), keys)

    // The keys aren't known to differ, but one replica has only one version of each.
    prove every index, key in keys {
      every other, other_key in keys {
        if key == other_key { versions[index] <= versions[other] }
      }
    } by {
      prove if versions[index] > 0 {
        (old @tracker).comes_with(
          (old @tracker).history.position_of(key, versions[index]),
          (old @tracker).history.position_of(key, versions[index]),
        )
      }
    }

    entries = @entries_at(keys, versions)
    prove every index, key in keys {
      identical(entries.get(key), (old self).held(key, versions[index]))
    }

    // These are the keys and versions that explain the listing.
    prove @records_listing(old self, client, prefix, entries, keys, versions)

    // A key under the prefix was either served, or has never existed.
    prove every key in keys { (old self).may_answer(client, key, entries.get(key)) }
    prove every key: Text {
      if key.starts_with(prefix) and not keys.has(key) {
        (old @tracker).is_legal(client, key, 0)
          and identical(entries.get(key), (old self).held(key, 0))
      }
    }

    entries
  }

  pub fn get_strong(edit self, client: Str, key: Str) -> V? {
    claim identical(result, @newest_value(key))
    claim @has_shown_newest(client, key) and @is_undisturbed(old self)
    claim @steps == old @steps + 1

    @get_tagged_strong(client, key).value
  }

  pub fn get_tagged_strong(edit self, client: Str, key: Str) -> Tagged<V> {
    claim identical(result.value, @newest_value(key)) and result.tag == @tracker.history.newest(key)
    claim @has_shown_newest(client, key) and @is_undisturbed(old self)
    claim @steps == old @steps + 1

    versions = @serve_newest(client, [key])
    Tagged { value: @value_at(key, versions[0]), tag: versions[0] }
  }

  pub fn list_strong(edit self, client: Str, prefix: Str) -> Map<Text, V> {
    claim every key: Text {
      identical(result.get(key), if key.starts_with(prefix) { @newest_value(key) } else { none })
    }

    claim every key: Text {
      if key.starts_with(prefix) { @has_shown_newest(client, key) }
    }

    claim @is_undisturbed(old self)
    claim @steps == old @steps + max(1, (old @keys).under(prefix).size)

    keys = @keys.under(prefix)
    versions = @serve_newest(client, keys)
    @entries_at(keys, versions)
  }

  pub fn advance(edit self, span: Span) {
    claim @tracker.now.micros() == old @tracker.now.micros() + span.micros()
    claim @tracker.has_settled() == (old @tracker).has_settled() and identical(@values, old @values)
    claim @steps == old @steps + 1

    @take_steps(1)
    @tracker.advance(span)
  }

  pub fn settle(edit self) {
    claim @tracker.has_settled() and identical(@values, old @values)
    claim @steps == old @steps + 1

    @take_steps(1)
    @tracker.settle()
  }

  pub fn settle_under(edit self, prefix: Str) {
    claim every key: Text {
      @tracker.settled_version(key)
        == if key.starts_with(prefix) {
          @tracker.history.newest(key)
        } else {
          (old @tracker).settled_version(key)
        }
    }

    claim @has_same_writes_and_choices(old self) and @tracker.sightings == old @tracker.sightings
    claim @steps == old @steps + max(1, (old @keys).under(prefix).size)

    keys = @keys.under(prefix)
    @take_steps(max(1, keys.size))
    for index, key in keys {
      invariant every any_key: Text {
        @tracker.settled_version(any_key)
          == if keys[..index].has(any_key) {
            @tracker.history.newest(any_key)
          } else {
            (old @tracker).settled_version(any_key)
          }
      }

      @tracker.settle_key(key)
    }
  }
}

fn Replica.write(edit self, client: Str, key: Str, take value: V?) {
  // The value becomes the key's next version, and no other version changes.
  claim identical(@values.written[key], ((old @values).written.get(key) else []) + [old value])
  claim identical(@values.initial, old @values.initial)
  claim every other: Text {
    other == key or identical(@values.written.get(other), (old @values).written.get(other))
  }

  @take_steps(1)
  if not @values.written.has(key) { @keys.add(key) }
  @values.written.get_or_insert(key, []).push(value)
  @tracker.record_write(client, key)
}

// Returns the new tag, if it writes. It's one step either way.
fn Replica.write_if(edit self, is_met: Bool, client: Str, key: Str, take value: V?) -> Int? {
  if not is_met {
    @take_steps(1)
    return none
  }

  @write(client, key, value)
  @tracker.history.newest(key)
}
