// Answers gets and listings.

part of replica

// Picks a version of each key, such that one replica could have them all, and records the reads.
fn Replica.serve(edit self, client: Str, asked: ReadGroup, keys: [Text]) -> List<Version> {
  claim result.size == keys.size
  claim every index, key in keys { (old @tracker).is_legal(client, key, result[index]) }
  claim (old @tracker).can_have_all(keys, result)
  claim every index, key in keys { @tracker.has_just_shown(client, key, result[index]) }
  claim @tracker.continues(old @tracker) and @tracker.history.writes == old @tracker.history.writes
  claim identical(@values, old @values)
  claim @steps == old @steps + max(1, keys.size)
  claim if (old @tracker).has_settled() {
    @tracker.has_settled()
      and every index, key in keys { result[index] == @tracker.history.newest(key) }
  }

  if @made_strong.has(asked) { return @serve_newest(client, keys) }

  @take_steps(max(1, keys.size))
  var requests = List<Request>()
  for index, key in keys {
    invariant requests.size == index
    invariant every done, request in requests {
      @tracker.is_legal(client, keys[done], request.offer.oldest)
        and request.offer.newest == @tracker.history.newest(keys[done])
    }

    offer = Offer {
      oldest: @tracker.oldest_allowed(client, key),
      newest: @tracker.history.newest(key),
    }

    requests.push(Request { id: @counter.next(client, asked.call(), key), offer })
  }

  call_number = @counter.next_call()
  chosen = @chooser.choose(@tracker, Question { call_number, client, asked }, requests)
  versions = @tracker.reconcile(client, keys, chosen)
  prove every index, key in keys {
    if @tracker.has_settled() { versions[index] == @tracker.history.newest(key) }
  }

  for index, request in take requests {
    invariant every done in 0..index { @tracker.has_just_shown(client, keys[done], versions[done]) }

    // allow(slow-guard): the check is two binary searches, and an illegal answer mustn't get out.
    @tracker.record_read(client, keys[index], versions[index])
    Request { id, offer } = take request
    if offer.is_open() {
      @open_reads.push(Read {
        id,
        call_number,
        asked_size: asked.key_or_prefix().size,
        offer,
        version: versions[index],
        at: @tracker.now,
      })
    }
  }

  versions
}

// The same for a strong read, which the counter and the chooser never hear of.
fn Replica.serve_newest(edit self, client: Str, keys: [Text]) -> List<Version> {
  claim result.size == keys.size
  claim every index, key in keys { result[index] == @tracker.history.newest(key) }
  claim every index, key in keys { (old @tracker).is_legal(client, key, result[index]) }
  claim (old @tracker).can_have_all(keys, result)
  claim every index, key in keys { @tracker.has_just_shown(client, key, result[index]) }
  claim @is_undisturbed(old self) and @tracker.continues(old @tracker)
  claim @steps == old @steps + max(1, keys.size)

  @take_steps(max(1, keys.size))
  versions = keys.map(key => @tracker.history.newest(key))
  for index, key in keys {
    invariant every done in 0..index { @tracker.has_just_shown(client, keys[done], versions[done]) }

    // allow(slow-guard): the check is two binary searches, as for a plain read.
    @tracker.record_read(client, key, versions[index])
  }

  versions
}

fn Replica.entries_at(self, keys: [Text], versions: [Version]) -> Map<Text, V> {
  require keys.size == versions.size
  claim every key, value in result {
    any index, listed in keys {
      listed == key and identical(some(value), @held(key, versions[index]))
    }
  }

  claim every index, key in keys { result.has(key) or @held(key, versions[index]) is none }

  var entries = Map<Text, V>()
  for at, key in keys {
    if @value_at(key, versions[at]) is some(value) { entries[key] = value }
  }

  entries
}

fn Replica.value_at(self, key: Str, version: Version) -> V? {
  claim identical(result, @held(key, version))

  @values.at(key, version)
}
