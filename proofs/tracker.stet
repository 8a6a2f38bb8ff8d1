// Why a Tracker enforces all that `must_see` asks for.

part of tracker

spec fn is_needed(needs: Map<Text, View>, history: History, client: Str, position: Int) -> Bool {
  needs.get(client) is some(view) and view.has(history, position)
}

spec fn is_sound(view: View, history: History, rules: Rules) -> Bool {
  view.is_within(history)
    and view.has_newest(history)
    and view.has_causes(history, [])
    and view.is_built(rules.consistent_prefix)
}

// Whether a write is a cause of all that a client writes from the position `start` on.
spec fn is_cause_from(history: History, cause: Int, client: Str, start: Int) -> Bool {
  any index, position in history.causes(client) {
    position == cause and every later, write in history.writes {
      if later >= start and write.client == client { index < write.cause_count }
    }
  }
}

// Whether every replica has a write, or else every replica that may answer this client does.
spec fn is_enforced(tracker: Tracker, client: Str, position: Int) -> Bool {
  0 <= position < tracker.history.writes.size
    and (position < tracker.settled
      or (not tracker.settled_versions.is_empty()
        and tracker.settled_view.has(tracker.history, position))
      or (tracker.rules.staleness_limit is some(limit)
        and tracker.now.micros() - tracker.history.writes[position].at.micros() >= limit.micros())
      or is_needed(tracker.needs, tracker.history, client, position))
}

proof fn enforces_causes(tracker: Tracker, client: Str, earlier: Int, later: Int) {
  claim if tracker.must_precede(earlier, later) and is_enforced(tracker, client, later) {
    is_enforced(tracker, client, earlier)
  }
}

proof fn enforces_all(tracker: Tracker, client: Str, position: Int) {
  decreases tracker.history.writes.size - position
  claim if tracker.must_see(client, position) { is_enforced(tracker, client, position) }

  prove every later in position + 1..tracker.history.writes.size {
    if tracker.must_precede(position, later) and tracker.must_see(client, later) {
      is_enforced(tracker, client, position)
    }
  } by {
    enforces_all(tracker, client, later)
    enforces_causes(tracker, client, position, later)
  }
}

proof fn view_has_cause(tracker: Tracker, view: View, earlier: Int, later: Int) {
  require is_sound(view, tracker.history, tracker.rules)
  claim if tracker.must_precede(earlier, later) and view.has(tracker.history, later) {
    view.has(tracker.history, earlier)
  }
}

proof fn view_has_all(tracker: Tracker, view: View, earlier: Int, later: Int) {
  require is_sound(view, tracker.history, tracker.rules)
  decreases later - earlier
  claim if tracker.comes_with(earlier, later) and view.has(tracker.history, later) {
    view.has(tracker.history, earlier)
  }

  prove every between in earlier + 1..later + 1 {
    if tracker.must_precede(earlier, between)
        and tracker.comes_with(between, later)
        and view.has(tracker.history, later) {
      view.has(tracker.history, earlier)
    }
  } by {
    view_has_all(tracker, view, between, later)
    view_has_cause(tracker, view, earlier, between)
  }
}

proof fn view_is_one_replica(tracker: Tracker, view: View, key: Str, other: Str) {
  require is_sound(view, tracker.history, tracker.rules) and view.knows(other)
  claim tracker.can_have_both(
    key,
    view.version(tracker.history, key),
    other,
    view.version(tracker.history, other),
  )

  prove every later in 0..tracker.history.writes.size {
    every earlier in 0..tracker.history.writes.size {
      if tracker.comes_with(earlier, later) and view.has(tracker.history, later) {
        view.has(tracker.history, earlier)
      }
    }
  } by {
    view_has_all(tracker, view, earlier, later)
  }
}
