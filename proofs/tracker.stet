// Why a Tracker enforces all that `must_see` asks for.

part of tracker

spec fn is_needed(needs: Map<Text, View>, history: History, client: Str, position: Int) -> Bool {
  needs.get(client) is some(view) and view.has(history, position)
}

spec fn is_sound(view: View, history: History, rules: Rules) -> Bool {
  view.is_within(history)
    and view.has_causes(history, [])
    and view.is_built(rules.consistent_prefix)
}

// Whether a write is a cause of all that a client writes from the position `start` on.
spec fn is_cause_from(history: History, cause: Int, client: Str, start: Int) -> Bool {
  any index, position in history.causes(client) {
    position == cause and every later, write in history.writes {
      if later >= start and write.client == client { index < write.cause_count }
    }
  }
}

// Whether every replica has a write, or else every replica that may answer this client does.
spec fn is_enforced(tracker: Tracker, client: Str, position: Int) -> Bool {
  0 <= position < tracker.history.writes.size
    and (position < tracker.settled
      or (tracker.rules.staleness_limit is some(limit)
        and tracker.now.micros() - tracker.history.writes[position].at.micros() >= limit.micros())
      or is_needed(tracker.needs, tracker.history, client, position))
}

proof fn enforces_causes(tracker: Tracker, client: Str, earlier: Int, later: Int) {
  claim if tracker.must_precede(earlier, later) and is_enforced(tracker, client, later) {
    is_enforced(tracker, client, earlier)
  }
}

proof fn enforces_all(tracker: Tracker, client: Str, position: Int) {
  decreases tracker.history.writes.size - position
  claim if tracker.must_see(client, position) { is_enforced(tracker, client, position) }

  prove every later in position + 1..tracker.history.writes.size {
    if tracker.must_precede(position, later) and tracker.must_see(client, later) {
      is_enforced(tracker, client, position)
    }
  } by {
    enforces_all(tracker, client, later)
    enforces_causes(tracker, client, position, later)
  }
}
