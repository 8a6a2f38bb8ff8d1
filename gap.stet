// The writes that a replica can't have, if it's to give some stale answers. Where a View follows
// writes back to their causes, this follows missed writes forward to their effects.

import ./history { History, Position, Version }
import ./tracker { Tracker }

pub data KeyVersion { key: Str, version: Version }

pub type Gap {
  // The first write that's missed.
  start: Position,
  // For that write and each one after it.
  is_missed: List<Bool> = [],
}

// The smallest gap that keeps each of these keys from being newer than its version.
pub fn Gap.of(tracker: Tracker, limits: [KeyVersion]) -> Gap {
  history = tracker.history
  stale = limits.filter(limit => limit.version < history.newest(limit.key))
  first_missed = stale.map(limit => history.position_of(limit.key, limit.version + 1))
  var gap = Gap { start: first_missed.min() else history.writes.size }

  newest_allowed = Map.of(stale, limit => (copy limit.key, limit.version))

  // How many of each client's first causes are known not to be missed.
  var clear_counts = Map<Text, Size>()
  for write in history.writes[gap.start..] {
    causes = history.causes(write.client)
    edit clear = clear_counts.get_or_insert(write.client, 0)
    while clear < write.cause_count and not gap.has(causes[clear]) { clear += 1 }

    is_too_new = newest_allowed.get(write.key) is some(version) and write.version > version
    gap.is_missed.push(tracker.rules.consistent_prefix or is_too_new or clear < write.cause_count)
  }

  gap
}

fn Gap.has(self, position: Position) -> Bool {
  position >= @start and @is_missed[position - @start]
}

pub fn Gap.hides(self, history: History, key: Str, version: Version) -> Bool {
  version > 0 and @has(history.position_of(key, version))
}
