// What a store can promise, and which promises are stronger than others.

pub type Span = Duration where it >= 0s

// Each read is answered by some replica, which has some of the writes. A guarantee limits which
// replicas may answer. With none, any of them may, even one that's behind the last.
pub type Guarantee =
  // A client is only answered by replicas that have its own writes.
  | read_your_writes
  // A client is only answered by replicas that have the writes which it has already read.
  | monotonic_reads
  // A replica that has a write has its author's earlier writes too.
  | monotonic_writes
  // A replica that has a write has the writes that its author had read too.
  | writes_follow_reads
  // All four of the above.
  | causal
  // A replica that has a write has everyone's earlier writes too.
  | consistent_prefix
  // Every replica has each write that's at least this old.
  | staleness_limit(Span)
  // Every replica has every write at once.
  | strong

// Some guarantees, together with all that they imply.
pub data Rules {
  read_your_writes: Bool,
  monotonic_reads: Bool,
  monotonic_writes: Bool,
  writes_follow_reads: Bool,
  consistent_prefix: Bool,
  staleness_limit: Span?,
}

pub fn Rules.of(guarantees: [Guarantee]) -> Rules {
  is_causal = guarantees.has(:causal)
  consistent_prefix = guarantees.has(:consistent_prefix)
  Rules {
    read_your_writes: is_causal or guarantees.has(:read_your_writes),
    monotonic_reads: is_causal or guarantees.has(:monotonic_reads),
    monotonic_writes: is_causal or consistent_prefix or guarantees.has(:monotonic_writes),
    writes_follow_reads: is_causal or consistent_prefix or guarantees.has(:writes_follow_reads),
    consistent_prefix,
    staleness_limit: guarantees.filter_map(limit_of).min(),
  }
}

fn limit_of(guarantee: Guarantee) -> Span? {
  match guarantee {
    :staleness_limit(limit) => limit
    :strong => 0s
    else => none
  }
}

// Whether a store that keeps these rules is sure to keep the other ones.
pub fn Rules.implies(self, other: Rules) -> Bool {
  if @staleness_limit == 0s { return true }

  (@read_your_writes or not other.read_your_writes)
    and (@monotonic_reads or not other.monotonic_reads)
    and (@monotonic_writes or not other.monotonic_writes)
    and (@writes_follow_reads or not other.writes_follow_reads)
    and (@consistent_prefix or not other.consistent_prefix)
    and is_as_tight(@staleness_limit, other.staleness_limit)
}

fn is_as_tight(limit: Span?, other: Span?) -> Bool {
  bound = other else return true
  limit is some(span) and span <= bound
}
