// What a store can promise, and which promises are stronger than others.

pub type Span = Duration where it >= 0s

// Each read is answered by some replica, which has some of the writes. A guarantee limits which
// replicas may answer. With none, any of them may, even one that's behind the last.
pub type Guarantee =
  // A client is only answered by replicas that have its own writes.
  | read_your_writes
  // A client is only answered by replicas that have the writes which it has already read.
  | monotonic_reads
  // A replica that has a write has its author's earlier writes too.
  | monotonic_writes
  // A replica that has a write has the writes that its author had read too.
  | writes_follow_reads
  // All four of the above.
  | causal
  // A replica that has a write has everyone's earlier writes too.
  | consistent_prefix
  // Every replica has each write that's at least this old.
  | staleness_limit(Span)
  // Every replica has every write at once.
  | strong

// The guarantees that are either kept or not, and aren't just a sum of others.
pub const separate_guarantees: List<Guarantee> = [
  :read_your_writes,
  :monotonic_reads,
  :monotonic_writes,
  :writes_follow_reads,
  :consistent_prefix,
]

// Some guarantees, together with all that they imply.
pub data Rules {
  read_your_writes: Bool,
  monotonic_reads: Bool,
  monotonic_writes: Bool,
  writes_follow_reads: Bool,
  consistent_prefix: Bool,
  staleness_limit: Span?,
}

pub fn Rules.of(guarantees: [Guarantee]) -> Rules {
  claim every guarantee in guarantees { result.enforces(guarantee) }

  // It adds no rule that none of them asks for.
  claim every other: Rules {
    if every guarantee in guarantees { other.enforces(guarantee) } { other.implies(result) }
  }

  is_causal = guarantees.has(:causal)
  consistent_prefix = guarantees.has(:consistent_prefix)
  Rules {
    read_your_writes: is_causal or guarantees.has(:read_your_writes),
    monotonic_reads: is_causal or guarantees.has(:monotonic_reads),
    monotonic_writes: is_causal or consistent_prefix or guarantees.has(:monotonic_writes),
    writes_follow_reads: is_causal or consistent_prefix or guarantees.has(:writes_follow_reads),
    consistent_prefix,
    staleness_limit: guarantees.filter_map(limit_of).min(),
  }
}

// Whether these rules have the ones that a guarantee stands for.
pub spec fn Rules.enforces(self, guarantee: Guarantee) -> Bool {
  match guarantee {
    :read_your_writes => @read_your_writes
    :monotonic_reads => @monotonic_reads
    :monotonic_writes => @monotonic_writes
    :writes_follow_reads => @writes_follow_reads
    :causal => @read_your_writes and @monotonic_reads and @monotonic_writes and @writes_follow_reads
    :consistent_prefix => @consistent_prefix and @monotonic_writes and @writes_follow_reads
    :staleness_limit(limit) => @staleness_limit is some(own) and own <= limit
    :strong => @staleness_limit == 0s
  }
}

fn limit_of(guarantee: Guarantee) -> Span? {
  match guarantee {
    :staleness_limit(limit) => limit
    :strong => 0s
    else => none
  }
}

// Whether a store that keeps these rules is sure to keep the other ones.
pub fn Rules.implies(self, other: Rules) -> Bool {
  claim if result and not @enforces(:strong) {
    every guarantee: Guarantee {
      if other.enforces(guarantee) { @enforces(guarantee) }
    }
  }

  if @staleness_limit == 0s { return true }
  @implies_apart_from_limit(other) and is_as_tight(@staleness_limit, other.staleness_limit)
}

pub fn Rules.implies_apart_from_limit(self, other: Rules) -> Bool {
  (@read_your_writes or not other.read_your_writes)
    and (@monotonic_reads or not other.monotonic_reads)
    and (@monotonic_writes or not other.monotonic_writes)
    and (@writes_follow_reads or not other.writes_follow_reads)
    and (@consistent_prefix or not other.consistent_prefix)
}

fn is_as_tight(limit: Span?, other: Span?) -> Bool {
  bound = other else return true
  limit is some(span) and span <= bound
}

// Every way to add guarantees to these rules, apart from a limit on staleness. It has these rules
// too, and each comes before those that it's stronger than.
pub fn Rules.strengthenings(self) -> List<Rules> {
  var mixes = [@beyond(Rules.of([]))].list()
  for guarantee in separate_guarantees {
    mixes = mixes.flat_map(mix => [mix + [guarantee], mix].list())
  }

  var distinct = List<Rules>()
  for mix in mixes { distinct.push_unique(Rules.of(mix)) }
  distinct.sorted_by(rules => -separate_guarantees.count(each => rules.has(each)))
}

pub fn Rules.has(self, guarantee: Guarantee) -> Bool { @implies(Rules.of([guarantee])) }

// The fewest guarantees that make these rules out of weaker ones.
pub fn Rules.beyond(self, weaker: Rules) -> List<Guarantee> {
  if @has(:strong) {
    return if weaker.has(:strong) { [] } else { [:strong] }
  }

  var added = separate_guarantees.filter(guarantee => @has(guarantee) and not weaker.has(guarantee))
  if added.has(:consistent_prefix) {
    added.retain(guarantee => guarantee is not :monotonic_writes | :writes_follow_reads)
  } else if added.size > 1 and @has(:causal) {
    added = [:causal]
  }

  if @staleness_limit is some(limit) and not weaker.has(:staleness_limit(limit)) {
    added.push(:staleness_limit(limit))
  }

  added
}
