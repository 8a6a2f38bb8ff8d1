// What a store holds, how it starts, and how a test looks at it.

part of replica

pub shared type Replica<V: Owned + Copy> {
  internal readonly tracker: Tracker,
  chooser: Chooser,
  values: Values<V>,
  // This has deleted keys too, since a listing may still show them.
  keys: KeyIndex,
  internal readonly counter: ReadCounter = ReadCounter.new(),
  // The reads that could have been stale, in order.
  internal readonly open_reads: List<Read> = [],
  // The plain reads that a diagnosis is trying as strong ones.
  made_strong: List<ReadGroup>,
  max_steps: Count,
  steps: Size = 0,
}
  claim @steps <= @max_steps
  // It keeps no write or read that it hasn't counted.
  claim @tracker.history.writes.size + @open_reads.size <= @steps
  claim every key: Text {
    (@values.written.get(key)?.size else 0) == @tracker.history.newest(key)
  }
  claim every key: Text { @keys.has(key) == @values.has(key) }
  claim every pub method { @continues(old self) }
  claim every pub method { @max_steps == old @max_steps }

pub fn Setup.start(self, strategy: Strategy = :oldest) -> Replica<V> {
  claim result.tracker.rules == Rules.of(@guarantees) and result.tracker.history.writes.is_empty()
  claim result.steps == 0 and result.max_steps == @max_steps
  claim every key: Text {
    result.tracker.history.newest(key) == 0 and identical(result.held(key, 0), @initial.get(key))
  }

  Replica.new(Harness.of(self), Chooser.new(strategy, @patience, all_fresh: none))
}

// Every store begins here. A check has more ways to choose than a Strategy does.
internal fn Replica.new(harness: Harness<V>, take chooser: Chooser) -> Replica<V> {
  claim result.steps == 0 and result.max_steps == harness.max_steps

  Replica {
    tracker: Tracker.new(Rules.of(harness.guarantees)),
    chooser,
    values: Values { initial: harness.initial.contents },
    keys: harness.initial.keys,
    made_strong: harness.made_strong,
    max_steps: harness.max_steps,
  }
}

fn Replica.take_steps(edit self, count: Size) {
  if count > @max_steps - @steps {
    // A run that's out of steps may have millions.
    first_stale_reads = map_stale(@open_reads, stale => stale.choice(), most: 10)
    panic(
      "this run would go past its setup's max_steps, so it's either a long test or a loop that never ends. Its first stale reads were {first_stale_reads}"
    )
  }

  @steps += count
}

// What this store promises. In a `check`, that may be more than the setup chose.
pub fn Replica.guarantees(self) -> List<Guarantee> { @tracker.rules.beyond(Rules.of([])) }

// How much time has passed since the store started.
pub fn Replica.elapsed(self) -> Duration { @tracker.now }

// What the store will hold once it settles, in order of key. This doesn't count as a read.
pub fn Replica.contents(self) -> Map<Text, V> {
  claim every key: Text { identical(result.get(key), @newest_value(key)) }

  keys = @keys.under("")
  @entries_at(keys, keys.map(key => @tracker.history.newest(key)))
}

// Starting the same setup with `:replay` of these, and making the same calls, gives the same
// answers.
pub fn Replica.choices(self) -> List<Choice> { map_stale(@open_reads, stale => stale.choice()) }

// The same choices, with what each one hid.
pub fn Replica.stale_reads(self) -> List<StaleRead<V>> {
  map_stale(@open_reads, stale => {
    missed = stale.first_missed(@tracker.history)
    StaleRead {
      choice: stale.choice(),
      got: @value_at(stale.id.key, stale.version),
      newest: @value_at(stale.id.key, stale.offer.newest),
      missed_writer: missed.client,
      missed_age: stale.at - missed.at,
      tag: stale.version,
    }
  })
}
