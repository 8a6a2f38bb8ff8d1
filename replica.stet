// A fake eventually consistent store for tests, which gives the most awkward answers that the
// chosen guarantees allow.

pub module

part store/calls, store/specs

import ./choices { ReadCounter, ReadId }
import ./chooser { Chooser, Offer, Question, Request }
import ./diagnosis
import ./guarantees { Rules }
import ./history { History, Version, Write }
import ./key_index { KeyIndex }
import ./report
import ./search
import ./tracker { KeyVersion, Tracker }
import ./values { Values }

pub type Span = guarantees.Span
pub type Count = choices.Count
pub type Guarantee = guarantees.Guarantee
pub type Strategy = chooser.Strategy
pub type Choice = choices.Choice
pub type Call = choices.Call
pub type ReadGroup = choices.ReadGroup
pub type Coverage = search.Coverage
pub type Unrepeatable = search.Unrepeatable

// Describes a store whose keys are text and whose values are Vs.
pub data Setup<V: Owned + Copy> {
  guarantees: List<Guarantee> = [],
  // What every replica begins with.
  initial: Map<Text, V> = Map(),
  // After this many stale reads of a key, a client catches up with that key. After this many
  // clients have had one, new clients begin caught up with it. So code that waits for a write comes
  // to an end. Set it higher than any count of retries in your code.
  patience: Count = 100,
  // The most runs that `check` spends on looking for a failure under one set of guarantees.
  runs: Count = 1000,
  // Decides the random runs among those.
  seed: Int = 0,
  // The call that would take a store past this many steps panics. A listing or `settle_under` is a
  // step for each key under its prefix, and at least one. Each other call of the port is one.
  max_steps: Count = 3_000_000,
}

// Runs the logic many times, each on a new store with other legal answers, and fails with a
// diagnosis if any run does. Given the same answers, the logic has to do the same things.
pub fn Setup.check<V: Owned + Copy, E>(self, logic: fn(edit Replica<V>) fails E) -> Coverage
    fails Diagnosis<V, E> | Unrepeatable {
  // The initial contents are copied and indexed just once, however many runs there are.
  blank = @start()
  Setup { ..self, initial: Map() }.search_and_diagnose((edit store) => {
    store.share_initial(blank)
    logic(edit store)
  })
}

fn Setup.search_and_diagnose<V: Owned + Copy, E>(
  self,
  logic: fn(edit Replica<V>) fails E,
) -> Coverage fails Diagnosis<V, E> | Unrepeatable {
  match search.search(self, logic) {
    :passed(coverage) => coverage
    :failed(found) => fail diagnosis.diagnose(self, found.choices(), logic)
  }
}

// A failing test prints only the start of this, so the fields are in order of use.
pub data Diagnosis<V: Owned + Copy, E> {
  // How the logic failed.
  error: E,
  // The weakest additions to the chosen guarantees under which no failure was found, shortest
  // first. Any one of the lists will do, and all that's in it is needed.
  needs: List<List<Guarantee>>,
  // Or else, with all of these made strong, no failure was found under the chosen guarantees, and
  // each is needed. It's empty if no set of up to ten was found, or no stale read is to blame.
  strong_reads: List<ReadGroup>,
  // The stale reads that mattered, in order. With none, the logic fails on a perfect store too.
  stale_reads: List<StaleRead<V>>,
  // What adding each stronger guarantee does by itself.
  trials: List<Trial>,
}

Diagnosis<V: Owned + Copy + Shown, E: Shown> is Shown {
  fn text(self) -> Text { report.describe(self) }
}

pub data Trial { guarantee: Guarantee, effect: Effect }

pub type Effect =
  // No failure was found.
  | helps
  // The same choices, as far as they're still legal, make the logic fail.
  | still_fails
  // Those choices pass, but others don't.
  | fails_another_way

// Start the same setup with `:replay` of these to see the failure again.
pub fn Diagnosis.choices(self) -> List<Choice> { @stale_reads.map(stale => stale.choice) }

pub shared type Replica<V: Owned + Copy> {
  internal readonly tracker: Tracker,
  chooser: Chooser,
  values: Values<V>,
  // This has deleted keys too, since a listing may still show them.
  keys: KeyIndex,
  internal readonly counter: ReadCounter = ReadCounter.new(),
  // The reads that could have been stale, in order.
  internal readonly open_reads: List<Read> = [],
  // The prefix of each listing among those, in order.
  prefixes: List<Text> = [],
  // The plain reads that a diagnosis is trying as strong ones.
  made_strong: List<ReadGroup> = [],
  max_steps: Count,
  steps: Size = 0,
}
  claim @steps <= @max_steps
  // It keeps no write or read that it hasn't counted.
  claim @tracker.history.writes.size + @open_reads.size <= @steps
  claim every key: Text {
    (@values.written.get(key)?.size else 0) == @tracker.history.newest(key)
  }
  claim every key: Text { @keys.has(key) == @values.has(key) }
  claim every pub method { @continues(old self) }
  claim every pub method { @max_steps == old @max_steps }

// One key's part in a get or a listing.
internal data Read {
  id: ReadId,
  offer: Offer,
  version: Version,
  at: Duration,
  // Where the reads of its get or listing begin, among the open reads.
  first: Size,
  call_number: Count,
}

// A read that wasn't given the newest version. A value is none if the key was missing.
pub data StaleRead<V: Owned + Copy> {
  choice: Choice,
  got: V?,
  newest: V?,
  // Who made the earliest write that it missed, and how long before the read.
  missed_writer: Text,
  missed_age: Duration,
  // The tag of the version that it got. The newest version's was `choice.behind` more.
  tag: Int = 0,
}

// A stale read without its values. The age is that of the earliest write that it missed.
internal data Miss { choice: Choice, call_number: Int, age: Duration }

pub fn Setup.start(self, strategy: Strategy = :oldest) -> Replica<V> {
  claim result.tracker.rules == Rules.of(@guarantees) and result.tracker.history.writes.is_empty()
  claim result.steps == 0 and result.max_steps == @max_steps
  claim every key: Text {
    result.tracker.history.newest(key) == 0 and identical(result.held(key, 0), @initial.get(key))
  }

  Replica {
    tracker: Tracker.new(Rules.of(@guarantees)),
    chooser: Chooser.new(strategy, @patience, none),
    values: Values { initial: Frozen.of(@initial) },
    keys: KeyIndex.of(@initial.keys()),
    max_steps: @max_steps,
  }
}

// A store for a check, which has more ways to choose than a Strategy does.
internal fn Setup.start_with(self, take picker: Chooser) -> Replica<V> {
  claim result.steps == 0 and result.max_steps == @max_steps

  var store = @start()
  store.chooser = picker
  store
}

// Gives this store the other's initial contents, without copying them.
fn Replica.share_initial(edit self, blank: Replica<V>) {
  require @tracker.history.writes.is_empty() and blank.tracker.history.writes.is_empty()

  @values = blank.values
  @keys = blank.keys
}

// From now on, these reads act just as if the logic had made their strong calls.
internal fn Replica.make_strong(edit self, groups: [ReadGroup]) { @made_strong = groups }

// One version of a key. Its value is none if the key was missing or deleted.
pub data Tagged<V: Owned + Copy> {
  value: V?,
  // The count of writes to the key up to this version, deletes included.
  tag: Int,
}

// A Replica has each of these calls as a method. They're a port too, so that a fake of your own
// port can pass its calls on. A client is any name, and each has its own session.
pub port Store<V: Owned + Copy> {
  put(client: Str, key: Str, take value: V)
  delete(client: Str, key: Str)
  get(client: Str, key: Str) -> V?

  // A get that also says which version it was given.
  get_tagged(client: Str, key: Str) -> Tagged<V>

  // These write only if that's the key's newest tag. They return the new tag, or none if they're
  // refused. That isn't a read, so a client that's refused may go on seeing the old value.
  put_if(client: Str, key: Str, tag: Int, take value: V) -> Int?
  delete_if(client: Str, key: Str, tag: Int) -> Int?

  // The same, but it writes only if the key's newest version is missing or deleted.
  put_if_missing(client: Str, key: Str, take value: V) -> Int?

  // The entries whose keys begin with the prefix, in order of key. One replica answers for them
  // all.
  list(client: Str, prefix: Str) -> Map<Text, V>

  // These always answer with the newest. The client has then read what they showed, but they settle
  // nothing, and play no part in choices or patience.
  get_strong(client: Str, key: Str) -> V?
  get_tagged_strong(client: Str, key: Str) -> Tagged<V>
  list_strong(client: Str, prefix: Str) -> Map<Text, V>

  // Lets time pass, which only matters to a limit on staleness. Nothing else moves the store's
  // clock.
  advance(span: Span)

  // Brings every write so far to every replica. Later writes can lag again.
  settle()

  // The same for each write so far to a key that begins with the prefix. Other writes come along
  // only where a guarantee says that a replica has them with one of those.
  settle_under(prefix: Str)
}

fn Replica.take_steps(edit self, count: Size) {
  if count > @max_steps - @steps {
    first_stale_reads = @first_choices(10)
    panic(
      "this run would go past its setup's max_steps, so it's either a long test or a loop that never ends. Its first stale reads were {first_stale_reads}"
    )
  }

  @steps += count
}

// A run that's out of steps may have millions.
fn Replica.first_choices(self, most: Count) -> List<Choice> {
  var found = List<Choice>()
  for served in @open_reads {
    if choice_in(served) is some(choice) { found.push(choice) }
    if found.size == most { break }
  }

  found
}

// Picks a version of each key, such that one replica could have them all, and records the reads.
// `asked` is the get's key or the listing's prefix.
fn Replica.serve(edit self, client: Str, call: Call, asked: Str, keys: [Text]) -> List<Version> {
  claim result.size == keys.size
  claim every index, key in keys { (old @tracker).is_legal(client, key, result[index]) }
  claim (old @tracker).can_have_all(keys, result)
  claim every index, key in keys { @tracker.has_just_shown(client, key, result[index]) }
  claim @tracker.continues(old @tracker) and @tracker.history.writes == old @tracker.history.writes
  claim identical(@values, old @values)
  claim @steps == old @steps + max(1, keys.size)
  claim if (old @tracker).has_settled() {
    @tracker.has_settled()
      and every index, key in keys { result[index] == @tracker.history.newest(key) }
  }

  if @made_strong.any(group => group.has(call, asked)) { return @serve_newest(client, keys) }

  @take_steps(max(1, keys.size))
  var requests = List<Request>()
  for index, key in keys {
    invariant requests.size == index
    invariant every done, request in requests {
      @tracker.is_legal(client, keys[done], request.offer.oldest)
        and request.offer.newest == @tracker.history.newest(keys[done])
    }

    offer = Offer {
      oldest: @tracker.oldest_allowed(client, key),
      newest: @tracker.history.newest(key),
    }

    requests.push(Request { id: @counter.next(client, call, key), offer })
  }

  call_number = @counter.next_call()
  chosen = @chooser.choose(@tracker, Question { call_number, client, call, asked }, requests)
  wanted = List.filled_by(keys.size, at => KeyVersion { key: keys[at], version: chosen[at] })
  versions = @tracker.reconcile(client, wanted)
  prove every index, key in keys {
    if @tracker.has_settled() { versions[index] == @tracker.history.newest(key) }
  }

  first = @open_reads.size
  for index, request in take requests {
    invariant every done in 0..index { @tracker.has_just_shown(client, keys[done], versions[done]) }

    // allow(slow-guard): the check is two binary searches, and an illegal answer mustn't get out.
    @tracker.record_read(client, keys[index], versions[index])
    Request { id, offer } = take request
    if offer.oldest < offer.newest {
      @open_reads.push(Read {
        id,
        offer,
        version: versions[index],
        at: @tracker.now,
        first,
        call_number,
      })
    }
  }

  if call == :list and @open_reads.size > first { @prefixes.push(asked) }
  versions
}

// The same for a strong read, which the counter and the chooser never hear of.
fn Replica.serve_newest(edit self, client: Str, keys: [Text]) -> List<Version> {
  claim result.size == keys.size
  claim every index, key in keys { result[index] == @tracker.history.newest(key) }
  claim every index, key in keys { (old @tracker).is_legal(client, key, result[index]) }
  claim (old @tracker).can_have_all(keys, result)
  claim every index, key in keys { @tracker.has_just_shown(client, key, result[index]) }
  claim @is_undisturbed(old self) and @tracker.continues(old @tracker)
  claim @steps == old @steps + max(1, keys.size)

  @take_steps(max(1, keys.size))
  versions = keys.map(key => @tracker.history.newest(key))
  for index, key in keys {
    invariant every done in 0..index { @tracker.has_just_shown(client, keys[done], versions[done]) }

    // allow(slow-guard): the check is two binary searches, as for a plain read.
    @tracker.record_read(client, key, versions[index])
  }

  versions
}

fn Replica.entries_at(self, keys: [Text], versions: [Version]) -> Map<Text, V> {
  require keys.size == versions.size
  claim every key, value in result {
    any index, listed in keys {
      listed == key and identical(some(value), @held(key, versions[index]))
    }
  }

  claim every index, key in keys { result.has(key) or @held(key, versions[index]) is none }

  var entries = Map<Text, V>()
  for at, key in keys {
    if @value_at(key, versions[at]) is some(value) { entries[key] = value }
  }

  entries
}

fn Replica.value_at(self, key: Str, version: Version) -> V? {
  claim identical(result, @held(key, version))

  @values.at(key, version)
}

// What this store promises. In a `check`, that may be more than the setup chose.
pub fn Replica.guarantees(self) -> List<Guarantee> { @tracker.rules.beyond(Rules.of([])) }

// How much time has passed since the store started.
pub fn Replica.elapsed(self) -> Duration { @tracker.now }

// What the store will hold once it settles, in order of key. This doesn't count as a read.
pub fn Replica.contents(self) -> Map<Text, V> {
  claim every key: Text { identical(result.get(key), @newest_value(key)) }

  keys = @keys.under("")
  @entries_at(keys, keys.map(key => @tracker.history.newest(key)))
}

// Starting the same setup with `:replay` of these, and making the same calls, gives the same
// answers.
pub fn Replica.choices(self) -> List<Choice> { @open_reads.filter_map(choice_in) }

fn choice_in(served: Read) -> Choice? {
  Choice.of(served.id, try Count.of(served.offer.newest - served.version))
}

// The same choices, with what each one hid.
pub fn Replica.stale_reads(self) -> List<StaleRead<V>> {
  @open_reads.filter_map(served => {
    choice = try choice_in(served)
    missed = first_missed(@tracker.history, served)
    StaleRead {
      got: @value_at(choice.key, served.version),
      newest: @value_at(choice.key, served.offer.newest),
      missed_writer: missed.client,
      missed_age: served.at - missed.at,
      tag: served.version,
      choice,
    }
  })
}

internal fn Replica.misses(self) -> List<Miss> {
  @open_reads.filter_map(served => {
    choice = try choice_in(served)
    Miss {
      choice,
      call_number: served.call_number,
      age: served.at - first_missed(@tracker.history, served).at,
    }
  })
}

fn first_missed(history: History, stale: Read) -> read Write {
  history.writes[history.position_of(stale.id.key, stale.version + 1)]
}

// The groups that have had a stale read, in order of their first.
internal fn Replica.stale_groups(self) -> Set<ReadGroup> {
  var groups = Set<ReadGroup>(), listings = 0
  for index, served in @open_reads {
    if served.id.call == :list and index == served.first { listings += 1 }
    if served.version == served.offer.newest { continue }
    groups.add(match served.id.call {
      :get => :gets(served.id.key)
      :list => :listings(@prefixes[listings - 1])
    })
  }

  groups
}
