// A fake eventually consistent store for tests, which gives the most awkward answers that the
// chosen guarantees allow.

pub module

part store/calls, store/serving, store/specs, store/state

import ./choices { ReadCounter }
import ./chooser { Chooser }
import ./diagnosis
import ./guarantees { Rules }
import ./harness { Harness }
import ./history { Version }
import ./key_index { KeyIndex }
import ./offers { Offer, Question, Request }
import ./reads { Read, map_stale }
import ./report
import ./search
import ./tracker { Tracker }
import ./values { Values }

pub type Span = guarantees.Span
pub type Count = choices.Count
pub type Guarantee = guarantees.Guarantee
pub type Strategy = chooser.Strategy
pub type Choice = choices.Choice
pub type Call = choices.Call
pub type ReadGroup = choices.ReadGroup
pub type Coverage = search.Coverage
pub type Unrepeatable = search.Unrepeatable

// Describes a store whose keys are text and whose values are Vs.
pub data Setup<V: Owned + Copy> {
  guarantees: List<Guarantee> = [],
  // What every replica begins with.
  initial: Map<Text, V> = Map(),
  // After this many stale reads of a key, a client catches up with that key. After this many
  // clients have had one, new clients begin caught up with it. So code that waits for a write comes
  // to an end. README.md says how high to set this and `runs`.
  patience: Count = 100,
  // The most runs that `check` spends on looking for a failure under one set of guarantees.
  runs: Count = 1000,
  // Decides the random runs among those.
  seed: Int = 0,
  // The call that would take a store past this many steps panics. A listing or `settle_under` is a
  // step for each key under its prefix, and at least one. Each other call of the port is one.
  max_steps: Count = 3_000_000,
}

// Runs the logic many times, each on a new store with other legal answers, and fails with a
// diagnosis if any run does. Given the same answers, the logic has to do the same things.
pub fn Setup.check<V: Owned + Copy, E>(self, logic: fn(edit Replica<V>) fails E) -> Coverage
    fails Diagnosis<V, E> | Unrepeatable {
  harness = Harness.of(self)
  match search.search(harness, logic) {
    :passed(coverage) => coverage
    :failed(found) => fail diagnosis.diagnose(harness, found.choices(), logic)
  }
}

// A failing test prints only the start of this, so the fields are in order of use.
pub data Diagnosis<V: Owned + Copy, E> {
  // How the logic failed.
  error: E,
  // The weakest additions to the chosen guarantees under which no failure was found, shortest
  // first. Any one of the lists will do, and all that's in it is needed.
  needs: List<List<Guarantee>>,
  // Or else, with all of these made strong, no failure was found under the chosen guarantees, and
  // each is needed. It's empty if no set of up to ten was found, or no stale read is to blame.
  strong_reads: List<ReadGroup>,
  // The stale reads that mattered, in order. With none, the logic fails on a perfect store too.
  stale_reads: List<StaleRead<V>>,
  // What adding each stronger guarantee does by itself.
  trials: List<Trial>,
}

Diagnosis<V: Owned + Copy + Shown, E: Shown> is Shown {
  fn text(self) -> Text { report.describe(self) }
}

pub data Trial { guarantee: Guarantee, effect: Effect }

pub type Effect =
  // No failure was found.
  | helps
  // The same choices, as far as they're still legal, make the logic fail.
  | still_fails
  // Those choices pass, but others don't.
  | fails_another_way

// Start the same setup with `:replay` of these to see the failure again.
pub fn Diagnosis.choices(self) -> List<Choice> { @stale_reads.map(stale => stale.choice) }

// A read that wasn't given the newest version. A value is none if the key was missing.
pub data StaleRead<V: Owned + Copy> {
  choice: Choice,
  got: V?,
  newest: V?,
  // Who made the earliest write that it missed, and how long before the read.
  missed_writer: Text,
  missed_age: Duration,
  // The tag of the version that it got. The newest version's was `choice.behind` more.
  tag: Int = 0,
}

// One version of a key. Its value is none if the key was missing or deleted.
pub data Tagged<V: Owned + Copy> {
  value: V?,
  // The count of writes to the key up to this version, deletes included.
  tag: Int,
}

// A Replica has each of these calls as a method. They're a port too, so that a fake of your own
// port can pass its calls on. A client is any name, and each has its own session.
pub port Store<V: Owned + Copy> {
  put(client: Str, key: Str, take value: V)
  delete(client: Str, key: Str)
  get(client: Str, key: Str) -> V?

  // A get that also says which version it was given.
  get_tagged(client: Str, key: Str) -> Tagged<V>

  // These write only if that's the key's newest tag. They return the new tag, or none if they're
  // refused. That isn't a read, so a client that's refused may go on seeing the old value.
  put_if(client: Str, key: Str, tag: Int, take value: V) -> Int?
  delete_if(client: Str, key: Str, tag: Int) -> Int?

  // The same, but it writes only if the key's newest version is missing or deleted.
  put_if_missing(client: Str, key: Str, take value: V) -> Int?

  // The entries whose keys begin with the prefix, in order of key. One replica answers for them
  // all.
  list(client: Str, prefix: Str) -> Map<Text, V>

  // These always answer with the newest. The client has then read what they showed, but they settle
  // nothing, and play no part in choices or patience.
  get_strong(client: Str, key: Str) -> V?
  get_tagged_strong(client: Str, key: Str) -> Tagged<V>
  list_strong(client: Str, prefix: Str) -> Map<Text, V>

  // Lets time pass, which only matters to a limit on staleness. Nothing else moves the store's
  // clock.
  advance(span: Span)

  // Brings every write so far to every replica. Later writes can lag again.
  settle()

  // The same for each write so far to a key that begins with the prefix. Other writes come along
  // only where a guarantee says that a replica has them with one of those.
  settle_under(prefix: Str)
}
