// Looks for legal answers that make the caller's logic fail.

import random
import ./choices { Choice, Count, ReadCounter }
import ./chooser { Chooser }
import ./gap { Gap, KeyVersion }
import ./harness { Failure, Harness, run_on }
import ./patience { AllFreshReads }
import ./reads { Read }
import ./replica { Replica }
import ./tracker { Tracker, add_to_view }
import ./view { View }

// In logic that waits for a write, each ordered run waits one try longer than the last, so their
// time would grow with the square of their count. They stop at this many stale reads of a key, or
// at the setup's patience if that's more. The default number of runs doesn't get that far.
const least_ordered_patience = 500

// Runs are only planned for each get and listing if `runs` allows this many for each. Otherwise the
// random runs keep their whole share.
const runs_per_planned_call = 10

// What was tried, when no run failed.
pub data Coverage {
  runs: Size,
  // Whether those runs had every combination of answers that the guarantees allow.
  is_exhaustive: Bool,
}

// The logic got the same answers twice, and did different things.
pub data Unrepeatable {}

Unrepeatable is Shown {
  fn text(self) -> LogLine {
    "the logic acted differently on the same answers, so seed its random numbers and reset its state in each run"
  }
}

// What was learned from some runs that all passed, or else the one that failed.
pub type Outcome<T, E> = passed(T) | failed(Failure<E>)

// Half of the runs try combinations in order, which covers all of a small test. The rest are for
// failures that take many stale reads, or come late in a long test or after a large listing. They
// begin with these planned runs, and any that are left are random.
// 1. For each get or listing, a run with just that call at its oldest, unless it's been made.
// 2. One run with every read at its oldest.
// 3. For each get or listing, a run in which its client lags from there.
pub fn search<V: Owned + Copy, E>(
  harness: Harness<V>,
  logic: fn(edit Replica<V>) fails E,
) -> Outcome<Coverage, E> {
  var survey = Survey {}
  outcome = search_in_order(harness, harness.runs.ceil_div(2), edit survey, logic)
  :passed(Coverage { runs: done, is_exhaustive: false }) = outcome else return outcome

  planned = survey.planned_runs(harness.patience)
  var rng = random.new(harness.seed)
  for run in 0..harness.runs - done {
    chooser = planned.get(run)
      else Chooser.new(:erratic(rng.below(Int.max_value())), harness.patience, survey.all_fresh)
    if harness.run(chooser, logic) is some(failure) { return :failed(failure) }
  }

  :passed(Coverage { runs: harness.runs, is_exhaustive: false })
}

// What the ordered runs find out for the later ones.
type Survey {
  all_fresh: AllFreshReads = Frozen.of(ReadCounter.new()),
  // The runs with one get or listing at its oldest that haven't been made yet.
  untried: Set<List<Choice>> = Set(),
  // The calls that each get a run in which their client lags from there, for all of its patience.
  streak_starts: List<Count> = [],
}

// Takes the store of the all-fresh run.
fn Survey.of<V: Owned + Copy>(store: Replica<V>, runs: Int) -> Survey {
  all_fresh = Frozen.of(store.counter)
  most_calls = runs / runs_per_planned_call
  open_calls = store.open_reads.chunks_by(open => open.call_number)
  if open_calls.size > most_calls { return Survey { all_fresh } }

  // A streak that begins at a call which can't be stale ends sooner, so it's a run of its own. If
  // there's no room for those, the open calls still get theirs.
  streak_starts: List<Count> = if all_fresh.calls <= most_calls {
    List.filled_by(all_fresh.calls, index => index + 1)
  } else {
    open_calls.map(reads => reads[0].call_number)
  }

  Survey { all_fresh, untried: Set.of(open_calls.map(at_oldest)), streak_starts }
}

fn Survey.planned_runs(self, patience: Count) -> List<Chooser> {
  @untried.map(choices => Chooser.replayer(choices))
    + [Chooser.new(:oldest, patience, @all_fresh)]
    + @streak_starts.map(first_call => Chooser.lagging_from(first_call, patience))
}

fn at_oldest(reads: [Read]) -> List<Choice> {
  reads.map(open => Choice.of(open.id, open.offer.newest - open.offer.oldest))
}

// Tries the all-fresh run, then each run with one stale read, then each with two, and so on. Those
// that a guarantee makes stale along with a chosen one come free.
fn search_in_order<V: Owned + Copy, E>(
  harness: Harness<V>,
  max_runs: Int,
  edit survey: Survey,
  logic: fn(edit Replica<V>) fails E,
) -> Outcome<Coverage, E> {
  patience = max(harness.patience, least_ordered_patience)
  var queue = Deque<List<Choice>>(), runs = 0, is_exhaustive = true
  queue.push_back([])
  while queue.pop_front() is some(wanted) {
    var store = Replica.new(harness, Chooser.explorer(wanted))
    if run_on(edit store, logic) is some(failure) { return :failed(failure) }

    if wanted.is_empty() { survey = Survey.of(store, harness.runs) }
    survey.untried.swap_remove(store.choices())

    runs += 1
    room = max_runs - runs - queue.size
    for index, choice in next_choices(store, wanted, room + 1) {
      if index < room and wanted.count(earlier => earlier.key == choice.key) < patience {
        queue.push_back(wanted + [choice])
      } else {
        is_exhaustive = false
      }
    }
  }

  :passed(Coverage { runs, is_exhaustive })
}

// The first few ways to add a stale read to a run. Each comes after the ones that were wanted in
// it, so that no combination is reached twice.
fn next_choices<V: Owned + Copy>(store: Replica<V>, wanted: [Choice], most: Int) -> List<Choice> {
  var start = 0, found = List<Choice>()
  if wanted.last() is some(last) {
    // An earlier run got to this read by the same answers.
    id = last.read_id()
    start = 1 + (store.open_reads.find_where(open => open.id == id) else fail Unrepeatable {})
  }

  reads = store.open_reads
  while start < reads.size and found.size < most {
    call_number = reads[start].call_number
    first = reads.partition_point(open => open.call_number < call_number)
    end = reads.partition_point(open => open.call_number <= call_number)
    found += choices_in_call(store.tracker, reads[first..end], start - first, most - found.size)
    start = end
  }

  found
}

// The same for one get or listing, from its read at `start` on. The reads before a choice have to
// keep their versions, so this leaves out each version that no replica could have beside those.
fn choices_in_call(tracker: Tracker, reads: [Read], start: Int, most: Int) -> List<Choice> {
  history = tracker.history
  gap = Gap.of(tracker, reads.map(open => KeyVersion { key: open.id.key, version: open.version }))
  var kept = View.new(), found = List<Choice>()
  for index, open in reads {
    key = open.id.key
    if index >= start {
      for version in reverse max(open.offer.oldest, kept.version(history, key))..open.version {
        if gap.hides(history, key, version) { continue }
        found.push(Choice.of(open.id, open.offer.newest - version))
        if found.size == most { return found }
      }
    }

    if open.version > 0 and index + 1 < reads.size {
      add_to_view(edit kept, history, tracker.rules, history.position_of(key, open.version))
    }
  }

  found
}
