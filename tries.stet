// Cuts a wait's tries out of a failing run. Making a try fresh ends its wait sooner, so the stale
// reads that come later have to be moved, or their choices would name other reads.

import ./choices { Choice, Count, Place, ReadCounter }
import ./chooser { Chooser }
import ./reads { Miss, Read }
import ./replica { Replica }

// A run with only a failure's first few stale reads.
pub data Probe {
  kept: Size,
  reads: ReadCounter,
  // The next call that asks again for the key of its last stale read.
  retry_call: Int?,
}

pub fn Probe.of<V: Owned + Copy>(store: Replica<V>, kept: Size) -> Probe {
  Probe { kept, reads: store.counter, retry_call: retry_in(store.open_reads) }
}

fn retry_in(reads: [Read]) -> Int? {
  last = try reads.find_last_where(open => open.is_stale())
  id = reads[last].id
  reads[last + 1..].first_where(
    open => open.id.call == id.call and open.id.key == id.key
  )?.call_number
}

// Ways to make the same failure without the stale reads that only the longer probe has. Those
// brought the reads by which the probes differ. In a retry that runs out, each later stale read
// would just take the place of the one before. That only drops the last, so it's left out.
pub fn ways_to_cut(misses: [Miss], shorter: Probe, longer: Probe) -> List<Chooser> {
  var ways = List<Chooser>()

  // Each client's own counts hold even if other tasks take turns with the wait.
  recounted = misses[..shorter.kept].map(miss => miss.choice)
    + misses[longer.kept..].map(miss => recount(miss.choice, shorter, longer))
  if any index, choice in recounted { choice != misses[index].choice } {
    ways.push(Chooser.replayer(recounted))
  }

  // But fewer tries may change which client makes a later read, or its key's name. Such a read
  // comes sooner by the calls that the tries added, or by all that were made in that time.
  var distances: List<Int> = [longer.reads.calls - shorter.reads.calls]
  if longer.retry_call is some(retry) {
    distances.push_unique(retry - misses[shorter.kept].call_number)
  }

  ways + distances.flat_map(calls => ways_to_move(misses, shorter.kept, longer.kept, calls))
}

// Leaves out the stale reads from `start` to `end`, and has the later ones come so many calls
// sooner.
fn ways_to_move(misses: [Miss], start: Size, end: Size, calls: Int) -> List<Chooser> {
  if calls == 0 { return [] }
  unmoved = misses.map(miss => placed(miss, 0))
  moved = misses[end..].map(miss => placed(miss, calls))
  if moved == unmoved[start..start + moved.size] { return [] }
  var plans = [unmoved[..start] + moved].list()

  // Those within a try's length of the cut may have come before the retries, and then don't move.
  near = misses[end..].count(miss => miss.call_number <= misses[start].call_number + calls)
  if near > 0 {
    plans.push(unmoved[..start] + unmoved[end..end + near] + moved[near..])
  }

  plans.map(plan => Chooser.placing(Map.of_pairs(plan)))
}

// A read that comes too early to have followed the retries keeps its count.
fn recount(choice: Choice, shorter: Probe, longer: Probe) -> Choice {
  id = choice.read_id()
  extra_reads = longer.reads.count_like(id) - shorter.reads.count_like(id)
  Choice { ..choice, nth: Count.of(choice.nth - extra_reads) else choice.nth }
}

fn placed(miss: Miss, calls_sooner: Int) -> (Place, Count) {
  (Place.of(miss.call_number - calls_sooner, miss.choice.read_id()), miss.choice.behind)
}
