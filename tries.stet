// Cuts a wait's tries out of a failing run. Making a try fresh ends its wait sooner, so the stale
// reads that come later have to be moved, or their choices would name other reads.
//
// The logic can't be looked into, so there's a way to move them for each shape of wait, and the
// reduction keeps the first that still fails. Each example gives a run's gets by their clients,
// before and after the cut. A * marks a stale one, and the logic fails at the last of those.

import ./choices { Choice, Count, Place, ReadCounter }
import ./chooser { Chooser }
import ./reads { Miss, Read }
import ./replica { Replica }

// A run with only a failure's first few stale reads.
pub data Probe {
  kept: Size,
  reads: ReadCounter,
  // The next call that asks again for the key of its last stale read.
  retry_call: Int?,
}

pub fn Probe.of<V: Owned + Copy>(store: Replica<V>, kept: Size) -> Probe {
  Probe { kept, reads: store.counter, retry_call: retry_in(store.open_reads) }
}

fn retry_in(reads: [Read]) -> Int? {
  last = try reads.find_last_where(open => open.is_stale())
  id = reads[last].id
  reads[last + 1..].first_where(
    open => open.id.call == id.call and open.id.key == id.key
  )?.call_number
}

// A failure's stale reads, of which those from `start` to `end` are to be left out.
type Cut { misses: [Miss], start: Size, end: Size }

// Ways to make the same failure without the stale reads that only the longer probe has. Those
// brought the reads by which the probes differ.
//
// In a retry that runs out, each later stale read would just take the place of the one before. That
// only drops the last, which the reduction has tried, so such a way is left out.
pub fn ways_to_cut(misses: [Miss], shorter: Probe, longer: Probe) -> List<Chooser> {
  cut = Cut { misses, start: shorter.kept, end: longer.kept }
  var ways = List<Chooser>()
  recounted = cut.recounted(shorter, longer)
  if any index, choice in recounted { choice != misses[index].choice } {
    ways.push(Chooser.replayer(recounted))
  }

  var distances: List<Int> = [calls_added(shorter, longer)]
  if cut.calls_until_retry(longer) is some(calls) { distances.push_unique(calls) }
  for calls in distances {
    if calls == 0 { continue }
    moved = cut.moved(calls, staying: 0)
    if every index, stale in moved { stale == placed(misses[index], 0) } { continue }
    ways.push(:placing(Map.of_pairs(moved)))

    staying = cut.count_before_retry(calls)
    if staying > 0 { ways.push(:placing(Map.of_pairs(cut.moved(calls, staying)))) }
  }

  ways
}

// For a client that keeps its name. Its later reads count down by the reads that the tries added,
// however other tasks take turns with it. Here bo's get 3 becomes his get 2.
//
//   bo*  bo   cy   cy   bo*
//   bo   bo*
fn Cut.recounted(self, shorter: Probe, longer: Probe) -> List<Choice> {
  @misses[..@start].map(miss => miss.choice)
    + @misses[@end..].map(miss => recount(miss.choice, shorter, longer))
}

// A read that comes too early to have followed the retries keeps its count.
fn recount(choice: Choice, shorter: Probe, longer: Probe) -> Choice {
  id = choice.read_id()
  extra_reads = longer.reads.count_like(id) - shorter.reads.count_like(id)
  Choice { ..choice, nth: Count.of(choice.nth - extra_reads) else choice.nth }
}

// For a wait whose tries change which client makes a later read, or its key's name. That read comes
// sooner by the calls that the tries added. Here each call has a new client, and one was added.
//
//   r1*  r2   r3*
//   r1   r2*
fn calls_added(shorter: Probe, longer: Probe) -> Int { longer.reads.calls - shorter.reads.calls }

// For a poll that makes as many calls whatever it sees. Its tries add none, so a later read comes
// sooner by the calls from the try to its retry. Here the logic trusts the get after its first hit.
//
//   r1*  r2   r3*  r4
//   r1   r2*  r3   r4
fn Cut.calls_until_retry(self, longer: Probe) -> Int? {
  (try longer.retry_call) - @misses[@start].call_number
}

// For logic that reads something else between a try and its retry. Stale reads that are so close to
// the try may stay where they are. Here cy's get of another key stays, and only the last get moves.
//
//   r1*  cy*  r2   r3*
//   r1   cy*  r2*
fn Cut.count_before_retry(self, calls: Int) -> Size {
  @misses[@end..].count(miss => miss.call_number <= @misses[@start].call_number + calls)
}

// The stale reads after the cut come so many calls sooner, apart from the first few, which stay.
fn Cut.moved(self, calls: Int, staying: Size) -> List<(Place, Count)> {
  @misses[..@start].map(miss => placed(miss, 0))
    + @misses[@end..@end + staying].map(miss => placed(miss, 0))
    + @misses[@end + staying..].map(miss => placed(miss, calls))
}

fn placed(miss: Miss, calls_sooner: Int) -> (Place, Count) {
  (Place.of(miss.call_number - calls_sooner, miss.choice.read_id()), miss.choice.behind)
}
