// Cuts a wait's tries out of a failing run. Making a try fresh ends its wait sooner, so the stale
// reads that come later have to be moved, or their choices would name other reads.

import ./choices { Choice, Count, Place, ReadCounter }
import ./chooser { Chooser }
import ./replica { Miss }

// The run with only a failure's first few stale reads, and the reads that it makes in all.
pub data Probe { kept: Size, reads: ReadCounter }

// Ways to make the same failure without the stale reads that only the longer probe has. Those
// brought the reads by which the probes differ. In a retry that runs out, each later stale read
// would just take the place of the one before. That only drops the last, so it's left out.
pub fn ways_to_cut(misses: [Miss], shorter: Probe, longer: Probe) -> List<Chooser> {
  earlier = misses[..shorter.kept]
  later = misses[longer.kept..]
  var ways = List<Chooser>()

  // Each client's own counts hold even if other tasks take turns with the wait.
  recounted =
    earlier.map(miss => miss.choice) + later.map(miss => recount(miss.choice, shorter, longer))
  if any index, choice in recounted { choice != misses[index].choice } {
    ways.push(Chooser.replayer(recounted))
  }

  // But fewer tries may change which client makes a later read, or its key's name.
  extra_calls = longer.reads.calls - shorter.reads.calls
  if extra_calls == 0 { return ways }
  unmoved = misses.map(miss => placed(miss, 0))
  moved = later.map(miss => placed(miss, extra_calls))
  if moved == unmoved[earlier.size..earlier.size + moved.size] { return ways }
  ways.push(:placing(Map.of_pairs(unmoved[..earlier.size] + moved)))

  // Those within a try's length of the cut may have come before the retries, and then don't move.
  near = later.count(miss => miss.call_number <= misses[shorter.kept].call_number + extra_calls)
  if near > 0 {
    staying = (earlier + later[..near]).map(miss => placed(miss, 0))
    ways.push(:placing(Map.of_pairs(staying + moved[near..])))
  }

  ways
}

// A read that comes too early to have followed the retries keeps its count.
fn recount(choice: Choice, shorter: Probe, longer: Probe) -> Choice {
  id = choice.read_id()
  extra_reads = longer.reads.count_like(id) - shorter.reads.count_like(id)
  Choice { ..choice, nth: Count.of(choice.nth - extra_reads) else choice.nth }
}

fn placed(miss: Miss, calls_sooner: Int) -> (Place, Count) {
  (Place.of(miss.call_number - calls_sooner, miss.choice.read_id()), miss.choice.behind)
}
