// Brings each wait for a write to an end. Patience runs out in two ways, each for one key:
// - After `limit` stale reads, a client catches up with the key.
// - After `limit` clients have had one, new clients begin caught up with it. That ends a wait that
//   asks as a new client on each try.
//
// A search also knows the reads of the all-fresh run. There are only so many of those, however long
// the logic waits, so they needn't be fresh for a wait to end. No crowd holds them back, and any
// other read may be a retry.

import ./choices { Count, ReadCounter }
import ./history { Version }
import ./offers { Offer, Request }

// The reads that the logic makes when none is stale.
pub type AllFreshReads = Frozen<ReadCounter>

// A Habit is whatever the caller keeps for a client and a key. It's kept here to save each read a
// second lookup.
pub type Patience<Habit: Owned> {
  limit: Count,
  all_fresh: AllFreshReads?,
  readers: Map<(Text, Text), Reader<Habit>> = Map(),
  crowds: Map<Text, Crowd> = Map(),
}

// One client of one key.
type Reader<Habit: Owned> {
  habit: Habit? = none,
  // Since patience last ran out. A fresh read doesn't start this again, or code that waits for many
  // keys to be fresh at once might never see that happen.
  stale_count: Size = 0,
  // The newest version when patience last ran out. Nothing older is picked again.
  caught_up_to: Version = 0,
  // What the crowd had caught up to when this client was new.
  began_at: Version,
  // Whether the all-fresh run makes its first read, which then isn't a wait's next try.
  is_in_all_fresh: Bool,
  is_in_crowd: Bool = false,
}

// The clients that have had a stale read of one key.
type Crowd {
  // How many have joined since patience last ran out.
  size: Size = 0,
  // The newest version when patience last ran out, which each new client begins with.
  caught_up_to: Version = 0,
}

pub fn Patience.new(limit: Count, all_fresh: AllFreshReads?) -> Patience<Habit> {
  Patience { limit, all_fresh }
}

// Has the caller pick among the versions that patience still allows, and counts a stale one.
pub fn Patience.choose(
  edit self,
  request: Request,
  pick: fn(edit Habit?, Offer) -> Version,
) -> Version {
  Request { id, offer } = request
  is_in_all_fresh = @all_fresh is some(reads) and reads.has(id)
  edit reader = @readers.get_or_insert_by((id.client, id.key), () => Reader<Habit> {
    began_at: if edit @crowds.get(id.key) is some(crowd) {
      crowd.admit(@limit, offer.newest)
    } else {
      0
    },
    is_in_all_fresh,
  })

  if reader.stale_count >= @limit {
    reader.caught_up_to = offer.newest
    reader.stale_count = 0
  }

  allowed = reader.allowed(offer, is_in_all_fresh)
  version = pick(edit reader.habit, allowed)
  if version < offer.newest { reader.count_stale_read(edit @crowds, id.key, @limit) }
  version
}

// Takes a whole call, once each of its versions is chosen. A wait for a listing goes on while any
// key is stale, and a key that's seldom stale would take many tries to use up its patience. So a
// stale listing that may be a retry also counts against each key that just happened to be fresh.
pub fn Patience.count_retry(edit self, requests: [Request], versions: [Version]) {
  all_fresh = @all_fresh else return
  if every index, request in requests { versions[index] == request.offer.newest } { return }
  for index, request in requests {
    Request { id, offer } = request
    if versions[index] < offer.newest or all_fresh.has(id) { continue }
    edit reader = @readers[(id.client[..], id.key[..])]
    if reader.allowed(offer, is_in_all_fresh: false).is_open() {
      reader.count_stale_read(edit @crowds, id.key, @limit)
    }
  }
}

// The part of an offer that patience still allows.
fn Reader.allowed(self, offer: Offer, is_in_all_fresh: Bool) -> Offer {
  caught_up_to = if is_in_all_fresh { @caught_up_to } else { max(@caught_up_to, @began_at) }
  Offer { ..offer, oldest: caught_up_to.clamp(offer.oldest, offer.newest) }
}

// The all-fresh run's clients count as one toward a crowd, since any of them may be a wait's first
// try, apart from those that wait by themselves.
fn Reader.count_stale_read(edit self, edit crowds: Map<Text, Crowd>, key: Str, limit: Count) {
  @stale_count += 1
  if @is_in_crowd { return }
  edit crowd = crowds.get_or_insert(key, Crowd {})
  if @is_in_all_fresh and crowd.size > 0 and @stale_count < limit { return }
  crowd.size += 1
  @is_in_crowd = true
}

// The version that a new client begins with.
fn Crowd.admit(edit self, limit: Count, newest: Version) -> Version {
  if @size >= limit {
    @caught_up_to = newest
    @size = 0
  }

  @caught_up_to
}
