// How a run is recorded. Only its stale reads are, and any read that isn't mentioned was fresh.

import json { Json }

pub type Count = Int where it >= 1
pub type Call = get | list

// The nth time that a client got a key, or listed it. Reads aren't numbered across the whole run,
// since then making one fresh, which can end a retry loop early, would renumber all the rest.
pub data ReadId { client: Text, call: Call, key: Text, nth: Count }

// A read was given a version that was this many behind the newest.
pub data Choice { client: Text, call: Call, key: Text, nth: Count, behind: Count }

Choice is Json

internal fn Choice.of(id: ReadId, behind: Count) -> Choice {
  Choice { client: id.client, call: id.call, key: id.key, nth: id.nth, behind }
}

internal fn Choice.read_id(self) -> ReadId {
  ReadId { client: @client, call: @call, key: @key, nth: @nth }
}

// Another way to name a read, for when its client's name or its key's may differ between two runs.
// A call's number is its count among all of a run's plain gets and listings.
pub data Place { call_number: Int, listed_key: Text? }

pub fn Place.of(call_number: Int, id: ReadId) -> Place {
  Place { call_number, listed_key: if id.call == :list { id.key } else { none } }
}

// All gets of one key, or all listings with exactly one prefix, by any client.
pub type ReadGroup = gets(Text) | listings(Text)

internal fn ReadGroup.call(self) -> Call {
  match self {
    :gets(_) => :get
    :listings(_) => :list
  }
}

internal fn ReadGroup.key_or_prefix(self) -> Str {
  match self {
    :gets(text) | :listings(text) => text
  }
}

pub type ReadCounter {
  counts: Map<(Text, Call, Text), Size> = Map(),
  // All gets and listings, even those of no key.
  pub readonly calls: Size = 0,
}

pub fn ReadCounter.new() -> ReadCounter { ReadCounter {} }

pub fn ReadCounter.next_call(edit self) -> Count {
  @calls += 1
  @calls
}

pub fn ReadCounter.next(edit self, client: Str, call: Call, key: Str) -> ReadId {
  edit count = @counts.get_or_insert((client, call, key), 0)
  count += 1
  ReadId { client, call, key, nth: count }
}

pub fn ReadCounter.has(self, id: ReadId) -> Bool { id.nth <= @count_like(id) }

// How many reads have had the same client, kind of call and key.
pub fn ReadCounter.count_like(self, id: ReadId) -> Size {
  @counts.get((id.client[..], id.call, id.key[..])) else 0
}
