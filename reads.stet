// The record of a run's open reads, which are those that could have been stale.

import ./choices { Choice, Count, ReadGroup, ReadId }
import ./history { History, Version, Write }
import ./offers { Offer }

// One key's part in a get or a listing.
pub data Read {
  id: ReadId,
  // Which of the run's plain gets and listings it belongs to.
  call_number: Count,
  // The call asked for this many of the key's first bytes, so a prefix needn't be copied.
  asked_size: Size,
  offer: Offer,
  version: Version,
  at: Duration,
}

// A stale read without its values. The age is that of the earliest write that it missed.
pub data Miss { choice: Choice, call_number: Int, age: Duration }

pub fn Read.is_stale(self) -> Bool { @version < @offer.newest }

// What its call asked for.
pub fn Read.asked(self) -> ReadGroup {
  match @id.call {
    :get => :gets(@id.key)
    :list => :listings(@id.key[..@asked_size])
  }
}

// Describes each stale read in order, up to so many.
pub fn map_stale<T: Owned>(
  reads: [Read],
  describe: fn(Read) -> T,
  most: Count = Int.max_value(),
) -> List<T> {
  var found = List<T>()
  for served in reads {
    if served.is_stale() { found.push(describe(served)) }
    if found.size == most { break }
  }

  found
}

// The rest are only for a stale read.

pub fn Read.choice(self) -> Choice { Choice.of(@id, @offer.newest - @version) }

pub fn Read.first_missed(self, history: History) -> read Write {
  from history

  history.writes[history.position_of(@id.key, @version + 1)]
}

pub fn Read.miss(self, history: History) -> Miss {
  Miss { choice: @choice(), call_number: @call_number, age: @at - @first_missed(history).at }
}
