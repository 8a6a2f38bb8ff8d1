// Every write that was made, in order, without the values.

// Version n of a key is the nth write to it, and version 0 is its initial state.
pub type Version = Size

// Where a write comes among the writes to all keys, counting from 0.
pub type Position = Size

// A replica can only have a write if it has that write's causes, which are the first `cause_count`
// in its client's list.
pub data Write { client: Text, key: Text, version: Version, at: Duration, cause_count: Size }

pub type History {
  pub readonly writes: List<Write> = [],
  positions_by_key: Map<Text, List<Position>> = Map(),
  causes_by_client: Map<Text, List<Position>> = Map(),
}
  // The index by key has each write, in order, and nothing else.
  claim every position, write in @writes {
    @positions_by_key.get(write.key) is some(positions)
      and 1 <= write.version <= positions.size
      and positions[write.version - 1] == position
  }
  claim every key, positions in @positions_by_key {
    every index, position in positions {
      position < @writes.size
        and @writes[position].key == key
        and @writes[position].version == index + 1
    }
  }
  claim every _, positions in @positions_by_key {
    every later in 0..positions.size {
      every earlier in 0..later { positions[earlier] < positions[later] }
    }
  }
  claim every write in @writes { write.cause_count <= @causes(write.client).size }
  // Time never goes back.
  claim every later in 0..@writes.size {
    every earlier in 0..later { @writes[earlier].at <= @writes[later].at }
  }

pub fn History.new() -> History { History {} }

pub fn History.add(edit self, client: Str, key: Str, at: Duration) -> Position {
  proved require every write in @writes { write.at <= at }
  claim result == old @writes.size and @writes.size == result + 1
  claim every position in 0..result { @writes[position] == (old @writes)[position] }
  claim @writes[result].client == client and @writes[result].key == key and @writes[result].at == at
  claim @writes[result].version == @newest(key) and @newest(key) == (old self).newest(key) + 1
  claim @writes[result].cause_count == @causes(client).size
  claim every anyone: Text { @causes(anyone) == (old self).causes(anyone) }
  claim every other: Text { other == key or @newest(other) == (old self).newest(other) }

  position = @writes.size
  cause_count = @causes(client).size
  @writes.push(Write { client, key, version: @newest(key) + 1, at, cause_count })
  @positions_by_key.get_or_insert(key, []).push(position)
  position
}

// Makes a write a cause of all that the client writes from now on.
pub fn History.add_cause(edit self, client: Str, position: Position) {
  claim @causes(client) == (old self).causes(client) + [position]
  claim every other: Text {
    other == client or @causes(other) == (old self).causes(other)
  }

  @causes_by_client.get_or_insert(client, []).push(position)
}

pub fn History.causes(self, client: Str) -> [Position] {
  from self

  @causes_by_client.get(client) else []
}

pub fn History.newest(self, key: Str) -> Version {
  claim every write in @writes {
    if write.key == key { write.version <= result }
  }

  claim result == 0 or any write in @writes { write.key == key and write.version == result }

  @positions_by_key.get(key)?.size else 0
}

// The write that made a version, which can't be the initial one.
pub fn History.position_of(self, key: Str, version: Version) -> Position {
  require 1 <= version <= @newest(key)
  claim result < @writes.size and @writes[result].key == key and @writes[result].version == version

  @positions_by_key[key][version - 1]
}

// The version that a key had after the first `count` writes to the store.
pub fn History.version_after(self, count: Size, key: Str) -> Version {
  claim result <= @newest(key)
  claim every position, write in @writes {
    if write.key == key { (write.version <= result) == (position < count) }
  }

  // Each read asks this, and the count is often 0, so it pays to skip the lookup.
  if count == 0 { return 0 }
  positions = @positions_by_key.get(key) else return 0
  positions.partition_point(position => position < count)
}

// How many writes had been made by a given time.
pub fn History.count_by(self, time: Duration) -> Size {
  claim every position, write in @writes { (position < result) == (write.at <= time) }

  @writes.partition_point(write => write.at <= time)
}
