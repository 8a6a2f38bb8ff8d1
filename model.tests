// A slow, plain model of the guarantees, which calls none of the package's code. An answer is legal
// if some set of writes would give it, and the guarantees let a replica with that set answer. The
// model finds out by trying every set.

import random
import ./guarantees { Guarantee }

// A set of writes has one bit for each.
type Writes = Int

data ModelWrite { client: Text, key: Text, is_delete: Bool, at: Duration, author_had_read: Writes }

pub type Model {
  guarantees: List<Guarantee>,
  pub readonly writes: List<ModelWrite> = [],
  read_by: Map<Text, Writes> = Map(),
  settled: Writes = 0,
  now: Duration = 0s,
}

pub fn Model.new(guarantees: [Guarantee]) -> Model { Model { guarantees } }

pub fn Model.put(edit self, client: Str, key: Str) { @write(client, key, is_delete: false) }

pub fn Model.delete(edit self, client: Str, key: Str) { @write(client, key, is_delete: true) }

// These return the new tag, or none if the write is refused.
pub fn Model.put_if(edit self, client: Str, key: Str, tag: Int) -> Int? {
  if tag != @writes_to(key).size { return none }
  @put(client, key)
  tag + 1
}

pub fn Model.delete_if(edit self, client: Str, key: Str, tag: Int) -> Int? {
  if tag != @writes_to(key).size { return none }
  @delete(client, key)
  tag + 1
}

pub fn Model.put_if_missing(edit self, client: Str, key: Str) -> Int? {
  tag = @writes_to(key).size
  if @value_at(key, tag) is none { @put_if(client, key, tag) } else { none }
}

fn Model.write(edit self, client: Str, key: Str, is_delete: Bool) {
  author_had_read = @read_by.get(client) else 0
  @writes.push(ModelWrite { client, key, is_delete, at: @now, author_had_read })
}

// Each value is its own version, so only an answer of none doesn't show where it came from.
pub fn Model.value_at(self, key: Str, version: Int) -> Int? {
  if version == 0 { return initial.get(key) }
  if @writes[@writes_to(key)[version - 1]].is_delete { none } else { version }
}

pub fn Model.read(edit self, client: Str, key: Str, version: Int) {
  if version == 0 { return }
  @read_by[client] = (@read_by.get(client) else 0) | (1 << @writes_to(key)[version - 1])
}

// Returns the newest value of each key under the prefix. No key is a prefix of another.
fn Model.read_strong(edit self, client: Str, prefix: Str) -> List<Int?> {
  keys = all_keys.filter(key => key.starts_with(prefix))
  for key in keys { @read(client, key, @writes_to(key).size) }
  keys.map(key => @value_at(key, @writes_to(key).size))
}

pub fn Model.advance(edit self, span: Duration) { @now += span }

pub fn Model.settle(edit self) { @settled = (1 << @writes.size) - 1 }

pub fn Model.settle_under(edit self, prefix: Str) {
  for index, write in @writes {
    if write.key.starts_with(prefix) { @settled |= 1 << index }
  }
}

// Each answer has a version for each of the keys.
pub fn Model.legal_answers(self, client: Str, keys: [Text]) -> Set<List<Int>> {
  var answers = Set<List<Int>>()
  for replica in 0..(1 << @writes.size) {
    if @may_answer(replica, client) { answers.add(keys.map(key => @version_in(replica, key))) }
  }

  answers
}

fn Model.may_answer(self, replica: Writes, client: Str) -> Bool {
  for index in 0..@writes.size {
    if has(replica, index) { continue }
    if @is_owed(index, client) { return false }
    for later in index + 1..@writes.size {
      if has(replica, later) and @must_precede(index, later) { return false }
    }
  }

  true
}

fn Model.is_owed(self, index: Int, client: Str) -> Bool {
  write = @writes[index]
  has(@settled, index) or @guarantees.any(guarantee => match guarantee {
    :read_your_writes => write.client == client
    :monotonic_reads => has(@read_by.get(client) else 0, index)
    :causal => write.client == client or has(@read_by.get(client) else 0, index)
    :staleness_limit(limit) => @now - write.at >= limit
    :strong => true
    :monotonic_writes | :writes_follow_reads | :consistent_prefix => false
  })
}

fn Model.must_precede(self, earlier: Int, later: Int) -> Bool {
  is_same_author = @writes[earlier].client == @writes[later].client
  was_read = has(@writes[later].author_had_read, earlier)
  @guarantees.any(guarantee => match guarantee {
    :monotonic_writes => is_same_author
    :writes_follow_reads => was_read
    :causal => is_same_author or was_read
    :consistent_prefix => true
    :read_your_writes | :monotonic_reads | :staleness_limit(_) | :strong => false
  })
}

fn Model.version_in(self, replica: Writes, key: Str) -> Int {
  last = @writes_to(key).find_last_where(index => has(replica, index)) else return 0
  last + 1
}

pub fn Model.writes_to(self, key: Str) -> List<Int> {
  List.filled_by(@writes.size, index => index).filter(index => @writes[index].key == key)
}

fn has(writes: Writes, index: Int) -> Bool { ((writes >> index) & 1) == 1 }

// The rest of this file makes up the stories that the package and the model are both told.

pub type Step =
  | put(Text, Text)
  | delete(Text, Text)
  | get(Text, Text)
  | list(Text, Text)
  | get_tagged(Text, Text)
  | put_if(Text, Text, Int)
  | delete_if(Text, Text, Int)
  | put_if_missing(Text, Text)
  | get_strong(Text, Text)
  | get_tagged_strong(Text, Text)
  | list_strong(Text, Text)
  | advance
  | settle
  | settle_under(Text)

// The values that a step showed, and the model after it.
pub data Branch { values: List<Int?>, after: Model }

// Each legal way for a step to go, from the oldest answer to the newest.
pub fn Model.branches(self, step: Step) -> List<Branch> {
  var after = copy self, values = List<Int?>()
  match step {
    :put(client, key) => after.put(client, key)
    :delete(client, key) => after.delete(client, key)
    :put_if(client, key, tag) => _ = after.put_if(client, key, tag)
    :delete_if(client, key, tag) => _ = after.delete_if(client, key, tag)
    :put_if_missing(client, key) => _ = after.put_if_missing(client, key)
    :advance => after.advance(1s)
    :settle => after.settle()
    :settle_under(prefix) => after.settle_under(prefix)
    :get_strong(client, prefix)
      | :get_tagged_strong(client, prefix)
      | :list_strong(client, prefix) => values = after.read_strong(client, prefix)
    :get(client, prefix) | :get_tagged(client, prefix) | :list(client, prefix) => {
      return @branches_of_read(client, prefix)
    }
  }

  [Branch { values, after }]
}

fn Model.branches_of_read(self, client: Str, prefix: Str) -> List<Branch> {
  keys = all_keys.filter(key => key.starts_with(prefix))
  @legal_answers(client, keys).keys().sorted_by(versions => versions.sum()).map(versions => {
    var after = copy self
    for index, key in keys { after.read(client, key, versions[index]) }
    values = List.filled_by(keys.size, index => @value_at(keys[index], versions[index]))
    Branch { values, after }
  })
}

// In order, as a listing has them.
pub const all_keys: List<Text> = ["a/1", "a/2", "b"]
pub const clients: List<Text> = ["ann", "bo", "cy"]
pub const prefixes: List<Text> = ["", "a/", "a/1", "a/2", "b", "c"]

// Key a/1 is missing at first.
pub const initial: Map<Text, Int> = Map.of_pairs([("a/2", 0), ("b", 0)])

// Each write doubles the model's work.
const max_writes = 7

// Generated lists are mostly too short for a chain of causes, so a seed makes these.
pub fn story(edit rng: random.Rng, size: Int) -> List<Step> {
  var steps = List<Step>()
  while steps.size < size {
    client = clients[rng.below(clients.size)]
    key = all_keys[rng.below(all_keys.size)]
    may_write = steps.count(step => step is :put(_, _) | :delete(_, _)) < max_writes
    steps.push(match rng.below(32) {
      0 => :settle
      1..=3 => :advance
      4..=10 if may_write => :put(client, key)
      11..=13 if may_write => :delete(client, key)
      14..=16 => :list(client, "")
      17..=18 => :list(client, "a/")
      19..=20 => :settle_under(prefixes[rng.below(prefixes.size)])
      else => :get(client, key)
    })
  }

  List.filled_by(size, at => if rng.chance(0.3) {
    vary(edit rng, steps[at], steps[..at])
  } else {
    steps[at]
  })
}

// The tagged, conditional or strong form of a step. A tag is often right, and otherwise close.
fn vary(edit rng: random.Rng, step: Step, earlier: [Step]) -> Step {
  error = [-1, 0, 0, 0, 1][rng.below(5)]
  match step {
    :put(client, key) => match rng.below(3) {
      0 => :put_if_missing(client, key)
      else => :put_if(client, key, count_writes(earlier, key) + error)
    }
    :delete(client, key) => :delete_if(client, key, count_writes(earlier, key) + error)
    :get(client, key) => match rng.below(4) {
      0 => :get_strong(client, key)
      1 => :get_tagged_strong(client, key)
      else => :get_tagged(client, key)
    }
    :list(client, prefix) => :list_strong(client, prefix)
    else => step
  }
}

fn count_writes(steps: [Step], key: Str) -> Int {
  steps.count(step => step is :put(_, written) | :delete(_, written) and written == key)
}

// Every mix of the separate guarantees, with and without a limit of two advances of a second.
pub fn every_mix() -> List<List<Guarantee>> {
  separate: List<Guarantee> = [
    :read_your_writes,
    :monotonic_reads,
    :monotonic_writes,
    :writes_follow_reads,
    :consistent_prefix,
    :staleness_limit(2s),
  ]

  var mixes: List<List<Guarantee>> = [[]]
  for guarantee in separate { mixes += mixes.map(mix => mix + [guarantee]) }
  mixes + [[:causal], [:strong]]
}
