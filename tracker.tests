import random
import ./guarantees { Guarantee }
import ./model { Model }

fn after_ann_wrote_twice(guarantees: [Guarantee]) -> Tracker {
  var tracker = Tracker.new(Rules.of(guarantees))
  tracker.record_write("ann", "bio")
  tracker.record_write("ann", "bio")
  tracker
}

test "with no guarantee, a client may miss what it wrote and what it has read" {
  var tracker = after_ann_wrote_twice([])
  tracker.record_read("ann", "bio", 2)
  tracker.advance(1000h)
  expect tracker.oldest_allowed("ann", "bio") == 0
}

test "read_your_writes binds only the writer" {
  tracker = after_ann_wrote_twice([:read_your_writes])
  expect tracker.oldest_allowed("ann", "bio") == 2
  expect tracker.oldest_allowed("bo", "bio") == 0
}

test "monotonic_reads binds only the reader" {
  var tracker = after_ann_wrote_twice([:monotonic_reads])
  tracker.record_read("bo", "bio", 1)
  expect tracker.oldest_allowed("bo", "bio") == 1
  expect tracker.oldest_allowed("ann", "bio") == 0
}

test "a write is seen from the moment that it's as old as the limit" {
  var tracker = after_ann_wrote_twice([:staleness_limit(5s)])
  tracker.advance(5s - 1us)
  tracker.record_write("ann", "bio")
  expect tracker.oldest_allowed("bo", "bio") == 0
  tracker.advance(1us)
  expect tracker.oldest_allowed("bo", "bio") == 2
}

test "strong allows only the newest version" {
  expect after_ann_wrote_twice([:strong]).oldest_allowed("bo", "bio") == 2
}

test "writes that follow a settle can lag again" {
  var tracker = after_ann_wrote_twice([])
  tracker.settle()
  tracker.record_write("ann", "bio")
  expect tracker.oldest_allowed("bo", "bio") == 2
}

test "monotonic_writes lets nobody list a write without its author's earlier ones" {
  var tracker = Tracker.new(Rules.of([:monotonic_writes]))
  tracker.record_write("ann", "photo")
  tracker.record_write("cy", "song")
  tracker.record_write("ann", "album")
  expect tracker.reconcile("bo", ["album", "photo", "song"], [1, 0, 0]) == [1, 1, 0]
}

test "causes pass from client to client" {
  var tracker = Tracker.new(Rules.of([:causal]))
  tracker.record_write("ann", "question")
  tracker.record_read("bo", "question", 1)
  tracker.record_write("bo", "answer")
  tracker.record_read("cy", "answer", 1)
  tracker.record_write("cy", "thanks")
  expect tracker.oldest_allowed("di", "question") == 0
  tracker.record_read("di", "thanks", 1)
  expect tracker.oldest_allowed("di", "question") == 1
}

// What the tracker makes of each combination of versions that could be wanted.
fn possible_answers(tracker: Tracker, client: Str, keys: [Text]) -> List<List<Int>> {
  var combinations: List<List<Version>> = [[]]
  for key in keys {
    var longer = List<List<Version>>()
    for version in tracker.oldest_allowed(client, key)..=tracker.history.newest(key) {
      longer += combinations.map(wanted => wanted + [version])
    }

    combinations = longer
  }

  combinations.map(wanted => tracker.reconcile(client, keys, wanted).map(version => Int(version)))
}

fn read_both(edit tracker: Tracker, edit plain: Model, client: Str, keys: [Text], pick: Int) {
  answers = possible_answers(tracker, client, keys)
  expect Set.of(answers) == plain.legal_answers(client, keys)
  for index, version in answers[pick % answers.size] {
    tracker.record_read(client, keys[index], version)
    plain.read(client, keys[index], version)
  }
}

test "it allows exactly the answers that the model does" (seed: Int) {
  set_time_limit(120s)
  var rng = random.new(seed)
  for guarantees in model.every_mix() {
    var tracker = Tracker.new(Rules.of(guarantees)), plain = Model.new(guarantees)
    for step in model.story(edit rng, 24) {
      match step {
        :put(client, key) => {
          tracker.record_write(client, key)
          plain.put(client, key)
        }
        :delete(client, key) => {
          tracker.record_write(client, key)
          plain.delete(client, key)
        }
        // A tracker doesn't know which kind of call a read came from.
        :get(client, key)
            | :get_tagged(client, key)
            | :get_strong(client, key)
            | :get_tagged_strong(client, key) => {
          read_both(edit tracker, edit plain, client, [key], rng.below(1000))
        }
        :list(client, prefix) | :list_strong(client, prefix) => {
          keys = model.all_keys.filter(key => key.starts_with(prefix))
          read_both(edit tracker, edit plain, client, keys, rng.below(1000))
        }
        :put_if(client, key, tag) => if plain.put_if(client, key, tag) is not none {
          tracker.record_write(client, key)
        }
        :delete_if(client, key, tag) => if plain.delete_if(client, key, tag) is not none {
          tracker.record_write(client, key)
        }
        :put_if_missing(client, key) => if plain.put_if_missing(client, key) is not none {
          tracker.record_write(client, key)
        }
        :advance => {
          tracker.advance(1s)
          plain.advance(1s)
        }
        :settle => {
          tracker.settle()
          plain.settle()
        }
        :settle_under(prefix) => {
          for key in model.all_keys.filter(key => key.starts_with(prefix)) {
            tracker.settle_key(key)
          }

          plain.settle_under(prefix)
        }
      }
    }
  }
}
