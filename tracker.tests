import ./guarantees { Guarantee }

fn after_ann_wrote_twice(guarantees: [Guarantee]) -> Tracker {
  var tracker = Tracker.new(Rules.of(guarantees))
  tracker.record_write("ann", "bio")
  tracker.record_write("ann", "bio")
  tracker
}

test "with no guarantee, a client may miss what it wrote and what it has read" {
  var tracker = after_ann_wrote_twice([])
  tracker.record_read("ann", "bio", 2)
  tracker.advance(1000h)
  expect tracker.oldest_allowed("ann", "bio") == 0
}

test "read_your_writes binds only the writer" {
  tracker = after_ann_wrote_twice([:read_your_writes])
  expect tracker.oldest_allowed("ann", "bio") == 2
  expect tracker.oldest_allowed("bo", "bio") == 0
}

test "monotonic_reads binds only the reader" {
  var tracker = after_ann_wrote_twice([:monotonic_reads])
  tracker.record_read("bo", "bio", 1)
  expect tracker.oldest_allowed("bo", "bio") == 1
  expect tracker.oldest_allowed("ann", "bio") == 0
}

test "a write is seen from the moment that it's as old as the limit" {
  var tracker = after_ann_wrote_twice([:staleness_limit(5s)])
  tracker.advance(5s - 1us)
  tracker.record_write("ann", "bio")
  expect tracker.oldest_allowed("bo", "bio") == 0
  tracker.advance(1us)
  expect tracker.oldest_allowed("bo", "bio") == 2
}

test "strong allows only the newest version" {
  expect after_ann_wrote_twice([:strong]).oldest_allowed("bo", "bio") == 2
}

test "writes that follow a settle can lag again" {
  var tracker = after_ann_wrote_twice([])
  tracker.settle()
  tracker.record_write("ann", "bio")
  expect tracker.oldest_allowed("bo", "bio") == 2
}
