import system { FakeLog, FakeStdout }
import ./gallery { DeadLink }

test "the gallery needs monotonic reads and writes, and passes with them" {
  var stdout = FakeStdout.new()
  code = with Console = edit stdout, Log = FakeLog.new() { main() }
  expect code == 0
  printed = stdout.out.utf8_lossy()
  expect printed.contains("It appears to need monotonic_reads and monotonic_writes.\n")
  expect printed.ends_with("No failure in all 3 runs.\n")
}

test "a diagnosis can be replayed" {
  setup = Setup<Text> {}
  expect setup.check(publish_and_browse) fails Diagnosis {
    needs: [[:monotonic_reads, :monotonic_writes]],
    ..,
  }

  _ = setup.check(publish_and_browse) catch Diagnosis(found) {
    var store = setup.start(:replay(found.choices()))
    expect publish_and_browse(edit store) fails DeadLink { photo: "photos/heron", .. }
    return
  }
}
