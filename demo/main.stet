// Finds out what the gallery needs of its bucket, and then checks it on a bucket that has that.

import replica { Diagnosis, Replica, Setup, Store }
import ./gallery { Bucket }

// One client's connection to the fake store.
type Connection { client: Text }

Connection is Bucket {
  fn save(self, name: Str, contents: Str) { Store<Text>.put(@client, name, contents) }
  fn load(self, name: Str) -> Text? { Store<Text>.get(@client, name) }
  fn names(self, folder: Str) -> List<Text> { Store<Text>.list(@client, folder).keys() }
}

fn publish_and_browse(edit store: Replica<Text>) {
  with Store = edit store {
    with Bucket = Connection { client: "ann" } {
      gallery.publish("heron", "a heron at dawn")
      gallery.publish("otter", "an otter asleep")
    }

    with Bucket = Connection { client: "bo" } { _ = gallery.front_page() }
  }
}

fn show_verdict(setup: Setup<Text>) {
  Console.print("Under {setup.guarantees}:")
  coverage = setup.check(publish_and_browse) catch Diagnosis(found) {
    Console.print("{found}\n")
    return
  }

  extent = if coverage.is_exhaustive { "all" } else { "a sample of" }
  Console.print("No failure in {extent} {coverage.runs} runs.")
}

fn main() {
  show_verdict(Setup { guarantees: [:read_your_writes] })
  show_verdict(Setup { guarantees: [:monotonic_reads, :monotonic_writes] })
}
