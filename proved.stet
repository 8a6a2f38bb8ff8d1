// This file is only here for its proofs, and the package's users can't import it.

import ./replica { Replica }

// After a settle, one client's get and another's listing both give what the contents were before.
pub fn clients_agree_once_settled(
  edit store: Replica<Int>,
  getter: Str,
  lister: Str,
  key: Str,
) -> Bool {
  claim result

  contents = store.contents()
  store.settle()
  got = store.get(getter, key)
  listing = store.list(lister, "")
  got == contents.get(key) and listing.get(key) == contents.get(key)
}
