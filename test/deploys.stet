// Checks settle_under on a store that takes all of its default steps. It would take hours if each
// call went through the writes that had already settled.

import replica { Guarantee, Setup }

// Each deploy takes six steps.
const deploy_count = 500_000
const client_count = 20

data StaleSetting { deploy: Int }
data WrongOrder { deploy: Int, got: Int? }

fn check_at_size(guarantees: [Guarantee], is_ordered: Bool) {
  var store = Setup<Int> { guarantees, patience: deploy_count }.start(:oldest)
  for deploy in 1..=deploy_count {
    client = "client {deploy % client_count}"
    store.put(client, "orders/last", deploy)
    store.put(client, "config/rate", deploy)
    store.put(client, "orders/last", -deploy)
    store.settle_under("config/")
    if store.get("bo", "config/rate") != deploy { fail StaleSetting { deploy } }
    got = store.get("cy", "orders/last")
    if got != if is_ordered { some(deploy) } else { none } { fail WrongOrder { deploy, got } }
  }
}

fn main() {
  check_at_size([], is_ordered: false)
  check_at_size([:causal], is_ordered: true)
  check_at_size([:consistent_prefix], is_ordered: true)
}
