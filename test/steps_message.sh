#!/bin/sh
# Checks what a user's test prints when it runs out of steps. Only a test that fails shows a panic's
# values, so this writes some and runs them.
set -eu

mkdir -p tmp
tests=tmp/steps_message.tests
trap 'rm -f "$tests"' EXIT
cat > "$tests" <<'END'
import replica { Setup }

test "lost update" {
  set_time_limit(120s)
  _ = Setup<Int> {}.check((edit store) => {
    for index in 0..3 {
      worker = "worker {index}"
      store.put(worker, "done", 1 + (store.get(worker, "done") else 0))
    }

    while store.get("boss", "done") != 3 { store.advance(100ms) }
  })
}

test "endless pings" {
  var store = Setup<Int> { max_steps: 1000 }.start(:oldest), index = 0
  loop {
    store.put("probe", "ping/{index}", index)
    if store.get("watcher", "ping/{index}") is not none { break }
    index += 1
  }
}

test "listings" {
  var store = Setup<Int> { max_steps: 3 }.start(:oldest)
  store.put("ann", "job", 1)
  loop { _ = store.list("bo", "") }
}
END

# Takes a test's title, and the stale reads that it has to print, with no others.
expect_stale_reads() {
  printed=$(stet test "$tests" --only "$1" 2>&1) || true
  reads=$(echo "$printed" | grep -o 'client: [^}]*nth: [0-9]*') || true
  if ! echo "$printed" | grep -q 'Panic.*max_steps' || [ "$reads" != "$2" ]; then
    printf 'Expected a panic that names max_steps, with:\n%s\nGot:\n%s\n' "$2" "$printed"
    exit 1
  fi
}

expect_stale_reads "lost update" 'client: "worker 1", call: get, key: "done", nth: 1'
expect_stale_reads "endless pings" \
  "$(printf 'client: "watcher", call: get, key: "ping/%s", nth: 1\n' 0 1 2 3 4 5 6 7 8 9)"
expect_stale_reads "listings" "$(printf 'client: "bo", call: list, key: "job", nth: %s\n' 1 2)"
