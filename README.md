# The Least Helpful Replica

This package is a fake eventually consistent store for tests. Code that works against an instantly
consistent fake can fail once real reads lag behind writes. Here you choose the guarantees that your
real store gives, and the fake gives the most awkward answers that they allow. If your code fails,
the package finds the stale reads that mattered, and the guarantees that your code appears to need.

## Running a check
Add the package with `stet add DIR local/replica`, where DIR is this folder. It needs no
permissions. Then save this as profile.tests, and run `stet test profile.tests`.

```stet
import local/replica { Diagnosis, Replica, Setup }

data EditVanished {}

// Ann saves her bio, and expects to see it on the next page.
fn edit_profile(edit store: Replica<Text>) {
  store.put("ann", "bio", "Birdwatcher")
  if store.get("ann", "bio") != "Birdwatcher" { fail EditVanished {} }
}

test "editing a profile is safe on our store" {
  coverage = Setup<Text> { guarantees: [:read_your_writes] }.check(edit_profile)
  expect coverage.is_exhaustive
}

test "it wouldn't be on a weaker one" {
  report = """
    Failed with EditVanished
    Stale reads that mattered:
      ann's get 1 of "bio" gave nothing instead of "Birdwatcher". It missed a write by ann just before.
    With each stronger guarantee:
      read_your_writes         helps
      monotonic_reads          still fails
      monotonic_writes         still fails
      writes_follow_reads      still fails
      consistent_prefix        still fails
      causal                   helps
      strong                   helps
    It appears to need read_your_writes.
    Or else make these reads strong: gets of "bio".
    """

  expect Setup<Text> {}.check(edit_profile) fails Diagnosis(found) and "{found}" == report
  expect Setup<Text> {}.check(edit_profile) fails Diagnosis { needs: [[:read_your_writes]], .. }
}
```

`check` runs your logic many times, each on a new store with other legal answers. A read is *fresh*
if it gets the newest version of its key, and *stale* if it gets an older one. The first run is the
*all-fresh run*, in which no read is stale, and the later ones try stale reads. If no run fails,
`check` returns a `Coverage`, which has the count of `runs`, and says `is_exhaustive` if they had
every legal combination of answers.

Your logic has to follow two rules.

- **It has to use `fail` when something is wrong.** A panic or a false `expect` ends the whole test,
  with no diagnosis.
- **Given the same answers, it has to do the same things.** So seed its random ids, and keep nothing
  from one run to the next. If `check` notices a difference, it fails with `Unrepeatable`.

If your code reaches its storage through a port of its own, start from demo/main.stet, which
`stet run demo/main.stet` builds and runs.

## Reading a diagnosis
If a run fails, `check` cuts it down to the stale reads that mattered. It searches again under each
mix of stronger guarantees and with some reads made strong, and then fails with a `Diagnosis`. In a
string, that becomes the report in the example, which gives these fields in order.

- `error` is what your logic failed with.
- `stale_reads` are the ones that mattered, so the failure goes away if any one of them is fresh. A
  stale read that only made your logic ask again is left out. "Ann's get 1" is her first get of that
  key in the run that the diagnosis's `choices()` replay, where such a wait takes one try. If a
  read's two values print the same, each is followed by its tag, which counts the key's writes, as
  in `gave "1" (tag 1) instead of "1" (tag 2)`.
- `trials` say what each stronger guarantee does by itself. It "helps" if no failure was found. The
  logic "still fails" if the same stale reads break it, as far as they're still legal, and it "fails
  another way" if only others do.
- `needs` has lists of guarantees to add to yours. Any one list will do, and it takes all that's in
  that list.
- `strong_reads` are the reads that you could make strong instead. `:gets(key)` stands for all gets
  of that key, tagged or not, and `:listings(prefix)` for all listings with exactly that prefix, by
  any client. With all of those strong, and only the guarantees that you chose, a search finds no
  failure. With any one left out, some run fails, though maybe not the one that's reported.

If your logic fails with no stale read, the report says so, and the diagnosis has no stale reads, no
needs and no strong reads.

## The store
Keys are text, and values are any type that can be copied. A client is any name.

| Call | What it does |
|-|-|
| `put(client, key, value)`, `delete(client, key)` | Writes. Of two writes to a key, the later wins. |
| `get(client, key)` | Returns a value that may be old, or none. |
| `list(client, prefix)` | Returns a Map in order of key, which may be outdated. |
| `get_tagged(client, key)` | A get that returns a `Tagged`, with the `value` or none, and that version's `tag`. |
| `put_if(client, key, tag, value)`, `delete_if(client, key, tag)` | Write if that's the key's newest tag. Return the new tag, or none if refused. |
| `put_if_missing(client, key, value)` | The same, if the key's newest version is missing or deleted. |
| `get_strong`, `get_tagged_strong`, `list_strong` | Answer as their plain calls do, but always with the newest. |
| `advance(5s)`, `elapsed()` | Moves or reads the store's clock. Nothing else moves it. |
| `settle()` | Brings every write so far to every replica. |
| `settle_under(prefix)` | The same, for each write so far to a key that begins with the prefix. |
| `contents()` | Returns what the store will hold once it settles, for your assertions. |
| `guarantees()` | Returns what the store promises, in the fewest words. In a diagnosis, that may be more than you chose. |
| `choices()`, `stale_reads()` | Return the stale reads so far, to replay or to inspect. |

### Making a single run
For a single run, call `setup.start()`, which always gives the oldest answer that it may,
`setup.start(:erratic(seed))` or `setup.start(:replay(choices))`. A diagnosis has `choices()` too,
and they can be saved as JSON.

```stet
test "one run, and its replay" {
  setup = Setup<Int> { initial: Map.of_pairs([("stock", 3)]) }
  var store = setup.start()
  store.put("ann", "stock", 2)
  expect store.get("bo", "stock") == 3
  store.settle()
  expect store.get("bo", "stock") == 2

  var again = setup.start(:replay(store.choices()))
  again.put("ann", "stock", 2)
  expect again.get("bo", "stock") == 3
}
```

### Settling some keys
```stet
test "a deploy waits for its settings, while orders still lag" {
  var store = Setup<Int> {}.start()
  store.put("ann", "orders/1", 20)
  store.put("ops", "config/rate", 5)
  store.settle_under("config/")
  expect store.get("bo", "config/rate") == 5
  expect store.get("bo", "orders/1") is none
}
```

`settle_under` covers deletes and conditional writes too, and later writes can lag again. It's no
client's read or write, doesn't move the clock and is never among the choices.

Your guarantees still hold, so one about the order of writes can bring other keys along. Under
`:consistent_prefix`, bo would find that order, since no replica has the rate without it. Under
`:monotonic_writes`, he would if "ops" had put it. Nothing else settles.

### Conditional writes and strong reads
A version's tag is the count of writes to its key up to it, deletes included. A key begins at tag 0,
there or missing. A stale read has the `tag` that it got.

```stet
data LostUpdate {}

fn add_one(edit store: Replica<Int>, client: Str) {
  store.put(client, "n", 1 + (store.get(client, "n") else 0))
}

fn add_one_safely(edit store: Replica<Int>, client: Str) {
  loop {
    got = store.get_tagged(client, "n")
    if store.put_if(client, "n", got.tag, 1 + (got.value else 0)) is not none { return }
  }
}

fn count_to_two(edit store: Replica<Int>, add: fn(edit Replica<Int>, Str)) {
  for client in ["ann", "bo"] { add(edit store, client) }
  if store.contents().get("n") != 2 { fail LostUpdate {} }
}

test "a counter loses an update, until its write is conditional" {
  expect Setup<Int> {}.check((edit store) => count_to_two(edit store, add_one)) fails Diagnosis {
    needs: [[:strong]],
    strong_reads: [:gets("n")],
    ..,
  }

  _ = Setup<Int> {}.check((edit store) => count_to_two(edit store, add_one_safely))
}
```

A conditional write that goes through can lag like any other write. It isn't a read, so a client
that's refused may go on seeing the old value, even under `:causal`. A loop like that one is a wait,
which ends with the store's `patience`, as described under "The settings".

A client has read what a strong read showed it, with all that your guarantees make of that. But the
read settles nothing, so without `:monotonic_reads` that client's next plain get may be stale again.
Strong reads play no part in choices or patience.

## The guarantees
Each get or listing is answered by some replica, which has some of the writes. With no guarantee,
any replica may answer, so a client can even go back in time.

| Guarantee | The replica that answers has |
|-|-|
| `:read_your_writes` | this client's writes |
| `:monotonic_reads` | the writes that this client has read |
| `:monotonic_writes` | with each write, its author's earlier writes |
| `:writes_follow_reads` | with each write, the writes that its author had read |
| `:causal` | all four of those |
| `:consistent_prefix` | with each write, everyone's earlier writes |
| `:staleness_limit(5s)` | each write that's at least that old |
| `:strong` | every write |

The next read may go to another replica. So a guarantee about the order of writes shapes a single
listing, but only carries over to later reads together with `:monotonic_reads` or
`:read_your_writes`.

## The settings
| Field of `Setup` | Default | What it sets |
|-|-|-|
| `guarantees` | none | What the store promises. |
| `initial` | empty | What every replica begins with. |
| `patience` | 100 | How many stale reads of a key a client gets before it catches up. |
| `runs` | 1000 | The most runs that one search makes. |
| `seed` | 0 | Which random runs are among those. |
| `max_steps` | 3,000,000 | How many steps a store may take. |

### Choosing `patience` and `runs`
Patience brings code that waits for a write to an end. After that many stale reads of a key, a
client catches up with it. After that many clients have had one, new clients begin caught up with
it, so a wait ends even as a new client on each try. In a check, clients that read a key in the
all-fresh run don't use up the patience for others, however many they are, unless they really wait
for it. Clients that only come because of a stale read do use it up, since they look like a wait.

**Set `patience` higher than any count of retries in your code, and allow ten `runs` for each get
and listing of the all-fresh run.** The default is enough for 100 of those, and strong reads don't
count. Then, with any seed and however many keys are listed, `check` tries each get and listing in
two ways, while every other read is fresh.

- That one call is as old as it may be.
- Its client lags from there. Its gets of that key, or its listings of that prefix, are as old as
  they may be for `patience` such calls. So a retry gets all of your patience.

**In the cases below, set `patience` higher than the retries plus all of that client's earlier reads
of the key.**

- You chose `:monotonic_reads` or `:causal`. A client that has seen a write can't miss it later, so
  its earlier reads have to be stale too.
- The all-fresh run has more gets and listings than a tenth of `runs`.
- The failure takes other stale reads too.
- You start the store yourself.

That's because each of a client's stale reads of a key uses up its patience for that key, by get or
by listing, even if the answer is ignored or the wait ends well. Neither a fresh read nor a new
write starts the count again, but only running out does. In a check, a stale listing that the
all-fresh run doesn't make also counts for each of its keys that could have been stale.

### Counting steps
Some loops never end, such as one that writes something new on each try and waits to see that, or
one that waits for a count that has lost an update. `max_steps` stops those.

Each put, delete or get of any kind is one step, even if it's refused, and so is each advance and
`settle()`. A listing, strong or not, is one for each key that it reads, even a deleted one, and at
least one. `settle_under` takes the steps of a listing of its prefix. Each store counts its own
steps, so each run of a check begins at none. The call that would go past the limit panics, and a
test then prints the run's first ten stale reads. Raise the limit if your test really is that long.

## Limits
### What a check can miss
- A pass is only evidence, unless its `Coverage` says `is_exhaustive`. The same goes for "helps".
- Your logic sets the order of the clients' calls, and a check doesn't search other orders.
- Real stores with skewed clocks, or that keep both of two writes, aren't imitated.

### Where a diagnosis falls short
- A wait's try is only left out if the logic is seen to fail without it. So one can stay among the
  stale reads where the count of tries reshuffles your later calls, or where a poll of fixed length
  takes uneven turns with other reads.
- `strong_reads` is empty if the diagnosis gave up because ten entries weren't enough. A short list
  may exist even then.
- A diagnosis always looks for `strong_reads`, which runs your logic past the reported failure. So a
  panic or an endless loop that lies behind that failure ends the test too, with no diagnosis.

### Waits that run out of steps
Patience is for each client and key, so even a wait that would end can reach the default
`max_steps`. That can happen to one that gets hundreds of keys on each try, or that lists tens of
thousands. A pool of 50 clients that waits for just 40 keys can reach it too. On an `:erratic` store
that you start, listing a thousand keys can be enough.

### Time and memory
A million calls by 20 clients take from under a second to about ten seconds, if each listing has
just a few keys. These are slower:

- A listing takes time for each key that has ever been under its prefix, even a deleted one.
- Under the guarantees that follow causes, time and memory can grow with clients times writes, so
  thousands of clients are slow.
- Under `:monotonic_writes` or `:writes_follow_reads`, with neither `:monotonic_reads` nor
  `:consistent_prefix`, a stale listing can take time for every call before it. A run of 100,000
  calls, a tenth of them listings, can take ten seconds.

`check` and `start` each copy and index `initial` once. The runs of a check share that copy, so keys
that a run never reads or writes don't slow it. But `contents()` returns every key, and so takes
time for each.

A diagnosis takes about 20 searches, and more if it has to find a limit on staleness. It also takes
a few runs for each stale read that mattered, and a search or two for each strong read that it
tries. So a diagnosis of 60 waits for listings can take over a minute. For values, it takes a few
times the memory that your test stores, plus those that it reports.

## What's proved
The proofs are about the store's calls, for values of Text and of Int. They leave three gaps.

- They show that an answer is never too old, but not that it's ever stale. So it's only tested that
  nothing reaches a replica sooner than it has to.
- They don't cover `check`, apart from its limit on steps. Even that its stores begin with your
  guarantees and `initial` contents is only tested.
- They don't rule out a panic or an endless loop.

These hold for any store that you `start`.

- A get or a listing only shows what a key began as, or what a write made it.
- It never misses a write that your guarantees promise the client, even through a chain of other
  clients' reads and writes. A client that was shown a deletion has read that write too.
- One replica could have all the entries of a listing at once.
- `contents()` has each key's newest value. After `settle()`, every get and listing agrees with it,
  until the next write.
- `settle_under` settles every key under its prefix. It's no client's read, and it changes no value,
  tag, choice or patience, nor the clock. That other keys can still lag is only tested.
- A tagged get's value is what the version with that tag held.
- A conditional write goes through exactly when its condition is true of the newest version. It then
  makes the key's next version and returns its tag, and otherwise writes nothing. It's never a read.
- A strong read agrees with `contents()`, and its client has then read what it showed. It writes
  nothing, and plays no part in choices or patience.
- Each call takes the steps that are given above, and no store takes more than `max_steps`. A store
  never holds more writes and stale reads than it has taken steps.

Those proofs share one definition of what each guarantee promises. In case that's mistaken,
proved.stet also proves the cases below from calls and their answers alone. They're for a store of
Int with any strategy, and some use fixed names for their clients and keys. Other calls may come in
between, if they don't write the same keys.

- Under `:read_your_writes`, a client gets what it put.
- Under a limit on staleness, another client gets a put right after an `advance` by that limit.
- Under `:strong`, a get agrees with `contents()`.
- Under `:monotonic_reads`, once a client's listing shows that a key of `initial` was deleted, its
  gets don't find that key again.
- Under `:causal`, a client that gets a reply can then get the question that its author had read,
  where both keys began as missing.
- A `put_if` or `delete_if` with the tag from a strong get goes through.
- After `settle_under`, any client's get or listing of a key under that prefix agrees with
  `contents()`.
- Under `:monotonic_writes`, once `settle_under` has settled a put, another client gets its author's
  earlier put outside the prefix.

These two hold even if the calls in between do write the key.

- Of two conditional writes with the same key and tag, at most one goes through.
- A conditional write with the tag from a get either replaces just the value that the get showed, or
  leaves the key as it was.

## What's checked at run time
- The clock never goes back, or past about 36,000 years. `advance` panics instead.
- `check` replays a failure before it reports it, and fails with `Unrepeatable` if it's gone.

## What's only tested
Nothing is proved about how stale an answer is chosen to be, or about the search, the reduction and
the diagnosis.

- The store can give every legal answer, and an exhaustive search makes each legal run once. Both
  are compared with a model that tries every set of up to seven writes, deletes included, under
  every mix of guarantees.
- Within a tenth of `runs`, a search tries each get and listing at its oldest, with the rest fresh.
  It also has each one's client lag from there for all of its patience. Both are compared with the
  same model.
- Erratic stores can list what the store held at any moment of its past, where that's legal.
- A listing and `contents()` are in order of key.
- Replaying recorded choices gives the same answers, in short runs and in runs of a million calls.
- A reduced failure happens, with the error that's reported, and needs each of its stale reads.
- A diagnosis lists no try of a wait, whether that's by gets, listings or conditional writes, and as
  one client, a pool or a new one on each try. The exception is under "Limits".
- A diagnosis holds no copy of a value for a stale read that it doesn't report.
- Keys of `initial` that a run of a check never touches don't slow it.
- Each retry under stronger guarantees keeps the rest of your setup.
- Where searches are exhaustive, logic passes under just the guarantees that cover one of its
  `needs`, and each trial has its true effect. Where they aren't, no need and no trial that helps is
  covered by guarantees that failed in some run.
- Logic that's rewritten with the `strong_reads` passes a check, and some run fails with any one
  left out. No run that the diagnosis saw fail, and that your guarantees allow, had them all fresh.
- `settle_under` leaves every other answer possible that your guarantees allow, which is compared
  with the model. With the empty prefix it gives the same answers as `settle()`, and with one that
  no written key has, it changes none.
- A strong read settles nothing, and doesn't count toward the tenth of `runs`.
- Code that waits for a write that was made comes to an end, as one client or as a new one on each
  try. So does a loop that gets a tag and tries its write again. In a check, a wait for a listing
  doesn't take more tries for having more keys.
- In a check, clients that read in the all-fresh run and don't wait hide no stale read after them.
- A run that stays within `max_steps` doesn't panic for it, and gets the same answers as with a
  higher limit. A test that goes past it prints the setting's name and the first ten stale reads.
- Tasks can share a store, race to write with one tag, and settle a prefix at the same time.
