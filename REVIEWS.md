# Reviews

## 2027-01-07, of a444d12
One bug, which is about time. I saw no wrong answer and no wrong diagnosis.

I made about 3,000 random programs of 13 calls, which depend on earlier answers, and compared their
47,000 runs and 587 diagnoses with a model of my own. They had every kind of call, mixed guarantees,
and nested, empty and non-ASCII keys. I also tried extreme settings, large inputs, and the gaps that
are listed below. Times are for a built program, with default settings unless others are given.

### Bug: a small test takes minutes on a large `initial` that it never touches
- **Input:** `initial` has 100,000 keys, "fixture/0" and so on. Ann puts "rows/0" to "rows/9", and
  bo gets each of them. Ann then gets "rows/1", and the logic fails if it's missing. Call `check`.
- **Right answer:** the diagnosis, within seconds. The logic is 21 calls and reads no fixture, so
  its runs are the same as with an empty `initial`, where they take 0.06 seconds. README.md's list
  of what's slow doesn't have `initial`.
- **What it did:** it gave the right diagnosis after 172 seconds. With 10,000 keys it took 12.

### For the owner to decide
README.md or NOTES.md allows each of these, but they could hurt a user. The worst is first.

1. **Following the advice on `patience` can still give a false pass.** README.md says to set it
   higher than any count of retries, but it's used up by all of a client's stale reads of the key.
   Ann puts "job", and bo gets it 60 times and ignores the answers. He then tries 50 times, and
   fails if it's still missing. With the default of 100, `check` passes. Without the first 60 gets,
   it fails. It also passes four rounds of a put and a wait of 30 tries for it, where only the last
   round's timeout is a failure. A patience of 200 finds that one.
2. **A long test can pass though a single stale read breaks it.** Ann puts 600 rows. Bo gets them in
   order and stops at the first that's missing, which is a failure only if it's the last. `check`
   passes with seeds 0, 1 and 2. With 400 rows it fails. Only `is_exhaustive` hints at this, and
   nothing tells the user that `runs` was too low to try each read.
3. **A crowd that a stale read brings hides a later one.** Ann puts "cache" and "config". If bo
   misses the cache, 600 workers each get the config. Cy then gets it, and fails if it's missing.
   `check` passes with seeds 0, 1 and 2. With 100 workers it fails.
4. **A diagnosis of one large listing takes minutes.** Ann puts 10,000 rows, and the logic fails if
   bo's one listing is empty. That takes 307 seconds, and gives 10,000 stale reads. With 1,000 rows
   it takes 2 seconds.
5. **An endless loop behind a failure loses the diagnosis.** The logic fails if bo misses ann's put.
   Later it waits for a count that can lose an update. `check` finds the first failure, and then
   panics for `max_steps` without showing it. TICKET.md accepts this.
6. **A wait that would end can run out of steps.** Ann puts 5,000 rows, and bo lists them until he
   has them all. On `:erratic(1)`, that panics for `max_steps`. With 1,000 rows it ended on each of
   40 seeds.

### What's called proved
The claims bound how old an answer may be, but a store that was always fresh would meet them too. So
"nothing else settles" is only tested, for `settle_under` and for every other call. I found no case
where it's false.

## 2027-01-08, of 7b38a89
Two bugs, both in the diagnosis. I saw no illegal answer. The code is the same as in the review
above, whose bug is still open.

That review was mostly of short programs, so I tried tests that are too long for an exhaustive
search: repeated waits by get and by listing, conditional writes that retry, polls of up to 6,000
tries, pools of clients and large values. From a project that added the package, I also tried racing
tasks in a `check`, one `check` inside another, NaN values, odd keys in a report and in saved JSON,
and long keys in the `max_steps` message. Settings are the defaults unless others are given, and
times and memory are for a built program.

### Bug 1: a diagnosis blames dozens of stale reads that didn't matter
- **Input:** `Setup<Int> {}.check` of this logic.
  ```stet
  for i in 1..=110 {
    store.put("ann", "job", i)
    while store.get("bo", "job") != i {}
  }

  if store.get("bo", "job") != 110 { fail Broken {} }
  ```
- **Right answer:** one stale read, bo's last get. SPEC.md says that a failure is reduced to the
  stale reads that mattered. A stale read in a wait only makes bo ask again, and the logic fails
  with every wait fresh: a replay of one choice, bo's get 111 of "job" with `behind: 1`, shows it.
  With 40 rounds, the diagnosis has just the last get.
- **What it did:** it listed 32 under "Stale reads that mattered", from get 80 to get 142. The first
  31 are tries of waits that ended well. Of seeds 0 to 19, 12 gave such reads, and the longest list
  had 52. With 1,000 rounds and seed 1, it had 91. The `needs` were right.
- **One wait is enough:** ann puts 600 rows, and bo gets each. She puts "job", he waits for it, and
  the logic fails if his next get misses it. With seed 3, it blames his gets 1 and 3 of "job",
  though get 2 alone will do.

### Bug 2: a diagnosis takes 7 GB for a test that stores 50 MB
- **Input:** a `Setup<Text>`. Ann puts 50 photos of 1,000,000 bytes, and bo gets each until it's
  there. She then puts "index", bo gets it three times, and the logic fails if all three miss it.
- **Right answer:** the diagnosis, in memory that's near what the test stores. It has just the three
  reads of "index", and no photo. Without the `fail`, the same `check` peaks at 50 MB. README.md
  doesn't warn of large values.
- **What it did:** it gave the diagnosis, but peaked at 7,115 MB. With photos of 100,000 bytes, it
  took 719 MB. A machine with less to spare would run out of memory just when the test finds a bug.

### For the owner to decide
README.md allows these too, but they could hurt a user. The worse is first.

1. **A pool of clients makes a small wait run out of steps.** "ops" puts 40 settings. Each try gets
   them in order up to the first that's missing, as the next of 50 clients in turn, until one try
   finds them all. `check` panics for `max_steps`, though with one client it passes in 4 seconds.
   README.md says that a wait can reach the limit, but its example has hundreds of keys on each try.
2. **Waiting for listings makes a short test's diagnosis slow.** Ann puts 60 parts, and after each,
   bo lists them until he has them all. The logic fails if one more listing is short. That's 121
   calls when all are fresh, and takes 73 seconds. With 20 parts it takes 10.
