# Reviews

## 2027-01-07, of a444d12
One bug, which is about time. I saw no wrong answer and no wrong diagnosis.

I made about 3,000 random programs of 13 calls, which depend on earlier answers, and compared their
47,000 runs and 587 diagnoses with a model of my own. They had every kind of call, mixed guarantees,
and nested, empty and non-ASCII keys. I also tried extreme settings, large inputs, and the gaps that
are listed below. Times are for a built program, with default settings unless others are given.

### Bug: a small test takes minutes on a large `initial` that it never touches
- **Input:** `initial` has 100,000 keys, "fixture/0" and so on. Ann puts "rows/0" to "rows/9", and
  bo gets each of them. Ann then gets "rows/1", and the logic fails if it's missing. Call `check`.
- **Right answer:** the diagnosis, within seconds. The logic is 21 calls and reads no fixture, so
  its runs are the same as with an empty `initial`, where they take 0.06 seconds. README.md's list
  of what's slow doesn't have `initial`.
- **What it did:** it gave the right diagnosis after 172 seconds. With 10,000 keys it took 12.

### For the owner to decide
README.md or NOTES.md allows each of these, but they could hurt a user. The worst is first.

1. **Following the advice on `patience` can still give a false pass.** README.md says to set it
   higher than any count of retries, but it's used up by all of a client's stale reads of the key.
   Ann puts "job", and bo gets it 60 times and ignores the answers. He then tries 50 times, and
   fails if it's still missing. With the default of 100, `check` passes. Without the first 60 gets,
   it fails. It also passes four rounds of a put and a wait of 30 tries for it, where only the last
   round's timeout is a failure. A patience of 200 finds that one.
2. **A long test can pass though a single stale read breaks it.** Ann puts 600 rows. Bo gets them in
   order and stops at the first that's missing, which is a failure only if it's the last. `check`
   passes with seeds 0, 1 and 2. With 400 rows it fails. Only `is_exhaustive` hints at this, and
   nothing tells the user that `runs` was too low to try each read.
3. **A crowd that a stale read brings hides a later one.** Ann puts "cache" and "config". If bo
   misses the cache, 600 workers each get the config. Cy then gets it, and fails if it's missing.
   `check` passes with seeds 0, 1 and 2. With 100 workers it fails.
4. **A diagnosis of one large listing takes minutes.** Ann puts 10,000 rows, and the logic fails if
   bo's one listing is empty. That takes 307 seconds, and gives 10,000 stale reads. With 1,000 rows
   it takes 2 seconds.
5. **An endless loop behind a failure loses the diagnosis.** The logic fails if bo misses ann's put.
   Later it waits for a count that can lose an update. `check` finds the first failure, and then
   panics for `max_steps` without showing it. TICKET.md accepts this.
6. **A wait that would end can run out of steps.** Ann puts 5,000 rows, and bo lists them until he
   has them all. On `:erratic(1)`, that panics for `max_steps`. With 1,000 rows it ended on each of
   40 seeds.

### What's called proved
The claims bound how old an answer may be, but a store that was always fresh would meet them too. So
"nothing else settles" is only tested, for `settle_under` and for every other call. I found no case
where it's false.
