fn implies(stronger: [Guarantee], weaker: [Guarantee]) -> Bool {
  Rules.of(stronger).implies(Rules.of(weaker))
}

test "causal is the four session guarantees" {
  expect Rules.of([:causal])
    == Rules.of([:read_your_writes, :monotonic_reads, :monotonic_writes, :writes_follow_reads])
}

test "a consistent prefix orders writes, but promises a session nothing" {
  expect implies([:consistent_prefix], [:monotonic_writes, :writes_follow_reads])
  expect not implies([:consistent_prefix], [each(Guarantee.read_your_writes, :monotonic_reads)])
  expect not implies([:causal], [:consistent_prefix])
}

test "the tightest limit on staleness counts" {
  expect Rules.of([:staleness_limit(9s), :staleness_limit(2s)]).staleness_limit == 2s
  expect implies([:staleness_limit(2s)], [:staleness_limit(9s)])
  expect not implies([:staleness_limit(9s)], [:staleness_limit(2s)])
  expect not implies([:causal], [:staleness_limit(9s)])
}

test "strong implies everything" (guarantees: List<Guarantee>) {
  expect implies([:strong], guarantees)
}

test "adding guarantees takes none away" (chosen: List<Guarantee>, added: List<Guarantee>) {
  expect implies(chosen + added, chosen)
}
