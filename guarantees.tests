fn implies(stronger: [Guarantee], weaker: [Guarantee]) -> Bool {
  Rules.of(stronger).implies(Rules.of(weaker))
}

test "causal is the four session guarantees" {
  expect Rules.of([:causal])
    == Rules.of([:read_your_writes, :monotonic_reads, :monotonic_writes, :writes_follow_reads])
}

test "a consistent prefix orders writes, but promises a session nothing" {
  expect implies([:consistent_prefix], [:monotonic_writes, :writes_follow_reads])
  expect not implies([:consistent_prefix], [each(Guarantee.read_your_writes, :monotonic_reads)])
  expect not implies([:causal], [:consistent_prefix])
}

test "the tightest limit on staleness counts" {
  expect Rules.of([:staleness_limit(9s), :staleness_limit(2s)]).staleness_limit == 2s
  expect implies([:staleness_limit(2s)], [:staleness_limit(9s)])
  expect not implies([:staleness_limit(9s)], [:staleness_limit(2s)])
  expect not implies([:causal], [:staleness_limit(9s)])
}

test "strong implies everything" (guarantees: List<Guarantee>) {
  expect implies([:strong], guarantees)
}

test "adding guarantees takes none away" (chosen: List<Guarantee>, added: List<Guarantee>) {
  expect implies(chosen + added, chosen)
}

test "what rules have beyond others is said in few words" {
  none_yet = Rules.of([])
  expect Rules.of([:causal]).beyond(none_yet) == [:causal]
  expect Rules.of([:causal]).beyond(Rules.of([:consistent_prefix, :monotonic_reads]))
    == [:read_your_writes]
  expect Rules.of([:causal]).beyond(Rules.of([:consistent_prefix])) == [:causal]
  expect Rules.of([:consistent_prefix]).beyond(none_yet) == [:consistent_prefix]
  expect Rules.of([:causal, :staleness_limit(0s)]).beyond(none_yet) == [:strong]
}

test "what's beyond some rules makes up the difference" (
  chosen: List<Guarantee>,
  more: List<Guarantee>,
) {
  added = Rules.of(chosen + more).beyond(Rules.of(chosen))
  expect implies(chosen + added, chosen + more) and implies(chosen + more, chosen + added)
}

test "strengthenings come strongest first, and end with the rules themselves" {
  rules = Rules.of([each(Guarantee.staleness_limit(1s), :monotonic_writes, :causal)])
  all = rules.strengthenings()
  expect all.last() == rules and all.all(stronger => stronger.implies(rules))
  for index, later in all {
    expect not all[..index].any(earlier => later.implies(earlier))
  }

  expect Rules.of([]).strengthenings().size == 20
}
