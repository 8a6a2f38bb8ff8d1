// Puts a diagnosis into words.

import ./guarantees { Guarantee }
import ./replica { Diagnosis, Effect, ReadGroup, StaleRead }
import ./strong_reads { max_groups_in_words }

pub fn describe<V: Owned + Copy + Shown, E: Shown>(found: Diagnosis<V, E>) -> Text {
  var lines: List<Text> = ["Failed with {found.error}"]
  if found.stale_reads.is_empty() {
    lines.push("It fails with no stale read, so no guarantee will help.")
    return lines.join("\n")
  }

  lines.push("Stale reads that mattered:")
  for stale in found.stale_reads { lines.push("  {describe_read(stale)}") }

  lines.push("With each stronger guarantee:")
  for trial in found.trials {
    lines.push("  {name_of(trial.guarantee).pad_end(24)} {effect_words(trial.effect)}")
  }

  needs = found.needs.map(added => added.map(name_of).join(" and "))
  lines.push("It appears to need {needs.join(", or else ")}.")
  lines.push(describe_strong_reads(found.strong_reads))
  lines.join("\n")
}

fn describe_strong_reads(groups: [ReadGroup]) -> Text {
  if groups.is_empty() {
    return "No set of up to {max_groups_in_words} strong reads was found to help."
  }

  names = groups.map(group => match group {
    :gets(key) => "gets of \"{key}\""
    :listings(prefix) => "listings of \"{prefix}\""
  })

  "Or else make these reads strong: {names.join(", ")}."
}

fn describe_read<V: Owned + Copy + Shown>(stale: StaleRead<V>) -> Text {
  choice = stale.choice
  call = match choice.call {
    :get => "get {choice.nth} of \"{choice.key}\" gave"
    :list => "listing {choice.nth} of \"{choice.key}\" gave"
  }

  "{choice.client}'s {call} {describe_versions(stale)}. {describe_missed(stale)}"
}

fn describe_versions<V: Owned + Copy + Shown>(stale: StaleRead<V>) -> Text {
  got = describe_value(stale.got)
  newest = describe_value(stale.newest)
  if got != newest { return "{got} instead of {newest}" }
  "{got} (tag {stale.tag}) instead of {newest} (tag {stale.tag + stale.choice.behind})"
}

fn describe_missed<V: Owned + Copy>(stale: StaleRead<V>) -> Text {
  moment = if stale.missed_age == 0s { "just before" } else { "{stale.missed_age} before" }
  first = if stale.choice.behind == 1 {
    "a write"
  } else {
    "{stale.choice.behind} writes, the first"
  }

  "It missed {first} by {stale.missed_writer} {moment}."
}

fn describe_value<V: Shown>(value: V?) -> Text {
  if value is some(present) { "\"{present}\"" } else { "nothing" }
}

fn name_of(guarantee: Guarantee) -> Text { "{guarantee}" }

table effect_words(effect: Effect) -> Str {
  :helps             => "helps"
  :still_fails       => "still fails"
  :fails_another_way => "fails another way"
}
