import random

test "initial and added keys are found once each, in order" (seed: Int) {
  var rng = random.new(seed)
  initial = List.filled_by(rng.below(20), _ => "{rng.below(30)}")
  added = List.filled_by(rng.below(20), _ => "{rng.below(30)}")
  var index = KeyIndex.of(initial)
  for key in added { index.add(key) }

  all = Set.of(initial + added).keys().sorted()
  for prefix in ["", "1", "21", "x"] {
    expect index.under(prefix) == all.filter(key => key.starts_with(prefix))
  }
}
