// Picks among the versions that a read may legally be given.

import random
import ./history { Version }

pub type Count = Int where it >= 1

pub type Strategy =
  // Always the oldest version that's allowed.
  | oldest
  // A mix of old and new versions, which the seed decides.
  | erratic(Int)

pub data Offer { oldest: Version, newest: Version } where oldest <= newest

// How one client is treated when it reads one key.
type Habit {
  stale_chance: F64,
  stale_in_a_row: Size = 0,
  // The newest version when patience last ran out. Nothing older is picked again.
  caught_up_to: Version = 0,
}

pub type Chooser {
  strategy: Strategy,
  patience: Count,
  rng: random.Rng,
  // The share of an erratic chooser's habits that are ever stale.
  lagging_share: F64,
  habits: Map<(Text, Text), Habit> = Map(),
}

pub fn Chooser.new(strategy: Strategy, patience: Count) -> Chooser {
  var rng = random.new(if strategy is :erratic(seed) { seed } else { 0 })
  lagging_share = [0.05, 0.3, 0.6, 1.0][rng.below(4)]
  Chooser { strategy, patience, rng, lagging_share }
}

pub fn Chooser.choose(edit self, client: Str, key: Str, offer: Offer) -> Version {
  edit habit = @habits.get_or_insert_by((client, key), () => new_habit(edit @rng, @lagging_share))
  if habit.stale_in_a_row >= @patience { habit.caught_up_to = offer.newest }

  oldest = habit.caught_up_to.clamp(offer.oldest, offer.newest)
  version = match @strategy {
    :oldest => oldest
    :erratic(_) => pick_at_random(edit @rng, habit.stale_chance, oldest, offer.newest)
  }

  habit.stale_in_a_row = if version < offer.newest { habit.stale_in_a_row + 1 } else { 0 }
  version
}

// Many bugs need one key to be fresh while another stays stale through every retry. Tossing the
// same coin for each read would hardly ever find those.
fn new_habit(edit rng: random.Rng, lagging_share: F64) -> Habit {
  if not rng.chance(lagging_share) { return Habit { stale_chance: 0.0 } }
  Habit { stale_chance: [0.1, 0.5, 1.0, 1.0][rng.below(4)] }
}

fn pick_at_random(
  edit rng: random.Rng,
  stale_chance: F64,
  oldest: Version,
  newest: Version,
) -> Version {
  if oldest == newest or not rng.chance(stale_chance) { return newest }
  if rng.chance(0.5) { oldest } else { oldest + rng.below(newest - oldest) }
}
