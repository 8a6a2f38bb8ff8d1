// Makes up answers, where there's no recording to follow.

import random
import ./choices { Count }
import ./history { History, Position, Version }
import ./offers { Offer, Request, has_many_open }
import ./patience { AllFreshReads, Patience }

pub type Improviser {
  // A client's habit with a key is the chance that each of its reads is stale.
  patience: Patience<F64>,
  // Without these, each answer is as old as patience allows.
  dice: Dice?,
}

pub fn Improviser.oldest(patience: Count, all_fresh: AllFreshReads?) -> Improviser {
  Improviser { patience: Patience.new(patience, all_fresh), dice: none }
}

pub fn Improviser.erratic(seed: Int, patience: Count, all_fresh: AllFreshReads?) -> Improviser {
  Improviser { patience: Patience.new(patience, all_fresh), dice: Dice.new(seed) }
}

// Picks a version for each key of one get or listing.
pub fn Improviser.choose_all(edit self, history: History, requests: [Request]) -> List<Version> {
  // Rewinding and counting a retry both take several keys, so a get saves their time.
  if requests is [only] { return [@choose(only, rewound: none)] }

  stop = if edit @dice is some(dice) { dice.rewinder.pick_stop(history, requests) } else { none }
  versions = requests.map(request => {
    @choose(request, rewound: stop.map(position => history.version_after(position, request.id.key)))
  })

  @patience.count_retry(requests, versions)
  versions
}

fn Improviser.choose(edit self, request: Request, rewound: Version?) -> Version {
  claim request.offer.oldest <= result <= request.offer.newest

  @patience.choose(request, (edit habit, allowed) => {
    if edit @dice is some(dice) { dice.pick(edit habit, allowed, rewound) } else { allowed.oldest }
  })
}

// What's random about an erratic store.
type Dice {
  rng: random.Rng,
  // The share of habits that are ever stale.
  ever_stale_share: F64,
  rewinder: Rewinder,
}

fn Dice.new(seed: Int) -> Dice {
  var rng = random.new(seed)
  ever_stale_share = [0.05, 0.3, 0.6, 1.0][rng.below(4)]
  Dice { rng, ever_stale_share, rewinder: Rewinder.new(~seed) }
}

// A rewound version takes the place of the client's habit, but not of its patience.
fn Dice.pick(edit self, edit habit: F64?, allowed: Offer, rewound: Version?) -> Version {
  stale_chance = habit else pick_stale_chance(edit @rng, @ever_stale_share)
  habit = stale_chance

  Offer { oldest, newest } = allowed
  if rewound is some(past) { return past.clamp(oldest, newest) }
  if oldest == newest or not @rng.chance(stale_chance) { return newest }
  if @rng.chance(0.5) { oldest } else { oldest + @rng.below(newest - oldest) }
}

// Many bugs need one key to be fresh while another stays stale through every retry. Tossing the
// same coin for each read would hardly ever find those.
fn pick_stale_chance(edit rng: random.Rng, ever_stale_share: F64) -> F64 {
  if rng.chance(ever_stale_share) { [0.1, 0.5, 1.0, 1.0][rng.below(4)] } else { 0.0 }
}

// Has some listings answered by a replica that stopped partway through the writes. Picking each
// key's version by itself would hardly ever give one, and under a guarantee about the order of
// writes, a single fresh key brings the earlier ones with it.
type Rewinder { rng: random.Rng, chance: F64 }

fn Rewinder.new(seed: Int) -> Rewinder {
  var rng = random.new(seed)
  chance = pick_stale_chance(edit rng, ever_stale_share: 0.4)
  Rewinder { rng, chance }
}

// The write that the replica stopped at, which is any of those that the listing may miss.
fn Rewinder.pick_stop(edit self, history: History, requests: [Request]) -> Position? {
  if not has_many_open(requests) or not @rng.chance(@chance) { return none }
  var skipped = @rng.below(requests.sum(request => request.offer.newest - request.offer.oldest))
  for request in requests {
    Offer { oldest, newest } = request.offer
    if skipped < newest - oldest { return history.position_of(request.id.key, newest - skipped) }
    skipped -= newest - oldest
  }

  panic("fewer writes are skipped than were counted")
}
