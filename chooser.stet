// Picks among the versions that a read may legally be given.

import random
import ./choices { Choice, Count, Place, ReadGroup, ReadId }
import ./gap { Gap }
import ./history { History, Position, Version }
import ./offers { Offer, Question, Request, has_many_open }
import ./patience { AllFreshReads, Patience }
import ./tracker { KeyVersion, Tracker }

pub type Strategy =
  // Always the oldest version that's allowed.
  | oldest
  // A mix of old and new versions, which the seed decides.
  | erratic(Int)
  // The versions that were recorded, and the newest for every other read. If the code or the
  // guarantees have changed and a choice is no longer legal, it gets the nearest version that is.
  | replay(List<Choice>)

// Has some listings answered by a replica that stopped partway through the writes. Picking each
// key's version by itself would hardly ever give one, and under a guarantee about the order of
// writes, a single fresh key brings the earlier ones with it.
type Rewinder { rng: random.Rng, chance: F64 }

// The write that the replica stopped at, which is any of those that the listing may miss.
fn Rewinder.pick_stop(edit self, history: History, requests: [Request]) -> Position? {
  if not has_many_open(requests) or not @rng.chance(@chance) { return none }
  var skipped = @rng.below(requests.sum(request => request.offer.newest - request.offer.oldest))
  for request in requests {
    Offer { oldest, newest } = request.offer
    if skipped < newest - oldest { return history.position_of(request.id.key, newest - skipped) }
    skipped -= newest - oldest
  }

  panic("fewer writes are skipped than were counted")
}

// Makes up answers, where there's no recording to follow.
type Improviser {
  is_erratic: Bool,
  // A client's habit with a key is the chance that each of its reads is stale.
  patience: Patience<F64>,
  rng: random.Rng,
  // The share of an erratic store's habits that are ever stale.
  lagging_share: F64,
  rewinder: Rewinder,
}

// From one get or listing on, so many calls in which the same client asks the same thing.
type Streak { first_call: Count, calls_left: Int, repeated: (Text, ReadGroup)? = none }

// Whether a call is part of the streak, which it then counts toward.
fn Streak.takes(edit self, question: Question) -> Bool {
  Question { call_number, client, asked } = question
  if call_number == @first_call { @repeated = (client, asked) }
  if @calls_left == 0 or @repeated != (client, asked) { return false }
  @calls_left -= 1
  true
}

pub type Chooser =
  | improvising(Improviser)
  | replaying(Map<ReadId, Count>)
  // A replay in which the choices have the last word. Where one replica can't give a stale version
  // of one key and the newest of another, the other is made stale too.
  | exploring(Map<ReadId, Count>)
  // A replay that knows its stale reads by their places.
  | placing(Map<Place, Count>)
  // The streak's reads are as old as they may be, and all others are fresh.
  | lagging(Streak)

pub fn Chooser.new(strategy: Strategy, patience: Count, all_fresh: AllFreshReads?) -> Chooser {
  match strategy {
    :oldest => :improvising(Improviser.new(false, 0, patience, all_fresh))
    :erratic(seed) => :improvising(Improviser.new(true, seed, patience, all_fresh))
    :replay(recorded) => Chooser.replayer(recorded)
  }
}

pub fn Chooser.replayer(choices: [Choice]) -> Chooser { :replaying(by_read(choices)) }

pub fn Chooser.explorer(choices: [Choice]) -> Chooser { :exploring(by_read(choices)) }

pub fn Chooser.lagging_from(first_call: Count, patience: Count) -> Chooser {
  :lagging(Streak { first_call, calls_left: patience })
}

fn by_read(choices: [Choice]) -> Map<ReadId, Count> {
  Map.of(choices, choice => (choice.read_id(), choice.behind))
}

// Picks a version for each key of one get or listing.
pub fn Chooser.choose(
  edit self,
  tracker: Tracker,
  question: Question,
  requests: [Request],
) -> List<Version> {
  claim result.size == requests.size
  claim every index, request in requests {
    request.offer.oldest <= result[index] <= request.offer.newest
  }

  match edit self {
    :improvising(improviser) => {
      stop = improviser.rewinder.pick_stop(tracker.history, requests)
      versions = requests.map(request => {
        rewound = stop.map(position => tracker.history.version_after(position, request.id.key))
        improviser.choose(request, rewound)
      })

      improviser.patience.count_retry(requests, versions)
      versions
    }
    :replaying(behind) => requests.map(request => as_recorded(behind, request))
    :exploring(behind) => freshest_with(behind, tracker, requests)
    :placing(behind) => requests.map(
      request => request.offer.nearest(
        behind.get(Place.of(question.call_number, request.id)) else 0
      )
    )
    :lagging(streak) => {
      is_lagging = streak.takes(question)
      requests.map(request => if is_lagging { request.offer.oldest } else { request.offer.newest })
    }
  }
}

fn as_recorded(behind: Map<ReadId, Count>, request: Request) -> Version {
  request.offer.nearest(behind.get(request.id) else 0)
}

// The newest versions that one replica can have, if none is newer than was chosen for it.
fn freshest_with(
  behind: Map<ReadId, Count>,
  tracker: Tracker,
  requests: [Request],
) -> List<Version> {
  if not has_many_open(requests) { return requests.map(request => as_recorded(behind, request)) }

  gap = Gap.of(tracker, requests.map(request => KeyVersion {
    key: request.id.key,
    version: as_recorded(behind, request),
  }))

  requests.map(request => {
    var version = request.offer.newest
    while version > request.offer.oldest and gap.hides(tracker.history, request.id.key, version) {
      version -= 1
    }

    version
  })
}

fn Improviser.new(
  is_erratic: Bool,
  seed: Int,
  patience: Count,
  all_fresh: AllFreshReads?,
) -> Improviser {
  var rng = random.new(seed)
  lagging_share = [0.05, 0.3, 0.6, 1.0][rng.below(4)]
  var rewinder = Rewinder { rng: random.new(~seed), chance: 0.0 }
  if is_erratic { rewinder.chance = pick_stale_chance(edit rewinder.rng, 0.4) }
  Improviser {
    is_erratic,
    patience: Patience.new(patience, all_fresh),
    rng,
    lagging_share,
    rewinder,
  }
}

// A rewound version takes the place of the client's habit, but not of its patience.
fn Improviser.choose(edit self, request: Request, rewound: Version?) -> Version {
  claim request.offer.oldest <= result <= request.offer.newest

  @patience.choose(request, (edit habit, allowed) => {
    stale_chance = habit else pick_stale_chance(edit @rng, @lagging_share)
    habit = stale_chance
    if rewound is some(past) {
      past.clamp(allowed.oldest, allowed.newest)
    } else if @is_erratic {
      pick_at_random(edit @rng, stale_chance, allowed.oldest, allowed.newest)
    } else {
      allowed.oldest
    }
  })
}

// Many bugs need one key to be fresh while another stays stale through every retry. Tossing the
// same coin for each read would hardly ever find those.
fn pick_stale_chance(edit rng: random.Rng, lagging_share: F64) -> F64 {
  if rng.chance(lagging_share) { [0.1, 0.5, 1.0, 1.0][rng.below(4)] } else { 0.0 }
}

fn pick_at_random(
  edit rng: random.Rng,
  stale_chance: F64,
  oldest: Version,
  newest: Version,
) -> Version {
  if oldest == newest or not rng.chance(stale_chance) { return newest }
  if rng.chance(0.5) { oldest } else { oldest + rng.below(newest - oldest) }
}
