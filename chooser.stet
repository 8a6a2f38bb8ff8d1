// Picks among the versions that a read may legally be given.

import random
import ./choices { Choice, Count, Place, ReadCounter, ReadGroup, ReadId }
import ./gap { Gap }
import ./history { History, Position, Version }
import ./tracker { KeyVersion, Tracker }

pub type Strategy =
  // Always the oldest version that's allowed.
  | oldest
  // A mix of old and new versions, which the seed decides.
  | erratic(Int)
  // The versions that were recorded, and the newest for every other read. If the code or the
  // guarantees have changed and a choice is no longer legal, it gets the nearest version that is.
  | replay(List<Choice>)

pub data Offer { oldest: Version, newest: Version } where oldest <= newest
pub data Request { id: ReadId, offer: Offer }

// One plain get or listing.
pub data Question { call_number: Count, client: Str, asked: read ReadGroup }

// In a search, the reads that the logic makes when none is stale. There are only so many of those,
// however long it waits, so they needn't be fresh for a wait to end.
pub type UsualReads = Frozen<ReadCounter>

// How one client is treated when it reads one key.
type Habit {
  stale_chance: F64,
  // Since patience last ran out. A fresh read doesn't start this again, or code that waits for many
  // keys to be fresh at once might never see that happen.
  stale_count: Size = 0,
  // The newest version when patience last ran out. Nothing older is picked again.
  caught_up_to: Version = 0,
  // What the crowd had caught up to when this client was new. It holds for all but usual reads.
  began_at: Version,
  // Whether its first read was a usual one, and so not a wait's next try.
  is_regular: Bool,
  is_in_crowd: Bool = false,
}

// The oldest version that patience still allows.
fn Habit.oldest(self, offer: Offer, is_usual: Bool) -> Version {
  caught_up_to = if is_usual { @caught_up_to } else { max(@caught_up_to, @began_at) }
  caught_up_to.clamp(offer.oldest, offer.newest)
}

// How the clients that are new to one key are treated. Code that waits as a new client on each try
// never uses up any one client's patience.
type Crowd {
  // The clients that have joined it since patience last ran out.
  lagging_count: Size = 0,
  // The newest version when patience last ran out, which each new client begins with.
  caught_up_to: Version = 0,
}

// The version that a new client begins with.
fn Crowd.admit(edit self, patience: Count, newest: Version) -> Version {
  if @lagging_count >= patience {
    @caught_up_to = newest
    @lagging_count = 0
  }

  @caught_up_to
}

// Has some listings answered by a replica that stopped partway through the writes. Picking each
// key's version by itself would hardly ever give one, and under a guarantee about the order of
// writes, a single fresh key brings the earlier ones with it.
type Rewinder { rng: random.Rng, chance: F64 }

// The write that the replica stopped at, which is any of those that the listing may miss.
fn Rewinder.pick_stop(edit self, history: History, requests: [Request]) -> Position? {
  if not has_many_open(requests) or not @rng.chance(@chance) { return none }
  var skipped = @rng.below(requests.sum(request => request.offer.newest - request.offer.oldest))
  for request in requests {
    Offer { oldest, newest } = request.offer
    if skipped < newest - oldest { return history.position_of(request.id.key, newest - skipped) }
    skipped -= newest - oldest
  }

  panic("fewer writes are skipped than were counted")
}

// Whether more than one of the keys could be stale, so that their versions could conflict.
fn has_many_open(requests: [Request]) -> Bool {
  requests.count(request => request.offer.oldest < request.offer.newest) > 1
}

// Makes up answers, where there's no recording to follow.
type Improviser {
  is_erratic: Bool,
  patience: Count,
  usual: UsualReads?,
  rng: random.Rng,
  // The share of an erratic store's habits that are ever stale.
  lagging_share: F64,
  rewinder: Rewinder,
  habits: Map<(Text, Text), Habit> = Map(),
  crowds: Map<Text, Crowd> = Map(),
}

// From one get or listing on, so many calls in which the same client asks the same thing.
type Streak { first_call: Count, calls_left: Int, repeated: (Text, ReadGroup)? = none }

// Whether a call is part of the streak, which it then counts toward.
fn Streak.takes(edit self, question: Question) -> Bool {
  Question { call_number, client, asked } = question
  if call_number == @first_call { @repeated = (client, asked) }
  if @calls_left == 0 or @repeated != (client, asked) { return false }
  @calls_left -= 1
  true
}

pub type Chooser =
  | improvising(Improviser)
  | replaying(Map<ReadId, Count>)
  // A replay in which the choices have the last word. Where one replica can't give a stale version
  // of one key and the newest of another, the other is made stale too.
  | exploring(Map<ReadId, Count>)
  // A replay that knows its stale reads by their places.
  | placing(Map<Place, Count>)
  // The streak's reads are as old as they may be, and all others are fresh.
  | lagging(Streak)

pub fn Chooser.new(strategy: Strategy, patience: Count, usual: UsualReads?) -> Chooser {
  match strategy {
    :oldest => :improvising(Improviser.new(false, 0, patience, usual))
    :erratic(seed) => :improvising(Improviser.new(true, seed, patience, usual))
    :replay(recorded) => Chooser.replayer(recorded)
  }
}

pub fn Chooser.replayer(choices: [Choice]) -> Chooser { :replaying(by_read(choices)) }

pub fn Chooser.explorer(choices: [Choice]) -> Chooser { :exploring(by_read(choices)) }

pub fn Chooser.lagging_from(first_call: Count, patience: Count) -> Chooser {
  :lagging(Streak { first_call, calls_left: patience })
}

fn by_read(choices: [Choice]) -> Map<ReadId, Count> {
  Map.of(choices, choice => (choice.read_id(), choice.behind))
}

// Picks a version for each key of one get or listing.
pub fn Chooser.choose(
  edit self,
  tracker: Tracker,
  question: Question,
  requests: [Request],
) -> List<Version> {
  claim result.size == requests.size
  claim every index, request in requests {
    request.offer.oldest <= result[index] <= request.offer.newest
  }

  match edit self {
    :improvising(improviser) => {
      stop = improviser.rewinder.pick_stop(tracker.history, requests)
      versions = requests.map(request => {
        rewound = stop.map(position => tracker.history.version_after(position, request.id.key))
        improviser.choose(request.id, request.offer, rewound)
      })

      improviser.count_retry(requests, versions)
      versions
    }
    :replaying(behind) => requests.map(request => as_recorded(behind, request))
    :exploring(behind) => freshest_with(behind, tracker, requests)
    :placing(behind) => requests.map(
      request => request.offer.nearest(
        behind.get(Place.of(question.call_number, request.id)) else 0
      )
    )
    :lagging(streak) => {
      is_lagging = streak.takes(question)
      requests.map(request => if is_lagging { request.offer.oldest } else { request.offer.newest })
    }
  }
}

fn as_recorded(behind: Map<ReadId, Count>, request: Request) -> Version {
  request.offer.nearest(behind.get(request.id) else 0)
}

fn Offer.nearest(self, behind: Int) -> Version { max(@oldest, @newest - behind) }

// The newest versions that one replica can have, if none is newer than was chosen for it.
fn freshest_with(
  behind: Map<ReadId, Count>,
  tracker: Tracker,
  requests: [Request],
) -> List<Version> {
  if not has_many_open(requests) { return requests.map(request => as_recorded(behind, request)) }

  gap = Gap.of(tracker, requests.map(request => KeyVersion {
    key: request.id.key,
    version: as_recorded(behind, request),
  }))

  requests.map(request => {
    var version = request.offer.newest
    while version > request.offer.oldest and gap.hides(tracker.history, request.id.key, version) {
      version -= 1
    }

    version
  })
}

fn Improviser.new(is_erratic: Bool, seed: Int, patience: Count, usual: UsualReads?) -> Improviser {
  var rng = random.new(seed)
  lagging_share = [0.05, 0.3, 0.6, 1.0][rng.below(4)]
  var rewinder = Rewinder { rng: random.new(~seed), chance: 0.0 }
  if is_erratic { rewinder.chance = pick_stale_chance(edit rewinder.rng, 0.4) }
  Improviser { is_erratic, patience, usual, rng, lagging_share, rewinder }
}

// A rewound version takes the place of the client's habit, but not of its patience.
fn Improviser.choose(edit self, id: ReadId, offer: Offer, rewound: Version?) -> Version {
  claim offer.oldest <= result <= offer.newest

  is_usual = @usual is some(reads) and reads.has(id)
  edit habit = @habits.get_or_insert_by((id.client, id.key), () => Habit {
    stale_chance: pick_stale_chance(edit @rng, @lagging_share),
    began_at: if edit @crowds.get(id.key) is some(crowd) {
      crowd.admit(@patience, offer.newest)
    } else {
      0
    },
    is_regular: is_usual,
  })

  if habit.stale_count >= @patience {
    habit.caught_up_to = offer.newest
    habit.stale_count = 0
  }

  oldest = habit.oldest(offer, is_usual)
  version = if rewound is some(past) {
    past.clamp(oldest, offer.newest)
  } else if @is_erratic {
    pick_at_random(edit @rng, habit.stale_chance, oldest, offer.newest)
  } else {
    oldest
  }

  if version < offer.newest { use_patience(edit habit, edit @crowds, id.key, @patience) }
  version
}

// A wait for a listing goes on while any key is stale, and a key that's seldom stale would take
// many tries to use up its patience. So in a search, a stale listing that may be a retry also
// counts against each key that just happened to be fresh.
fn Improviser.count_retry(edit self, requests: [Request], versions: [Version]) {
  usual = @usual else return
  if every index, request in requests { versions[index] == request.offer.newest } { return }
  for index, request in requests {
    Request { id, offer } = request
    if versions[index] < offer.newest or usual.has(id) { continue }
    edit habit = @habits[(id.client[..], id.key[..])]
    if habit.oldest(offer, is_usual: false) < offer.newest {
      use_patience(edit habit, edit @crowds, id.key, @patience)
    }
  }
}

// Regular clients count as one toward a crowd, since any of them may be a wait's first try, apart
// from those that wait by themselves.
fn use_patience(edit habit: Habit, edit crowds: Map<Text, Crowd>, key: Str, patience: Count) {
  habit.stale_count += 1
  if habit.is_in_crowd { return }
  edit crowd = crowds.get_or_insert(key, Crowd {})
  if habit.is_regular and crowd.lagging_count > 0 and habit.stale_count < patience { return }
  crowd.lagging_count += 1
  habit.is_in_crowd = true
}

// Many bugs need one key to be fresh while another stays stale through every retry. Tossing the
// same coin for each read would hardly ever find those.
fn pick_stale_chance(edit rng: random.Rng, lagging_share: F64) -> F64 {
  if rng.chance(lagging_share) { [0.1, 0.5, 1.0, 1.0][rng.below(4)] } else { 0.0 }
}

fn pick_at_random(
  edit rng: random.Rng,
  stale_chance: F64,
  oldest: Version,
  newest: Version,
) -> Version {
  if oldest == newest or not rng.chance(stale_chance) { return newest }
  if rng.chance(0.5) { oldest } else { oldest + rng.below(newest - oldest) }
}
