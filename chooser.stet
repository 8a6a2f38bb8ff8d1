// Picks among the versions that a read may legally be given.

import ./choices { Choice, Count, Place, ReadGroup, ReadId }
import ./gap { Gap, KeyVersion }
import ./history { Version }
import ./improviser { Improviser }
import ./offers { Question, Request, has_many_open }
import ./patience { AllFreshReads }
import ./tracker { Tracker }

pub type Strategy =
  // Always the oldest version that's allowed.
  | oldest
  // A mix of old and new versions, which the seed decides.
  | erratic(Int)
  // The versions that were recorded, and the newest for every other read. If the code or the
  // guarantees have changed and a choice is no longer legal, it gets the nearest version that is.
  | replay(List<Choice>)

pub type Chooser =
  // Oldest or erratic answers, as far as patience allows.
  | improvising(Improviser)
  // Each of these reads is so many versions behind, and all others are fresh.
  | replaying(Map<ReadId, Count>)
  // A replay in which the choices have the last word. Where one replica can't give a stale version
  // of one key and the newest of another, the other is made stale too.
  | exploring(Map<ReadId, Count>)
  // A replay that knows its stale reads by their places.
  | placing(Map<Place, Count>)
  // The streak's reads are as old as they may be, and all others are fresh.
  | lagging(Streak)

pub fn Chooser.new(strategy: Strategy, patience: Count, all_fresh: AllFreshReads?) -> Chooser {
  match strategy {
    :oldest => :improvising(Improviser.oldest(patience, all_fresh))
    :erratic(seed) => :improvising(Improviser.erratic(seed, patience, all_fresh))
    :replay(recorded) => Chooser.replayer(recorded)
  }
}

pub fn Chooser.replayer(choices: [Choice]) -> Chooser { :replaying(by_read(choices)) }

pub fn Chooser.explorer(choices: [Choice]) -> Chooser { :exploring(by_read(choices)) }

pub fn Chooser.lagging_from(first_call: Count, patience: Count) -> Chooser {
  :lagging(Streak { first_call, calls_left: patience })
}

fn by_read(choices: [Choice]) -> Map<ReadId, Count> {
  Map.of(choices, choice => (choice.read_id(), choice.behind))
}

// Picks a version for each key of one get or listing.
pub fn Chooser.choose(
  edit self,
  tracker: Tracker,
  question: Question,
  requests: [Request],
) -> List<Version> {
  claim result.size == requests.size
  claim every index, request in requests {
    request.offer.oldest <= result[index] <= request.offer.newest
  }

  match edit self {
    :improvising(improviser) => improviser.choose_all(tracker.history, requests)
    :replaying(behind) => requests.map(request => as_recorded(behind, request))
    :exploring(behind) => freshest_with(behind, tracker, requests)
    :placing(behind) => requests.map(
      request => request.offer.nearest(
        behind.get(Place.of(question.call_number, request.id)) else 0
      )
    )
    :lagging(streak) => {
      is_lagging = streak.takes(question)
      requests.map(request => if is_lagging { request.offer.oldest } else { request.offer.newest })
    }
  }
}

fn as_recorded(behind: Map<ReadId, Count>, request: Request) -> Version {
  request.offer.nearest(behind.get(request.id) else 0)
}

// The newest versions that one replica can have, if none is newer than was chosen for it.
fn freshest_with(
  behind: Map<ReadId, Count>,
  tracker: Tracker,
  requests: [Request],
) -> List<Version> {
  if not has_many_open(requests) { return requests.map(request => as_recorded(behind, request)) }

  gap = Gap.of(tracker, requests.map(request => KeyVersion {
    key: request.id.key,
    version: as_recorded(behind, request),
  }))

  requests.map(request => {
    var version = request.offer.newest
    while version > request.offer.oldest and gap.hides(tracker.history, request.id.key, version) {
      version -= 1
    }

    version
  })
}

// From one get or listing on, so many calls in which the same client asks the same thing.
type Streak { first_call: Count, calls_left: Int, repeated: (Text, ReadGroup)? = none }

// Whether a call is part of the streak, which it then counts toward.
fn Streak.takes(edit self, question: Question) -> Bool {
  Question { call_number, client, asked } = question
  if call_number == @first_call { @repeated = (client, asked) }
  (first_client, first_asked) = @repeated else return false
  if @calls_left == 0 or client != first_client or asked != first_asked { return false }
  @calls_left -= 1
  true
}
