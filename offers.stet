// What a store asks its chooser.

import ./choices { Count, ReadGroup, ReadId }
import ./history { Version }

// One plain get or listing.
pub data Question { call_number: Count, client: Str, asked: read ReadGroup }

// One key's part in that call.
pub data Request { id: ReadId, offer: Offer }

// The versions that a read may be given.
pub data Offer { oldest: Version, newest: Version } where oldest <= newest

// Whether the read could be stale.
pub fn Offer.is_open(self) -> Bool { @oldest < @newest }

// The version that comes closest to being so many behind the newest.
pub fn Offer.nearest(self, behind: Int) -> Version { max(@oldest, @newest - behind) }

// If more than one of the keys could be stale, their versions could conflict.
pub fn has_many_open(requests: [Request]) -> Bool {
  requests.count(request => request.offer.is_open()) > 1
}
