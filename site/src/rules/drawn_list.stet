// The drawn reefs that the player has shared or sent a swell on, latest first.
import json { Json }
import ./reef_code { code_of }
import ./shared_reef { SharedReef }

// `id` is the design's, and `code` has the name and the par too.
pub data Listing { key id: Text, code: Text }

pub type DrawnList { pub readonly listings: List<Listing> = [] }

pub DrawnList is Json

pub fn DrawnList.new() -> DrawnList { DrawnList {} }

pub fn DrawnList.put_first(edit self, shared: SharedReef) {
  spec id = shared.draft.design.id()
  claim @listings.first() == Listing { id, code: code_of(shared) }
  claim @listings[1..] == old @listings.filter(listing => listing.id != id)

  listing = Listing { id: shared.draft.design.id(), code: code_of(shared) }
  @remove(listing.id)
  @listings.insert(0, listing)
}

pub fn DrawnList.remove(edit self, id: Str) {
  claim @listings == old @listings.filter(listing => listing.id != id)

  @listings.retain(listing => listing.id != id)
}
