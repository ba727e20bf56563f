// What a label is attached to.
import json { Json }
import ./lead_ins { Listing }

// Sentences with the same words are one passage, except that one which has been set apart belongs
// only to its letter, and that an item under "I do not want:" isn't the one under "I want:".
pub type Passage {
  pub readonly wording: Text,
  pub readonly only_in: Int? = none,
  // These two are a Listing. Saved labels and backups have its fields loose, so they're loose here
  // too, and private so that every other file sees only the Listing.
  nots_above: Int = 0,
  is_past_lead_in: Bool = false,
}

pub Passage is Json

pub fn Passage.new(
  take wording: Text,
  listing: Listing = Listing {},
  only_in: Int? = none,
) -> Passage {
  Passage { wording, only_in, nots_above: listing.nots, is_past_lead_in: listing.is_past_lead_in }
}

pub fn Passage.listing(self) -> Listing {
  Listing { nots: @nots_above, is_past_lead_in: @is_past_lead_in }
}
