// The record that a passage has been set apart.
import ./lead_ins { Listing }
import ./passage { Passage }

// A passage that the officer has set apart from its copies, in one letter or else in all of them.
pub data Apart {
  wording: Text,
  letter_id: Int?,
  // An earlier build saved no listing, and then it covers the wording under any.
  listing: Listing?,
}

pub fn Apart.of(passage: Passage, letter_id: Int?) -> Apart {
  Apart { wording: passage.wording, letter_id, listing: passage.listing() }
}

pub fn Apart.covers(self, wording: Str, listing: Listing) -> Bool {
  @wording == wording and (@listing else listing) == listing
}
