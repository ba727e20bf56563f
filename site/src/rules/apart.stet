// The entries that say what's set apart.
import json { Json }
import ./lead_ins { Listing }
import ./passage { Passage }

// A passage that the officer has set apart from its copies, in one letter or else in all of them.
pub type Apart {
  pub readonly wording: Text,
  pub readonly letter_id: Int?,
  // An older save has no listing, and then this covers the wording in every list. It can't be
  // converted as it's read, since it covers later letters' lists too. So the field is optional, and
  // private so that other files go by `covers`.
  listing: Listing?,
}

pub Apart is Json

pub fn Apart.of(passage: Passage, letter_id: Int?) -> Apart {
  Apart { wording: passage.wording, letter_id, listing: passage.listing() }
}

// Only an older save has such an entry. This is for older_saves.stet to find it by.
pub fn Apart.in_every_list(wording: Str, letter_id: Int?) -> Apart {
  Apart { wording, letter_id, listing: none }
}

pub fn Apart.covers(self, wording: Str, listing: Listing) -> Bool {
  @wording == wording and (@listing else listing) == listing
}

// This is what claims mean by `covers`.
pub spec fn has_entry(
  entries: Set<Apart>,
  letter_id: Int?,
  wording: Str,
  listing: Listing,
) -> Bool {
  entries.has(Apart { wording, letter_id, listing })
    or entries.has(Apart { wording, letter_id, listing: none })
}
