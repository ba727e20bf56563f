// Follows a letter's lists, so that a "not" in "I do not want:" counts for every item below it.
//
// This sees a list more readily than the cutter does. If it's wrong, a sentence matches fewer
// letters, and so gets read.
import ./english { is_list_marker, is_lower_case, is_negation, is_sign_off }

// The last is the bullet that Word pastes.
const bullets = ["-", "–", "—", "•", "·", "▪", "◦", "●", "\u{f0b7}"]
const longest_marker = "(viii)".size

// A sentence's place in its list: how many words such as "not" led into it, and whether another
// lead-in came between it and one of those. That may turn the list round, as "I want:" does, or be
// only a subheading. A sentence that's in no list has the defaults.
pub data Listing { nots: Int = 0, is_past_lead_in: Bool = false }

// Returns the listing under these lead-ins and then one or more others.
fn Listing.followed_by(self, later: Listing) -> Listing {
  Listing { nots: @nots + later.nots, is_past_lead_in: @nots > 0 or later.is_past_lead_in }
}

fn listing_under(lead_in: [Text]) -> Listing {
  Listing { nots: lead_in.count(word => is_negation(word)) }
}

// The list that's open at some line of a cell.
pub type OpenList {
  has_lead_in: Bool = false,
  listing: Listing = Listing {},
  has_items: Bool = false,
}

pub fn OpenList.new() -> OpenList { OpenList {} }

// Returns the listing of a sentence that begins here, given what the cell before handed on.
pub fn OpenList.listing_after(self, above: Listing) -> Listing {
  if @has_lead_in { above.followed_by(@listing) } else { above }
}

// A list begins at its first item, or after a line that ends with a colon, and may have others
// inside it. It ends at a sign-off, or at a paragraph that isn't an item.
pub fn OpenList.follow(edit self, line: [Str], sentence_before: [Text], is_after_blank: Bool) {
  is_item = may_mark_item(line[0])
  is_after_colon = sentence_before.last() is some(word) and ends_with_colon(word)
  if is_sign_off(line) {
    self = OpenList()
  } else if is_after_colon or (is_item and not @has_items) {
    @add_lead_in(sentence_before)
  } else if is_after_blank and not is_item and not is_lower_case(line[0]) {
    self = OpenList()
  }

  if is_item { @has_items = true }
}

fn OpenList.add_lead_in(edit self, words: [Text]) {
  if words.is_empty() { return }
  @listing = @listing.followed_by(listing_under(words))
  @has_lead_in = true
}

// Returns the listing with which the last sentence of a CSV's cell leads into the next cell.
pub fn handed_on(last: Str, listing: Listing) -> Listing {
  if not ends_with_colon(last) { return Listing {} }
  listing.followed_by(listing_under(last.split_text(" ").map(word => Text(word))))
}

fn ends_with_colon(text: Str) -> Bool { text.trim_suffix("-").ends_with(":") }

fn may_mark_item(word: Str) -> Bool {
  is_list_marker(word)
    or bullets.any(bullet => word.starts_with(bullet))
    or (word.ends_with(")") and word.size <= longest_marker)
    or word.bytes is ['a'..='z', '.']
}
