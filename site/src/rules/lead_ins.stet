// Follows a letter's lists, so that a "not" in "I do not want:" counts for every item below it.
//
// This sees a list more readily than the cutter does. If it's wrong, a sentence matches fewer
// letters, and so gets read.
import ./english { is_list_marker, is_lower_case, is_negation, is_sign_off }

// The last is the bullet that Word pastes.
const bullets = ["-", "–", "—", "•", "·", "▪", "◦", "●", "\u{f0b7}"]
const longest_marker = "(viii)".size

// How many words such as "not" led into a sentence, and whether another lead-in came between it and
// one of those. That may turn the list round, as "I want:" does, or be only a subheading.
pub data Listing { nots: Int = 0, is_past_lead_in: Bool = false }

// Returns the listing under one run of lead-ins and then another. It's none if there are none.
pub fn nested(outer: Listing?, inner: Listing?) -> Listing? {
  above = outer else return inner
  below = inner else return outer
  Listing {
    nots: above.nots + below.nots,
    is_past_lead_in: above.nots > 0 or below.is_past_lead_in,
  }
}

fn listing_under(lead_in: [Text]) -> Listing? {
  if lead_in.is_empty() { return none }
  Listing { nots: lead_in.count(word => is_negation(word)) }
}

pub type LeadIn { pub readonly listing: Listing? = none, has_items: Bool = false }

pub fn LeadIn.new() -> LeadIn { LeadIn {} }

// A list begins at its first item, or after a line that ends with a colon, and may have others
// inside it. It ends at a sign-off, or at a paragraph that isn't an item.
pub fn LeadIn.follow(edit self, line: [Str], sentence_before: [Text], is_after_blank: Bool) {
  is_item = may_mark_item(line[0])
  is_after_colon = sentence_before.last() is some(word) and ends_with_colon(word)
  if is_sign_off(line) {
    self = LeadIn()
  } else if is_after_colon or (is_item and not @has_items) {
    @listing = nested(@listing, listing_under(sentence_before))
  } else if is_after_blank and not is_item and not is_lower_case(line[0]) {
    self = LeadIn()
  }

  if is_item { @has_items = true }
}

// Returns the listing with which a sentence that ends a CSV's cell leads into the next cell.
pub fn handed_on(last: Str, under: Listing?) -> Listing? {
  if not ends_with_colon(last) { return none }
  nested(under, listing_under(last.split_text(" ").map(word => Text(word))))
}

fn ends_with_colon(text: Str) -> Bool { text.trim_suffix("-").ends_with(":") }

fn may_mark_item(word: Str) -> Bool {
  is_list_marker(word)
    or bullets.any(bullet => word.starts_with(bullet))
    or (word.ends_with(")") and word.size <= longest_marker)
    or word.bytes is ['a'..='z', '.']
}
