// Reads a sender's line: whom it names, and so which respondent it stands for.
import unicode
import ./wording { wording_of }

// Letters with the same sender are from one respondent, and each unnamed letter is from its own,
// until the officer joins or parts them. That puts them in a group, which is only a number, so that
// it keeps nothing of a letter that's removed.
pub type Respondent = named(Text) | unnamed(letter_id: Int) | group(Int)

// A sender that has no other words names nobody, as in "[Name withheld], n/a".
const placeholder_words = [
  "anonymous", "anon", "unknown", "withheld", "redacted", "name", "and", "address", "supplied",
  "given", "provided", "no", "not", "none", "n", "a", "na", "concerned", "local", "resident",
]

// Returns who a letter is from, going only by its sender.
pub fn respondent_of(sender: Str, letter_id: Int) -> Respondent {
  // Two letters are never from one respondent unless their senders have the same words.
  claim result == :unnamed(letter_id) or result == :named(wording_of(sender))

  words = wording_of(sender)
  if names_nobody(words) { :unnamed(letter_id) } else { :named(words) }
}

// Neighbours share a street or a postcode, but not an email address.
fn names_nobody(sender: Str) -> Bool {
  is_placeholder(if has_email_address(sender) { sender } else { sender.cut(',').0 })
}

// A sender may have an address after the name, as in "Ada Obi, 4 Elm Row". Returns the words before
// that, as they're compared.
fn words_before_address(sender: Str) -> Text { wording_of(sender.cut(',').0.cut('<').0) }

// A signature escapes review unseen, so it has to be just what the sender's line begins with. If
// that's in quotation marks, the bare name isn't a signature. It needn't name anyone, though:
// "Anonymous" can sign so.
pub fn is_signature_of(sender: Str, text: Str) -> Bool {
  // Nothing passes for a signature but the words that the sender's line begins with.
  claim if result {
    any name: Text {
      sender.starts_with(name) and wording_of(name) == wording_of(text)
    }
  }

  name = words_before_address(sender)
  not name.is_empty() and name == wording_of(text)
}

// This is for what the officer is shown and then confirms, such as namesakes and contact details.
// So it can look inside quotation marks, and it's none for "Anonymous", which points to nobody.
pub fn name_in(sender: Str) -> Text? {
  words = words_before_address(sender)
  name = unicode.trim_where(words, char => char is '"' | '\'' | ' ')
  if is_placeholder(name) { none } else { name }
}

// This is looser than `email.Email`, since it needn't be an address that can be sent to.
pub fn has_email_address(sender: Str) -> Bool {
  unicode.split_where(sender, char => char is ' ' | ',').any(word => {
    bare = unicode.trim_where(word, unicode.is_punctuation_or_symbol)
    bare.cut('@').1 is some(domain) and domain.has('.')
  })
}

fn is_placeholder(words: Str) -> Bool {
  unicode
    .split_where(words, char => not unicode.is_letter(char) and not unicode.is_digit(char))
    .all(word => word.is_empty() or placeholder_words.has(word))
}

// Someone who's named in one letter is the same respondent in any other with that sender's words.
pub proof fn writing_again_adds_nobody(first: Str, second: Str, first_id: Int, second_id: Int) {
  require respondent_of(first, first_id) returns _ and respondent_of(second, second_id) returns _
  require respondent_of(first, first_id) is :named(_) and wording_of(first) == wording_of(second)
  claim respondent_of(second, second_id) == respondent_of(first, first_id)
}
