// Decides when two sentences have the same words.
//
// Case, spacing, the style of quotes and dashes, and full stops and exclamation marks are ignored,
// since mail programs and retyping change those. Other punctuation counts, since it can turn a
// sentence round: "No, changes are needed" isn't "No changes are needed".
import unicode

const stops = ascii_set(".!")

// Returns the text by which a sentence is matched with its copies.
pub fn wording_of(sentence: Str) -> Text { words_of(sentence).join(" ") }

// Returns a sentence's words as they're compared.
pub fn words_of(sentence: Str) -> List<Text> {
  claim every word in result { not word.is_empty() and not word.has(' ') }

  unicode.words(sentence).map(fold).filter(word => not word.is_empty())
}

// Returns one word as it's compared. A word ends at the first space.
pub fn fold(word: Str) -> Text {
  claim not result.has(' ')

  lower = if word.bytes.all(byte => byte < 128) { word.lower_ascii() } else { plain(word) }
  lower.trim_end_chars(stops).cut(' ').0
}

fn plain(word: Str) -> Text {
  var text = ""
  for char in unicode.name_key(word).chars {
    match char {
      '‘' | '’' => text.push('\'')
      '“' | '”' => text.push('"')
      '‐' | '‑' | '–' | '—' | '•' => text.push('-')
      '…' => text.add("...")
      else => if not unicode.is_default_ignorable(char) { text.push_char(char) }
    }
  }

  text
}

// Two sentences match exactly when they have the same words in the same order. So a sentence with
// one word more, such as a "not", matches nothing that lacks it.
pub proof fn only_the_same_words_match(first: Str, second: Str) {
  claim (wording_of(first) == wording_of(second)) == (words_of(first) == words_of(second))

  // Each wording splits back into its words, so equal wordings have equal words.
  words_can_be_recovered(words_of(first))
  words_can_be_recovered(words_of(second))
}

proof fn words_can_be_recovered(words: [Text]) {
  require every word in words { not word.has(' ') }
  claim if words.size > 0 { words.join(" ").parts(' ') == words.map(word => word.bytes) }

  if words.size > 1 { words_can_be_recovered(words[..words.size - 1]) }
}
