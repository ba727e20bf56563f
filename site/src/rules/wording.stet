// Decides when two sentences have the same words.
//
// Case, spacing, the style of quotes and dashes, and full stops and exclamation marks are ignored,
// since mail programs and retyping change those. Other punctuation counts, since it can turn a
// sentence round: "No, changes are needed" isn't "No changes are needed".
import unicode

const stops = ascii_set(".!")

// Returns the text by which a sentence is matched with its copies.
pub fn wording_of(sentence: Str) -> Text { words_of(sentence).join(" ") }

// Returns a sentence's words as they're compared.
pub fn words_of(sentence: Str) -> List<Text> {
  claim every word in result { not word.is_empty() and not word.has(' ') }

  // Every word is compared, in its place, unless there's nothing of it left to compare.
  claim result == unicode.words(sentence).map(fold).filter(word => not word.is_empty())

  unicode.words(sentence).map(fold).filter(word => not word.is_empty())
}

// Counts the words of a wording, or of a passage's text, which both have single spaces. A stop that
// stands by itself is a word of the text, but not of its wording.
pub fn word_count(text: Str) -> Int { text.count(" ") + 1 }

// Returns one word as it's compared. A word ends at the first space.
pub fn fold(word: Str) -> Text {
  claim not result.has(' ')

  // Apart from its case and style, a word loses only the stops at its end.
  spec whole = if is_ascii(word) { word.lower_ascii() } else { plain(word).bytes }
  claim if not whole.has(' ') {
    whole.starts_with(result) and every at in result.size..whole.size { whole[at] is '.' | '!' }
  }

  lower = if word.bytes.all(byte => byte < 128) { word.lower_ascii() } else { plain(word) }
  lower.trim_end_chars(stops).cut(' ').0
}

spec fn is_ascii(word: [u8]) -> Bool {
  every byte in word { byte < 128 }
}

spec fn restyled(char: Char) -> [u8] {
  if char is '‘' | '’' { return "'" }
  if char is '“' | '”' { return "\"" }
  if char is '‐' | '‑' | '–' | '—' | '•' { return "-" }
  if char == '…' { return "..." }
  if unicode.is_default_ignorable(char) { "" } else { "{char}" }
}

fn plain(word: Str) -> Text {
  claim result == unicode.name_key(word).char_list().flat_map(restyled)

  var text = ""
  for char in unicode.name_key(word).chars {
    match char {
      '‘' | '’' => text.push('\'')
      '“' | '”' => text.push('"')
      '‐' | '‑' | '–' | '—' | '•' => text.push('-')
      '…' => text.add("...")
      else => if not unicode.is_default_ignorable(char) { text.push_char(char) }
    }
  }

  text
}

// Two sentences match exactly when they have the same words in the same order. So a sentence with
// one word more, such as a "not", matches nothing that lacks it.
pub proof fn only_the_same_words_match(first: Str, second: Str) {
  claim (wording_of(first) == wording_of(second)) == (words_of(first) == words_of(second))

  // Each wording splits back into its words, so equal wordings have equal words.
  words_can_be_recovered(words_of(first))
  words_can_be_recovered(words_of(second))
}

// No word is too slight to matter, whether it's "not", "hardly" or "only".
pub proof fn an_inserted_word_stops_the_match(original: Str, changed: Str, at: Int) {
  require wording_of(original) returns _ and wording_of(changed) returns _

  spec words = unicode.words(changed)

  require 0 <= at < words.size and unicode.words(original) == words[..at] + words[at + 1..]
  require is_ascii(words[at]) and not words[at].has(' ')
  require any byte in words[at].bytes { byte is not '.' | '!' }

  claim wording_of(changed) != wording_of(original)

  prove not fold(words[at]).is_empty()
  prove words == words[..at] + [words[at]] + words[at + 1..]
  prove words_of(changed).size == words_of(original).size + 1
  only_the_same_words_match(original, changed)
}

proof fn words_can_be_recovered(words: [Text]) {
  require every word in words { not word.has(' ') }
  claim if words.size > 0 { words.join(" ").parts(' ') == words.map(word => word.bytes) }

  if words.size > 1 { words_can_be_recovered(words[..words.size - 1]) }
}
