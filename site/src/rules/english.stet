// What the rules know of English: stops, "not"s, capitals, and the lines that frame a letter.
import unicode
import ./wording { fold, wording_of }

// None of these ends a sentence.
const inner_abbreviations = [
  "mr", "mrs", "ms", "dr", "cllr", "prof", "approx", "vs", "e.g", "i.e", "p.s",
]

// These may end one or not, and so may an initial.
const closing_abbreviations = ["st", "rd", "ave", "a.m", "p.m"]

// Any word that ends in "n't" is one too.
const negations = [
  "not", "no", "never", "nor", "neither", "none", "nobody", "nothing", "nowhere", "hardly",
  "barely", "scarcely", "cannot", "cant", "dont", "doesnt", "didnt", "isnt", "arent", "wont",
  "wouldnt", "shouldnt", "couldnt", "mustnt", "aint", "hadnt", "hasnt", "havent", "mightnt",
  "neednt", "shant", "wasnt", "werent",
]

const greetings = ["Dear", "Hello", "Hi"]
const most_greeting_words = 8
const headings = ["Re:", "Subject:", "Date:", "Sent:", "To:", "Cc:"]

const sign_offs = [
  "yours", "yours sincerely", "yours faithfully", "yours truly", "sincerely", "regards",
  "kind regards", "best regards", "best wishes", "thanks", "many thanks", "thank you",
]

// There are three tests of a word's stop, and each is stricter than the one before. This first one
// passes even "Mrs." and "it...".
pub fn has_any_stop(word: Str) -> Bool {
  claim if result { word.has('.') or word.has('!') or word.has('?') }

  bare = unquoted(word)
  bare.ends_with(".") or bare.ends_with("!") or bare.ends_with("?")
}

// This passes "St." and "B.", but not "Mrs." or an ellipsis.
pub fn may_end_sentence(word: Str) -> Bool {
  if surely_ends_sentence(word) { return true }
  short = word.strip_suffix(".") else return false
  is_initial(word) or closing_abbreviations.any(it => it.equals_no_case_ascii(short))
}

// This passes no initial, no ellipsis, and none of the abbreviations above.
pub fn surely_ends_sentence(word: Str) -> Bool {
  claim if result { word.has('.') or word.has('!') or word.has('?') }

  bare = unquoted(word)
  if bare.ends_with("!") or bare.ends_with("?") { return true }

  // What follows an ellipsis often reverses what came before it.
  if not bare.ends_with(".") or bare.ends_with("..") or bare.ends_with("….") { return false }
  if is_initial(bare) { return false }
  short = fold(bare.trim_prefix("("))
  not inner_abbreviations.has(short) and not closing_abbreviations.has(short)
}

fn is_initial(word: Str) -> Bool {
  word.size == 2 and word.ends_with(".") and is_capitalized(word)
}

// A stop may have closing quotes or a bracket after it.
fn unquoted(word: Str) -> Str {
  claim every byte: u8 { word.has(byte) or not result.has(byte) }

  unicode.trim_where(word, char => char is '"' | '\'' | ')' | '”' | '’')
}

pub fn unpunctuated(word: Str) -> Str { unicode.trim_where(word, unicode.is_punctuation_or_symbol) }

// A blank text's is empty.
pub fn last_word(text: Str) -> Str { unicode.words(text).last() else "" }

pub fn has_negation(words: [Str]) -> Bool { words.any(word => is_negation(word)) }

// This sees through any punctuation, as in "*not*" and "do—not".
pub fn is_negation(word: Str) -> Bool {
  var folded = fold(word)
  for mark in ["´", "`", "ʼ", "′"] { folded = folded.replace(mark, "'") }

  unicode
    .split_where(folded, char => char is not 'a'..='z' | '\'')
    .any(part => part.contains("n't") or negations.has(part.replace("'", "")))
}

pub fn is_lower_case(word: Str) -> Bool { word.bytes.first() is some('a'..='z') }

pub fn is_capitalized(word: Str) -> Bool {
  word.char_list().first() is some(c) and unicode.is_upper(c)
}

pub fn is_list_marker(word: Str) -> Bool {
  if word is "-" | "*" | "•" | "–" { return true }
  number = word.strip_suffix(".") else word.strip_suffix(")") else return false
  number.size <= 2 and number.parse_digits(10) is not none
}

pub fn is_greeting(words: [Str]) -> Bool {
  if words.size > most_greeting_words { return false }
  line = words.join(" ")
  opening = line.trim_suffix(",").trim_suffix(":")
  if opening.equals_no_case_ascii("To whom it may concern") { return true }
  not opening.has(',')
    and greetings.any(word => word.equals_no_case_ascii(opening.cut(' ').0))
    and (is_capitalized(opening) or opening != line)
}

pub fn is_sign_off(words: [Str]) -> Bool {
  if words.size > 2 { return false }
  line = words.join(" ")
  (is_capitalized(line) or line.ends_with(",")) and sign_offs.has(wording_of(line.trim_suffix(",")))
}

pub fn is_heading(words: [Str]) -> Bool {
  headings.any(word => word.equals_no_case_ascii(words[0]))
}
