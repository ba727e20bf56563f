// Judges whether a passage may be split.
//
// "I oppose the plan to remove the parking." and "Do not remove the parking." end with the words of
// "Remove the parking.", and mustn't be given their label. When in doubt the passage stays whole,
// and so gets read.
import unicode
import ./corpus { Corpus, Response, Sentence }
import ./english {
  has_any_stop, has_negation, is_capitalized, is_lower_case, is_negation, last_word,
  may_end_sentence, surely_ends_sentence, unpunctuated,
}
import ./inbox { Inbox, Words }
import ./passage { Passage }
import ./review { Review }
import ./senders { is_signature_of }
import ./sentences { Cut }
import ./splits { Splits, WordCount, halves, split_up }
import ./wording { fold, word_count, wording_of }

// Why a passage is left whole.
pub table Obstacle | reason: Str {
  marked           | "marked as contact details"
  reviewed         | "already reviewed"
  put_together     | "put together again"
  set_apart        | "set apart from its copies"
  listed           | "not listed under the same “not” as this wording"
  treated_apart    | "in a letter where this wording is set apart, marked, split or a signature"
  negation         | "with a “not” that may belong to both pieces"
  unbroken         | "with neither a stop nor a line break before a capital where the pieces meet"
}

// What's to be split off. It's a whole sentence if some copy of it ends as a sentence may, which a
// lead-in such as "I do not want:" doesn't.
pub data SharedWording { passage: Passage, is_whole_sentence: Bool }

pub fn SharedWording.of(passage: Passage, letters: Corpus) -> SharedWording {
  is_whole_sentence = letters.responses.any(response => {
    response.sentences.any(it => it.passage == passage and may_end_sentence(last_word(it.text)))
  })

  SharedWording { passage, is_whole_sentence }
}

// Returns the first reason not to split a letter's passage after this many words.
pub fn obstacle_to_split(
  whole: Sentence,
  count: WordCount,
  shared: SharedWording,
  response: Response,
  received: Inbox,
  decided: Review,
) -> Obstacle? {
  claim if result is none {
    whole.passage.listing() == shared.passage.listing() and breaks_after(whole, count)
  }

  // What the officer has chosen for the passage stands.
  words = Words { letter_id: response.id, wording: whole.passage.wording }
  if whole.is_details { return :marked }
  if decided.is_reviewed(whole.passage) { return :reviewed }
  if received.split_of(words) == :put_together { return :put_together }
  if whole.passage.only_in is not none { return :set_apart }

  // One piece has to be a copy like everyone else's.
  (first, second) = halves(whole.text, count) else panic("a longer passage has more words")
  would_sign = wording_of(first) != shared.passage.wording
    and response.signature is none
    and response.written.last() == whole
    and is_signature_of(received.letters[response.id].sender, second)
  if whole.passage.listing() != shared.passage.listing() { return :listed }
  if would_sign or is_treated_apart(shared.passage, response.id, received) { return :treated_apart }

  // And it has to mean what theirs does.
  obstacle_at_seam(whole, first, second, shared)
}

fn is_treated_apart(shared: Passage, id: Int, received: Inbox) -> Bool {
  wording = shared.wording
  received.is_set_apart(id, wording, shared.listing())
    or received.is_details(id, wording)
    or received.split_of(Words { letter_id: id, wording }) is some(:after(_))
}

// Judges the place where two pieces would meet. A knock-on cut has no shared wording to go by, so
// it's judged only by its stop, its line break and its capital.
fn obstacle_at_seam(whole: Sentence, first: Str, second: Str, shared: SharedWording?) -> Obstacle? {
  is_stop =
    unicode.words(first).last() is some(last) and first.ends_with(last) and has_any_stop(last)
  is_new_line = whole.line_breaks.has(word_count(first))
  is_capital = is_capitalized(second)
  if not has_negation(unicode.words(whole.text)) {
    return if is_stop or (is_new_line and is_capital) { none } else { :unbroken }
  }

  if not is_stop or not is_capital { return :negation }
  if shared is some(wording) and may_cut_off_not(first, second, wording) { :negation } else { none }
}

// Even between a stop and a capital, a sentence with a "not" may be going on.
fn may_cut_off_not(first: Str, second: Str, shared: SharedWording) -> Bool {
  last = unicode.words(first).last_where(is_worded) else return true
  next = unicode.words(second).first_where(is_worded) else return true
  if is_negation(last) or denies_what_came_before(next) { return true }
  is_own_stop = first.ends_with(last)
  if is_own_stop and surely_ends_sentence(last) { return false }

  // The piece's capital was only a symbol, such as Ⓐ.
  if not is_capitalized(next) { return true }
  if is_own_stop and may_end_sentence(last) { return false }

  // That leaves a stop such as an ellipsis or "Mrs.". It will do only if every "not" is in the
  // shared wording, and someone has written that as a whole sentence.
  rest = if wording_of(first) == shared.passage.wording { second } else { first }
  has_negation(unicode.words(rest)) or not shared.is_whole_sentence
}

fn is_worded(word: Str) -> Bool { not unpunctuated(word).is_empty() }

fn denies_what_came_before(word: Str) -> Bool {
  bare = unpunctuated(word)
  fold(bare) == "not" or (is_negation(word) and is_lower_case(bare))
}

// A split reaches its words even where they're a piece of another passage, or the signature, and
// they may have no break there. Returns the wordings whose splits would lead to such a cut.
pub fn knock_on_obstacles(
  proposed: Splits,
  response: Response,
  received: Inbox,
) -> Map<Text, Obstacle> {
  var found = Map<Text, Obstacle>()
  if proposed.is_empty() { return found }
  var splits = received.splits_in(response.id)
  for wording, split in proposed { splits[wording] = split }

  if response.signature is some(name) { found[wording_of(name)] = :treated_apart }
  if splits.size < 2 { return found }
  for whole in response.written {
    if splits.has(whole.passage.wording) and obstacle_to_knock_on(whole, splits) is some(obstacle) {
      found[whole.passage.wording] = obstacle
    }
  }

  found
}

// Judges every cut that these splits would make in one passage.
fn obstacle_to_knock_on(whole: Sentence, splits: Splits) -> Obstacle? {
  pieces = split_up(Cut { text: whole.text, gap: whole.gap }, splits).map(it => it.text)
  for at in 1..pieces.size {
    obstacle = obstacle_at_seam(whole, pieces[..at].join(" "), pieces[at], none)
    if obstacle is not none { return obstacle }
  }

  none
}

// This is what's proved of each seam, and is written apart from the code above so as to check it.
// The pieces meet at a stop, or at a line break before a capital. A "not" anywhere calls for both
// the stop and the capital.
pub spec fn breaks_after(whole: Sentence, count: WordCount) -> Bool {
  halves(whole.text, count) is some((first, second))
    and (ends_with_stop(first)
      or (whole.line_breaks.has(word_count(first)) and is_capitalized(second)))
    and if has_negation(unicode.words(whole.text)) {
      ends_with_stop(first) and is_capitalized(second)
    }
}

spec fn ends_with_stop(text: Str) -> Bool {
  any last in unicode.words(text) {
    text.ends_with(last) and (last.has('.') or last.has('!') or last.has('?'))
  }
}
