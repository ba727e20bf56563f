// Judges whether splitting a passage could cut a sentence in two.
//
// "I oppose the plan to remove the parking." and "Do not remove the parking." end with the words of
// "Remove the parking.", and mustn't be given their label. When in doubt the passage stays whole,
// and so gets read.
import unicode
import ./english {
  has_any_stop, has_negation, is_capitalized, is_lower_case, is_negation, may_end_sentence,
  surely_ends_sentence, unpunctuated,
}
import ./wording { fold }

pub spec fn ends_with_stop(text: Str) -> Bool {
  any last in unicode.words(text) {
    text.ends_with(last) and (last.has('.') or last.has('!') or last.has('?'))
  }
}

// Says whether the writer ended something between two pieces of a passage.
pub table is_break(has_not: Bool, is_stop: Bool, is_new_line: Bool, is_capital: Bool) -> Bool {
  _     | true | _    | true => true
  false | true | _    | _    => true
  false | _    | true | true => true
  _     | _    | _    | _    => false
}

pub fn has_stop(text: Str) -> Bool {
  claim if result { ends_with_stop(text) }

  last = unicode.words(text).last() else return false
  text.ends_with(last) and has_any_stop(last)
}

// The shared wording is one of the two pieces, and `rest` is the other. `is_finished` says whether
// anyone ended that wording with a stop, which a lead-in such as "I do not want:" lacks.
pub fn may_cut_off_not(first: Str, second: Str, rest: Str, is_finished: Bool) -> Bool {
  proved require rest == first or rest == second

  // A line break or a space alone never comes between the shared wording and the rest's "not".
  claim if has_negation(unicode.words(rest)) and not result { ends_with_stop(first) }

  if not has_negation(unicode.words(first)) and not has_negation(unicode.words(second)) {
    return false
  }

  last = unicode.words(first).last_where(is_worded) else return true
  next = unicode.words(second).first_where(is_worded) else return true
  if is_negation(last) or denies_what_came_before(next) { return true }
  is_over = surely_ends_sentence(last) or (may_end_sentence(last) and is_capitalized(next))
  if is_over and first.ends_with(last) { return false }

  // A "not" in what others wrote as a whole sentence needs only a capital.
  has_negation(unicode.words(rest)) or not is_finished or not is_capitalized(next)
}

fn is_worded(word: Str) -> Bool { not unpunctuated(word).is_empty() }

fn denies_what_came_before(word: Str) -> Bool {
  bare = unpunctuated(word)
  fold(bare) == "not" or (is_negation(word) and is_lower_case(bare))
}
