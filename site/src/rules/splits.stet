// Divides the passages that the officer has split. A letter's text stays as it was received, so
// this is done again each time that it's cut.
import ./sentences { Cut }
import ./wording { fold, word_count, wording_of }

// These are words as they're compared, so a split doesn't move if a stop or a capital is corrected.
pub type WordCount = Int where it > 0

// A passage that was put together again is remembered, so that it's left whole in future.
pub type Split = after(WordCount) | put_together

// One letter's splits, each under the wording of its whole passage.
pub type Splits = Map<Text, Split>

// These are the passages' texts, each with a space after it.
pub spec fn spaced(passages: [Cut]) -> [u8] { passages.flat_map(it => it.text.bytes + [' ']) }

pub fn split_up(passage: Cut, splits: Splits) -> List<Cut> {
  // The pieces are all the passage's words, in order, and stay under the same lead-ins.
  claim spaced(result) == spaced([passage])
  claim every piece in result { piece.listing == passage.listing }

  // Nothing is split unasked.
  claim if splits.is_empty() { result == [passage] }
  claim if wording_of(passage.text) returns wording {
    splits.get(wording) is some(:after(_)) or result == [passage]
  }

  // Most letters have none, and needn't have their wording worked out twice.
  if splits.is_empty() { return [passage] }
  some(:after(count)) = splits.get(wording_of(passage.text)) else return [passage]
  (first, second) = halves(passage.text, count) else return [passage]
  split_from = passage.split_from + [passage.text]
  seam = word_count(first)
  early = passage.line_breaks.filter(at => at < seam)
  late = passage.line_breaks.filter(at => at > seam).map(at => at - seam)
  split_up(Cut { ..passage, text: first, line_breaks: early, split_from }, splits)
    + split_up(Cut { ..passage, text: second, gap: :space, line_breaks: late, split_from }, splits)
}

// Returns a passage's first words, with any stray stops after them, and the rest if it has more.
pub fn halves(text: Str, count: WordCount) -> (Str, Str)? {
  claim if result is some((first, second)) { first.bytes + [' '] + second.bytes == text.bytes }

  var rest = text, seen = 0
  while rest.cut(' ') is (word, some(after)) {
    if not fold(word).is_empty() { seen += 1 }
    rest = after
    if seen == count and not fold(rest.cut(' ').0).is_empty() {
      return (text[..text.size - rest.size - 1], rest)
    }
  }

  none
}
