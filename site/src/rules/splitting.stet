// Splits shared wording off the longer passages that begin or end with it, and puts one together.
import ./corpus { Corpus, Passage, Response, Sentence, cuts_of, is_name_of }
import ./inbox { Exception, Inbox, Words }
import ./review { Review }
import ./seams { may_cut_off_not }
import ./splits { WordCount, halves }
import ./wording { wording_of }

// Why a passage is left whole.
pub table Obstacle | reason: Str {
  marked           | "marked as contact details"
  reviewed         | "already reviewed"
  put_together     | "put together again"
  set_apart        | "set apart from its copies"
  listed           | "not listed under the same “not” as this wording"
  treated_apart    | "in a letter where this wording is set apart, marked, split or a signature"
  negation         | "with a “not” that may belong to both pieces"
}

// A longer passage, and where it would be split.
pub data Candidate { words: Words, count: WordCount, obstacle: Obstacle? }

// Returns each longer passage that begins or ends with this one's words, if those are shared.
pub fn candidates_for(
  shared: Passage,
  received: Inbox,
  letters: Corpus,
  decided: Review,
) -> List<Candidate> {
  if not letters.is_shared(shared) { return [] }
  (opening, ending) = ("{shared.wording} ", " {shared.wording}")
  var found = List<(Words, WordCount)>(), obstacles = Map<Words, Obstacle>()
  for response in letters.responses {
    for whole in response.written {
      wording = whole.passage.wording
      first = if wording.starts_with(opening) {
        some(shared.wording[..])
      } else {
        wording.strip_suffix(ending)
      }

      count = (first else continue).count(" ") + 1
      words = Words { letter_id: response.id, wording }
      found.push((words, count))
      obstacle = earlier_choice(whole, words, received, decided)
        else flaw_in_pieces(whole, count, shared, response, received)
        else continue
      _ = obstacles.get_or_insert(words, obstacle)
    }
  }

  // A split covers its words wherever the letter has them, so what stops one copy stops them all.
  found.map(((words, count)) => Candidate { words, count, obstacle: obstacles.get(words) })
}

fn earlier_choice(whole: Sentence, words: Words, received: Inbox, decided: Review) -> Obstacle? {
  if whole.is_details { return :marked }
  if decided.is_reviewed(whole.passage) { return :reviewed }
  if received.split_of(words) == :put_together { return :put_together }
  if whole.passage.only_in is none { none } else { :set_apart }
}

// One piece has to be a copy like everyone else's, and to mean what theirs does.
fn flaw_in_pieces(
  whole: Sentence,
  count: WordCount,
  shared: Passage,
  response: Response,
  received: Inbox,
) -> Obstacle? {
  (first, second) = halves(whole.text, count) else panic("a longer passage has more words")
  is_first = wording_of(first) == shared.wording
  would_sign = not is_first
    and response.signature is none
    and response.written.last() == whole
    and is_name_of(received.letters[response.id].sender, second)
  if whole.passage.nots_above != shared.nots_above { return :listed }
  if would_sign or is_treated_apart(shared.wording, response.id, received) { return :treated_apart }
  if may_cut_off_not(first, second, if is_first { second } else { first }) { return :negation }
  none
}

fn is_treated_apart(wording: Str, id: Int, received: Inbox) -> Bool {
  received.is_set_apart(id, wording)
    or received.is_details(id, wording)
    or received.split_of(Words { letter_id: id, wording }) is some(:after(_))
}

pub fn split_off(edit received: Inbox, letters: Corpus, decided: Review, shared: Passage) {
  for candidate in candidates_for(shared, received, letters, decided) {
    if candidate.obstacle is none { received.set_split(candidate.words, :after(candidate.count)) }
  }
}

// The pieces' labels, marks and splits are left for `forget_unused`. That would keep their being
// set apart, which lasts while any letter has their words.
pub fn put_together(edit received: Inbox, whole: Words) {
  if received.split_of(whole) is not some(:after(_)) { return }
  id = whole.letter_id
  before = wordings_in(received, id)
  received.set_split(whole, :put_together)
  after = wordings_in(received, id)
  for wording in before {
    if not after.has(wording) { received.rejoin(Exception { wording, letter_id: id }) }
  }
}

fn wordings_in(received: Inbox, id: Int) -> Set<Text> {
  Set.of(cuts_of(received.letters[id], received.splits_in(id)).map(it => wording_of(it.text)))
}
