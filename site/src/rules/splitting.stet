// Splits shared wording off the longer passages that begin or end with it, and puts one together.
import unicode
import ./apart { Apart }
import ./corpus { Corpus, Response, Sentence, cuts_of }
import ./english { has_negation, is_capitalized, last_word, may_end_sentence }
import ./inbox { Inbox, Words }
import ./passage { Passage }
import ./review { Review }
import ./seams { ends_with_stop, has_stop, is_break, may_cut_off_not }
import ./senders { is_signature_of }
import ./sentences { Cut }
import ./splits { Split, Splits, WordCount, halves, split_up }
import ./wording { word_count, wording_of }

// Why a passage is left whole.
pub table Obstacle | reason: Str {
  marked           | "marked as contact details"
  reviewed         | "already reviewed"
  put_together     | "put together again"
  set_apart        | "set apart from its copies"
  listed           | "not listed under the same “not” as this wording"
  treated_apart    | "in a letter where this wording is set apart, marked, split or a signature"
  negation         | "with a “not” that may belong to both pieces"
  unbroken         | "with neither a stop nor a line break before a capital where the pieces meet"
}

// A longer passage, and where it would be split.
pub data Candidate { words: Words, count: WordCount, obstacle: Obstacle? }

// The officer has left every copy of the passage alone, and each has a break where it's split.
spec fn is_safe_in(
  response: Response,
  it: Candidate,
  shared: Passage,
  received: Inbox,
  decided: Review,
) -> Bool {
  received.split_of(it.words) != :put_together and every whole in response.written {
    if whole.passage.wording == it.words.wording {
      not whole.is_details
        and not decided.is_reviewed(whole.passage)
        and whole.passage.only_in is none
        and whole.passage.listing() == shared.listing()
        and breaks_after(whole, it.count)
    }
  }
}

// The pieces meet at a stop, or at a line break before a capital. A "not" anywhere calls for both
// the stop and the capital.
spec fn breaks_after(whole: Sentence, count: WordCount) -> Bool {
  halves(whole.text, count) is some((first, second))
    and (ends_with_stop(first)
      or (whole.line_breaks.has(word_count(first)) and is_capitalized(second)))
    and if has_negation(unicode.words(whole.text)) {
      ends_with_stop(first) and is_capitalized(second)
    }
}

spec fn adjoins(whole: Str, shared: Str) -> Bool {
  whole.starts_with(shared.bytes + [' ']) or whole.ends_with([' '] + shared.bytes)
}

// Returns each longer passage that begins or ends with this one's words, if those are shared.
pub fn candidates_for(
  shared: Passage,
  received: Inbox,
  letters: Corpus,
  decided: Review,
) -> List<Candidate> {
  claim every words: Words {
    (any it in result { it.words == words })
      == (letters.is_shared(shared)
        and adjoins(words.wording, shared.wording)
        and any response in letters.responses {
          response.id == words.letter_id
            and any whole in response.written { whole.passage.wording == words.wording }
        })
  }

  claim every it in result {
    if it.obstacle is none {
      every response in letters.responses {
        response.id != it.words.letter_id or is_safe_in(response, it, shared, received, decided)
      }
    }
  }

  if not letters.is_shared(shared) { return [] }
  is_finished = letters.responses.any(response => {
    response.sentences.any(it => it.passage == shared and may_end_sentence(last_word(it.text)))
  })

  letters.responses.flat_map(
    response => candidates_in(response, shared, is_finished, received, decided)
  )
}

fn candidates_in(
  response: Response,
  shared: Passage,
  is_finished: Bool,
  received: Inbox,
  decided: Review,
) -> List<Candidate> {
  claim every it in result {
    it.words.letter_id == response.id
      and adjoins(it.words.wording, shared.wording)
      and any whole in response.written { whole.passage.wording == it.words.wording }
  }

  claim every whole in response.written {
    if adjoins(whole.passage.wording, shared.wording) {
      any it in result { it.words.wording == whole.passage.wording }
    }
  }

  claim every it in result {
    it.obstacle is not none or is_safe_in(response, it, shared, received, decided)
  }

  proposed = response.written.filter_map(
    whole => candidate_of(whole, response, shared, is_finished, received, decided)
  )
  flaws = knock_on_flaws(proposed, response, received)
  found =
    proposed.map(it => Candidate { ..it, obstacle: it.obstacle else flaws.get(it.words.wording) })

  // A split covers its words wherever the letter has them, so what stops one copy stops them all.
  found.map(
    it => found.first_where(other => other.words == it.words and other.obstacle is not none) else it
  )
}

// A split reaches its words even where they're a piece of another passage, or the signature, and
// they may have no break there. Returns the proposed splits that would lead to such a cut.
fn knock_on_flaws(
  proposed: [Candidate],
  response: Response,
  received: Inbox,
) -> Map<Text, Obstacle> {
  var flaws = Map<Text, Obstacle>()
  if proposed.is_empty() { return flaws }
  var splits = received.splits_in(response.id)
  for it in proposed {
    if it.obstacle is none { splits[it.words.wording] = :after(it.count) }
  }

  if response.signature is some(name) { flaws[wording_of(name)] = :treated_apart }
  if splits.size < 2 { return flaws }
  for whole in response.written {
    if splits.has(whole.passage.wording) and flaw_in_seams(whole, splits) is some(flaw) {
      flaws[whole.passage.wording] = flaw
    }
  }

  flaws
}

fn flaw_in_seams(whole: Sentence, splits: Splits) -> Obstacle? {
  pieces = split_up(Cut { text: whole.text, gap: whole.gap }, splits).map(it => it.text)
  for at in 1..pieces.size {
    if flaw_in_seam(whole, pieces[..at].join(" "), pieces[at]) is some(flaw) { return flaw }
  }

  none
}

fn flaw_in_seam(whole: Sentence, first: Str, second: Str) -> Obstacle? {
  is_denied = has_negation(unicode.words(whole.text))
  is_new_line = whole.line_breaks.has(word_count(first))
  if is_break(is_denied, has_stop(first), is_new_line, is_capitalized(second)) { return none }
  if is_denied { :negation } else { :unbroken }
}

fn candidate_of(
  whole: Sentence,
  response: Response,
  shared: Passage,
  is_finished: Bool,
  received: Inbox,
  decided: Review,
) -> Candidate? {
  count = try words_before_seam(whole.passage.wording, shared.wording)
  words = Words { letter_id: response.id, wording: whole.passage.wording }
  obstacle = earlier_choice(whole, words, received, decided)
    else flaw_in_pieces(whole, count, shared, is_finished, response, received)
  Candidate { words, count, obstacle }
}

// A passage that both begins and ends with the shared wording is split at its start.
fn words_before_seam(whole: Str, shared: Str) -> WordCount? {
  claim (result is not none) == adjoins(whole, shared)

  if whole.strip_prefix(shared)?.starts_with(" ") == true { return word_count(shared) }
  rest = try whole.strip_suffix(shared)
  if rest.ends_with(" ") { word_count(rest[..rest.size - 1]) } else { none }
}

fn earlier_choice(whole: Sentence, words: Words, received: Inbox, decided: Review) -> Obstacle? {
  if whole.is_details { return :marked }
  if decided.is_reviewed(whole.passage) { return :reviewed }
  if received.split_of(words) == :put_together { return :put_together }
  if whole.passage.only_in is none { none } else { :set_apart }
}

// One piece has to be a copy like everyone else's, and to mean what theirs does.
fn flaw_in_pieces(
  whole: Sentence,
  count: WordCount,
  shared: Passage,
  is_finished: Bool,
  response: Response,
  received: Inbox,
) -> Obstacle? {
  claim if result is none {
    whole.passage.listing() == shared.listing() and breaks_after(whole, count)
  }

  (first, second) = halves(whole.text, count) else panic("a longer passage has more words")
  is_first = wording_of(first) == shared.wording
  would_sign = not is_first
    and response.signature is none
    and response.written.last() == whole
    and is_signature_of(received.letters[response.id].sender, second)
  if whole.passage.listing() != shared.listing() { return :listed }
  if would_sign or is_treated_apart(shared, response.id, received) { return :treated_apart }
  rest = if is_first { second } else { first }
  if may_cut_off_not(first, second, rest, is_finished) {
    :negation
  } else {
    flaw_in_seam(whole, first, second)
  }
}

fn is_treated_apart(shared: Passage, id: Int, received: Inbox) -> Bool {
  wording = shared.wording
  received.is_set_apart(id, wording, shared.listing())
    or received.is_details(id, wording)
    or received.split_of(Words { letter_id: id, wording }) is some(:after(_))
}

pub fn split_off(edit received: Inbox, letters: Corpus, decided: Review, shared: Passage) {
  spec found = candidates_for(shared, old received, letters, decided)
  claim identical(received.letters, old received.letters)
  claim identical(received.apart, old received.apart)
  claim identical(received.marks, old received.marks)
  claim identical(received.groups, old received.groups)

  // Just the passages that were offered are split.
  claim every it in found {
    if it.obstacle is none and received.letters.has(it.words.letter_id) {
      received.split_of(it.words) is some(:after(_))
    }
  }

  claim every words: Words {
    received.split_of(words) == (old received).split_of(words) or any it in found {
      it.words == words and it.obstacle is none and received.split_of(words) == :after(it.count)
    }
  }

  for candidate in candidates_for(shared, received, letters, decided) {
    if candidate.obstacle is none { received.set_split(candidate.words, :after(candidate.count)) }
  }
}

// The pieces' labels, marks and splits are left for `forget_unused`. That would keep their being
// set apart, which lasts while any letter has their words.
pub fn put_together(edit received: Inbox, whole: Words) {
  claim identical(received.letters, old received.letters)
  claim identical(received.marks, old received.marks)
  claim identical(received.groups, old received.groups)
  claim received.split_of(whole)
    == if (old received).split_of(whole) is none { none } else { some(Split.put_together) }
  claim every other: Words {
    other == whole or received.split_of(other) == (old received).split_of(other)
  }

  if received.split_of(whole) is not some(:after(_)) { return }
  id = whole.letter_id
  before = apart_in(received, id)
  received.set_split(whole, :put_together)
  after = apart_in(received, id)
  for entry in before {
    if not after.has(entry) { received.share_again(entry) }
  }
}

// Returns what's set apart in this letter alone, and covers one of its passages.
fn apart_in(received: Inbox, id: Int) -> List<Apart> {
  cuts = cuts_of(received.letters[id], received.splits_in(id))
  received.apart.keys().filter(entry => {
    entry.letter_id == id and cuts.any(it => entry.covers(wording_of(it.text), it.listing))
  })
}
