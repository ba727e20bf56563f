// Splits shared wording off the longer passages that begin or end with it, and puts one together.
// Whether a passage may be split is judged in obstacles.stet.
import ./apart { Apart }
import ./corpus { Corpus, Response, Sentence, cuts_of }
import ./inbox { Inbox, Words }
import ./obstacles { Obstacle, SharedWording, breaks_after, knock_on_obstacles, obstacle_to_split }
import ./passage { Passage }
import ./review { Review }
import ./splits { Split, WordCount }
import ./wording { word_count, wording_of }

// A longer passage, and where it would be split.
pub data Candidate { words: Words, count: WordCount, obstacle: Obstacle? }

// The officer has left every copy of the passage alone, and each has a break where it's split.
spec fn is_safe_in(
  response: Response,
  it: Candidate,
  shared: Passage,
  received: Inbox,
  decided: Review,
) -> Bool {
  received.split_of(it.words) != :put_together and every whole in response.written {
    if whole.passage.wording == it.words.wording {
      not whole.is_details
        and not decided.is_reviewed(whole.passage)
        and whole.passage.only_in is none
        and whole.passage.listing() == shared.listing()
        and breaks_after(whole, it.count)
    }
  }
}

spec fn adjoins(whole: Str, shared: Str) -> Bool {
  whole.starts_with(shared.bytes + [' ']) or whole.ends_with([' '] + shared.bytes)
}

// Returns each longer passage that begins or ends with this one's words, if those are shared.
pub fn candidates_for(
  shared: Passage,
  received: Inbox,
  letters: Corpus,
  decided: Review,
) -> List<Candidate> {
  claim every words: Words {
    (any it in result { it.words == words })
      == (letters.is_shared(shared)
        and adjoins(words.wording, shared.wording)
        and any response in letters.responses {
          response.id == words.letter_id
            and any whole in response.written { whole.passage.wording == words.wording }
        })
  }

  claim every it in result {
    if it.obstacle is none {
      every response in letters.responses {
        response.id != it.words.letter_id or is_safe_in(response, it, shared, received, decided)
      }
    }
  }

  if not letters.is_shared(shared) { return [] }
  wording = SharedWording.of(shared, letters)
  letters.responses.flat_map(response => candidates_in(response, wording, received, decided))
}

fn candidates_in(
  response: Response,
  shared: SharedWording,
  received: Inbox,
  decided: Review,
) -> List<Candidate> {
  claim every it in result {
    it.words.letter_id == response.id
      and adjoins(it.words.wording, shared.passage.wording)
      and any whole in response.written { whole.passage.wording == it.words.wording }
  }

  claim every whole in response.written {
    if adjoins(whole.passage.wording, shared.passage.wording) {
      any it in result { it.words.wording == whole.passage.wording }
    }
  }

  claim every it in result {
    it.obstacle is not none or is_safe_in(response, it, shared.passage, received, decided)
  }

  proposed =
    response.written.filter_map(whole => candidate_of(whole, response, shared, received, decided))
  allowed = proposed.filter(it => it.obstacle is none)
  knock_ons = knock_on_obstacles(
    Map.of(allowed, it => (it.words.wording, Split.after(it.count))),
    response,
    received,
  )
  found = proposed.map(it => Candidate {
    ..it,
    obstacle: it.obstacle else knock_ons.get(it.words.wording),
  })

  // A split covers its words wherever the letter has them, so what stops one copy stops them all.
  found.map(
    it => found.first_where(other => other.words == it.words and other.obstacle is not none) else it
  )
}

fn candidate_of(
  whole: Sentence,
  response: Response,
  shared: SharedWording,
  received: Inbox,
  decided: Review,
) -> Candidate? {
  count = try words_before_seam(whole.passage.wording, shared.passage.wording)
  words = Words { letter_id: response.id, wording: whole.passage.wording }
  obstacle = obstacle_to_split(whole, count, shared, response, received, decided)
  Candidate { words, count, obstacle }
}

// A passage that both begins and ends with the shared wording is split at its start.
fn words_before_seam(whole: Str, shared: Str) -> WordCount? {
  claim (result is not none) == adjoins(whole, shared)

  if whole.strip_prefix(shared)?.starts_with(" ") == true { return word_count(shared) }
  rest = try whole.strip_suffix(shared)
  if rest.ends_with(" ") { word_count(rest[..rest.size - 1]) } else { none }
}

// Returns the passages that were split or left whole.
pub fn split_off(
  edit received: Inbox,
  letters: Corpus,
  decided: Review,
  shared: Passage,
) -> ignorable List<Candidate> {
  spec found = candidates_for(shared, old received, letters, decided)
  claim result == found
  claim identical(received.letters, old received.letters)
  claim identical(received.apart, old received.apart)
  claim identical(received.marks, old received.marks)
  claim identical(received.groups, old received.groups)

  // Just the passages that were offered are split.
  claim every it in found {
    if it.obstacle is none and received.letters.has(it.words.letter_id) {
      received.split_of(it.words) is some(:after(_))
    }
  }

  claim every words: Words {
    received.split_of(words) == (old received).split_of(words) or any it in found {
      it.words == words and it.obstacle is none and received.split_of(words) == :after(it.count)
    }
  }

  candidates = candidates_for(shared, received, letters, decided)
  for candidate in candidates {
    if candidate.obstacle is none { received.set_split(candidate.words, :after(candidate.count)) }
  }

  candidates
}

// The pieces' labels, marks and splits are left for `forget_unused`. That would keep their being
// set apart, which lasts while any letter has their words.
pub fn put_together(edit received: Inbox, whole: Words) {
  claim identical(received.letters, old received.letters)
  claim identical(received.marks, old received.marks)
  claim identical(received.groups, old received.groups)
  claim received.split_of(whole)
    == if (old received).split_of(whole) is none { none } else { some(Split.put_together) }
  claim every other: Words {
    other == whole or received.split_of(other) == (old received).split_of(other)
  }

  if received.split_of(whole) is not some(:after(_)) { return }
  id = whole.letter_id
  before = apart_in(received, id)
  received.set_split(whole, :put_together)
  after = apart_in(received, id)
  for entry in before {
    if not after.has(entry) { received.share_again(entry) }
  }
}

// Returns what's set apart in this letter alone, and covers one of its passages.
fn apart_in(received: Inbox, id: Int) -> List<Apart> {
  cuts = cuts_of(received.letters[id], received.splits_in(id))
  received.apart.keys().filter(entry => {
    entry.letter_id == id and cuts.any(it => entry.covers(wording_of(it.text), it.listing))
  })
}
