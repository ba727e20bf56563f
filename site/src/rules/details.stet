// Contact details: which passages may be marked as them, and so be let off review.
import ./corpus { Corpus, Response }
import ./inbox { Inbox, Mark, Words }
import ./review { Review }

// Why some words can't be marked.
pub table Refusal | reason: Str {
  labelled        | "A passage that has a label can't be marked."
  only_sentence   | "A letter's only remaining sentence can't be marked."
}

// This asks the inbox what's marked, so it stays right while several marks are being made.
pub fn refusal(received: Inbox, decided: Review, response: Response, wording: Str) -> Refusal? {
  if response.written.any(it => it.passage.wording == wording and decided.is_labelled(it.passage)) {
    return :labelled
  }

  has_more = response.written.any(it => {
    it.passage.wording != wording and not received.is_details(response.id, it.passage.wording)
  })

  if has_more { none } else { :only_sentence }
}

// Records what the officer chose for each of these words, apart from any that their letter no
// longer has, that are marked already, or that can't be marked.
pub fn confirm(edit received: Inbox, letters: Corpus, decided: Review, chosen: Map<Words, Mark>) {
  for response in letters.responses {
    for sentence in response.sentences {
      words = Words { letter_id: response.id, wording: sentence.passage.wording }
      mark = chosen.get(words) else continue
      if refusal(received, decided, response, words.wording) is none { received.mark(words, mark) }
    }
  }
}
