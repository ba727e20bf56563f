// Contact details: which passages may be marked as them, and so be let off review.
import ./corpus { Corpus, Response }
import ./inbox { Inbox, Mark, Words }
import ./review { Review }

// Why some words can't be marked.
pub table Refusal | reason: Str {
  labelled        | "A passage that has a label can't be marked."
  only_sentence   | "A letter's only remaining sentence can't be marked."
}

// This asks the inbox what's marked, so it stays right while several marks are being made.
pub fn refusal(received: Inbox, decided: Review, response: Response, wording: Str) -> Refusal? {
  if response.written.any(it => it.passage.wording == wording and decided.is_labelled(it.passage)) {
    return :labelled
  }

  has_more = response.written.any(it => {
    it.passage.wording != wording and not received.is_details(response.id, it.passage.wording)
  })

  if has_more { none } else { :only_sentence }
}

spec fn has_sentence(received: Inbox, response: Response) -> Bool {
  any sentence in response.written {
    not received.is_details(response.id, sentence.passage.wording)
  }
}

spec fn keeps_labels(before: Inbox, after: Inbox, decided: Review, response: Response) -> Bool {
  every sentence in response.written {
    if decided.is_labelled(sentence.passage) {
      after.is_details(response.id, sentence.passage.wording)
        == before.is_details(response.id, sentence.passage.wording)
    }
  }
}

spec fn are_unharmed(letters: Corpus, decided: Review, before: Inbox, after: Inbox) -> Bool {
  every response in letters.responses {
    keeps_labels(before, after, decided, response)
      and (has_sentence(after, response) or not has_sentence(before, response))
  }
}

// Records what the officer chose for each of these words, apart from any that their letter no
// longer has, that are marked already, or that can't be marked.
pub fn confirm(edit received: Inbox, letters: Corpus, decided: Review, chosen: Map<Words, Mark>) {
  claim identical(received.letters, old received.letters)
  claim identical(received.apart, old received.apart)
  claim identical(received.groups, old received.groups)

  // Nothing is marked but the very words that were chosen, in the letter that they were chosen in.
  claim every words: Words {
    received.marks.get(words) == (old received).marks.get(words)
      or (chosen.has(words) and received.marks.get(words) == chosen.get(words))
  }

  // No mark takes a point out of the counts, or leaves a letter with nothing to review.
  claim are_unharmed(letters, decided, old received, received)

  for response in letters.responses {
    invariant are_unharmed(letters, decided, old received, received)

    for sentence in response.sentences {
      invariant are_unharmed(letters, decided, old received, received)

      words = Words { letter_id: response.id, wording: sentence.passage.wording }
      mark = chosen.get(words) else continue
      if refusal(received, decided, response, words.wording) is none { received.mark(words, mark) }
    }
  }
}
