// A resident may ask to have a letter erased, so nothing may hold on to its words once it has gone.
import ./corpus { Corpus, Passage, Response, letter_has }
import ./inbox { Exception, Inbox, Words }
import ./review { Review }
import ./wording { wording_of }

spec fn is_in_a_letter(received: Inbox, passage: Passage) -> Bool {
  any id, letter in received.letters { letter_has(received, id, letter, passage) }
}

pub fn forget_unused(edit received: Inbox, edit decided: Review) {
  claim identical(received.letters, old received.letters)

  // What was reviewed or set apart stays so exactly if some letter still has it.
  claim every passage: Passage {
    decided.is_reviewed(passage)
      == ((old decided).is_reviewed(passage) and is_in_a_letter(old received, passage))
  }

  claim every exception: Exception {
    received.exceptions.has(exception)
      == ((old received).exceptions.has(exception) and any passage: Passage {
        passage.wording == exception.wording and is_in_a_letter(old received, passage)
      })
  }

  // No mark is made, and one stays only while its own letter has those words.
  claim every words, mark in received.marks {
    (old received).marks.get(words) == mark and any passage: Passage {
      passage.wording == words.wording
        and letter_has(old received, words.letter_id, received.letters[words.letter_id], passage)
    }
  }

  letters = Corpus(received)
  prove every response in letters.responses {
    every sentence in response.written {
      letter_has(received, response.id, received.letters[response.id], sentence.passage)
        and is_in_a_letter(received, sentence.passage)
    }
  }

  decided.forget_unused(letters.passages())
  received.keep_apart_only(letters.wordings())
  received.keep_splits_only(words_in(letters.responses))

  // A letter that a correction has left with nothing but contact details loses its marks, and so
  // has something to review again.
  received.keep_marks_only(words_in(letters.responses.filter(it => not it.sentences.is_empty())))
}

// This covers a passage that's in pieces, so that putting it together finds it as it was.
fn words_in(responses: [Response]) -> Set<Words> {
  Set.of(responses.flat_map(response => {
    response.written
      .flat_map(it => [it.passage.wording] + it.split_from.map(whole => wording_of(whole)))
      .map(wording => Words { letter_id: response.id, wording })
  }))
}
