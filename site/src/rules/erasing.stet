// A resident may ask to have a letter erased, so nothing may hold on to its words once it has gone.
import ./apart { Apart }
import ./corpus { Corpus, Response, letter_has, letter_holds }
import ./inbox { Inbox, Words }
import ./passage { Passage }
import ./review { Label, Review }
import ./wording { wording_of }

spec fn is_in_a_letter(received: Inbox, passage: Passage) -> Bool {
  any id, letter in received.letters { letter_has(received, id, letter, passage) }
}

spec fn is_in_its_letter(received: Inbox, words: Words) -> Bool {
  received.letters.get(words.letter_id) is some(letter)
    and letter_holds(received, words.letter_id, letter, words.wording)
}

pub fn forget_unused(edit received: Inbox, edit decided: Review) {
  claim identical(received.letters, old received.letters)

  // What was reviewed or set apart stays so exactly if some letter still has it.
  claim every passage: Passage {
    decided.is_reviewed(passage)
      == ((old decided).is_reviewed(passage) and is_in_a_letter(old received, passage))
  }

  claim every passage: Passage {
    every label: Label {
      if is_in_a_letter(old received, passage) {
        decided.has_label(passage, label) == (old decided).has_label(passage, label)
      }
    }
  }

  claim every entry: Apart {
    received.apart.has(entry)
      == ((old received).apart.has(entry) and any passage: Passage {
        entry.covers(passage.wording, passage.listing()) and is_in_a_letter(old received, passage)
      })
  }

  // No mark is made, and one stays only while its own letter has those words.
  claim every words, mark in received.marks {
    (old received).marks.get(words) == mark and is_in_its_letter(old received, words)
  }

  // A split stays exactly while its own letter has that passage.
  claim every words: Words {
    received.split_of(words)
      == if is_in_its_letter(old received, words) { (old received).split_of(words) } else { none }
  }

  letters = Corpus(received)
  prove every response in letters.responses {
    every sentence in response.written {
      letter_has(received, response.id, received.letters[response.id], sentence.passage)
        and is_in_a_letter(received, sentence.passage)
    }
  }

  used = letters.passages()
  decided.forget_unused(used)
  received.keep_apart_only(used)
  received.keep_splits_only(wordings_by_letter(letters.responses))

  // A letter that a correction has left with nothing but contact details loses its marks, and so
  // has something to review again.
  received.keep_marks_only(
    wordings_by_letter(letters.responses.filter(it => not it.sentences.is_empty()))
  )
}

// This covers a passage that's in pieces, so that putting it together finds it as it was.
fn wordings_by_letter(responses: [Response]) -> Set<Words> {
  claim every words: Words {
    result.has(words) == any response in responses {
      response.id == words.letter_id and response.holds(words.wording)
    }
  }

  Set.of(responses.flat_map(response => {
    wordings_in(response).map(wording => Words { letter_id: response.id, wording })
  }))
}

fn wordings_in(response: Response) -> List<Text> {
  claim every wording: Text { result.has(wording) == response.holds(wording) }

  wholes = response.written.flat_map(it => it.split_from)
  response.written.map(it => it.passage.wording) + wholes.map(whole => wording_of(whole))
}
