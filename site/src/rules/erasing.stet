// A resident may ask to have a letter erased, so nothing may hold on to its words once it has gone.
import ./corpus { Corpus, Passage, letter_has }
import ./inbox { Exception, Inbox }
import ./review { Review }

spec fn is_in_a_letter(received: Inbox, passage: Passage) -> Bool {
  any id, letter in received.letters { letter_has(received, id, letter, passage) }
}

pub fn forget_unused(edit received: Inbox, edit decided: Review) {
  claim identical(received.letters, old received.letters)

  // What was reviewed or set apart stays so exactly if some letter still has it.
  claim every passage: Passage {
    decided.is_reviewed(passage)
      == ((old decided).is_reviewed(passage) and is_in_a_letter(old received, passage))
  }

  claim every exception: Exception {
    received.exceptions.has(exception)
      == ((old received).exceptions.has(exception) and any passage: Passage {
        passage.wording == exception.wording and is_in_a_letter(old received, passage)
      })
  }

  letters = Corpus(received)
  decided.forget_unused(letters)
  received.keep_apart_only(letters.wordings())
}
