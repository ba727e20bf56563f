// Sets a passage apart from its copies, in one letter or else in all, and shares it again.
import ./apart { Apart }
import ./corpus { letter_has }
import ./inbox { Inbox }
import ./older_saves
import ./passage { Passage }

spec fn are_copies(one: Passage, other: Passage) -> Bool {
  one.wording == other.wording and one.listing() == other.listing()
}

// Labels are kept under their passages, so a letter that keeps a passage keeps its labels.
spec fn changes_only_copies(chosen: Passage, before: Inbox, after: Inbox) -> Bool {
  identical(after.letters, before.letters) and every id, letter in before.letters {
    every other: Passage {
      are_copies(other, chosen)
        or letter_has(after, id, letter, other) == letter_has(before, id, letter, other)
    }
  }
}

pub fn set_apart(edit received: Inbox, chosen: Passage, letter_id: Int?) {
  claim changes_only_copies(chosen, old received, received)

  received.set_apart(Apart.of(chosen, letter_id))
}

pub fn share_again(edit received: Inbox, chosen: Passage, letter_id: Int?) {
  claim changes_only_copies(chosen, old received, received)

  older_saves.narrow(edit received, chosen.wording, letter_id)
  received.share_again(Apart.of(chosen, letter_id))
}
