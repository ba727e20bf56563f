// Sets a passage apart from its copies, in one letter or else in all, and shares it again.
import ./apart { Apart }
import ./corpus { Corpus, letter_has }
import ./inbox { Inbox, Letter }
import ./passage { Passage }

spec fn are_copies(one: Passage, other: Passage) -> Bool {
  one.wording == other.wording and one.listing() == other.listing()
}

// Labels are kept under their passages, so a letter that keeps a passage keeps its labels.
spec fn changes_only_copies(chosen: Passage, before: Inbox, after: Inbox) -> Bool {
  identical(after.letters, before.letters) and every id, letter in before.letters {
    every other: Passage {
      are_copies(other, chosen)
        or letter_has(after, id, letter, other) == letter_has(before, id, letter, other)
    }
  }
}

pub fn set_apart(edit received: Inbox, chosen: Passage, letter_id: Int?) {
  claim changes_only_copies(chosen, old received, received)

  received.set_apart(Apart.of(chosen, letter_id))
}

pub fn share_again(edit received: Inbox, chosen: Passage, letter_id: Int?) {
  claim changes_only_copies(chosen, old received, received)

  narrow(edit received, Apart { wording: chosen.wording, letter_id, listing: none })
  received.share_again(Apart.of(chosen, letter_id))
}

// Replaces an earlier build's entry with one for each passage that it covers.
fn narrow(edit received: Inbox, wide: Apart) {
  proved require wide.listing is none
  claim identical(received.letters, old received.letters)
  claim every id, letter in received.letters {
    every passage: Passage {
      letter_has(received, id, letter, passage) == letter_has(old received, id, letter, passage)
    }
  }

  if not received.apart.has(wide) { return }
  spec before = received
  covered = Corpus(received).passages().keys().filter(it => {
    it.wording == wide.wording and (wide.letter_id is none or wide.letter_id == it.only_in)
  })

  for done, passage in covered {
    invariant identical(received.letters, before.letters)
      and identical(received.splits, before.splits)
    invariant every it: Apart {
      received.apart.has(it)
        == (before.apart.has(it)
          or any earlier in covered[..done] { it == Apart.of(earlier, wide.letter_id) })
    }

    received.set_apart(Apart.of(passage, wide.letter_id))
  }

  received.share_again(wide)
  prove every id, letter in before.letters {
    every passage: Passage {
      if letter_has(before, id, letter, passage) {
        only_in(received, id, passage) == only_in(before, id, passage)
      }
    }
  }

  prove every id, letter in before.letters {
    every passage: Passage {
      letter_has(received, id, letter, passage) == letter_has(before, id, letter, passage)
    }
  } by {
    only_exceptions_differ(before, received, id, letter, passage)
  }
}

spec fn only_in(received: Inbox, id: Int, passage: Passage) -> Int? {
  if received.is_set_apart(id, passage.wording, passage.listing()) { id } else { none }
}

// What's set apart decides whether a letter's passage is its own, and nothing else about it.
proof fn only_exceptions_differ(
  before: Inbox,
  after: Inbox,
  id: Int,
  letter: Letter,
  passage: Passage,
) {
  require identical(after.splits, before.splits)

  spec as_it_was = Passage(passage.wording, passage.listing(), only_in(before, id, passage))
  claim letter_has(after, id, letter, passage)
    == (passage.only_in == only_in(after, id, passage)
      and letter_has(before, id, letter, as_it_was))

  claim if letter_has(before, id, letter, passage) {
    passage.only_in == only_in(before, id, passage)
  }
}
