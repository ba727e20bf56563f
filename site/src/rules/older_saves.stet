// An older save sets wording apart in every list at once. That has to be narrowed before one list's
// item can be shared again by itself.
import ./apart { Apart }
import ./corpus { Corpus, letter_has }
import ./inbox { Inbox }
import ./letter { Letter }
import ./passage { Passage }

// Replaces an older save's entry for this wording, if there is one, with one for each passage that
// it covers. Each letter has the same passages afterwards.
pub fn narrow(edit received: Inbox, wording: Str, letter_id: Int?) {
  claim identical(received.letters, old received.letters)
  claim every id, letter in received.letters {
    every passage: Passage {
      letter_has(received, id, letter, passage) == letter_has(old received, id, letter, passage)
    }
  }

  wide = Apart.in_every_list(wording, letter_id)
  if not received.apart.has(wide) { return }
  spec before = received
  covered = Corpus(received).passages().keys().filter(it => {
    it.wording == wording and (letter_id is none or letter_id == it.only_in)
  })

  prove every id, letter in before.letters {
    every passage: Passage {
      if letter_has(before, id, letter, passage)
          and passage.wording == wording
          and (letter_id else id) == id {
        covered.has(passage)
      }
    }
  }

  for done, passage in covered {
    invariant identical(received.letters, before.letters)
      and identical(received.splits, before.splits)
    invariant every it: Apart {
      received.apart.has(it)
        == (before.apart.has(it)
          or any earlier in covered[..done] { it == Apart.of(earlier, letter_id) })
    }

    received.set_apart(Apart.of(passage, letter_id))
  }

  received.share_again(wide)
  prove every id, letter in before.letters {
    every passage: Passage {
      if letter_has(before, id, letter, passage) {
        only_in(received, id, passage) == only_in(before, id, passage)
      }
    }
  }

  prove every id, letter in before.letters {
    every passage: Passage {
      letter_has(received, id, letter, passage) == letter_has(before, id, letter, passage)
    }
  } by {
    only_the_owner_differs(before, received, id, letter, passage)
  }
}

spec fn only_in(received: Inbox, id: Int, passage: Passage) -> Int? {
  if received.is_set_apart(id, passage.wording, passage.listing()) { id } else { none }
}

// What's set apart decides whether a letter's passage is its own, and nothing else about it.
proof fn only_the_owner_differs(
  before: Inbox,
  after: Inbox,
  id: Int,
  letter: Letter,
  passage: Passage,
) {
  require identical(after.splits, before.splits)

  spec as_it_was = Passage(passage.wording, passage.listing(), only_in(before, id, passage))
  claim letter_has(after, id, letter, passage)
    == (passage.only_in == only_in(after, id, passage)
      and letter_has(before, id, letter, as_it_was))

  claim if letter_has(before, id, letter, passage) {
    passage.only_in == only_in(before, id, passage)
  }
}
