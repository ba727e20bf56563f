// The consultation, which is saved in the browser. Every change to it goes through this file.
import storage
import ./rules/corpus { Corpus }
import ./rules/inbox { Inbox, Letter }
import ./rules/progress { status_of }
import ./rules/review { Review }

// These are saved apart, so that a label doesn't have every letter written out and cut up again.
live inbox_slot = storage.slot("letters", Inbox(), area: :unsent)
live review_slot = storage.slot("review", Review(), area: :unsent)

pub live received = @inbox_slot.value
pub live decided = @review_slot.value
pub live letters = Corpus(@received)
pub live statuses = Map.of(@letters.responses, it => (it.id, status_of(it, @letters, @decided)))

pub fn add_letters(added: [Letter]) {
  @inbox_slot.change(it => for letter in added { it.add(letter) })
}
