// The consultation, which is saved in the browser. Every change to it goes through this file.
import storage
import ./rules/alterations { adapted_from, originals_of }
import ./rules/campaigns { campaigns_of }
import ./rules/corpus { Corpus, Passage, Sentence }
import ./rules/inbox { Inbox, Letter }
import ./rules/progress { status_of }
import ./rules/review { Label, Review }

// These are saved apart, so that a label doesn't have every letter written out and cut up again.
live inbox_slot = storage.slot("letters", Inbox(), area: :unsent)
live review_slot = storage.slot("review", Review(), area: :unsent)

pub live received = @inbox_slot.value
pub live decided = @review_slot.value
pub live letters = Corpus(@received)
pub live shared = @letters.shared_sentences()
pub live campaigns = campaigns_of(@letters)
live originals = originals_of(@shared)
pub live statuses = Map.of(@letters.responses, it => (it.id, status_of(it, @letters, @decided)))
pub live read_count = @statuses.count((_, status) => status == :read)

pub fn add_letters(added: [Letter]) {
  @inbox_slot.change(it => for letter in added { it.add(letter) })
}

pub fn is_read(id: Int) -> Bool { @statuses.get(id) == :read }

// Returns the shared sentence that a writer changed to make this one their own.
pub fn original_of(sentence: Sentence) -> Sentence? {
  if @letters.is_shared(sentence.passage) { none } else { adapted_from(sentence, @originals) }
}

pub fn add_issue(name: Str) -> Bool { @review_slot.change(it => it.add_issue(name)) }

pub fn toggle_label(passage: Passage, label: Label) {
  @review_slot.change(it => {
    if it.has_label(passage, label) {
      it.remove_label(passage, label)
    } else {
      it.add_label(passage, label)
    }
  })
}

// This does nothing to a passage that has labels, so a stray key can't erase them.
pub fn toggle_no_issue(passage: Passage) {
  @review_slot.change(it => {
    if not it.labels_of(passage).is_empty() { return }
    if it.is_reviewed(passage) { it.reopen(passage) } else { it.mark_reviewed(passage) }
  })
}

pub fn replace_all(new_inbox: Inbox, new_review: Review) {
  @inbox_slot.set(new_inbox)
  @review_slot.set(new_review)
}
