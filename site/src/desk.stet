// The consultation as the page shows it, and the officer's commands. All of those are refused while
// any saved work can't be read, and those that return a Bool say so by false.
import json
import widgets/toasts
import ./rules/alterations { adapted_from, originals_of }
import ./rules/campaigns { campaigns_of }
import ./rules/corpus { Corpus, Sentence }
import ./rules/details
import ./rules/erasing { forget_unused }
import ./rules/inbox { Inbox, Mark, Words }
import ./rules/letter { Letter }
import ./rules/passage { Passage }
import ./rules/people { people_of }
import ./rules/progress { statuses_of }
import ./rules/review { Label, Review }
import ./rules/setting_apart
import ./rules/splitting { Candidate }
import ./saving { Version }

pub live received = saving.received
pub live decided = saving.decided
pub live letters = Corpus(@received.value)
pub live people = people_of(@letters)
pub live shared = @letters.shared_sentences()
pub live campaigns = campaigns_of(@letters)
live originals = originals_of(@shared)
pub live statuses = statuses_of(@letters, @decided)
pub live read_count = @statuses.count((_, status) => status == :read)

pub fn is_read(id: Int) -> Bool { @statuses.get(id) == :read }

// Returns the shared sentence that a writer changed to make this one their own.
pub fn original_of(sentence: Sentence) -> Sentence? {
  if sentence.is_details or @letters.is_shared(sentence.passage) { return none }
  adapted_from(sentence, @originals)
}

pub fn latest_letter(id: Int) -> Letter? { saving.current().received.letters.get(id) }

pub fn backup() -> Text {
  var version = saving.current()
  version.received.edit_value(it => drop_leftovers(edit it))
  json.encode(version)
}

// Work that an earlier build saved may have set apart wording whose letters have gone.
fn drop_leftovers(edit received: Inbox) { received.keep_apart_only(@letters.passages()) }

// These five commands erase. Each goes on to forget all wording that no letter has any longer, with
// its labels.

fn change_and_erase_unused(change: fn(edit Inbox)) -> ignorable Bool {
  saving.commit(next => {
    next.received.edit_value(change)
    next.received.edit_value(it => forget_unused(edit it, edit next.decided))
  })
}

pub fn correct_letter(id: Int, letter: Letter) -> Bool {
  change_and_erase_unused(it => it.correct(id, letter))
}

pub fn remove_letter(id: Int) -> Bool { change_and_erase_unused(it => it.remove(id)) }

// With no letter, this and `share_again` are for every letter.
pub fn set_apart(passage: Passage, letter_id: Int?) -> ignorable Bool {
  change_and_erase_unused(it => setting_apart.set_apart(edit it, passage, letter_id))
}

pub fn share_again(passage: Passage, letter_id: Int?) {
  change_and_erase_unused(it => setting_apart.share_again(edit it, passage, letter_id))
}

pub fn put_together(whole: Words) -> Bool {
  change_and_erase_unused(it => splitting.put_together(edit it, whole))
}

// These commands erase no label, not even one that's waiting for a damaged letter to be pasted
// again.

fn change_inbox(change: fn(edit Inbox)) -> ignorable Bool {
  saving.commit(next => next.received.edit_value(change))
}

// An older save's leftovers go first, or they would set a new letter's copy apart.
pub fn add_letters(added: [Letter]) -> Bool {
  change_inbox(it => {
    drop_leftovers(edit it)
    it.add_all(added)
  })
}

pub fn confirm_details(chosen: Map<Words, Mark>) -> ignorable Bool {
  change_inbox(it => details.confirm(edit it, @letters, @decided, chosen))
}

// If another tab has corrected these words away, this mustn't store them again.
pub fn unmark(words: Words) {
  change_inbox(it => if it.is_details(words.letter_id, words.wording) {
    it.mark(words, :not_details)
  })
}

// Returns the passages that were split or left whole, which another tab may have changed since the
// offer was drawn.
pub fn split_off(shared: Passage) -> List<Candidate>? {
  var found = List<Candidate>()
  is_done = change_inbox(it => found = splitting.split_off(edit it, @letters, @decided, shared))
  if is_done { found } else { none }
}

pub fn join(ids: [Int]) -> Bool { are_as_shown(ids) and change_inbox(it => it.join(ids)) }

pub fn part(id: Int) -> Bool { are_as_shown([id]) and change_inbox(it => it.part(id)) }

// If these letters aren't, this tells the officer.
fn are_as_shown(ids: [Int]) -> Bool {
  shown = @received
  latest = saving.current().received
  if ids.all(id => latest.letters.get(id) == shown.letters.get(id)) { return true }
  toasts.show("That wasn't done, since another tab has changed those letters.", kind: :warning)
  false
}

// These commands change only the issues and the labels.

fn change_review(change: fn(edit Review)) { saving.commit(next => change(edit next.decided)) }

pub fn add_issue(name: Str) { change_review(it => it.add_issue(name)) }

pub fn rename_issue(issue: Int, name: Str) { change_review(it => it.rename_issue(issue, name)) }

pub fn remove_issue(issue: Int) { change_review(it => it.remove_issue(issue)) }

pub fn toggle_label(passage: Passage, label: Label) {
  if @decided.has_label(passage, label) {
    change_review(it => it.remove_label(passage, label))
  } else {
    change_review(it => it.add_label(passage, label))
  }
}

// This does nothing to a passage that has labels, so a stray key can't erase them.
pub fn toggle_no_issue(passage: Passage) {
  if @decided.is_reviewed(passage) {
    change_review(it => it.reopen(passage))
  } else {
    change_review(it => it.mark_reviewed(passage))
  }
}

// These commands replace the whole consultation.

pub fn start_over() {
  saving.commit(next => next = Version { received: Frozen.of(Inbox()), decided: Review() })
}

// This never replaces any letters, so it's also refused if another tab has added some.
pub fn begin_with(version: Version) -> Bool {
  if saving.current().received.letters.is_empty() { return saving.commit(next => next = version) }
  toasts.show("That wasn't opened, since another tab has added letters.", kind: :warning)
  false
}
