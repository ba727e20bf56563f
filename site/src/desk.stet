// The consultation as the page shows it, and the officer's commands. All of those are refused while
// any saved work can't be read, and those that return a Bool say so by false.
import json
import widgets/toasts
import ./rules/alterations { adapted_from, originals_of }
import ./rules/campaigns { campaigns_of }
import ./rules/corpus { Corpus, Sentence }
import ./rules/details
import ./rules/erasing { forget_unused }
import ./rules/inbox { Inbox, Mark, Words }
import ./rules/letter { Letter }
import ./rules/passage { Passage }
import ./rules/people { people_of }
import ./rules/progress { statuses_of }
import ./rules/review { Label, Review }
import ./rules/setting_apart
import ./rules/splitting { Candidate, candidates_for }
import ./saving { Version, commit, current }

pub live received = saving.received
pub live decided = saving.decided
pub live letters = Corpus(@received.value)
pub live people = people_of(@letters)
pub live shared = @letters.shared_sentences()
pub live campaigns = campaigns_of(@letters)
live originals = originals_of(@shared)
pub live statuses = statuses_of(@letters, @decided)
pub live read_count = @statuses.count((_, status) => status == :read)
pub fn is_read(id: Int) -> Bool { @statuses.get(id) == :read }

// Returns the shared sentence that a writer changed to make this one their own.
pub fn original_of(sentence: Sentence) -> Sentence? {
  if sentence.is_details or @letters.is_shared(sentence.passage) { return none }
  adapted_from(sentence, @originals)
}

// This forgets no labels, so that they return if damaged letters are pasted again in batches.
pub fn add_letters(added: [Letter]) -> Bool {
  var next = without_leftovers()
  next.received.edit_value(it => it.add_all(added))
  commit(next)
}

pub fn latest_letter(id: Int) -> Letter? { current().received.letters.get(id) }

pub fn correct_letter(id: Int, letter: Letter) -> Bool {
  change_inbox(it => it.correct(id, letter))
}

pub fn remove_letter(id: Int) -> Bool { change_inbox(it => it.remove(id)) }

// With no letter, this and `share_again` are for every letter.
pub fn set_apart(passage: Passage, letter_id: Int?) -> ignorable Bool {
  change_inbox(it => setting_apart.set_apart(edit it, passage, letter_id))
}

pub fn share_again(passage: Passage, letter_id: Int?) {
  change_inbox(it => setting_apart.share_again(edit it, passage, letter_id))
}

pub fn confirm_details(chosen: Map<Words, Mark>) -> ignorable Bool {
  var next = current()
  letters_now = @letters
  next.received.edit_value(it => details.confirm(edit it, letters_now, next.decided, chosen))
  commit(next)
}

// If another tab has corrected these words away, this mustn't store them again.
pub fn unmark(words: Words) {
  var next = current()
  if not next.received.is_details(words.letter_id, words.wording) { return }
  next.received.edit_value(it => it.mark(words, :not_details))
  commit(next)
}

// Returns the passages that were split or left whole, which another tab may have changed since the
// offer was drawn.
pub fn split_off(shared: Passage) -> List<Candidate>? {
  var next = current()
  letters_now = @letters
  found = candidates_for(shared, next.received.value, letters_now, next.decided)
  next.received.edit_value(it => splitting.split_off(edit it, letters_now, next.decided, shared))
  if commit(next) { found } else { none }
}

pub fn put_together(whole: Words) -> Bool {
  change_inbox(it => splitting.put_together(edit it, whole))
}

pub fn join(ids: [Int]) -> Bool { change_respondents(ids, it => it.join(ids)) }

pub fn part(id: Int) -> Bool { change_respondents([id], it => it.part(id)) }

pub fn add_issue(name: Str) { change_review(it => it.add_issue(name)) }

pub fn rename_issue(issue: Int, name: Str) { change_review(it => it.rename_issue(issue, name)) }

pub fn remove_issue(issue: Int) { change_review(it => it.remove_issue(issue)) }

pub fn toggle_label(passage: Passage, label: Label) {
  if @decided.has_label(passage, label) {
    change_review(it => it.remove_label(passage, label))
  } else {
    change_review(it => it.add_label(passage, label))
  }
}

// This does nothing to a passage that has labels, so a stray key can't erase them.
pub fn toggle_no_issue(passage: Passage) {
  if @decided.is_reviewed(passage) {
    change_review(it => it.reopen(passage))
  } else {
    change_review(it => it.mark_reviewed(passage))
  }
}

pub fn start_over() {
  commit(Version { received: Frozen.of(Inbox()), decided: Review() })
}

// This never replaces any letters, so it's also refused if another tab has added some.
pub fn begin_with(version: Version) -> Bool {
  if current().received.letters.is_empty() { return commit(version) }
  toasts.show("That wasn't opened, since another tab has added letters.", kind: :warning)
  false
}

pub fn backup() -> Text { json.encode(without_leftovers()) }

fn change_review(change: fn(edit Review)) {
  var next = current()
  change(edit next.decided)
  commit(next)
}

fn change_inbox(change: fn(edit Inbox)) -> ignorable Bool {
  var next = current()
  next.received.edit_value(change)
  next.received.edit_value(it => forget_unused(edit it, edit next.decided))
  commit(next)
}

// Unlike `change_inbox`, this forgets no labels, even those that are waiting for their letters.
fn change_respondents(ids: [Int], change: fn(edit Inbox)) -> Bool {
  seen = @received
  var next = current()
  if ids.any(id => next.received.letters.get(id) != seen.letters.get(id)) {
    toasts.show("That wasn't done, since another tab has changed those letters.", kind: :warning)
    return false
  }

  next.received.edit_value(change)
  commit(next)
}

// Work that an earlier build saved may have set apart wording whose letters have gone.
fn without_leftovers() -> Version {
  var version = current()
  used = @letters.passages()
  version.received.edit_value(it => it.keep_apart_only(used))
  version
}
