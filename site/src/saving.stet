// Guards the work that's saved in the browser, and keeps its history for Undo.
//
// Nothing is stored while any saved work can't be read, or over another tab's once a save has
// failed.
import json { Json }
import storage
import extra/undo { History }
import widgets/toasts
import ./rules/inbox { Inbox }
import ./rules/review { Review }

const most_undo_steps = 100
const letters_key = "letters"
const review_key = "review"

// Versions share their letters, until those change.
pub data Version { received: Frozen<Inbox>, decided: Review }
Version is Json { is_saved = true }

var history = History<Version>.new(max_steps: most_undo_steps)

// These are saved apart, so that a label doesn't have every letter written out and cut up again.
// Another tab's change clears the history, since Undo would otherwise erase that tab's work.
live inbox_slot = storage.slot(
  letters_key,
  Frozen.of(Inbox()),
  area: :unsent,
  shows_notice: false,
  on.outside_change: @history.clear(),
)

live review_slot = storage.slot(
  review_key,
  Review(),
  area: :unsent,
  shows_notice: false,
  on.outside_change: @history.clear(),
)

// The two slots' texts, exactly as the browser has them.
pub data Stored { letters: Text?, review: Text? }

// Work that only this tab has, and what was stored when its save failed. It's kept whole, so that
// its backup never mixes this tab's letters with another's labels.
data Unsaved { version: Version, over: Stored, is_overtaken: Bool = false }

var unsaved: Unsaved? = none

live other_tabs = storage.watch("", on.outside_change: finds_other_work())

pub live received = @unsaved?.version.received else @inbox_slot.value
pub live decided = @unsaved?.version.decided else @review_slot.value
pub live can_undo = @history.can_undo()
pub live can_redo = @history.can_redo()
pub live has_save_failed = @unsaved is not none
pub live is_overtaken = @unsaved?.is_overtaken == true
pub live is_save_unreadable = @inbox_slot.is_unreadable or @review_slot.is_unreadable

// A tab that was asleep may not have heard of another tab's changes yet.
fn read_again() {
  @inbox_slot.read_again()
  @review_slot.read_again()
}

pub fn current() -> Version {
  read_again()
  Version { received: @received, decided: @decided }
}

// Changes the latest version, as one step for Undo. Returns false if that's refused.
pub fn commit(change: fn(edit Version)) -> ignorable Bool {
  before = current()
  var next = copy before
  change(edit next)
  if next == before { return true }
  if not save(next) { return false }
  @history.record(before)
  true
}

pub fn undo_step() {
  var version = current()
  if @history.undo(edit version) { save(version) }
}

pub fn redo_step() {
  var version = current()
  if @history.redo(edit version) { save(version) }
}

// Returns true if the tab now has this version, even if it couldn't be stored.
fn save(version: Version) -> ignorable Bool {
  if not is_all_readable() {
    toasts.show("Nothing can be changed while some saved work can't be read.")
    return false
  }

  if not finds_other_work() {
    write(version)
  } else if edit @unsaved is some(work) {
    work.version = version
  }

  true
}

fn write(version: Version) {
  if version.received != @inbox_slot.value or @inbox_slot.has_failed {
    @inbox_slot.set(version.received)
  }

  @review_slot.set(version.decided)
  has_failed = @inbox_slot.has_failed or @review_slot.has_failed
  @unsaved = if has_failed { Unsaved { version, over: stored() } } else { none }
}

fn is_all_readable() -> Bool {
  read_again()
  not @is_save_unreadable
}

fn finds_other_work() -> ignorable Bool {
  if edit @unsaved is some(work) { work.is_overtaken = work.over != stored() }
  @is_overtaken
}

pub fn stored() -> Stored {
  Stored { letters: Storage.get(:unsent, letters_key), review: Storage.get(:unsent, review_key) }
}

// This does nothing if what's stored has changed since the officer was asked.
pub fn discard_unreadable(asked_about: Stored) {
  if is_all_readable() or stored() != asked_about { return }

  // A slot's own `set` would keep the discarded words under another key.
  if @inbox_slot.is_unreadable { _ = Storage.set(:unsent, letters_key, none) }
  if @review_slot.is_unreadable { _ = Storage.set(:unsent, review_key, none) }
  read_again()
  @history.clear()
}

// That's so once unreadable letters have been discarded.
pub fn has_only_labels() -> Bool {
  version = current()
  not @is_save_unreadable and version.received.letters.is_empty() and version.decided.has_begun()
}

pub fn read_backup(text: Str) -> Version? { json.try_decode<Version>(text) }

// This is laid out as a backup is, so that it opens as one once it has been mended.
pub fn backup_as_stored() -> Text {
  texts = stored()
  `{"received":` + (texts.letters else `{}`) + `,"decided":` + (texts.review else `{}`) + `}`
}
