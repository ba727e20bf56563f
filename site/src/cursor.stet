// Where the officer is: the letter that's open, and the sentence that she has selected.
import widgets/toasts
import ./desk
import ./rules/corpus { Sentence }

pub table Tab | title: Str {
  letters     | "Letters"
  report      | "Report"
}

pub var tab = Tab.letters
var letter_id = 0
var wanted_position = 0

pub live letter =
  desk.letters.responses.first_where(it => it.id == @letter_id) else desk.letters.responses.first()

pub live sentences: List<Sentence> = @letter?.sentences else []

// The letter may have been shortened since the sentence was selected.
pub live position = min(@wanted_position, @sentences.size - 1)
pub live sentence = @sentences.get(@position)

task start { resume() }

// Opens the first letter that hasn't been read.
pub fn resume() {
  if desk.letters.responses.first_where(it => not desk.is_read(it.id)) is some(unread) {
    open_letter(unread.id)
  }
}

pub fn show(chosen: Tab) { @tab = chosen }

pub fn show_in_letter(id: Int, at: Int) {
  open_letter(id)
  select(at)
}

pub fn open_letter(id: Int) {
  @tab = :letters
  @letter_id = id
  @wanted_position = @sentences.find_where(it => is_waiting(it) and is_own(it))
    else @sentences.find_where(it => is_waiting(it))
    else 0
  Window.reveal_row("letters", "{id}")
  Window.scroll_into_view("sentence-{@wanted_position}")
}

pub fn select(at: Int) {
  if not (0 <= at < @sentences.size) { return }
  @wanted_position = at
  Window.focus("sentence-{at}")
}

// Goes to the next sentence that needs review, in this letter or else in another.
pub fn go_to_next_waiting() {
  if next_where(@sentences, @position, it => is_waiting(it)) is some(at) { return select(at) }

  responses = desk.letters.responses
  current = responses.find_where(it => it.id == @letter?.id) else return
  if next_where(responses, current, it => not desk.is_read(it.id)) is some(at) {
    open_letter(responses[at].id)
  } else if desk.is_read(responses[current].id) {
    toasts.show("Every letter has been read.", kind: :success)
  } else {
    toasts.show("This is the last sentence to review.")
  }
}

// Searches the items after `from`, and then those before it.
fn next_where<T>(items: [T], from: Int, is_wanted: fn(T) -> Bool) -> Int? {
  for step in 1..items.size {
    at = (from + step) % items.size
    if is_wanted(items[at]) { return at }
  }

  none
}

fn is_waiting(it: Sentence) -> Bool { not desk.decided.is_reviewed(it.passage) }

fn is_own(it: Sentence) -> Bool { not desk.letters.is_shared(it.passage) }
