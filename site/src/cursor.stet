// Where the officer is: the letter or campaign that's open, and the sentence that's selected.
import widgets/toasts
import ./desk
import ./rules/corpus { Sentence }
import ./rules/passage { Passage }

pub table Tab | title: Str {
  letters     | "Letters"
  campaigns   | "Shared wording"
  respondents | "Respondents"
  report      | "Report"
}

pub var tab = Tab.letters
var letter_id = 0
var wanted_campaign = 0
var position_in_letter = 0
var position_in_campaign = 0

// What was chosen may since have been shortened or removed, so each of these has a fallback.
live letter_at = desk.letters.responses.find_where(it => it.id >= @letter_id)
  else (desk.letters.responses.size - 1)

live campaign_at = min(@wanted_campaign, desk.campaigns.size - 1)

pub live position = min(
  if @tab == :campaigns { @position_in_campaign } else { @position_in_letter },
  @sentences.size - 1,
)

pub live letter = desk.letters.responses.get(@letter_at)
pub live campaign = desk.campaigns.get(@campaign_at)

pub live sentences: List<Sentence> = match @tab {
  :letters => @letter?.written else []
  :campaigns => @campaign?.sentences else []
  :respondents | :report => []
}

pub live sentence = @sentences.get(@position)

// A label on contact details would reach other letters' copies of those words, so they take none.
pub live passage_to_label = if @sentence?.is_details == false { @sentence?.passage } else { none }

task start { resume() }

// Opens the first letter that hasn't been read, or else the first of all.
pub fn resume() {
  open_letter(desk.letters.responses.first_where(it => not desk.is_read(it.id))?.id else 0)
}

pub fn show(chosen: Tab) {
  if chosen == :campaigns { open_campaign(@wanted_campaign) } else { @tab = chosen }
}

pub fn show_in_letter(id: Int, at: Int) {
  open_letter(id)
  select(at)
}

pub fn open_letter(id: Int) {
  (@tab, @letter_id) = (:letters, id)
  Window.reveal_row("letters", "{id}")
  move_to(most_urgent())
}

pub fn open_campaign(at: Int) {
  (@tab, @wanted_campaign) = (:campaigns, at)
  move_to(most_urgent())
}

pub fn select(at: Int) {
  if not (0 <= at < @sentences.size) { return }
  move_to(at)
  Window.focus("sentence-{at}")
}

// Selects a passage again once splitting has moved it down its letter, or to another campaign.
pub fn follow(passage: Passage) {
  if @tab == :campaigns and not @sentences.any(it => it.passage == passage) {
    open_campaign(
      desk.campaigns.find_where(other => other.sentences.any(it => it.passage == passage))
        else return
    )
  }

  is_there = @sentence?.passage == passage
  select(
    if is_there {
      @position
    } else {
      next_where(@sentences, @position, it => it.passage == passage) else return
    }
  )
}

fn move_to(at: Int) {
  if @tab == :campaigns { @position_in_campaign = at } else { @position_in_letter = at }
  Window.scroll_into_view("sentence-{at}")
}

fn most_urgent() -> Int {
  @sentences.find_where(it => is_waiting(it) and not desk.letters.is_shared(it.passage))
    else @sentences.find_where(it => is_waiting(it))
    else 0
}

// Goes to the next sentence that needs review, on this sheet or else on another.
pub fn go_to_next_waiting() {
  if next_where(@sentences, @position, it => is_waiting(it)) is some(at) { return select(at) }
  if @tab == :campaigns { go_to_next_campaign() } else { go_to_next_letter() }
}

fn go_to_next_campaign() {
  next =
    next_where(desk.campaigns, @campaign_at, other => other.sentences.any(it => is_waiting(it)))
  if next is some(at) { open_campaign(at) } else { resume() }
}

fn go_to_next_letter() {
  if next_where(desk.letters.responses, @letter_at, it => not desk.is_read(it.id)) is some(at) {
    open_letter(desk.letters.responses[at].id)
  } else if @sentences.any(it => is_waiting(it)) {
    toasts.show("This is the last sentence to review.")
  } else {
    toasts.show("Every letter has been read.", kind: :success)
  }
}

// Searches the items after `from`, and then those before it.
fn next_where<T>(items: [T], from: Int, is_wanted: fn(T) -> Bool) -> Int? {
  for step in 1..items.size {
    at = (from + step) % items.size
    if is_wanted(items[at]) { return at }
  }

  none
}

pub fn is_waiting(it: Sentence) -> Bool {
  not it.is_details and not desk.decided.is_reviewed(it.passage)
}
