// The same words don't always mean the same. A writer may quote a campaign to disagree with it, and
// "I object to this" depends on what came before. These buttons stop labels from spreading there.
import widgets/toasts
import ../cursor
import ../desk
import ../rules/passage { Passage }

pub view SettingApart(passage: Passage) {
  if desk.received.is_apart_everywhere(passage) {
    <section class="note">
      <h3>"Read separately in every letter"</h3>
      <button class="link" on.click={desk.share_again(passage, none)}>
        "Share it again, and drop each letter's labels"
      </button>
    </section>
  } else if passage.only_in is some(id) {
    <section class="note">
      <h3>"Set apart from the other copies"</h3>
      <button class="link" on.click={desk.share_again(passage, id)}>
        "Share their labels again"
      </button>
    </section>
  } else if desk.letters.is_shared(passage) {
    <section class="note">
      <h3>"Same words, different meaning?"</h3>
      <p>"A writer may be quoting this to disagree, or its sense may depend on the letter."</p>
      if cursor.tab == :letters and cursor.letter is some(letter) {
        <button class="link" on.click={desk.set_apart(passage, letter.id)}>
          "Set this copy apart"
        </button>
      }
      <button class="link" on.click={read_separately(passage)}>
        "Read it separately in every letter"
      </button>
    </section>
  }
}

fn read_separately(passage: Passage) {
  if not desk.set_apart(passage, none) { return }
  toasts.show("That sentence now waits to be read in each letter.")
}
