// A campaign's sentence can be read as one passage with its neighbour, and so miss its label. These
// buttons split it off, and put the passage together again.
import widgets/toasts
import ../cursor
import ../desk
import ../rules/corpus { Sentence }
import ../rules/inbox { Words }
import ../rules/obstacles { Obstacle }
import ../rules/passage { Passage }
import ../rules/splitting { candidates_for }
import ../rules/wording { wording_of }

pub view SplitOffer(passage: Passage) {
  live found = candidates_for(passage, desk.received.value, desk.letters, desk.decided)
  live ready = @found.count(it => it.obstacle is none)
  live left = @found.size - @ready

  if @found.is_empty() { return }
  <section class="note longer">
    <h3>"Part of a longer passage"</h3>
    if @ready > 0 {
      // Any lower, and the second half of a double click would land on "Set this copy apart".
      <button on.click={split_off(passage)}>"Split {passages(@ready)}"</button>
      <p>
        "Until it's split, a passage that only begins or ends with these words misses their labels."
      </p>
    }
    if @left > 0 {
      <p>"{@left.with_noun("passage is", "passages are")} left whole:"</p>
      <ul>
        for obstacle in Obstacle.all {
          count = @found.count(it => it.obstacle == obstacle)
          if count > 0 { <li>"{count} {obstacle.reason}"</li> }
        }
      </ul>
    }
  </section>
}

fn passages(count: Int) -> Text { count.with_noun("passage", "passages") }

fn split_off(passage: Passage) {
  found = desk.split_off(passage) else return
  left = found.count(it => it.obstacle is not none)
  aside = if left > 0 { " {left.with_noun("was", "were")} left whole." } else { "" }
  toasts.show("Split {passages(found.size - left)}.{aside}")
  cursor.follow(passage)
}

pub view PuttingTogether(piece: Sentence, letter_id: Int) {
  whole = piece.split_from.last() else return

  <section class="note split-from">
    <h3>"Split from a longer passage"</h3>
    <p><q>{whole}</q></p>
    <button class="link" on.click={put_together(Words { letter_id, wording: wording_of(whole) })}>
      "Put it together again"
    </button>
  </section>
}

fn put_together(whole: Words) {
  if not desk.put_together(whole) { return }
  toasts.show("That passage is whole again, and will be left so.")
  cursor.select(cursor.sentences.find_where(it => it.passage.wording == whole.wording) else return)
}
