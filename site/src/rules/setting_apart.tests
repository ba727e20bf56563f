import ./corpus { Corpus }
import ./erasing { forget_unused }
import ./helpers { for_lanes, review_of }
import ./letter { Letter }

// No two of these have items that are copies.
table Place | lead_ins: Str {
  wanted    | "I want:"
  refused   | "I do not want:"
  later     | "I do not want:\n- Vans.\nI want:"
}

type Places = List<Place> where 1 <= it.size <= 2

// Returns the passage of each letter's item in each of its lists.
fn items_of(received: Inbox) -> List<Passage> {
  Corpus(received).responses
    .flat_map(it => it.sentences)
    .filter(it => it.text == "- Lanes.")
    .map(it => it.passage)
}

test "an item that was set apart starts afresh once its copies have gone, though a rival's stays" {
  var received = helpers.inbox_of(["Ada: I want:\n- Lanes.", "Cy: I do not want:\n- Lanes."])
  var decided = review_of([])
  set_apart(edit received, items_of(received)[0], none)
  received.remove(1)
  forget_unused(edit received, edit decided)
  expect received.apart.is_empty()
}

// Each step picks an item, whether to set it apart or share it, and whether in every letter.
test "setting apart and sharing reach an item's copies, and change no other label" (
  post: [Places; 3],
  is_apart_in_old_save: Bool,
  is_old_for_all: Bool,
  steps: [(u8, Bool, Bool); 6],
) {
  set_time_limit(120s)
  var received = Inbox(), decided = review_of([]), places = List<(Int, Place)>()
  for at, lists in post {
    text = lists.map(it => "{it.lead_ins}\n- Lanes.").join("\n\n")
    received.add_all([Letter { sender: "", text }])
    places.extend(lists.map(it => (at + 1, it)))
  }

  var apart = Set<(Int?, Place)>()
  if is_apart_in_old_save {
    letter_id = if is_old_for_all { none } else { some(1) }
    received.set_apart(Apart.in_every_list("- lanes", letter_id))
    apart.extend(Place.all.map(it => (letter_id, it)))
  }

  for (pick, is_setting, is_everywhere) in steps {
    before = items_of(received)
    for passage in before { decided.add_label(passage, for_lanes) }
    at = Int(pick) % places.size
    (id, chosen) = places[at]
    letter_id = if is_everywhere { none } else { some(id) }
    if is_setting {
      set_apart(edit received, before[at], letter_id)
      apart.add((letter_id, chosen))
    } else {
      share_again(edit received, before[at], letter_id)
      apart.swap_remove((letter_id, chosen))
    }

    forget_unused(edit received, edit decided)
    for i, passage in items_of(received) {
      (owner, place) = places[i]
      if place != chosen { expect decided.has_label(passage, for_lanes) }
      expect (passage.only_in is not none)
        == (apart.has((none, place)) or apart.has((some(owner), place)))
    }
  }
}
