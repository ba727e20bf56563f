// What the preview says of letters that repeat a sender or a text. No count depends on it.
import ./inbox { Inbox }
import ./letter { Letter }
import ./senders { respondent_of }

pub table Repeat | note: Str {
  sender         | "Has written before: counts once"
  unnamed_text   | "Already added: would count again"
}

// Says, for each letter that's about to be added, whether it repeats something.
pub fn repeats_among(batch: [Letter], received: Inbox) -> List<Repeat?> {
  var known = Set.of(received.letters.map((id, letter) => respondent_of(letter.sender, id)))
  earlier = Set.of(received.letters.map((_, letter) => (letter.sender, letter.text)))
  var repeats = List<Repeat?>()
  for i, letter in batch {
    is_new = known.add(respondent_of(letter.sender, received.next_id + i))
    is_copy = earlier.has((letter.sender, letter.text))
    repeats.push(if not is_new { :sender } else if is_copy { :unnamed_text } else { none })
  }

  repeats
}
