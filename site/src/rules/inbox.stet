// The letters as they were received, and who sent them.
import json { Json }
import ./wording { wording_of }

// The sender is empty if nobody is named.
pub data Letter { sender: Text, text: Text }

// Letters with the same sender are from one respondent. Each unnamed letter is from its own.
pub type Respondent = named(Text) | unnamed(letter_id: Int)

const non_names = ["", "anonymous", "anon", "unknown", "name withheld", "a resident", "n/a", "-"]

pub fn respondent_of(sender: Str, letter_id: Int) -> Respondent {
  name = wording_of(sender)
  if non_names.has(name) { :unnamed(letter_id) } else { :named(name) }
}

pub type Inbox { pub readonly letters: Map<Int, Letter> = Map(), pub readonly next_id: Int = 1 }
  claim every id, _ in @letters { id < @next_id }

pub Inbox is Json

pub fn Inbox.new() -> Inbox { Inbox {} }

pub fn Inbox.add(edit self, letter: Letter) {
  claim @letters.size == old @letters.size + 1

  @letters[@next_id] = letter
  @next_id += 1
}
