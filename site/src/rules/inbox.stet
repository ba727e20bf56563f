// The letters as they were received, and who sent them.
import json { Json }
import ./wording { wording_of }

// The sender is empty if nobody is named.
pub data Letter { sender: Text, text: Text }

pub fn Letter.is_empty(self) -> Bool { @sender.is_empty() and @text.is_empty() }

// Letters with the same sender are from one respondent. Each unnamed letter is from its own.
pub type Respondent = named(Text) | unnamed(letter_id: Int)

const non_names = ["", "anonymous", "anon", "unknown", "name withheld", "a resident", "n/a", "-"]

pub fn respondent_of(sender: Str, letter_id: Int) -> Respondent {
  // Two letters are never from one respondent unless their senders have the same words.
  claim result == :unnamed(letter_id) or result == :named(wording_of(sender))

  // A CSV's sender may come from several columns, as in "Anonymous, n/a".
  is_unnamed = sender.split(',').all(part => non_names.has(wording_of(part)))
  if is_unnamed { :unnamed(letter_id) } else { :named(wording_of(sender)) }
}

// Wording that the officer has set apart from its copies, in one letter or else in all of them.
pub data Exception { wording: Text, letter_id: Int? }

pub type Inbox {
  pub readonly letters: Map<Int, Letter> = Map(),
  pub readonly next_id: Int = 1,
  pub readonly exceptions: Set<Exception> = Set(),
}
  claim every id, _ in @letters { id < @next_id }

pub Inbox is Json

pub fn Inbox.new() -> Inbox { Inbox {} }

pub fn Inbox.add(edit self, letter: Letter) {
  claim @letters.size == old @letters.size + 1
  claim @letters.keys() == old @letters.keys() + [old @next_id]
  claim @letters.values() == old @letters.values() + [letter]
  claim identical(@exceptions, old @exceptions)

  @letters[@next_id] = letter
  @next_id += 1
}

pub fn Inbox.add_all(edit self, batch: [Letter]) {
  claim @letters.values() == old @letters.values() + batch

  for letter in batch { @add(letter) }
}

pub fn Inbox.correct(edit self, id: Int, letter: Letter) {
  claim @letters.keys() == old @letters.keys()
  claim every other, was in old @letters {
    @letters.get(other) == if other == id { letter } else { was }
  }

  claim identical(@exceptions, old @exceptions)

  if @letters.has(id) { @letters[id] = letter }
}

pub fn Inbox.remove(edit self, id: Int) {
  claim not @letters.has(id)
  claim every other: Int {
    other == id or @letters.get(other) == (old @letters).get(other)
  }

  claim every exception: Exception {
    @exceptions.has(exception) == ((old @exceptions).has(exception) and exception.letter_id != id)
  }

  @letters.retain((other, _) => other != id)
  @exceptions.retain(exception => exception.letter_id != id)
}

pub fn Inbox.set_apart(edit self, exception: Exception) { @exceptions.add(exception) }

pub fn Inbox.rejoin(edit self, exception: Exception) { @exceptions.swap_remove(exception) }

pub fn Inbox.is_set_apart(self, id: Int, wording: Str) -> Bool {
  claim result
    == (@exceptions.has(Exception { wording, letter_id: id })
      or @exceptions.has(Exception { wording, letter_id: none }))

  @exceptions.any(it => it.wording == wording and (it.letter_id else id) == id)
}

pub table Repeat | note: Str {
  sender         | "Has written before: counts once"
  unnamed_text   | "Already added: would count again"
}

// Says, for each letter that's about to be added, whether it repeats something.
pub fn Inbox.repeats_among(self, batch: [Letter]) -> List<Repeat?> {
  var known = Set.of(@letters.map((id, letter) => respondent_of(letter.sender, id)))
  earlier = Set.of(@letters.values())
  var repeats = List<Repeat?>()
  for i, letter in batch {
    is_new = known.add(respondent_of(letter.sender, @next_id + i))
    repeats.push(
      if not is_new { :sender } else if earlier.has(letter) { :unnamed_text } else { none }
    )
  }

  repeats
}
