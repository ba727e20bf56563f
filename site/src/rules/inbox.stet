// The letters as they were received, and all that's saved with them. This file adds, corrects and
// removes letters. Each of the other things that it keeps has a part in inbox/.
import json { Json }
import ./apart { Apart, has_entry }
import ./lead_ins { Listing }
import ./letter { Letter }
import ./passage { Passage }
import ./senders { Respondent, respondent_of }
import ./splits { Split, Splits }
import ./wording { wording_of }

part inbox/respondents, inbox/apart_entries, inbox/marks, inbox/split_entries

// Some wording, wherever one letter has it.
pub data Words { letter_id: Int, wording: Text }

pub type Inbox {
  pub readonly letters: Map<Int, Letter> = Map(),
  pub readonly next_id: Int = 1,
  pub readonly apart: Set<Apart> = Set(),
  pub readonly marks: Map<Words, Mark> = Map(),
  // This has the group of each letter that's in one, by its id.
  pub readonly groups: Map<Int, Int> = Map(),
  next_group: Int = 1,
  // This has the splits of each letter that has any, by its id.
  pub readonly splits: Map<Int, Splits> = Map(),
}
  claim every id, _ in @letters { id < @next_id }
  // No mark outlasts its letter, or lies in wait for one that's yet to come.
  claim every words, _ in @marks { @letters.has(words.letter_id) }
  claim every id, group in @groups { @letters.has(id) and group < @next_group }
  // Nor does a split.
  claim every id, _ in @splits { @letters.has(id) }

// Saved work and backups have an older name for this field.
pub Inbox is Json { apart as "exceptions" }

pub fn Inbox.new() -> Inbox { Inbox {} }

fn Inbox.add(edit self, letter: Letter) {
  claim @letters.size == old @letters.size + 1
  claim @letters.keys() == old @letters.keys() + [old @next_id]
  claim @letters.values() == old @letters.values() + [letter]
  claim identical(@apart, old @apart) and identical(@marks, old @marks)
  claim identical(@splits, old @splits)

  @letters[@next_id] = letter
  @next_id += 1
}

pub fn Inbox.add_all(edit self, batch: [Letter]) {
  claim @letters.values() == old @letters.values() + batch
  claim identical(@marks, old @marks) and identical(@splits, old @splits)
  claim every id, _ in old @letters {
    @letters.has(id) and @respondent(id) == (old self).respondent(id)
  }

  // Nobody is joined unasked: a new letter enters a group only beside one with the same sender.
  claim every id, group in @groups {
    if respondent_of(@letters[id].sender, id) returns sender {
      any other, theirs in old @groups {
        theirs == group and (other == id or (old self).sent_as(other) == sender)
      }
    }
  }

  earliest = @earliest_letters()
  for letter in batch {
    invariant every id, was in old @letters {
      @letters.get(id) == was and @groups.get(id) == (old @groups).get(id)
    }

    invariant every id, group in @groups {
      (old @groups).get(id) == group
        or (earliest.get(@sent_as(id)) is some(other) and (old @groups).get(other) == group)
    }

    @add(letter)
    @place(@next_id - 1, earliest)
  }
}

// A correction doesn't vouch for a guessed sender, since it may have been about something else.
pub fn Inbox.correct(edit self, id: Int, letter: Letter) {
  claim @letters.keys() == old @letters.keys()
  claim every other, was in old @letters {
    @letters.get(other)
      == if other == id {
        Letter { ..letter, was_sender_guessed: was.was_sender_guessed }
      } else {
        was
      }
  }

  claim identical(@apart, old @apart) and identical(@marks, old @marks)
  claim identical(@splits, old @splits)
  claim every other, _ in @letters {
    other == id or @respondent(other) == (old self).respondent(other)
  }

  was = copy (@letters.get(id) else return)
  @letters[id] = Letter { ..letter, was_sender_guessed: was.was_sender_guessed }
  if wording_of(letter.sender) != wording_of(was.sender) {
    @place(id, @earliest_letters(except: id))
  }
}

pub fn Inbox.remove(edit self, id: Int) {
  claim not @letters.has(id)
  claim every other: Int {
    other == id or @letters.get(other) == (old @letters).get(other)
  }

  claim every entry: Apart {
    @apart.has(entry) == ((old @apart).has(entry) and entry.letter_id != id)
  }

  claim every words: Words {
    words.letter_id == id or @marks.get(words) == (old @marks).get(words)
  }

  claim every words: Words {
    @split_of(words) == if words.letter_id == id { none } else { (old self).split_of(words) }
  }

  claim every other, _ in @letters {
    other == id or @respondent(other) == (old self).respondent(other)
  }

  @letters.retain((other, _) => other != id)
  @marks.retain((words, _) => words.letter_id != id)
  @groups.swap_remove(id)
  @splits.swap_remove(id)
  @apart.retain(entry => entry.letter_id != id)
}
