// The letters as they were received, and who sent them.
import json { Json }
import ./apart { Apart, has_entry }
import ./lead_ins { Listing }
import ./letter { Letter }
import ./passage { Passage }
import ./senders { Respondent, respondent_of }
import ./splits { Split, Splits }
import ./wording { wording_of }

// Some wording, wherever one letter has it.
pub data Words { letter_id: Int, wording: Text }

// Whether the officer marked some words as contact details, or else unmarked them or left them
// unticked.
pub type Mark = details | not_details

pub type Inbox {
  pub readonly letters: Map<Int, Letter> = Map(),
  pub readonly next_id: Int = 1,
  pub readonly apart: Set<Apart> = Set(),
  pub readonly marks: Map<Words, Mark> = Map(),
  // This has the group of each letter that's in one, by its id.
  pub readonly groups: Map<Int, Int> = Map(),
  next_group: Int = 1,
  // This has the splits of each letter that has any, by its id.
  pub readonly splits: Map<Int, Splits> = Map(),
}
  claim every id, _ in @letters { id < @next_id }
  // No mark outlasts its letter, or lies in wait for one that's yet to come.
  claim every words, _ in @marks { @letters.has(words.letter_id) }
  claim every id, group in @groups { @letters.has(id) and group < @next_group }
  // Nor does a split.
  claim every id, _ in @splits { @letters.has(id) }

// Saved work and backups have an older name for this field.
pub Inbox is Json { apart as "exceptions" }

pub fn Inbox.new() -> Inbox { Inbox {} }

// Every letter has just the one respondent that this gives.
pub fn Inbox.respondent(self, id: Int) -> Respondent {
  require @letters.has(id)

  if @groups.get(id) is some(group) {
    :group(group)
  } else {
    respondent_of(@letters[id].sender, id)
  }
}

spec fn Inbox.sent_as(self, id: Int) -> Respondent { respondent_of(@letters[id].sender, id) }

// Returns the id of the earliest letter from each sender, apart from one that's being corrected.
fn Inbox.earliest_letters(self, except: Int? = none) -> Map<Respondent, Int> {
  claim every who, id in result { id != except and @letters.has(id) and @sent_as(id) == who }

  var earliest = Map<Respondent, Int>()
  for id, letter in @letters {
    if id != except {
      _ = earliest.get_or_insert(respondent_of(letter.sender, id), id)
    }
  }

  earliest
}

// Puts a letter with the earliest other that has its sender. If that's in no group, or there's
// none, the sender alone says who it's from.
fn Inbox.place(edit self, id: Int, earliest: Map<Respondent, Int>) {
  require @letters.has(id)

  if earliest.get(respondent_of(@letters[id].sender, id)) is some(other)
      and @groups.get(other) is some(group) {
    @groups[id] = copy group
  } else {
    @groups.swap_remove(id)
  }
}

fn Inbox.add(edit self, letter: Letter) {
  claim @letters.size == old @letters.size + 1
  claim @letters.keys() == old @letters.keys() + [old @next_id]
  claim @letters.values() == old @letters.values() + [letter]
  claim identical(@apart, old @apart) and identical(@marks, old @marks)
  claim identical(@splits, old @splits)

  @letters[@next_id] = letter
  @next_id += 1
}

pub fn Inbox.add_all(edit self, batch: [Letter]) {
  claim @letters.values() == old @letters.values() + batch
  claim identical(@marks, old @marks) and identical(@splits, old @splits)
  claim every id, _ in old @letters {
    @letters.has(id) and @respondent(id) == (old self).respondent(id)
  }

  // Nobody is joined unasked: a new letter enters a group only beside one with the same sender.
  claim every id, group in @groups {
    if respondent_of(@letters[id].sender, id) returns sender {
      any other, theirs in old @groups {
        theirs == group and (other == id or (old self).sent_as(other) == sender)
      }
    }
  }

  earliest = @earliest_letters()
  for letter in batch {
    invariant every id, was in old @letters {
      @letters.get(id) == was and @groups.get(id) == (old @groups).get(id)
    }

    invariant every id, group in @groups {
      (old @groups).get(id) == group
        or (earliest.get(@sent_as(id)) is some(other) and (old @groups).get(other) == group)
    }

    @add(letter)
    @place(@next_id - 1, earliest)
  }
}

// A correction doesn't vouch for a guessed sender, since it may have been about something else.
pub fn Inbox.correct(edit self, id: Int, letter: Letter) {
  claim @letters.keys() == old @letters.keys()
  claim every other, was in old @letters {
    @letters.get(other)
      == if other == id {
        Letter { ..letter, was_sender_guessed: was.was_sender_guessed }
      } else {
        was
      }
  }

  claim identical(@apart, old @apart) and identical(@marks, old @marks)
  claim identical(@splits, old @splits)
  claim every other, _ in @letters {
    other == id or @respondent(other) == (old self).respondent(other)
  }

  was = copy (@letters.get(id) else return)
  @letters[id] = Letter { ..letter, was_sender_guessed: was.was_sender_guessed }
  if wording_of(letter.sender) != wording_of(was.sender) {
    @place(id, @earliest_letters(except: id))
  }
}

pub fn Inbox.remove(edit self, id: Int) {
  claim not @letters.has(id)
  claim every other: Int {
    other == id or @letters.get(other) == (old @letters).get(other)
  }

  claim every entry: Apart {
    @apart.has(entry) == ((old @apart).has(entry) and entry.letter_id != id)
  }

  claim every words: Words {
    words.letter_id == id or @marks.get(words) == (old @marks).get(words)
  }

  claim every words: Words {
    @split_of(words) == if words.letter_id == id { none } else { (old self).split_of(words) }
  }

  claim every other, _ in @letters {
    other == id or @respondent(other) == (old self).respondent(other)
  }

  @letters.retain((other, _) => other != id)
  @marks.retain((words, _) => words.letter_id != id)
  @groups.swap_remove(id)
  @splits.swap_remove(id)
  @apart.retain(entry => entry.letter_id != id)
}

// Only who the letters are from has changed.
pub spec fn is_regrouped(before: Inbox, after: Inbox) -> Bool {
  identical(after.letters, before.letters)
    and identical(after.apart, before.apart)
    and identical(after.marks, before.marks)
    and identical(after.splits, before.splits)
}

fn Inbox.respondents_of(self, ids: [Int]) -> Set<Respondent> {
  claim every who: Respondent {
    result.has(who) == any id in ids { @letters.has(id) and @respondent(id) == who }
  }

  Set.of(ids.filter(id => @letters.has(id)).map(id => @respondent(id)))
}

// Makes one respondent of those who sent these letters.
pub fn Inbox.join(edit self, ids: [Int]) {
  claim is_regrouped(old self, self)

  // Two letters are newly from one respondent exactly if both were with letters that she chose.
  claim every first, _ in @letters {
    every second, _ in @letters {
      (@respondent(first) == @respondent(second))
        == ((old self).respondent(first) == (old self).respondent(second)
          or ((old self).respondents_of(ids).has((old self).respondent(first))
            and (old self).respondents_of(ids).has((old self).respondent(second))))
    }
  }

  joined = @respondents_of(ids)
  if joined.size > 1 {
    @regroup(@letters.keys().filter(id => joined.has(@respondent(id))))
  }
}

// Gives a letter a respondent of its own.
pub fn Inbox.part(edit self, id: Int) {
  claim is_regrouped(old self, self)
  claim every other, _ in @letters {
    other == id or @respondent(other) == (old self).respondent(other)
  }

  claim if @letters.has(id) {
    every other, _ in @letters { other == id or @respondent(other) != @respondent(id) }
  }

  if not @letters.has(id) { return }
  who = @respondent(id)
  if @letters.any((other, _) => other != id and @respondent(other) == who) { @regroup([id]) }
}

fn Inbox.regroup(edit self, ids: [Int]) {
  proved require every id in ids { @letters.has(id) }
  claim is_regrouped(old self, self)
  claim every id: Int {
    @groups.get(id) == if ids.has(id) { some(old @next_group) } else { (old @groups).get(id) }
  }

  @next_group += 1
  for id in ids { @groups[id] = @next_group - 1 }
}

pub fn Inbox.set_apart(edit self, entry: Apart) { @apart.add(entry) }

pub fn Inbox.share_again(edit self, entry: Apart) { @apart.swap_remove(entry) }

pub fn Inbox.keep_apart_only(edit self, used: Set<Passage>) {
  claim every entry: Apart {
    @apart.has(entry)
      == ((old @apart).has(entry) and any it in used { entry.covers(it.wording, it.listing()) })
  }

  @apart.retain(entry => used.any(it => entry.covers(it.wording, it.listing())))
}

pub fn Inbox.is_set_apart(self, id: Int, wording: Str, listing: Listing) -> Bool {
  claim result
    == (has_entry(@apart, id, wording, listing) or has_entry(@apart, none, wording, listing))

  @apart.any(it => it.covers(wording, listing) and (it.letter_id else id) == id)
}

pub fn Inbox.is_apart_everywhere(self, passage: Passage) -> Bool {
  @apart.any(it => it.covers(passage.wording, passage.listing()) and it.letter_id is none)
}

pub fn Inbox.is_details(self, id: Int, wording: Str) -> Bool {
  @marks.get(Words { letter_id: id, wording }) == :details
}

pub fn Inbox.mark(edit self, words: Words, mark: Mark) {
  claim if @letters.has(words.letter_id) { @marks.get(words) == mark }
  claim every other: Words {
    other == words or @marks.get(other) == (old @marks).get(other)
  }

  claim identical(self, Inbox { ..old self, marks: @marks })

  if @letters.has(words.letter_id) { @marks[words] = mark }
}

pub fn Inbox.keep_marks_only(edit self, kept: Set<Words>) {
  claim every words: Words {
    @marks.get(words) == if kept.has(words) { (old @marks).get(words) } else { none }
  }

  @marks.retain((words, _) => kept.has(words))
}

pub fn Inbox.splits_in(self, id: Int) -> Splits { @splits.get(id) else Map() }

pub fn Inbox.split_of(self, words: Words) -> Split? {
  splits = try @splits.get(words.letter_id)
  splits.get(words.wording)
}

pub fn Inbox.set_split(edit self, words: Words, split: Split) {
  claim if @letters.has(words.letter_id) { @split_of(words) == split }
  claim every other: Words {
    other == words or @split_of(other) == (old self).split_of(other)
  }

  claim identical(self, Inbox { ..old self, splits: @splits })

  if not @letters.has(words.letter_id) { return }
  @splits.get_or_insert(words.letter_id, Map())[words.wording] = split
}

pub fn Inbox.keep_splits_only(edit self, kept: Set<Words>) {
  claim every words: Words {
    @split_of(words) == if kept.has(words) { (old self).split_of(words) } else { none }
  }

  for letter_id, edit splits in @splits {
    splits.retain((wording, _) => kept.has(Words { letter_id, wording }))
  }

  @splits.retain((_, splits) => not splits.is_empty())
}
