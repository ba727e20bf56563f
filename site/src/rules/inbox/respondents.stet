// Which respondent each letter is from, as its sender says or as the officer has joined and parted.
part of inbox

// Every letter has just the one respondent that this gives.
pub fn Inbox.respondent(self, id: Int) -> Respondent {
  require @letters.has(id)

  if @groups.get(id) is some(group) {
    :group(group)
  } else {
    respondent_of(@letters[id].sender, id)
  }
}

spec fn Inbox.sent_as(self, id: Int) -> Respondent { respondent_of(@letters[id].sender, id) }

// Returns the id of the earliest letter from each sender, apart from one that's being corrected.
fn Inbox.earliest_letters(self, except: Int? = none) -> Map<Respondent, Int> {
  claim every who, id in result { id != except and @letters.has(id) and @sent_as(id) == who }

  var earliest = Map<Respondent, Int>()
  for id, letter in @letters {
    if id != except {
      _ = earliest.get_or_insert(respondent_of(letter.sender, id), id)
    }
  }

  earliest
}

// Puts a letter with the earliest other that has its sender. If that's in no group, or there's
// none, the sender alone says who it's from.
fn Inbox.place(edit self, id: Int, earliest: Map<Respondent, Int>) {
  require @letters.has(id)

  if earliest.get(respondent_of(@letters[id].sender, id)) is some(other)
      and @groups.get(other) is some(group) {
    @groups[id] = copy group
  } else {
    @groups.swap_remove(id)
  }
}

// Only who the letters are from has changed.
pub spec fn is_regrouped(before: Inbox, after: Inbox) -> Bool {
  identical(after.letters, before.letters)
    and identical(after.apart, before.apart)
    and identical(after.marks, before.marks)
    and identical(after.splits, before.splits)
}

fn Inbox.respondents_of(self, ids: [Int]) -> Set<Respondent> {
  claim every who: Respondent {
    result.has(who) == any id in ids { @letters.has(id) and @respondent(id) == who }
  }

  Set.of(ids.filter(id => @letters.has(id)).map(id => @respondent(id)))
}

// Makes one respondent of those who sent these letters.
pub fn Inbox.join(edit self, ids: [Int]) {
  claim is_regrouped(old self, self)

  // Two letters are newly from one respondent exactly if both were with letters that she chose.
  claim every first, _ in @letters {
    every second, _ in @letters {
      (@respondent(first) == @respondent(second))
        == ((old self).respondent(first) == (old self).respondent(second)
          or ((old self).respondents_of(ids).has((old self).respondent(first))
            and (old self).respondents_of(ids).has((old self).respondent(second))))
    }
  }

  joined = @respondents_of(ids)
  if joined.size > 1 {
    @regroup(@letters.keys().filter(id => joined.has(@respondent(id))))
  }
}

// Gives a letter a respondent of its own.
pub fn Inbox.part(edit self, id: Int) {
  claim is_regrouped(old self, self)
  claim every other, _ in @letters {
    other == id or @respondent(other) == (old self).respondent(other)
  }

  claim if @letters.has(id) {
    every other, _ in @letters { other == id or @respondent(other) != @respondent(id) }
  }

  if not @letters.has(id) { return }
  who = @respondent(id)
  if @letters.any((other, _) => other != id and @respondent(other) == who) { @regroup([id]) }
}

fn Inbox.regroup(edit self, ids: [Int]) {
  proved require every id in ids { @letters.has(id) }
  claim is_regrouped(old self, self)
  claim every id: Int {
    @groups.get(id) == if ids.has(id) { some(old @next_group) } else { (old @groups).get(id) }
  }

  @next_group += 1
  for id in ids { @groups[id] = @next_group - 1 }
}
