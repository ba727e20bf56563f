// Keeps each letter's splits. What may be split is in splitting.stet.
part of inbox

pub fn Inbox.splits_in(self, id: Int) -> Splits { @splits.get(id) else Map() }

pub fn Inbox.split_of(self, words: Words) -> Split? {
  splits = try @splits.get(words.letter_id)
  splits.get(words.wording)
}

pub fn Inbox.set_split(edit self, words: Words, split: Split) {
  claim if @letters.has(words.letter_id) { @split_of(words) == split }
  claim every other: Words {
    other == words or @split_of(other) == (old self).split_of(other)
  }

  claim identical(self, Inbox { ..old self, splits: @splits })

  if not @letters.has(words.letter_id) { return }
  @splits.get_or_insert(words.letter_id, Map())[words.wording] = split
}

pub fn Inbox.keep_splits_only(edit self, kept: Set<Words>) {
  claim every words: Words {
    @split_of(words) == if kept.has(words) { (old self).split_of(words) } else { none }
  }

  for letter_id, edit splits in @splits {
    splits.retain((wording, _) => kept.has(Words { letter_id, wording }))
  }

  @splits.retain((_, splits) => not splits.is_empty())
}
