// Keeps the marks on contact details. What may be marked is in details.stet.
part of inbox

// Whether the officer marked some words as contact details, or else unmarked them or left them
// unticked.
pub type Mark = details | not_details

pub fn Inbox.is_details(self, id: Int, wording: Str) -> Bool {
  @marks.get(Words { letter_id: id, wording }) == :details
}

pub fn Inbox.mark(edit self, words: Words, mark: Mark) {
  claim if @letters.has(words.letter_id) { @marks.get(words) == mark }
  claim every other: Words {
    other == words or @marks.get(other) == (old @marks).get(other)
  }

  claim identical(self, Inbox { ..old self, marks: @marks })

  if @letters.has(words.letter_id) { @marks[words] = mark }
}

pub fn Inbox.keep_marks_only(edit self, kept: Set<Words>) {
  claim every words: Words {
    @marks.get(words) == if kept.has(words) { (old @marks).get(words) } else { none }
  }

  @marks.retain((words, _) => kept.has(words))
}
