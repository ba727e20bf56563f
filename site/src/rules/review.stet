// The officer's work: her list of issues, and what she has decided about each passage.
//
// A decision is kept once, under its passage, and is never copied into a letter. That's how it
// reaches every copy, including those that arrive later, and nothing else.
import json { Json }
import unicode
import ./corpus { Sentence }
import ./passage { Passage }
import ./wording { only_the_same_words_match, wording_of, words_of }

pub table Stance | verb: Str {
  support        | "Supports"
  object         | "Objects"
  comment        | "Comments"
}

pub data Label { issue: Int, stance: Stance }

pub type Review {
  pub readonly issues: Map<Int, Text> = Map(),
  next_issue: Int = 1,
  // A passage is here once it's reviewed. If it takes no stance, it was found to raise no issue.
  verdicts: Map<Passage, Map<Int, Stance>> = Map(),
}
  claim every issue, _ in @issues { issue < @next_issue }
  // Every label is for an issue that the report lists.
  claim every _, stances in @verdicts {
    every issue, _ in stances { @issues.has(issue) }
  }

pub Review is Json

pub fn Review.new() -> Review {
  // No sentence is so slight that it starts out reviewed.
  claim every passage: Passage { not result.is_reviewed(passage) }

  Review {}
}

pub fn Review.has_begun(self) -> Bool { not @verdicts.is_empty() }

pub fn Review.is_reviewed(self, passage: Passage) -> Bool { @verdicts.has(passage) }

pub fn Review.is_labelled(self, passage: Passage) -> Bool {
  claim every label: Label { result or not @has_label(passage, label) }

  @verdicts.get(passage) is some(stances) and not stances.is_empty()
}

pub fn Review.has_label(self, passage: Passage, label: Label) -> Bool {
  @verdicts.get(passage) is some(stances) and stances.get(label.issue) == label.stance
}

pub fn Review.labels_of(self, passage: Passage) -> List<Label> {
  claim every label: Label { result.has(label) == @has_label(passage, label) }

  stances = @verdicts.get(passage) else return []
  stances.map((issue, stance) => Label { issue, stance })
}

pub fn Review.passages_with(self, label: Label) -> List<Passage> {
  claim every passage: Passage { result.has(passage) == @has_label(passage, label) }

  @verdicts.filter_map((passage, stances) => if stances.get(label.issue) == label.stance {
    passage
  } else {
    none
  })
}

// A passage takes one stance on each issue, so this replaces any other.
pub fn Review.add_label(edit self, passage: Passage, label: Label) {
  claim if @issues.has(label.issue) { @has_label(passage, label) }
  claim every other: Label {
    other.issue == label.issue or @has_label(passage, other) == (old self).has_label(passage, other)
  }

  claim changes_only(passage, old self, self)

  if not @issues.has(label.issue) { return }
  @verdicts.get_or_insert(passage, Map())[label.issue] = label.stance
}

// A passage that loses its last label has to be reviewed again.
pub fn Review.remove_label(edit self, passage: Passage, label: Label) {
  claim not @has_label(passage, label)
  claim every other: Label {
    other == label or @has_label(passage, other) == (old self).has_label(passage, other)
  }

  claim if (old self).has_label(passage, label) and @verdicts.get(passage) is some(left) {
    left.size > 0
  }

  claim changes_only(passage, old self, self)

  if not @has_label(passage, label) { return }
  @verdicts[passage].retain((issue, _) => issue != label.issue)
  if @verdicts[passage].is_empty() { @verdicts.swap_remove(passage) }
}

// Records that a passage has been read. It keeps any labels that it has.
pub fn Review.mark_reviewed(edit self, passage: Passage) {
  claim @is_reviewed(passage)
  claim every label: Label {
    @has_label(passage, label) == (old self).has_label(passage, label)
  }

  claim changes_only(passage, old self, self)

  if not @verdicts.has(passage) { @verdicts[passage] = Map() }
}

// Takes back "raises no issue". A passage that has labels keeps them.
pub fn Review.reopen(edit self, passage: Passage) {
  claim every label: Label {
    @has_label(passage, label) == (old self).has_label(passage, label)
  }

  claim if @verdicts.get(passage) is some(stances) { not stances.is_empty() }
  claim changes_only(passage, old self, self)

  if @verdicts.get(passage)?.is_empty() == true { @verdicts.swap_remove(passage) }
}

// Forgets the passages that no letter has, so that a removed letter's words don't stay behind.
pub fn Review.forget_unused(edit self, used: Set<Passage>) {
  claim every passage: Passage {
    if used.has(passage) {
      @verdicts.get(passage) == (old @verdicts).get(passage)
    } else {
      not @is_reviewed(passage)
    }
  }

  @verdicts.retain((passage, _) => used.has(passage))
}

spec fn changes_only(passage: Passage, before: Review, after: Review) -> Bool {
  after.issues == before.issues and every other: Passage {
    other == passage or after.verdicts.get(other) == before.verdicts.get(other)
  }
}

// Labelling a sentence labels every copy of it, unless one was set apart. It neither labels nor
// reviews a sentence whose words are different, or that's placed otherwise under a list's "not"s.
pub proof fn labels_follow_words(
  before: Review,
  labelled: Sentence,
  other: Sentence,
  label: Label,
) {
  require before.issues.has(label.issue)

  // This leaves out only a sentence that's too long to fit in memory.
  require wording_of(labelled.text) returns _ and wording_of(other.text) returns _

  spec after = with_label(before, labelled.passage, label)
  spec are_joined = labelled.passage.only_in is none and other.passage.only_in is none
  spec are_alike = words_of(other.text) == words_of(labelled.text)
    and other.passage.listing() == labelled.passage.listing()
  claim if are_joined and are_alike { after.has_label(other.passage, label) }

  claim if not are_alike {
    after.verdicts.get(other.passage) == before.verdicts.get(other.passage)
  }

  only_the_same_words_match(labelled.text, other.text)
}

fn with_label(take review: Review, passage: Passage, label: Label) -> Review {
  review.add_label(passage, label)
  review
}

pub fn Review.issue_named(self, name: Str) -> Int? {
  for issue, other in @issues {
    if unicode.name_key(other) == unicode.name_key(name) { return issue }
  }

  none
}

// Returns false if the name is blank or taken.
pub fn Review.add_issue(edit self, name: Str) -> ignorable Bool {
  claim identical(@verdicts, old @verdicts)
  claim every issue, other in old @issues { @issues.get(issue) == other }

  if unicode.trim(name).is_empty() or @issue_named(name) is not none { return false }
  @issues[@next_issue] = unicode.trim(name)
  @next_issue += 1
  true
}

pub fn Review.can_rename(self, issue: Int, name: Str) -> Bool {
  @issues.has(issue)
    and not unicode.trim(name).is_empty()
    and (@issue_named(name) else issue) == issue
}

pub fn Review.rename_issue(edit self, issue: Int, name: Str) {
  claim identical(@verdicts, old @verdicts)
  claim every other, was in old @issues { other == issue or @issues.get(other) == was }

  if @can_rename(issue, name) { @issues[issue] = unicode.trim(name) }
}

// A passage whose only label was for this issue has to be reviewed again.
pub fn Review.remove_issue(edit self, issue: Int) {
  claim every passage: Passage {
    every label: Label {
      @has_label(passage, label) == (label.issue != issue and (old self).has_label(passage, label))
    }
  }

  // Nothing comes to pass for "raises no issue" that the officer didn't mark so.
  claim every passage, stances in @verdicts {
    if stances.is_empty() { (old @verdicts).get(passage) is some(was) and was.is_empty() }
  }

  @verdicts.retain((_, stances) => stances.is_empty() or stances.any((other, _) => other != issue))
  for _, edit stances in @verdicts { stances.retain((other, _) => other != issue) }
  @issues.retain((other, _) => other != issue)
}
