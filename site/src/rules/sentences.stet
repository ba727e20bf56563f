// Cuts a letter into sentences.
//
// When in doubt this doesn't cut. Two sentences that stay joined match fewer letters, and so get
// read, whereas a fragment such as "support the plan" could pick up a label that's wrong for it.
import unicode
import ./english {
  has_negation, is_capitalized, is_greeting, is_heading, is_list_marker, is_lower_case, is_negation,
  is_sign_off, surely_ends_sentence, unpunctuated,
}
import ./lead_ins { Listing, OpenList, handed_on }
import ./tidying { tidied }

// What separates a sentence from the one before it.
pub type Gap = space | line | paragraph

// A sentence as it was cut from its letter, or a piece that the officer has split from one.
pub data Cut {
  text: Text,
  gap: Gap,
  listing: Listing = Listing {},
  // The text is all on one line. This has how many of its words came before each line break.
  line_breaks: List<Int> = [],
  // If the officer has split it from a longer passage, that's the last of these, after any that it
  // was itself split from.
  split_from: List<Text> = [],
}

pub fn cut_cells(cells: [Text]) -> List<Cut> {
  // The end of a cell always ends a sentence.
  claim result.map(it => it.text) == cells.flat_map(cell => {
    sentences_of(words_by_line(tidied(cell))).map(it => it.words.join(" "))
  })

  claim if cells is [only] { result == cut(only) }

  var cuts = List<Cut>()
  for cell in cells {
    above = if cuts.last() is some(last) { handed_on(last.text, last.listing) } else { Listing {} }
    cuts.append(cut(cell, above))
  }

  cuts
}

// A cell that follows a lead-in is given the listing that was handed on to it.
pub fn cut(letter: Str, above: Listing = Listing {}) -> List<Cut> {
  spec found = sentences_of(words_by_line(tidied(letter)))
  claim result.size == found.size
  claim every at, sentence in result {
    sentence.text == found[at].words.join(" ")
      and sentence.listing == found[at].list.listing_after(above)
  }

  sentences_of(words_by_line(tidied(letter))).map(sentence => Cut {
    text: sentence.words.join(" "),
    gap: sentence.gap,
    listing: sentence.list.listing_after(above),
    line_breaks: sentence.line_breaks,
  })
}

fn words_by_line(letter: Str) -> List<List<Str>> {
  claim result.size == letter.lines().size
  claim every at, line in letter.lines() { result[at] == unicode.words(line) }

  letter.lines().map(line => unicode.words(line))
}

// A sentence whose words haven't been joined up yet, and the list that was open when it began.
type RawSentence { words: List<Text>, gap: Gap, list: OpenList, line_breaks: List<Int> }
  where words.size > 0

fn sentences_of(lines: [List<Str>]) -> List<RawSentence> {
  // No word is lost, repeated or moved.
  claim result.flat_map(it => it.words) == lines.flat_map(words => words)

  // Nothing is cut off from a "not" just because a line or a page ended.
  claim are_safely_cut(result)

  var cutter = Cutter {}
  for at, words in lines { cutter.add_line(words, words_below(lines, at)) }

  cutter.end_sentence()
  cutter.done
}

// Returns the words of the next two lines, as far as the paragraph goes.
fn words_below(lines: [List<Str>], at: Int) -> List<Str> {
  next = lines.get(at + 1) else return []
  if next.is_empty() { [] } else { next + (lines.get(at + 2) else []) }
}

spec fn are_safely_cut(sentences: [RawSentence]) -> Bool {
  every at in 1..sentences.size { may_end(sentences[at - 1], sentences[at].words[0]) }
}

// A sentence with a "not" ends only at a stop, or before a list's item, a greeting or a sign-off.
// A subject line needs no stop, but even that isn't cut right after a "not", or before lower case.
spec fn may_end(sentence: RawSentence, next: Text) -> Bool {
  last = sentence.words[sentence.words.size - 1]
  not has_negation(sentence.words)
    or surely_ends_sentence(last)
    or is_list_marker(next)
    or (any line: List<Text> {
      line.first() == next and (is_greeting(line) or is_sign_off(line))
    })
    or (is_heading(sentence.words) and not is_negation(last) and not is_lower_case(next))
}

type Cutter {
  done: List<RawSentence> = [],
  sentence: List<Text> = [],
  gap: Gap = :paragraph,
  list_at_start: OpenList = OpenList(),
  line_breaks: List<Int> = [],
  list: OpenList = OpenList(),
  is_in_list: Bool = false,
  is_after_blank: Bool = true,
}

spec fn Cutter.words(self) -> [Text] { @done.flat_map(it => it.words) + @sentence }

spec fn Cutter.is_safe(self) -> Bool {
  are_safely_cut(@done)
    and if @done.size > 0 and @sentence.size > 0 { may_end(@done[@done.size - 1], @sentence[0]) }
}

// This is the sentence that has just been cut, while the next has no words yet.
spec fn Cutter.just_ended(self) -> RawSentence? {
  if @sentence.is_empty() { @done.last() } else { none }
}

spec fn Cutter.can_take(self, word: Text) -> Bool {
  if @just_ended() is some(last) { may_end(last, word) }
}

spec fn Cutter.can_take_any_word(self) -> Bool {
  if @just_ended() is some(last) { not has_negation(last.words) }
}

// Mail programs wrap lines anywhere, so a line break alone doesn't end a sentence.
fn Cutter.add_line(edit self, words: [Str], below: [Str]) {
  proved require @is_safe() and @can_take_any_word()
  claim @is_safe() and @can_take_any_word()
  claim @words() == (old self).words() + words

  if words.is_empty() {
    @is_after_blank = true
    @is_in_list = false
    return
  }

  @list.follow(words, @sentence, @is_after_blank)

  // Whether a "not" stands alone depends on what follows it, even on the next line.
  ahead = words + below
  stands_alone = @start_line(words, ahead)
  for at, word in words {
    invariant @words() == (old self).words() + words[..at]
    invariant @is_safe() and if at == 0 { @can_take(words[0]) } else { @sentence.size > 0 }

    @add_word(word, ahead[at..])
    if at == 0 and @sentence.size > 1 { @line_breaks.push(@sentence.size - 1) }
  }

  if stands_alone and not has_negation(@sentence) and not wraps_before_not(words, below) {
    @end_sentence()
  }
}

// Ends the sentence if this line starts another, and returns whether the line stands alone.
fn Cutter.start_line(edit self, words: [Str], ahead: [Str]) -> Bool {
  proved require words.size > 0 and @is_safe() and @can_take_any_word()
  claim @is_safe() and @can_take(words[0])
  claim @words() == (old self).words()

  is_over = @ends_before(words[0]) or (@is_after_blank and not @runs_on(words[0]))
  if is_over and not is_afterthought(ahead) { @end_sentence() }
  may_start_item = @is_in_list or @is_after_blank or (@sentence.last()?.ends_with(":") else true)
  is_item = may_start_item and words.size > 1 and is_list_marker(words[0])
  is_title = is_heading(words) and not has_negation(@sentence)
  stands_alone = is_greeting(words) or is_sign_off(words) or is_title
  if is_item or stands_alone { @end_sentence() }
  if is_item { @is_in_list = true }
  if @sentence.is_empty() {
    @gap = if @is_after_blank { :paragraph } else { :line }
  }

  @is_after_blank = false
  stands_alone
}

// A blank line may be only a page break. A sentence with a "not" in it is always given the benefit
// of that doubt, since its second half would say the opposite if it stood alone.
fn Cutter.runs_on(self, next: Str) -> Bool {
  last = @sentence.last() else return false
  if is_heading(@sentence) { return is_negation(last) or is_lower_case(next) }
  has_negation(@sentence)
    or (not surely_ends_sentence(last) and (is_lower_case(next) or is_negation(next)))
}

fn Cutter.add_word(edit self, word: Str, ahead: [Str]) {
  proved require @is_safe() and @can_take(word)
  claim @is_safe() and not @sentence.is_empty()
  claim @words() == (old self).words() + [word]

  if @ends_before(word) and not is_afterthought(ahead) { @end_sentence() }
  if @sentence.is_empty() { @list_at_start = @list }
  @sentence.push(word)
}

fn Cutter.ends_before(self, next: Str) -> Bool {
  last = @sentence.last() else return false
  if not surely_ends_sentence(last) or (@sentence.size == 1 and is_list_marker(last)) {
    return false
  }

  if last.equals_no_case_ascii("no.") and next[0].is_digit() { return false }

  // These are the dots of an ellipsis that's typed with spaces.
  if next == "." or (@sentence is [.., before, "."] and before.ends_with(".")) { return false }

  // Someone who begins sentences with capitals hasn't begun another, as after "etc."
  not (is_capitalized(@sentence[0]) and is_lower_case(next))
}

// These words begin with a "not" that denies what came before, as in "What a good plan. Not!"
fn is_afterthought(words: [Str]) -> Bool {
  has_dash = words.size > 1 and unpunctuated(words[0]).is_empty()
  rest = if has_dash { words[1..] } else { words }
  word = rest.first() else return false
  bare = unpunctuated(word)
  bare.equals_no_case_ascii("not")
    and (rest.size == 1 or not word.ends_with(bare) or word[0] is '(' | '.' | '!')
}

// What looks like a subject or a greeting may be only the first line of a sentence.
fn wraps_before_not(words: [Str], below: [Str]) -> Bool {
  if words.last()?.ends_with(",") == true { return false }
  next = below.first() else return false
  is_afterthought(below) or (is_lower_case(next) and has_negation(below))
}

fn Cutter.end_sentence(edit self) {
  claim @words() == (old self).words() and @sentence.is_empty()
  claim if (old self).is_safe() { @is_safe() }

  if @sentence.is_empty() { return }
  @done.push(RawSentence {
    words: replace(edit @sentence, []),
    gap: @gap,
    list: @list_at_start,
    line_breaks: replace(edit @line_breaks, []),
  })

  @gap = :space
}
