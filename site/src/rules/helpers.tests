import ./corpus { Corpus }
import ./inbox { Inbox, Words }
import ./letter { Letter }
import ./passage { Passage }
import ./review { Label, Review }
import ./wording { wording_of }

// Each letter is written as "Sender: text".
pub fn inbox_of(letters: [Str]) -> Inbox {
  var received = Inbox()
  for letter in letters {
    (sender, text) = letter.cut(':')
    received.add_all([Letter { sender, text: text else panic("a letter needs a colon") }])
  }

  received
}

pub table LineEnd     | text: Str {
  unix                | "\n"
  windows             | "\r\n"
  old_mac             | "\r"
  vertical_tab        | "\u{b}"
  next_line           | "\u{85}"
  line_separator      | "\u{2028}"
  paragraph_separator | "\u{2029}"
}

pub fn corpus_of(letters: [Str]) -> Corpus { Corpus(inbox_of(letters)) }

// Returns each letter's passages, as in "One.|Two."
pub fn passages_of(received: Inbox) -> List<Text> {
  Corpus(received).responses.map(response => response.written.map(it => it.text).join("|"))
}

pub fn passage_of(sentence: Str) -> Passage { Passage(wording_of(sentence)) }

pub fn words(id: Int, text: Str) -> Words { Words { letter_id: id, wording: wording_of(text) } }

pub const for_lanes = Label { issue: 1, stance: :support }
pub const against_lanes = Label { issue: 1, stance: :object }
pub const for_trees = Label { issue: 2, stance: :support }

// Returns a review of the issues Lanes and Trees, with these sentences labelled.
pub fn review_of(labelled: [(Str, Label)]) -> Review {
  var decided = Review()
  decided.add_issue("Lanes")
  decided.add_issue("Trees")
  for (sentence, label) in labelled { decided.add_label(passage_of(sentence), label) }
  decided
}
