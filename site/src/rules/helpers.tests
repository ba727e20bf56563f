import ./corpus { Corpus, Passage }
import ./inbox { Inbox, Letter }
import ./wording { wording_of }

// Each letter is written as "Sender: text".
pub fn inbox_of(letters: [Str]) -> Inbox {
  var received = Inbox()
  for letter in letters {
    (sender, text) = letter.cut(':')
    received.add(Letter { sender, text: text else panic("a letter needs a colon") })
  }

  received
}

pub fn corpus_of(letters: [Str]) -> Corpus { Corpus(inbox_of(letters)) }

pub fn passage_of(sentence: Str) -> Passage { Passage { wording: wording_of(sentence) } }
