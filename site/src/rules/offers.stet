// Finds the passages that look like contact details. That's a guess, and nothing is marked until
// the officer confirms it.
import unicode
import ./corpus { Corpus, Response, Sentence }
import ./details { refusal }
import ./english { has_negation, is_sign_off, last_word, surely_ends_sentence }
import ./inbox { Inbox, Words }
import ./review { Review }
import ./senders { name_in }

pub data Offer { key words: Words, name: Text, text: Text, is_ticked: Bool }

pub fn offers_of(received: Inbox, letters: Corpus, decided: Review) -> List<Offer> {
  var offers = List<Offer>(), seen = Set<Words>()
  for response in letters.responses {
    for sentence in ending_of(response, received.letters[response.id].sender) {
      words = Words { letter_id: response.id, wording: sentence.passage.wording }
      if sentence.is_details or not seen.add(words) { continue }
      if refusal(received, decided, response, words.wording) is not none { continue }
      is_ticked = not received.marks.has(words) and not may_be_remark(sentence.text)
      offers.push(Offer { words, name: response.name, text: sentence.text, is_ticked })
    }
  }

  offers
}

fn ending_of(response: Response, sender: Str) -> [Sentence] {
  written = response.written[..]
  for at in reverse 0..written.size {
    if signs_off(written, at) { return written[at + 1..] }
  }

  // A signature is the last passage, and needs no mark.
  if response.signature is none
      and written.last() is some(last)
      and name_in(sender) is some(name)
      and begins_with(last.passage.wording, name) {
    written[written.size - 1..]
  } else {
    []
  }
}

// A "Thanks." in the course of a paragraph isn't a sign-off, which has a line to itself.
fn signs_off(written: [Sentence], at: Int) -> Bool {
  written[at].gap != :space
    and written.get(at + 1)?.gap != :space
    and is_sign_off(unicode.words(written[at].text))
}

// Neither "Ben Roebuck" nor "Ben Roe's shop" begins with the name Ben Roe.
fn begins_with(wording: Str, name: Str) -> Bool {
  rest = wording.strip_prefix(name) else return false
  next = rest.char_list().first() else return true
  not unicode.is_word_char(next) and next != '\''
}

fn may_be_remark(text: Str) -> Bool {
  has_negation(unicode.words(text)) or surely_ends_sentence(last_word(text))
}
