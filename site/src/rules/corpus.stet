// The letters cut into sentences, with an index of who wrote each one.
import ./inbox { Inbox }
import ./intake { named_by_signature }
import ./letter { Letter }
import ./passage { Passage }
import ./senders { Respondent, is_signature_of, respondent_of }
import ./sentences { Cut, Gap, cut_cells }
import ./splits { Splits, spaced, split_up }
import ./wording { wording_of }

pub type Sentence {
  pub readonly text: Text,
  pub readonly gap: Gap,
  pub readonly passage: Passage,
  pub readonly is_details: Bool,
  pub readonly line_breaks: List<Int>,
  pub readonly split_from: List<Text>,
}
  claim @passage.wording == wording_of(@text)

pub fn Sentence.in_own_paragraph(self) -> Sentence { Sentence { ..self, gap: :paragraph } }

// A letter that's ready to be reviewed.
pub data Response {
  key id: Int,
  name: Text,
  is_named: Bool,
  respondent: Respondent,
  // These are all shown, but only the `sentences`, which leave out contact details, are reviewed.
  written: List<Sentence>,
  sentences: List<Sentence>,
  signature: Text?,
}

pub type Corpus { pub readonly responses: List<Response>, writers: Map<Passage, Set<Respondent>> }
  claim every one in @responses {
    every other in @responses { one.id != other.id or one == other }
  }
  // The index lists just the respondents who wrote each passage.
  claim every passage: Passage {
    every who: Respondent {
      is_listed(@writers, passage, who) == wrote(@responses, passage, who)
    }
  }

pub spec fn wrote(responses: [Response], passage: Passage, who: Respondent) -> Bool {
  any response in responses {
    response.respondent == who
      and any sentence in response.sentences { sentence.passage == passage }
  }
}

spec fn is_listed(
  writers: Map<Passage, Set<Respondent>>,
  passage: Passage,
  who: Respondent,
) -> Bool {
  writers.get(passage) is some(listed) and listed.has(who)
}

// Returns all of a letter, cut into sentences and then split as the officer asked.
pub fn cuts_of(letter: Letter, splits: Splits) -> List<Cut> {
  claim spaced(result) == spaced(cut_cells(letter.cells()))
  claim if splits.is_empty() { result == cut_cells(letter.cells()) }

  cut_cells(letter.cells()).flat_map(passage => split_up(passage, splits))
}

// These are the sentences that have to be reviewed or marked. Only the sender's name is let off, at
// the end of a letter that says something else, and only if it wasn't guessed from there.
spec fn body_of(letter: Letter, splits: Splits) -> [Cut] {
  written = cuts_of(letter, splits)
  last = written.size - 1
  if last > 0
      and not letter.was_sender_guessed
      and is_signature_of(letter.sender, written[last].text) {
    written[..last]
  } else {
    written
  }
}

// Once a letter's sender has been guessed, all its sentences have to be reviewed.
pub proof fn a_guess_lets_nothing_off(letter: Letter, splits: Splits) {
  require named_by_signature(letter) returns _

  spec named = named_by_signature(letter)
  claim named == letter or body_of(named, splits) == cuts_of(letter, splits)
}

spec fn is_passage_of(passage: Passage, cut: Cut, received: Inbox, id: Int) -> Bool {
  passage.wording == wording_of(cut.text)
    and passage.listing() == cut.listing
    and passage.only_in
      == if received.is_set_apart(id, passage.wording, cut.listing) { some(id) } else { none }
}

// This asks the letter as it was received, and not the response that was made from it.
pub spec fn letter_has(received: Inbox, id: Int, letter: Letter, passage: Passage) -> Bool {
  opaque
  any cut in body_of(letter, received.splits_in(id)) { is_passage_of(passage, cut, received, id) }
}

// The letter has a passage with this wording, either whole or in pieces.
pub spec fn letter_holds(received: Inbox, id: Int, letter: Letter, wording: Text) -> Bool {
  opaque
  any cut in body_of(letter, received.splits_in(id)) {
    wording_of(cut.text) == wording or has_wording(cut.split_from, wording)
  }
}

pub spec fn Response.holds(self, wording: Text) -> Bool {
  any sentence in @written {
    sentence.passage.wording == wording or has_wording(sentence.split_from, wording)
  }
}

spec fn has_wording(texts: List<Text>, wording: Text) -> Bool {
  opaque
  any text in texts { wording_of(text) == wording }
}

// The letter has the passage, and it hasn't been marked there as contact details.
pub spec fn letter_says(received: Inbox, id: Int, letter: Letter, passage: Passage) -> Bool {
  letter_has(received, id, letter, passage) and not received.is_details(id, passage.wording)
}

// The response is from its letter's respondent, and has just that letter's passages.
pub spec fn is_faithful(response: Response, received: Inbox, letter: Letter) -> Bool {
  response.respondent == received.respondent(response.id) and every passage: Passage {
    letter_has(received, response.id, letter, passage)
        == (any sentence in response.written { sentence.passage == passage })
      and letter_says(received, response.id, letter, passage)
        == any sentence in response.sentences { sentence.passage == passage }
  }
}

pub fn Corpus.new(received: Inbox) -> Corpus {
  // Every letter that was received is here, once.
  claim result.responses.map(response => response.id) == received.letters.keys()
  claim every id, _ in received.letters {
    any response in result.responses { response.id == id }
  }

  claim every response in result.responses {
    received.letters.get(response.id) is some(letter) and is_faithful(response, received, letter)
  }

  claim every response in result.responses {
    every wording: Text {
      response.holds(wording)
        == letter_holds(received, response.id, received.letters[response.id], wording)
    }
  }

  responses = received.letters.map((id, letter) => prepare(received, id, letter))
  Corpus { writers: index_writers(responses), responses }
}

fn index_writers(responses: [Response]) -> Map<Passage, Set<Respondent>> {
  claim every passage: Passage {
    every who: Respondent {
      is_listed(result, passage, who) == wrote(responses, passage, who)
    }
  }

  var writers = Map<Passage, Set<Respondent>>()
  for done, response in responses {
    for at, sentence in response.sentences {
      invariant every passage: Passage {
        every who: Respondent {
          is_listed(writers, passage, who)
            == (wrote(responses[..done], passage, who)
              or (who == response.respondent
                and any earlier in response.sentences[..at] { earlier.passage == passage }))
        }
      }

      writers.get_or_insert(sentence.passage, Set()).add(response.respondent)
    }
  }

  writers
}

fn prepare(received: Inbox, id: Int, letter: Letter) -> Response {
  require received.letters.has(id)

  spec body = body_of(letter, received.splits_in(id))
  claim result.written.size == body.size
  claim every at, sentence in result.written {
    sentence.text == body[at].text
      and sentence.split_from == body[at].split_from
      and is_passage_of(sentence.passage, body[at], received, id)
  }

  claim result.id == id and is_faithful(result, received, letter)
  claim every wording: Text {
    result.holds(wording) == letter_holds(received, id, letter, wording)
  }

  var cuts = cuts_of(letter, received.splits_in(id))
  is_signed = cuts.size > 1
    and not letter.was_sender_guessed
    and is_signature_of(letter.sender, cuts[cuts.size - 1].text)
  signature = if is_signed { cuts.pop()?.text } else { none }
  is_named = respondent_of(letter.sender, id) is :named(_)
  written = cuts.map(cut => sentence_of(received, id, cut))
  Response {
    id,
    name: if is_named { letter.sender } else { "Unnamed (letter {id})" },
    is_named,
    respondent: received.respondent(id),
    sentences: written.filter(sentence => not sentence.is_details),
    written,
    signature,
  }
}

fn sentence_of(received: Inbox, id: Int, cut: Cut) -> Sentence {
  claim result.split_from == cut.split_from
  claim (result.passage.only_in is none)
    == not received.is_set_apart(id, result.passage.wording, cut.listing)

  words = wording_of(cut.text)
  only_in = if received.is_set_apart(id, words, cut.listing) { id } else { none }
  passage = Passage(words, cut.listing, only_in)
  Sentence {
    text: cut.text,
    gap: cut.gap,
    passage,
    is_details: received.is_details(id, words),
    line_breaks: cut.line_breaks,
    split_from: cut.split_from,
  }
}

pub fn Corpus.writers_of(self, passage: Passage) -> Set<Respondent> {
  claim every who: Respondent { result.has(who) == wrote(@responses, passage, who) }

  @writers.get(passage) else Set()
}

pub fn Corpus.writer_count(self, passage: Passage) -> Int {
  claim result == @writers_of(passage).size
  claim (result > 0) == any who: Respondent { wrote(@responses, passage, who) }

  @writers.get(passage)?.size else 0
}

// A passage that isn't shared is its writer's own, however often they repeat it.
pub fn Corpus.is_shared(self, passage: Passage) -> Bool {
  claim result == any one: Respondent {
    any other: Respondent {
      one != other and wrote(@responses, passage, one) and wrote(@responses, passage, other)
    }
  }

  @writer_count(passage) >= 2
}

pub fn Corpus.has_own_words(self, response: Response) -> Bool {
  response.sentences.any(sentence => not @is_shared(sentence.passage))
}

// This covers contact details, so that unmarking finds a passage as it was.
pub fn Corpus.passages(self) -> Set<Passage> {
  claim every passage: Passage {
    result.has(passage) == any response in @responses {
      any sentence in response.written { sentence.passage == passage }
    }
  }

  Set.of(@responses.flat_map(response => response.written.map(it => it.passage)))
}

// Returns the first copy of each shared passage.
pub fn Corpus.shared_sentences(self) -> List<Sentence> {
  var seen = Set<Passage>(), found = List<Sentence>()
  for response in @responses {
    for sentence in response.sentences {
      if @is_shared(sentence.passage) and seen.add(sentence.passage) { found.push(sentence) }
    }
  }

  found
}
