// Gathers what the report shows: who takes each stance, and the words that they used.
import ./corpus { Corpus }
import ./passage { Passage }
import ./people { people_of }
import ./review { Label, Review, Stance }
import ./senders { Respondent }
import ./tally { Source, Tally, voices }

// The first copy of a passage, and where to find it.
pub data Quote {
  key passage: Passage,
  text: Text,
  writers: Int,
  respondent: Respondent,
  name: Text,
  letter_id: Int,
  position: Int,
}

pub data Side {
  key stance: Stance,
  counted: Map<Respondent, Source>,
  tally: Tally,
  campaign_text: List<Quote>,
  remarks: List<Quote>,
}

pub data Finding { key issue: Int, name: Text, support: Side, object: Side, comment: Side }

// The side has this label's respondents, and their numbers.
spec fn counts(side: Side, letters: Corpus, decided: Review, label: Label) -> Bool {
  side.stance == label.stance
    and identical(side.counted, voices(letters, decided, label))
    and side.tally == Tally.of(side.counted)
}

pub fn findings_of(letters: Corpus, decided: Review) -> List<Finding> {
  // Every issue is reported once, under its name, and no two sides change places.
  claim result.map(finding => finding.issue) == decided.issues.keys()
  claim every finding in result {
    decided.issues.get(finding.issue) == finding.name
      and counts(finding.support, letters, decided, Label {
        issue: finding.issue,
        stance: :support,
      })
      and counts(finding.object, letters, decided, Label { issue: finding.issue, stance: :object })
      and counts(finding.comment, letters, decided, Label {
        issue: finding.issue,
        stance: :comment,
      })
  }

  quotes = quotes_of(letters)
  decided.issues.map((issue, name) => Finding {
    issue,
    name,
    support: side_of(letters, decided, quotes, Label { issue, stance: :support }),
    object: side_of(letters, decided, quotes, Label { issue, stance: :object }),
    comment: side_of(letters, decided, quotes, Label { issue, stance: :comment }),
  })
}

pub fn Finding.sides(self) -> List<Side> { [@support, @object, @comment] }

pub fn Finding.on_both_sides(self) -> Int {
  @support.counted.count((who, _) => @object.counted.has(who))
}

fn side_of(letters: Corpus, decided: Review, quotes: Map<Passage, Quote>, label: Label) -> Side {
  claim counts(result, letters, decided, label)
  claim every quote in result.campaign_text { letters.is_shared(quote.passage) }
  claim every quote in result.remarks { not letters.is_shared(quote.passage) }

  counted = voices(letters, decided, label)
  quoted = decided.passages_with(label)
    .filter_map(passage => quotes.get(passage))
    .sorted_by(quote => (-quote.writers, quote.letter_id, quote.position))
  Side {
    stance: label.stance,
    tally: Tally.of(counted),
    counted,
    campaign_text: quoted.filter(quote => letters.is_shared(quote.passage)),
    remarks: quoted.filter(quote => not letters.is_shared(quote.passage)),
  }
}

fn quotes_of(letters: Corpus) -> Map<Passage, Quote> {
  people = people_of(letters)
  var quotes = Map<Passage, Quote>()
  for response in letters.responses {
    for position, sentence in response.written {
      if sentence.is_details or quotes.has(sentence.passage) { continue }
      quotes[sentence.passage] = Quote {
        passage: sentence.passage,
        text: sentence.text,
        writers: letters.writer_count(sentence.passage),
        respondent: response.respondent,
        name: people[response.respondent].name,
        letter_id: response.id,
        position,
      }
    }
  }

  quotes
}
