// Splits drawn letters in every way that's offered, and looks at how the writer typed each place
// where that made a cut.
import ./helpers { passage_of, review_of }
import ./letter { Letter }
import ./splitting { split_off }

table Phrase | text: Str {
  remove     | "Remove the parking"
  plant      | "Plant trees"
  doubt      | "I am not sure"
}

table Ending | text: Str | is_stop: Bool {
  nothing    | ""        | false
  comma      | ","       | false
  colon      | ":"       | false
  stop       | "."       | true
  bang       | "!"       | true
  aside      | " (why?)" | true
  street     | " St."    | true
  listed     | " etc.,"  | false
}

table Spacing | text: Str {
  space       | " "
  line        | "\n"
  page        | "\r\n\r\n"
}

data Part { phrase: Phrase, is_lower: Bool, ending: Ending, spacing: Spacing }
type Parts = List<Part> where 2 <= it.size <= 6

// A word as it was typed, and what comes after it.
data Typed { word: Text, has_stop: Bool, spacing: Spacing }

fn Part.typed(self) -> List<Typed> {
  text = if @is_lower { @phrase.text.lower_ascii() } else { @phrase.text }
  var typed = "{text}{@ending.text}".split_text(" ")
    .map(word => Typed { word, has_stop: false, spacing: :space })
  edit last = typed[typed.size - 1]
  (last.has_stop, last.spacing) = (@ending.is_stop, @spacing)
  typed
}

// Returns the range of words that each passage of the first letter has.
fn spans_of(received: Inbox) -> List<(Int, Int)> {
  var spans = List<(Int, Int)>()
  for sentence in Corpus(received).responses[0].written {
    start = spans.last()?.1 else 0
    spans.push((start, start + sentence.text.count(" ") + 1))
  }

  spans
}

fn split_in_every_way(parts: [Part]) {
  typed = parts.flat_map(part => part.typed())
  text = typed.map(it => "{it.word}{it.spacing.text}").join("")
  var received = Inbox()
  received.add_all([Letter { sender: "", text }])
  received.add_all(Phrase.all.flat_map(it => List.filled(2, Letter {
    sender: "",
    text: "{it.text}.",
  })))

  for phrase in Phrase.all[..] + Phrase.all {
    before = spans_of(received)
    split_off(edit received, Corpus(received), review_of([]), passage_of(phrase.text))
    for (at, _) in spans_of(received) {
      (start, end) = before.first_where(((start, end)) => start < at < end) else continue
      (last, is_capital) = (typed[at - 1], typed[at].word[0] is 'A'..='Z')
      expect last.has_stop or (last.spacing != :space and is_capital)
      if typed[start..end].any(it => it.word == "not") { expect last.has_stop and is_capital }
    }
  }
}

test "a split cuts only where the writer ended something" (parts: Parts) {
  set_time_limit(120s)
  split_in_every_way(parts)
}

// A split covers its words wherever the letter has them, even in a piece of another passage.
test "so it is where a letter has the same words twice, typed in two ways" (
  first: Part,
  second: Part,
  again: (Ending, Spacing),
  opening: Phrase,
) {
  set_time_limit(120s)
  closed = Part { ..second, ending: :stop, spacing: :page }
  split_in_every_way([
    Part { ..first, is_lower: false, ending: :nothing, spacing: :line },
    closed,
    Part { phrase: opening, is_lower: false, ending: :stop, spacing: :space },
    Part { ..first, is_lower: true, ending: again.0, spacing: again.1 },
    closed,
  ])
}
