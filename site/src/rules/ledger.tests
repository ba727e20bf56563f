import ./helpers { corpus_of, for_lanes, inbox_of, review_of }
import ./report { findings_of }

test "someone who writes twice has one row, with all their remarks and their first letter" {
  letters = corpus_of(["Ben: I walk.", "Ada: I ride. Daily.", "ADA: I ride. Sam does too."])
  decided = review_of(["Sam does too.", "I walk.", "I ride."].map(text => (text, for_lanes)))
  expect entries_of(letters, findings_of(letters, decided))
      .map(it => "{it.name} {it.letter_id}: {it.remarks}")
      .sorted()
    == ["Ada 2: I ride. Sam does too.", "Ben 1: I walk."]
}

test "someone who's joined goes by their earliest sender that names someone, in quotes too" {
  var received = inbox_of(["Anon: I ride.", "A. Obi: I ride.", "Ada Obi: I ride."])
  received.join([3, 1, 2])
  letters = Corpus(received)
  findings = findings_of(letters, review_of([("I ride.", for_lanes)]))
  expect entries_csv(entries_of(letters, findings)).lines()[1..]
    == [`A. Obi,Lanes,Supports,Own words only,I ride.,"1, 2, 3"`]
  expect findings[0].support.remarks.map(quote => quote.name) == ["A. Obi"]
}
