import ./details { confirm }
import ./helpers { for_lanes, inbox_of, review_of }
import ./inbox { Mark }
import ./intake { named_by_signature }
import ./letter { Letter }
import ./progress { statuses_of }

// A passage that starts ticked has a plus before it.
fn offered(received: Inbox, decided: Review = Review()) -> List<Text> {
  offers_of(received, Corpus(received), decided)
    .map(it => if it.is_ticked { "+{it.text}" } else { it.text })
}

fn offered_in(letter: Str) -> Text { offered(inbox_of([letter])).join("|") }

test offered_in {
  "Ada: No.\nRegards,\nAda\n4 Elm Row\n\nSave It\n\nP.S. Soon.\n\nNo lanes" => "+Ada 4 Elm Row|+Save It|P.S. Soon.|No lanes"
  "Ada: No.\nThanks\nOne more thing\nRegards,\n4 Elm Row" => "+4 Elm Row"
  "Ada: No.\nRegards,\nElm Row\n\nElm Row\n\nWhy?\n\nDon't" => "+Elm Row|Why?|Don't"
  "Ada: No.\nRegards,\n4 Mill St."           => "+4 Mill St."
  "Ada: No.\nRegards,\n4 Elm Row\n\nAda"     => "+4 Elm Row"
  "Ada: No.\nRegards,\nAda"                  => ""
  "Ada: No.\nAda says so\nRegards,"          => ""
  "Ada: No. Thanks.\nSave It"                => ""
  "Ada: No.\nThanks. Save It"                => ""
  "Ben Roe: No.\nBen Roe\n9 Ash Lane"        => "+Ben Roe 9 Ash Lane"
  "\"BEN ROE\" <b@example.org>: No.\nBen Roe, 9 Ash Lane" => "+Ben Roe, 9 Ash Lane"
  "Ben Roe, MB1: No. Ben Roe objects."       => "Ben Roe objects."
  "Ben Roe: No.\nBen Roebuck"                => ""
  "Ben Roe: No.\nBen Roe’s shop"             => ""
  "Ben Roe: No.\nBen Roe objects\n\nBen Roe" => ""
  "Ben Roe: Ben Roe objects"                 => ""
  "Anonymous, Elm Row: No.\nAnonymous of Elm Row" => ""
  ": No.\nElm Row"                           => ""
  "Ada:"                                     => ""
}

test "what's labelled or marked isn't offered, and what was left unticked stays so" {
  var received = inbox_of([
    "Ada: No.\nRegards,\nElm Row\n\nMB1\n\nSave It",
    "Ben: No.\nRegards,\nElm Row\n\nMB1",
  ])
  decided = review_of([("Save It", for_lanes)])
  chosen = Map.of_pairs([
    (Words { letter_id: 1, wording: "elm row" }, Mark.details),
    (Words { letter_id: 1, wording: "mb1" }, Mark.not_details),
  ])
  confirm(edit received, Corpus(received), decided, chosen)
  expect offered(received, decided) == ["MB1", "+Elm Row", "+MB1"]
}

test "confirming a guessed name counts as reviewing it" {
  var received = Inbox()
  received.add_all([named_by_signature(Letter { sender: "", text: "No.\nRegards,\nAda Obi" })])
  decided = review_of([("No.", for_lanes), ("Regards,", for_lanes)])
  letters = Corpus(received)
  expect offered(received, decided) == ["+Ada Obi"] and statuses_of(letters, decided)[1] != :read
  chosen = Map.of(offers_of(received, letters, decided), it => (it.words, Mark.details))
  confirm(edit received, letters, decided, chosen)
  expect statuses_of(Corpus(received), decided)[1] == :read
}
