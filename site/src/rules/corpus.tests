import ./helpers { corpus_of, for_lanes, passage_of, review_of }
import ./tally { voices }

test "wording is shared once two respondents use it" {
  found = corpus_of(["Ada: Build it. I cycle.", "Ben: BUILD IT!", "Cy: Do not build it."])
  expect found.is_shared(passage_of("Build it."))
  expect found.writer_count(passage_of("Build it.")) == 2
  expect not found.is_shared(passage_of("I cycle."))
  expect not found.is_shared(passage_of("Do not build it."))
}

test "someone who writes twice isn't a campaign" {
  found = corpus_of(["Ada Obi: Build it. Build it.", " ADA  OBI: Build it."])
  expect not found.is_shared(passage_of("Build it."))
}

test "each unnamed letter is from a respondent of its own" {
  found = corpus_of([": Build it.", ": Build it.", "Anonymous: Build it.", "Anonymous: Build it."])
  expect found.writer_count(passage_of("Build it.")) == 4
  expect found.responses[2].name == "Unnamed (letter 3)"
}

test "people whose names were redacted aren't one respondent" {
  found = corpus_of(["[Redacted]: Build it.", "[Redacted]: Build it."])
  expect found.writer_count(passage_of("Build it.")) == 2
}

test "anonymous neighbours are each a respondent, unless they give one email address" {
  (senders, count) = each(
    (["Anonymous, Mill Street", "Name withheld, MB1"], 4),
    (["Anonymous, ada@example.org", "Obi, Ada"], 2),
  )
  letters = (senders[..] + senders).map(sender => "{sender}: Build it.")
  expect corpus_of(letters.map(text => text[..])).writer_count(passage_of("Build it.")) == count
}

test "only the sender's own name, at the end, is taken for a signature" {
  found =
    corpus_of(["Ada Obi, 4 Elm Row: Build it.\nAda Obi", "Ben Roe: Build it.\nAda Obi", "Cy: Cy"])
  expect found.responses.map(response => response.sentences.size) == [1, 2, 1]
  expect found.responses[0].signature == "Ada Obi"
}

test "an address after the sender's name doesn't hide a signature, and a postscript isn't one" {
  found = corpus_of([
    "Ada Obi <ada@example.org>: Build it.\nADA OBI",
    "Ben Roe: Build it. PS Keep the bays.",
    "Cy Lee: Build it. Cy Lee objects.",
    "No Lanes Group: Build it? No.",
  ])
  expect found.responses.map(response => response.sentences.size) == [1, 2, 2, 2]
}

test "a not in a list's lead-in stops the labels on its items" {
  found = corpus_of([
    "Ada: I want:\n- cycle lanes\n- more trees",
    "Ben: I want:\n- cycle lanes\n- more trees",
    "Cy: I do not want:\n- cycle lanes\n- more trees",
  ])
  decided = review_of([("- cycle lanes", for_lanes)])
  expect voices(found, decided, for_lanes).keys() == [:named("ada"), :named("ben")]
}

// The underscore is where a "not" can go.
table LeadIn | text: Str {
  colon      | "We do _ want:"
  dash       | "We do _ want:-"
  bare       | "We do _ want"
  stop       | "We do _ want the following."
  wrapped    | "We do _\nwant:"
  negative   | "We do _ see no need for:"
}

table Marker | text: Str {
  hyphen     | "- "
  tight      | "-"
  star       | "* "
  bullet     | "•\t"
  dot        | "· "
  from_word  | "\u{f0b7} "
  number     | "1. "
  bracketed  | "(2) "
  letter     | "a) "
  lettered   | "b. "
  roman      | "(iii) "
}

table Item  | text: Str {
  phrase    | "cycle lanes"
  sentence  | "More trees."
  explained | "A crossing. It is not safe\nthere. Children use it."
  nested    | "Less of these:\n- vans\n- noise"
}

type Items = List<Item> where 1 <= it.size <= 5

test "a not in the lead-in makes a whole list its writer's own, and nothing after it" (
  lead_in: LeadIn,
  marker: Marker,
  items: Items,
  is_spaced: Bool,
) {
  gap = if is_spaced { "\n\n" } else { "\n" }
  list = items.map(item => "{gap}{marker.text}{item.text}").join("")
  form = "Dear Sir,\nHear us. {lead_in.text}{list.trim_suffix(".")}.\n\nPlease reply."
  (copied, denied) = (form.replace("_", ""), form.replace("_", "not"))

  found = corpus_of(["Ada: {copied}", "Ben: {copied}", "Cy: {denied}"])
  expect found.responses[2].sentences.filter(it => found.is_shared(it.passage)).map(it => it.text)
    == ["Dear Sir,", "Hear us.", "Please reply."]

  // A campaign whose own lead-in has a "not" is shared like any other.
  rival = corpus_of(["Cy: {denied}", "Di: {denied}"])
  expect not found.has_own_words(found.responses[0]) and not rival.has_own_words(rival.responses[0])
}

test "a list needs no markers after a colon, outlasts a page break, and ends at a sign-off" {
  found = corpus_of(["Cy: I don't want:\nLanes.\nTrees on\n\nthe road. Benches.\nRegards,"])
  expect found.responses[0].sentences.map(it => it.passage.nots_above) == [0, 1, 1, 0]
}

test "a not in an item or in passing leaves the sentences after it shared" {
  opening = each("I want:\n- Lanes. I am not safe.\n- Trees.", "I don't drive: I ride.", "No.\n")
  found = corpus_of(["Ada: Build it.", "Ben: {opening} Build it."])
  expect found.is_shared(passage_of("Build it."))
}
