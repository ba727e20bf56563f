import ./helpers { corpus_of, passage_of }

test "wording is shared once two respondents use it" {
  found = corpus_of(["Ada: Build it. I cycle.", "Ben: BUILD IT!", "Cy: Do not build it."])
  expect found.is_shared(passage_of("Build it."))
  expect found.writer_count(passage_of("Build it.")) == 2
  expect not found.is_shared(passage_of("I cycle."))
  expect not found.is_shared(passage_of("Do not build it."))
}

test "someone who writes twice isn't a campaign" {
  found = corpus_of(["Ada Obi: Build it. Build it.", " ADA  OBI: Build it."])
  expect not found.is_shared(passage_of("Build it."))
}

test "each unnamed letter is from a respondent of its own" {
  found = corpus_of([": Build it.", ": Build it.", "Anonymous: Build it.", "Anonymous: Build it."])
  expect found.writer_count(passage_of("Build it.")) == 4
  expect found.responses[2].name == "Unnamed (letter 3)"
}

test "people whose names were redacted aren't one respondent" {
  found = corpus_of(["[Redacted]: Build it.", "[Redacted]: Build it."])
  expect found.writer_count(passage_of("Build it.")) == 2
}

test "anonymous neighbours are each a respondent, unless they give one email address" {
  (senders, count) = each(
    (["Anonymous, Mill Street", "Name withheld, MB1"], 4),
    (["Anonymous, ada@example.org", "Obi, Ada"], 2),
  )
  letters = (senders[..] + senders).map(sender => "{sender}: Build it.")
  expect corpus_of(letters.map(text => text[..])).writer_count(passage_of("Build it.")) == count
}

test "only the sender's own name, at the end, is taken for a signature" {
  found =
    corpus_of(["Ada Obi, 4 Elm Row: Build it.\nAda Obi", "Ben Roe: Build it.\nAda Obi", "Cy: Cy"])
  expect found.responses.map(response => response.sentences.size) == [1, 2, 1]
  expect found.responses[0].signature == "Ada Obi"
}

test "an address after the sender's name doesn't hide a signature, and a postscript isn't one" {
  found = corpus_of([
    "Ada Obi <ada@example.org>: Build it.\nADA OBI",
    "Ben Roe: Build it. PS Keep the bays.",
    "Cy Lee: Build it. Cy Lee objects.",
    "No Lanes Group: Build it? No.",
  ])
  expect found.responses.map(response => response.sentences.size) == [1, 2, 2, 2]
}
