import ./helpers { corpus_of }

test "form letters are pieced together, and a greeting doesn't join them up" {
  letters = corpus_of([
    "Ada: Hello. We need our parking spaces kept. The shops will all close.",
    "Ben: Hello. We need our parking spaces kept. The shops will all close.",
    "Cy: Hello. I want the lanes built. They will keep us safe. Cheers.",
    "Di: Hello. I want the lanes built. They will keep us safe. Please start work this year.",
    "Eve: I want the lanes built. I ride. They will keep us safe. Please start work this year.",
    "Flo: Hello. Fix the drains. Cheers.",
  ])
  found = campaigns_of(letters)
  expect found.map(it => "{it.name}: {it.letter_count}, {it.adapted_count}")
    == ["Campaign 1: 3, 1", "Campaign 2: 2, 0"]
  expect found[0].sentences.map(it => it.text).join(" ")
    == "Hello. I want the lanes built. They will keep us safe. Cheers. Please start work this year."
}

table Line | text: Str {
  short    | "No."
  thanks   | "Thank you."
  lanes    | "I want the lanes built."
  safe     | "They will keep us safe."
  shops    | "The shops will all close."
  trees    | "We should plant more trees."
}

test "the campaigns have every shared passage, and no other" (sent: List<List<Line>>) {
  texts = sent.map(lines => ": {lines.map(line => line.text).join(" ")}")
  letters = corpus_of(texts.map(text => text[..]))
  listed = campaigns_of(letters).flat_map(it => it.sentences)
  expect Set.of(listed.map(it => it.passage))
    == Set.of(letters.shared_sentences().map(it => it.passage))
}
