import ./helpers { corpus_of }

test "an own sentence is traced to the shared one that it's most like, if any is close" {
  form = "I support the new bus lanes. I support the new cycle lanes. Thank you."
  letters = corpus_of(
    [
      "Ada: {form}",
      "Ben: {form}",
      "Cy: I never support the new cycle lanes. The lanes scare me. Thank you all.",
    ].map(text => text[..])
  )
  originals = originals_of(letters.shared_sentences())
  found = letters.responses[2].sentences.map(it => adapted_from(it, originals)?.text else "none")
  expect found == ["I support the new cycle lanes.", "none", "none"]
}

expect runs_of("I do NOT support it!", "i really support it.") == [
  Run { text: "I", is_changed: false },
  Run { text: "do NOT", is_changed: true },
  Run { text: "support it!", is_changed: false },
]
