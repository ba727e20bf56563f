fn texts(letter: Str) -> List<Text> { cut(letter).map(sentence => sentence.text) }

test "a letter is cut into its greeting, sentences and sign-off" {
  letter = "Dear Ms. Roe,\nI agree. Do you?\r\n\r\n\"Act now!\" we say.\nKind regards,\nAda Obi"
  expect cut(letter) == [
    Cut { text: "Dear Ms. Roe,", gap: :paragraph },
    Cut { text: "I agree.", gap: :line },
    Cut { text: "Do you?", gap: :space },
    Cut { text: "\"Act now!\"", gap: :paragraph },
    Cut { text: "we say.", gap: :space },
    Cut { text: "Kind regards,", gap: :line },
    Cut { text: "Ada Obi", gap: :line },
  ]
}

test "a not is never cut off from the rest of its sentence" {
  letter = each(
    "I do not\nSupport the plan.",
    "I support the plan... not.",
    "I support the plan\n- not that one.",
    "I do not think, Dr. Roe, we need lanes (e.g. on Mill St. near J. Lee's shop).",
    "The limit should not be\n20.",
    "I do not want the No.\n14 bus moved.",
    "I do not think lanes, trees etc. are needed.",
    "I do not (really!) support the plan.",
    "I support the plan. NOT!",
    "I support the plan. (not)",
  )
  expect texts(letter) == [letter.replace("\n", " ")]
}

test "each item of a list is a sentence, and so is a subject line" {
  expect texts("Re: Mill Street\nI ask for:\n- more trees\n- less\ntraffic\n3. A crossing.")
    == ["Re: Mill Street", "I ask for:", "- more trees", "- less traffic", "3. A crossing."]
}

expect texts("i agree. build it. not later.") == ["i agree.", "build it.", "not later."]
expect texts(" \n\u{a0}\n").is_empty()

table Token | text: Str {
  word      | "lanes"
  stop      | "."
  space     | " "
  line      | "\n"
  bullet    | "- "
  number    | "1"
  quote     | "”"
  greeting  | "Dear Sir,"
  sign_off  | "Regards,"
}

test "cutting loses no word, and repeats none" (tokens: List<Token>, rest: Text) {
  letter = tokens.map(token => token.text).join("") + rest
  expect texts(letter).join(" ") == unicode.words(letter).join(" ")
}

expect signed_name("No lanes.\n\nYours sincerely,\n\nÉva  Nagy\n") == "Éva Nagy"
expect signed_name("No lanes.\nSave Our Street") is none
expect signed_name("Regards,\nA worried resident") is none
expect signed_name("Regards,\nJohn") is none
