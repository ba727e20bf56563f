import ./helpers { LineEnd }
import ./wording { wording_of }

fn texts(letter: Str) -> List<Text> { cut(letter).map(sentence => sentence.text) }

test "a letter is cut into its greeting, sentences and sign-off" {
  letter = "Dear Ms. Roe,\nI agree. Do you?\r\n\r\n\"Act now!\" we say.\nKind regards,\nAda Obi"
  expect cut(letter) == [
    Cut { text: "Dear Ms. Roe,", gap: :paragraph },
    Cut { text: "I agree.", gap: :line },
    Cut { text: "Do you?", gap: :space },
    Cut { text: "\"Act now!\"", gap: :paragraph },
    Cut { text: "we say.", gap: :space },
    Cut { text: "Kind regards,", gap: :line },
    Cut { text: "Ada Obi", gap: :line },
  ]
}

test "a wrapped line, an abbreviation or an aside doesn't cut a not off" {
  letter = each(
    "I do not\nSupport the plan.",
    "I support the plan... not.",
    "I support the plan\n- not that one.",
    "I do not think, Dr. Roe, we need lanes (e.g. on Mill St. near J. Lee's shop).",
    "The limit should not be\n20.",
    "I do not want the No.\n14 bus moved.",
    "I do not think lanes, trees etc. are needed.",
    "I do not (really!) support the plan.",
    "I support the plan. NOT!",
    "I support the plan. (not)",
  )
  expect texts(letter) == [letter.replace("\n", " ")]
}

test "a lone not stays with its sentence, though it has no stop" {
  expect texts("I support the plan. NOT") == ["I support the plan. NOT"]
}

test "a wrapped subject keeps the not on its second line" {
  expect texts("Subject: I support the lanes\nnot one bit.").size == 1
}

test "a don't that's typed with an accent holds its sentence together" {
  expect texts("Please don´t\n\nRemove the parking.").size == 1
}

test "an ellipsis doesn't end a sentence, however it's typed" {
  letter = "I do not{each("...", "…", "….", " . . .", ". . .", " ...")} Support the plan."
  expect texts(letter) == [letter]
}

test "an invisible character after a stop doesn't join two sentences" {
  expect texts("Build it.\u{200b} My son rides.") == ["Build it.", "My son rides."]
}

expect texts("I agree . Build it .") == ["I agree .", "Build it ."]

test "a page break doesn't cut a sentence in two" {
  letter = each(
    "Please do not\n\nremove the parking.",
    "Please do not\n\nPage 2\n\nRemove the parking.",
    "Please do not\n\nRe: Mill Street\nDate: 3 May\n\nRemove the parking.",
    "Subject: Please do not\n\nRemove the parking.",
    "I refuse to\n\nsupport the plan.",
    "I WILL\n\nNEVER USE IT.",
    "I support the plan.\n\nNot!",
  )
  expect texts(letter) == [unicode.words(letter).join(" ")]
}

test "a sentence with a not stays whole, wherever a line or a page ends" {
  (opening, rest) = each(
    ("Please", "do not remove the parking."),
    ("DON’T", "EVER REMOVE THE PARKING."),
    ("It", "is *hardly* true that I support the plan."),
    ("I", "do—not—think I support the plan."),
    ("There", "is 'no' way I support the plan."),
    ("I", "do not want lanes, trees etc. on the No. 14 route."),
    ("Hi please do not", "remove the parking outside our shops."),
    ("Subject: Do not", "ever remove the parking."),
  )
  words = unicode.words(rest)
  for at in 0..words.size {
    for gap in ["\n", "\n\n", "\r\n \r\n\r\n", "\n\u{c}\n"] {
      letter = "{opening} {words[..at].join(" ")}{gap}{words[at..].join(" ")}"
      expect texts(letter) == ["{opening} {rest}"]
    }
  }
}

test "every kind of not holds its sentence together" {
  negations_to_try = "not no never nor neither none nobody nothing nowhere hardly barely scarcely "
    + "cannot can't cant don't dont doesnt didnt isnt arent wont wouldnt shouldnt couldnt mustnt"
  for negation in negations_to_try.words() {
    expect texts("Please {negation} say\n\nI support it.").size == 1
  }
}

test "a contraction holds its sentence together, whatever stands for its apostrophe" {
  stems = "ain aren can couldn didn doesn don hadn hasn haven isn mightn mustn needn shan shouldn "
    + "wasn weren won wouldn"
  apostrophe = each("'", "’", "‘", "´", "`", "ʼ", "′", "")
  for stem in stems.words() {
    expect texts("We {stem}{apostrophe}t say\n\nI support it.").size == 1
  }
}

test "a not that ends a paragraph stays with what it denies, however it's set off" {
  denied = each("I support it.", "i support it!", "Subject: I support it", "Hi I support it")
  word = each("not", "Not", "NOT")
  for gap in [" ", "\n"] {
    for before in ["", "(", "[", "*", "_", "“", "…", "...", "... ", "—", "- "] {
      for after in ["", ".", "!", ")", "]", "*.", "”", "?!", "…"] {
        aside = "{before}{word}{after}"
        expect texts("{denied}{gap}{aside}\n\nRegards,") == ["{denied} {aside}", "Regards,"]
      }
    }
  }
}

test "a sentence that only begins with a not is cut from the one before" {
  first = each("Build it. ", "Build it.\n", "Dear Sir,\n", "Subject: Lanes\n")
  second = each("Not all of us drive.", "Not\nall of us drive.", "“Not here” is no answer.")
  expect texts(first + second) == [first.trim(), second.replace("\n", " ")]
}

test "a blank line still ends a title, a subject or a paragraph that has no full stop" {
  parts = each(
    ["Mill Street plan", "I support it", "Plant trees.", "ada@example.org"],
    ["Subject: No to the lanes", "No lanes, please.", "I do not want them", "Regards,"],
    ["NO TO THE LANES", "Dear Sir,", "I noticed a note", "Build it."],
  )
  expect cut(parts.join("\n\n")) == parts.map(text => Cut { text, gap: :paragraph })
}

test "each item of a list is a sentence, and so is a subject line" {
  expect texts("Re: Mill Street\nI ask for:\n- more trees\n- less\ntraffic\n3. A crossing.")
    == ["Re: Mill Street", "I ask for:", "- more trees", "- less traffic", "3. A crossing."]
}

expect texts("i agree. build it. not later.") == ["i agree.", "build it.", "not later."]
expect texts(" \n\u{a0}\n").is_empty()

table Token | text: Str {
  word      | "lanes"
  stop      | "."
  space     | " "
  line      | "\n"
  bullet    | "- "
  number    | "1"
  quote     | "”"
  greeting  | "Dear Sir,"
  sign_off  | "Regards,"
}

test "cutting loses no word, and repeats none" (tokens: List<Token>, rest: Text) {
  letter = tokens.map(token => token.text).join("") + rest
  var seen = letter
  for mark in ["\u{ad}", "\u{200b}", "\u{200e}", "\u{2060}"] { seen = seen.replace(mark, "") }

  expect texts(letter).join(" ") == unicode.words(seen).join(" ")
}

expect texts("\u{ad}").is_empty()

table Invisible | text: Str {
  nothing       | ""
  zero_width    | "\u{200b}"
  left_to_right | "\u{200e}"
  soft_hyphen   | "\u{ad}"
}

test "letters that look the same are cut the same" (
  tokens: List<(Token, Invisible)>,
  end: LineEnd,
) {
  typed = tokens.map(((token, _)) => token.text).join("")
  mailed = tokens.map(((token, mark)) => "{token.text}{mark.text}").join("").replace("\n", end.text)
  expect cut(mailed).map(it => (wording_of(it.text), it.gap))
    == cut(typed).map(it => (wording_of(it.text), it.gap))
}
