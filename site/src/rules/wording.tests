const campaign = "We don't need the \"new\" café lanes - they cost £5.50 a day."

test "a copy matches however it was typed or mailed" {
  copied = each(
    "WE DON'T NEED THE \"NEW\" CAFÉ LANES - THEY COST £5.50 A DAY!!!",
    "We don’t need the “new” cafe\u{301} lanes — they cost £5.50 a day",
    "  We don't\u{a0}need the \"new\"\ncafé la\u{ad}nes - they cost £5.50 a day !",
  )
  expect wording_of(copied) == wording_of(campaign)
}

test "a not stops the match, wherever it's put" {
  words = unicode.words(campaign)
  at = each(0..=words.size)
  negation = each("not", "NOT", "(not)", "not!")
  changed = "{words[..at].join(" ")} {negation} {words[at..].join(" ")}"
  expect wording_of(changed) != wording_of(campaign)
}

test "a not stops the match in any text" (before: Text, after: Text) {
  expect wording_of("{before} not {after}") != wording_of("{before} {after}")
}

test "small changes that alter the meaning stop the match" {
  (first, second) = each(
    ("No, changes are needed.", "No changes are needed."),
    ("I can support it.", "I can't support it."),
    ("This is safe.", "This is safe?"),
    ("This is safe.", "This is \"safe\"."),
    ("Make it 2.5 metres.", "Make it 25 metres."),
    ("Cars before bikes.", "Bikes before cars."),
    ("The plan 👍", "The plan 👎"),
  )
  expect wording_of(first) != wording_of(second)
}

test "any other word stops the match too, in any script" {
  word = each("hardly", "a", "?", ">", "0", "won’t", "nícht", "не", "不", "لا", "👎")
  expect wording_of("I {word} support it") != wording_of("I support it")
}

test "a letter, a digit or a symbol is never ignored" {
  for code in 0x21..0x3000 {
    char = Char.of(u32(code)) else continue
    if not (unicode.is_letter(char)
        or unicode.is_digit(char)
        or unicode.is_punctuation_or_symbol(char)) {
      continue
    }

    if unicode.is_default_ignorable(char) { continue }
    expect wording_of("I {char}support it") != "i support it"
  }
}
