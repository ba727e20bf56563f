test "a sender that names nobody is a respondent of its own" {
  sender = each(
    "",
    " ",
    "Anonymous",
    "ANON.",
    "Unknown",
    "Name  withheld",
    "A resident",
    "N/A",
    "—",
    "Anon., n/a",
    "-, -, -",
  )
  expect respondent_of(sender, 7) == :unnamed(7)
}

test "a sender is one respondent, however it's typed" {
  sender = each("ÉVA  O’NEIL, 4 Elm Row.", "E\u{301}va\u{a0}O'Neil, 4 elm row")
  expect respondent_of(sender, 1) == respondent_of("Éva O'Neil, 4 Elm Row", 2)
}

test "any part of a sender is enough to know it again" {
  sender = each("Ada Obi, n/a", "Anonymous, a@example.org", "Manon")
  expect respondent_of(sender, 1) == respondent_of(sender, 2)
}

test "an address tells namesakes apart" {
  sender = each("Ada Obi", "Ada Obi, 5 Elm Row", "Ada Obi <a@example.org>", "Ben Obi, 4 Elm Row")
  expect respondent_of(sender, 1) != respondent_of("Ada Obi, 4 Elm Row", 2)
}
