test "a sender that names nobody is a respondent of its own" {
  sender = each(
    "",
    " ",
    "Anonymous",
    "ANON.",
    "Unknown",
    "Name  withheld",
    "A resident",
    "N/A",
    "—",
    "Anon., n/a",
    "-, -, -",
  )
  expect respondent_of(sender, 7) == :unnamed(7)
}

table Placeholder | text: Str {
  blank           | ""
  anonymous       | "Anonymous"
  redacted        | "NAME REDACTED"
  withheld        | "withheld"
  supplied        | "Name and address supplied"
  not_given       | "Not given"
  no_name         | "No name provided"
  none_given      | "None"
  not_applicable  | "N/A"
  initials        | "n.a."
  resident        | "A concerned local resident"
}

table Setting | before: Str | after: Str {
  plain       | ""          | ""
  round       | "("         | ")"
  square      | "["         | "]"
  quoted      | "“"         | "”"
  dashes      | "--"        | "--"
  asked       | ""          | "?"
  no_email    | ""          | " <>"
}

test "placeholders name nobody, however they're set out, and a name among them still counts" (
  cells: List<(Placeholder, Setting)>,
) {
  sender = cells.map(((cell, setting)) => "{setting.before}{cell.text}{setting.after}").join(", ")
  expect respondent_of(sender, 1) != respondent_of(sender, 2)
  for name in ["Ada", "A. Obi", "李", "Na Kim", "17"] {
    expect respondent_of("{name}, {sender}", 1) == respondent_of("{name}, {sender}", 2)
  }
}

table Address | text: Str                                     | is_email: Bool {
  street      | "Mill Street"                                 | false
  postcode    | "MB1 2AB"                                     | false
  at_sign     | "Flat 2 @ St. Anne's"                         | false
  handle      | "@mill.street"                                | false
  shop        | "Cuts@Mill."                                  | false
  site        | "example.org"                                 | false
  email       | "ada@example.org"                             | true
  bracketed   | "Mill Street<Ada.Obi+lanes@mail.example.org>" | true
  aside       | "(email: ada@example.org)."                   | true
  accented    | "josé@example.org"                            | true
}

test "after a placeholder only an email address makes one respondent, and after a name any does" (
  placeholder: Placeholder,
  setting: Setting,
  addresses: List<Address>,
  is_spaced: Bool,
) {
  rest = addresses.map(it => if is_spaced { ", {it.text}" } else { ",{it.text}" }).join("")
  sender = "{setting.before}{placeholder.text}{setting.after}{rest}"
  expect (respondent_of(sender, 1) == respondent_of(sender, 2)) == addresses.any(it => it.is_email)
  expect respondent_of("Obi{rest}", 1) == respondent_of("Obi{rest}", 2)
}

test "a sender is one respondent, however it's typed" {
  sender = each("ÉVA  O’NEIL, 4 Elm Row.", "E\u{301}va\u{a0}O'Neil, 4 elm row")
  expect respondent_of(sender, 1) == respondent_of("Éva O'Neil, 4 Elm Row", 2)
}

test "any part of a sender is enough to know it again" {
  sender = each("Ada Obi, n/a", "Anonymous, a@example.org", "Manon")
  expect respondent_of(sender, 1) == respondent_of(sender, 2)
}

test "an address tells namesakes apart" {
  sender = each("Ada Obi", "Ada Obi, 5 Elm Row", "Ada Obi <a@example.org>", "Ben Obi, 4 Elm Row")
  expect respondent_of(sender, 1) != respondent_of("Ada Obi, 4 Elm Row", 2)
}

test "a name may be in quotation marks, and a signature may name nobody" {
  expect name_in("\"Ada Obi\" <ada@example.org>") == "ada obi"
  expect not is_signature_of("\"Ada Obi\" <ada@example.org>", "Ada Obi")
  expect name_in("Anonymous, Mill Street") is none
  expect is_signature_of("Anonymous, Mill Street", "Anonymous")
}
