import ./helpers { LineEnd }

test "letters are divided by dashes, or by their From lines" {
  pasted = "From: Ada\nYes.\n\nTruly.\nfrom:Ben\r\n\r\nNo.\r\n---\n\n=====\nMaybe.\n---\n"
  expect from_paste(pasted) == [
    Letter { sender: "Ada", text: "Yes.\n\nTruly." },
    Letter { sender: "Ben", text: "No." },
    Letter { sender: "", text: "Maybe." },
  ]
}

test "an email keeps its subject, and loses only the headers above its text" {
  pasted =
    "Date: 3 May\nSubject: Lanes\nFrom: Ada <a@example.org>\nTo: Council\n\nNo.\nTo: all, no."
  expect from_paste(pasted)
    == [Letter { sender: "Ada <a@example.org>", text: "Subject: Lanes\n\nNo.\nTo: all, no." }]
}

test "a subject above its From line isn't given to the writer before" {
  pasted = "From: Ada\nYes.\n\nSubject: No to the lanes\nDate: 3 May\nFrom: Ben\n\nNo."
  expect from_paste(pasted) == [
    Letter { sender: "Ada", text: "Yes." },
    Letter { sender: "Ben", text: "Subject: No to the lanes\n\nNo." },
  ]
}

test "a date goes with the From line below it only after a blank line" {
  expect from_paste("Yes.\n\nDate: 3 May\nFrom: Ben\nNo.")[0].text == "Yes."
  expect from_paste("Yes.\nDate: never\nFrom: Ben\nNo.")[0].text == "Yes.\nDate: never"
}

test "an opening sentence that looks like a header is kept" {
  text = "To: whoever drew this, I object.\nPlant more trees."
  expect from_paste("From: Ada\n\n{text}") == [Letter { sender: "Ada", text }]
}

test "a word processor's line break ends the sender's line" {
  expect from_paste("From: Ada\u{2028}I object.\nPlant more trees.")
    == [Letter { sender: "Ada", text: "I object.\nPlant more trees." }]
}

expect from_paste(" \n---\n").is_empty()
expect from_paste("From: Ada\nFrom: Ben\nNo.").map(letter => letter.text) == ["", "No."]

expect signed_name("No lanes.\n\nYours sincerely,\n\nÉva  Nagy\n") == "Éva Nagy"
expect signed_name("No lanes.\nSave Our Street") is none
expect signed_name("Regards,\nA worried resident") is none
expect signed_name("Regards,\nJohn") is none

test "a signature names only a letter that has no sender" {
  text = "No.\nRegards,\nAda Obi"
  expect named_by_signature(Letter { sender: "", text }).sender == "Ada Obi"
  expect named_by_signature(Letter { sender: "Ben", text }).sender == "Ben"
}

// These are lines that a tidier of emails might be tempted to drop.
table Line   | text: Str {
  plain      | "I object."
  quoted     | "> I support the lanes."
  reply      | "On 3 May, Ben wrote:"
  postscript | "PS Keep the bays."
  phone      | "Sent from my phone"
  dashes     | "--"
  forwarded  | "--- Forwarded ---"
  item       | "- trees"
  hash       | "# Lanes"
  bracket    | "[not] (really) *this*"
  like_from  | "From my window: traffic."
  like_to    | "To be clear: no."
  to_whom    | "To: whoever drew this, why?"
  deadline   | "Date: never!"
  number     | "2"
  foreign    | "不要 👎"
}

// These are kept only once the text has begun.
table Inner | text: Str {
  blank     | ""
  to        | "To: all who'll listen"
  date      | "Date: never"
}

table Envelope | opening: Str  | sender: Str {
  named        | "From: Ada\n" | "Ada"
  unnamed      | "---\n"       | ""
  email        | "====\nDate: 3 May\nFROM: Ben <b@example.org>\nSent: today, 9 a.m.\nTo: Council\nCc: Cy\n\n" | "Ben <b@example.org>"
}

data Posted { envelope: Envelope, first: Line, rest: List<(Inner?, Line)> }

test "letters come out of a paste as they went in" (post: List<Posted>, end: LineEnd) {
  var pasted = "", expected = List<Letter>()
  for posted in post {
    var text: Text = posted.first.text
    for (inner, line) in posted.rest {
      if inner is some(it) { text.add("\n{it.text}") }
      text.add("\n{line.text}")
    }

    pasted.add("{posted.envelope.opening}{text}\n")
    expected.push(Letter { sender: posted.envelope.sender, text })
  }

  expect from_paste(pasted.replace("\n", end.text)) == expected
}

// The numbers put the headers in order.
data Email { order: [u8; 5], body: Line?, has_divider: Bool }

test "each email keeps its own subject and text, whatever the order of its headers" (
  post: List<Email>,
) {
  var pasted = "", expected = List<Letter>()
  for n, email in post {
    headers = ["From: Writer {n}", "Subject: Point {n}", "Date: 3 May", "To: Council", "Cc: Cy"]
    ordered = [0, 1, 2, 3, 4].sorted_by(at => email.order[at]).map(at => headers[at])
    body = email.body?.text else ""
    if email.has_divider { pasted.add("---\n") }
    pasted.add("{ordered.join("\n")}\n\n{body}\n")
    expected.push(Letter { sender: "Writer {n}", text: "Subject: Point {n}\n\n{body}".trim() })
  }

  expect from_paste(pasted) == expected
}

// These are kept only if they don't divide.
table Lookalike | text: Str                                 | kept: Str                                 | is_dashes: Bool {
  dashes        | "---"                                     | ""                                        | true
  double        | "====="                                   | ""                                        | true
  quoted        | "From: City Council"                      | "From: City Council"                      | false
  wrapped       | "from: my door."                          | "from: my door."                          | false
  email         | "\nDate: 3 May\nFrom: Cy\nSubject: Lanes" | "\nDate: 3 May\nFrom: Cy\nSubject: Lanes" | false
}

data Quoting { envelope: Envelope, first: Line, rest: List<(Lookalike, Line)> }

test "only what was chosen divides letters, and any other line stays where it was" (
  post: List<Quoting>,
  dividers: Dividers,
) {
  var pasted = "", expected = List<Letter>()
  for posted in post {
    if dividers == :from_lines and posted.envelope == :unnamed and pasted != "" { continue }
    if dividers == :dashes { pasted.add("---\n") }
    var text: Text = posted.first.text
    pasted.add("{posted.envelope.opening}{text}\n")
    for (inner, line) in posted.rest {
      if dividers == :both or dividers == (if inner.is_dashes { :dashes } else { :from_lines }) {
        continue
      }

      pasted.add("{inner.text}\n{line.text}\n")
      text.add("\n{inner.kept}\n{line.text}")
    }

    expected.push(Letter { sender: posted.envelope.sender, text })
    if dividers == :nothing { break }
  }

  expect from_paste(pasted, dividers) == expected
}

test "only the first From line above the text names the sender, if From lines don't divide" {
  dividers = each(Dividers.dashes, Dividers.nothing)
  expect from_paste("Subject: Lanes\nFrom: Ada\nFrom: Ben\nNo.", dividers)
    == [Letter { sender: "Ada", text: "Subject: Lanes\nFrom: Ben\nNo." }]
  expect from_paste("No.\nFrom: Ben", dividers) == [Letter { sender: "", text: "No.\nFrom: Ben" }]
}

test "a letter's last words aren't dropped as a sender with no text" {
  text = "I can see the bays\nfrom: my door."
  expect from_paste("From: Ben\n{text}") == [Letter { sender: "Ben", text }]
}

test "a closing sentence that starts with From: stays, whatever divides or follows it" {
  text = "I object.{each("\n", "\n\n")}{each("from: my door.", "From: here?\nFROM: THERE!")}"
  next =
    each("", "---\nFrom: Cy\nYes.", "From: Cy Lee Jr.\nYes.", "\nSubject: Lanes\nFrom: Cy\nYes.")
  for dividers, letters in each_division("From: Ben\n{text}\n{next}") {
    expect letters[0].text.starts_with(text) and letters.all(it => not it.text.is_empty())
    if dividers == :both { expect letters[0].text == text }
  }
}
