import ./corpus { Corpus }
import ./inbox { Inbox }
import ./passage { Passage }
import ./senders { respondent_of }

test "a spreadsheet's columns are found by name" {
  text = "Date;Email; NAME;Comments\r\n1 May;a@example.org;Ada;\"Yes.\nTruly; yes.\"\r\n;;;\r\n2 May;;;No.\r\n"
  expect sheet_of(text).letters() == [
    Letter { sender: "Ada, a@example.org", text: "Yes.\nTruly; yes." },
    Letter { sender: "", text: "No." },
  ]
}

expect not sheet_of("Name,Age\nAda,40").has_text()
expect sheet_of("Name,Text\nAda,\"Yes") fails csv.ParseError { .. }

test "every column of text is kept, and every column that names the sender" {
  text = "Body,Message,Comments,Comment,Response,Letter,Text,Age,"
    + "Email,Address,Respondent,Sender,From,Full name,Name\n7,6,5,4,3,2,1,40,g,f,e,d,c,b,a"
  expect sheet_of(text).letters() == [
    Letter {
      sender: "a, b, c, d, e, f, g",
      text: "1\n\n2\n\n3\n\n4\n\n5\n\n6\n\n7",
      cell_sizes: List.filled(6, 3),
    },
  ]
}

test "a no-break space in its heading doesn't hide a column" {
  expect sheet_of("Text,Comments\u{a0}\nYes.,But not yet.").letters()[0].text
    == "Yes.\n\nBut not yet."
}

test "just the columns that have something in them, and aren't read, are named" {
  expect sheet_of("Name,Age,Notes,Text,\nAda,,,Yes.,\nBen,40, ,No.,Never.").left_out()
    == ["Age", ""]
}

test "two people at one address stay apart when their names take two columns" {
  text = "First name,Last name,Address,Text\nAda,Obi,4 Elm Row,Yes.\nBen,Obi,4 Elm Row,Yes."
  expect sheet_of(text).letters().map(it => it.sender)
    == ["Ada Obi, 4 Elm Row", "Ben Obi, 4 Elm Row"]
}

test "a sender has the whole name and the email, however a form asks for them" {
  first = each("Name", "First name", "Forename", "Given name")
  last = each("Last name", "Surname", "Family name")
  email = each("Email", "E-mail", "Email address", "E-mail address")
  text = "{email},{last},{first},Text\na@example.org,Obi,Ada,Yes."
  expect sheet_of(text).letters() == [Letter { sender: "Ada Obi, a@example.org", text: "Yes." }]
  expect sheet_of(text).left_out().is_empty()
}

table Cell | text: Str {
  empty    | ""
  plain    | "No."
  marks    | "Yes, \"truly\"; yes."
  lines    | "> One\n\nFrom: two\n---"
  foreign  | "不要 👎"
}

test "letters come out of a spreadsheet as they went in" (
  rows: List<(Cell, Cell, Cell)>,
  uses_semicolons: Bool,
) {
  var writer = csv.Writer.for_programs(if uses_semicolons { ';' } else { ',' })
  var expected = List<Letter>()
  writer.write_row(["Comments", "Name", "Age", "Text"])
  for (name, first, second) in rows {
    writer.write_row([second.text, name.text, "40", first.text])
    if (name, first, second) == (:empty, :empty, :empty) { continue }
    var letter = Letter { sender: name.text, text: "{first.text}\n\n{second.text}".trim() }
    if first != :empty and second != :empty { letter.cell_sizes = ["{first.text}\n\n".size] }
    expected.push(letter)
  }

  expect sheet_of("\u{feff}{writer.take_text()}").letters() == expected
}

test "a table that can't be read whole is refused, and not read in part" {
  expect sheet_of(
    each("Text,Text\nYes.,No.", "Text,TEXT\nYes.,No.", "Name,Text\nAda,Yes.\nBen,No, never.")
  ) fails csv.ParseError { .. }
}

// Each of these could run into the one before it or after it.
table Answer   | text: Str {
  blank        | ""
  no           | "No"
  unfinished   | "I live on Mill St."
  trailing     | "Well..."
  lower        | "please keep the parking."
  afterthought | "Not!"
  subject      | "Subject: Why not"
  broken       | "Café: do not\r\n\r\nRemove it"
  denied       | "I do not want:\n- lanes"
  item         | "1. More trees."
}

fn passages_in(cells: [Str]) -> List<Passage> {
  var writer = csv.Writer.for_programs(',')
  writer.write_row(["Name", "Text", "Response", "Comments"][..=cells.size].map(it => Text(it)))
  writer.write_row((["Ada"][..] + cells).map(it => Text(it)))
  var received = Inbox()
  received.add_all(sheet_of(writer.take_text()).letters())
  Corpus(received).responses[0].sentences.map(it => it.passage)
}

test "a cell has the same passages as it would alone, whatever is beside it" (row: [Answer; 3]) {
  expect passages_in(row.map(it => it.text)) == row.flat_map(it => passages_in([it.text]))
}

test "a cell that ends with a colon still leads into the next, and no further" {
  expect passages_in(["I do not want:", "- lanes\n- trees", "Thanks."]).map(it => it.listing().nots)
    == [0, 1, 1, 0]
}

fn chosen(text: Str, roles: [Role]) -> Sheet {
  var sheet = sheet_of(text)
  for at, role in roles { sheet.columns[at].role = role }
  sheet
}

test "columns that are added follow the known ones, in the file's order" {
  text = "Why?,Postcode,Your surname,Comments,Email,Town,First name,More?,Text,Body\n"
    + "3,MB1,Obi,2,a@example.org,Millbrook,Ada,4,1,Gone"
  sheet = chosen(text, [
    :text, :address, :name, :text, :address, :address, :name, :text, :text, :left_out,
  ])
  expect sheet.letters()
    == [Letter.of_cells("Ada Obi, a@example.org, MB1, Millbrook", ["1", "2", "3", "4"])]
  expect sheet.left_out() == ["Body"]
}

test "whatever is chosen, each cell is used once, and just as chosen" (roles: [Role; 6]) {
  sheet = chosen("Name,From,Email,Text,,Ref\n0,1,2,3,4,5", roles)
  letter = sheet.letters().first() else Letter { sender: "", text: "" }
  for at, role in roles {
    expect letter.sender.count("{at}") == if role is :name | :address { 1 } else { 0 }
    expect letter.text.count("{at}") == if role == :text { 1 } else { 0 }
    expect sheet.left_out().has(sheet.columns[at].heading) == (role == :left_out)
  }
}

test "a row with no name names nobody, unless it has an email address" {
  (text, sender, is_named) = each(
    ("Name,Surname,Address,Text\n, ,Mill Street,No.", "Anonymous, Mill Street", false),
    ("From,Address,Email,Text\n,Mill Street,n/a,No.", "Anonymous, Mill Street, n/a", false),
    ("Name,Address,Text\n,,No.", "", false),
    ("Name,Surname,Address,Text\n,Obi,Mill Street,No.", "Obi, Mill Street", true),
    ("Name,Address,Email,Text\n,Mill Street,a@example.org,No.", "Mill Street, a@example.org", true),
    ("Address,Text\n4 Elm Row,No.", "Anonymous, 4 Elm Row", false),
  )
  expect sheet_of(text).letters().map(it => it.sender) == [sender]
  expect (respondent_of(sender, 1) is :named(_)) == is_named
}

table Entry | text: Str       | is_placeholder: Bool {
  blank     | " "             | true
  withheld  | "n/a"           | true
  person    | "Ada Obi"       | false
  street    | "Mill Street"   | false
  house     | "4, Elm Row"    | false
  email     | "a@example.org" | false
}

test "rows that are alike are one respondent only if they give a name or an email address" (
  columns: List<(Role, Entry)>,
  headings: [u8; 3],
) {
  names = ["Name", "Surname", "From", "Address", "Email", "Postcode", "Who?"]
  used = columns[..min(columns.size, headings.size)]
  row = used.map(it => Text(it.1.text)) + ["I object."]
  var drawn = List<Column>()
  for at, (role, _) in used {
    drawn.push(Column { heading: names[Int(headings[at]) % names.size], role })
  }

  sheet = Sheet { columns: drawn + [Column { heading: "Text", role: :text }], rows: [row, row] }
  var received = Inbox()
  received.add_all(sheet.letters())
  is_known = used.any(((role, entry)) => {
    (role == :name and not entry.is_placeholder) or (role == :address and entry == :email)
  })

  if not is_known { expect received.respondent(1) != received.respondent(2) }
  if used.any(it => it is (:name | :address, :email)) {
    expect received.respondent(1) == received.respondent(2)
  }
}
