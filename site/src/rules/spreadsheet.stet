// Finds the letters in a CSV file, such as a web form exports.
import csv
import unicode
import ./inbox { Letter }

pub data NoTextColumn {}

const text_columns = ["text", "letter", "response", "comment", "comments", "message", "body"]

// These are parts of one name, so no comma goes between them.
const name_columns = [
  "first name", "forename", "given name", "name", "last name", "surname", "family name",
]

const sender_columns = [
  "full name", "from", "sender", "respondent", "address", "email", "e-mail", "email address",
  "e-mail address",
]

fn is_about_sender(heading: Text) -> Bool {
  name_columns.has(heading) or sender_columns.has(heading)
}

// The headings are in lower case.
type Sheet { headings: List<Text>, rows: List<List<Text>> }

// The officer has to be told of the columns that are left out, since they may hold a writer's
// words.
pub data Imported { letters: List<Letter>, left_out: List<Text> = [] }

pub fn from_csv(text: Str) -> Imported {
  // Every row is a letter, unless it has neither a sender nor any text.
  claim if sheet_of(text) returns sheet {
    succeeds
      and result.letters == sheet.rows
        .map(row => letter_in(row, sheet.headings))
        .filter(letter => letter.sender != "" or letter.text != "")
  }

  // Whatever is in a cell gets into its row's letter, or else its column is named.
  claim if sheet_of(text) returns sheet {
    succeeds and every row in sheet.rows {
      every at in 0..min(row.size, sheet.headings.size) {
        has_cell(letter_in(row, sheet.headings), row[at]) or result.left_out.has(sheet.headings[at])
      }
    }
  }

  sheet = sheet_of(text)
  letters = sheet.rows.map(row => letter_in(row, sheet.headings))
  Imported {
    letters: letters.filter(letter => not letter.is_empty()),
    left_out: left_out_of(sheet),
  }
}

fn left_out_of(sheet: Sheet) -> List<Text> {
  claim every at, heading in sheet.headings {
    text_columns.has(heading)
      or is_about_sender(heading)
      or result.has(heading)
      or every row in sheet.rows { at >= row.size or unicode.trim(row[at]).is_empty() }
  }

  var names = List<Text>()
  for at, heading in sheet.headings {
    if text_columns.has(heading) or is_about_sender(heading) { continue }
    if sheet.rows.any(row => not unicode.trim(row[at]).is_empty()) { names.push(heading) }
  }

  names
}

spec fn has_cell(letter: Letter, cell: Text) -> Bool {
  words = unicode.trim(cell)
  words.is_empty() or letter.text.contains(words) or letter.sender.contains(words)
}

fn sheet_of(text: Str) -> Sheet {
  separator = csv.guess_separator(text)
  repaired = csv.repair(text, separator)
  var reader = csv.named_reader(repaired, separator)
  reader.rename_columns(name => unicode.trim(name).lower_ascii())
  if not text_columns.any(name => reader.names.has(name)) { fail NoTextColumn {} }
  Sheet { rows: reader.read_all(), headings: reader.names }
}

// Where several columns fit, all are used, so that no text is lost and namesakes stay apart.
fn letter_in(row: [Text], headings: [Text]) -> Letter {
  claim every at in 0..min(row.size, headings.size) {
    (if text_columns.has(headings[at]) { result.text.contains(unicode.trim(row[at])) })
      and if is_about_sender(headings[at]) { result.sender.contains(unicode.trim(row[at])) }
  }

  name = joined_cells(row, headings, name_columns, " ")
  rest = joined_cells(row, headings, sender_columns, ", ")
  sender = if name.is_empty() or rest.is_empty() { name + rest } else { "{name}, {rest}" }
  written = cells(row, headings, text_columns)
  proof joining_keeps_each(written, "\n\n")
  Letter.of_cells(sender, written)
}

fn joined_cells(row: [Text], headings: [Text], columns: [Str], separator: Str) -> Text {
  claim every at in 0..min(row.size, headings.size) {
    if columns.has(headings[at]) { result.contains(unicode.trim(row[at])) }
  }

  found = cells(row, headings, columns)
  proof joining_keeps_each(found, separator)
  found.join(separator)
}

spec fn is_kept(cell: Text, found: [Text]) -> Bool {
  unicode.trim(cell).is_empty() or found.has(unicode.trim(cell))
}

fn cells(row: [Text], headings: [Text], columns: [Str]) -> List<Text> {
  spec width = min(row.size, headings.size)
  claim every at in 0..width {
    if columns.has(headings[at]) { is_kept(row[at], result) }
  }

  var found = List<Text>()
  for done, column in columns {
    for at, heading in headings {
      invariant every i in 0..width {
        if columns[..done].has(headings[i]) or (i < at and headings[i] == column) {
          is_kept(row[i], found)
        }
      }

      if heading != column { continue }
      cell = unicode.trim(row[at])
      if not cell.is_empty() { found.push(cell) }
    }
  }

  found
}

proof fn joining_keeps_each(parts: [Text], separator: Str) {
  claim every part in parts { parts.join(separator).contains(part) }

  if parts.size > 1 { joining_keeps_each(parts[..parts.size - 1], separator) }
}
