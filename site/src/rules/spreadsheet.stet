// Finds the letters in a CSV file, such as a web form exports.
import csv
import unicode
import ./inbox { Letter }

pub data NoTextColumn {}

const text_columns = ["text", "letter", "response", "comment", "comments", "message", "body"]
const sender_columns = ["name", "full name", "from", "sender", "respondent", "address", "email"]

// Where several columns fit, all are used, so that no text is lost and namesakes stay apart.
pub fn from_csv(text: Str) -> List<Letter> {
  separator = csv.guess_separator(text)
  repaired = csv.repair(text, separator)
  var rows = csv.named_reader(repaired, separator)
  rows.rename_columns(name => name.trim().lower_ascii())
  if not text_columns.any(name => rows.names.has(name)) { fail NoTextColumn {} }

  var letters = List<Letter>()
  while rows.next() {
    letter = Letter {
      sender: cells(rows, sender_columns).join(", "),
      text: cells(rows, text_columns).join("\n\n"),
    }

    if not letter.sender.is_empty() or not letter.text.is_empty() { letters.push(letter) }
  }

  letters
}

fn cells(row: csv.Reader, columns: [Str]) -> List<Text> {
  var found = List<Text>()
  for column in columns {
    cell = unicode.trim(row.get(column) else continue)
    if not cell.is_empty() { found.push(cell) }
  }

  found
}
