// Finds the letters in a CSV file, such as a web form exports.
import csv
import unicode
import ./letter { Letter }
import ./senders { has_email_address }
import ./wording { wording_of }

// What a column's cells are used for.
pub table Role | title: Str {
  name         | "Name"
  address      | "Address or email"
  text         | "Text"
  left_out     | "Left out"
}

// The headings that are known, in the order that their cells are used.
const text_columns = ["text", "letter", "response", "comment", "comments", "message", "body"]

const name_columns = [
  "first name", "forename", "given name", "name", "last name", "surname", "family name",
]

const whole_name_columns = ["full name", "from", "sender", "respondent"]
const address_columns = ["address", "email", "e-mail", "email address", "e-mail address"]

pub data Column { heading: Text, role: Role }
pub data Sheet { columns: List<Column>, rows: List<List<Text>> }

// Each column starts with the role that its heading suggests, which the officer may change.
pub fn sheet_of(text: Str) -> Sheet {
  separator = csv.guess_separator(text)
  repaired = csv.repair(text, separator)
  var reader = csv.named_reader(repaired, separator)
  headings = reader.names.map(name => Text(unicode.trim(name)))

  // This refuses two headings that differ only in case.
  reader.rename_columns(name => unicode.trim(name).lower_ascii())
  Sheet {
    columns: headings.map(heading => Column { heading, role: usual_role(heading.lower_ascii()) }),
    rows: reader.read_all(),
  }
}

fn usual_role(heading: Str) -> Role {
  if text_columns.has(heading) { return :text }
  if name_columns.has(heading) or whole_name_columns.has(heading) { return :name }
  if address_columns.has(heading) { :address } else { :left_out }
}

pub fn Sheet.has_text(self) -> Bool { @columns.any(column => column.role == :text) }

pub fn Sheet.letters(self) -> List<Letter> {
  spec laid_out = layout_of(@columns)

  // Every row is a letter, unless it has neither a sender nor any text.
  claim result
    == @rows.map(row => letter_in(row, laid_out)).filter(it => it.sender != "" or it.text != "")

  // Whatever is in a cell gets into its row's letter, as the officer chose.
  claim every row in @rows {
    every at in 0..min(row.size, @columns.size) {
      has_cell(letter_in(row, laid_out), @columns[at].role, row[at])
    }
  }

  layout = layout_of(@columns)
  prove @rows.map(row => letter_in(row, layout)) == @rows.map(row => letter_in(row, laid_out))
  @rows.map(row => letter_in(row, layout)).filter(letter => not letter.is_empty())
}

spec fn has_cell(letter: Letter, role: Role, cell: Text) -> Bool {
  match role {
    :name | :address => letter.sender.contains(unicode.trim(cell))
    :text => letter.text.contains(unicode.trim(cell))
    :left_out => true
  }
}

// The officer has to be told of the columns that are left out, since they may hold a writer's
// words.
pub fn Sheet.left_out(self) -> List<Text> {
  claim every at, column in @columns {
    column.role != :left_out
      or result.has(column.heading)
      or every row in @rows { at >= row.size or unicode.trim(row[at]).is_empty() }
  }

  var names = List<Text>()
  for at, column in @columns {
    if column.role != :left_out { continue }
    if @rows.any(row => not unicode.trim(row[at]).is_empty()) { names.push(column.heading) }
  }

  names
}

// The positions of the columns that make each part of a letter, in the order that they're used.
data Layout {
  name_parts: List<Int>,
  whole_names: List<Int>,
  added_names: List<Int>,
  addresses: List<Int>,
  texts: List<Int>,
}

fn layout_of(columns: [Column]) -> Layout {
  claim every at, column in columns {
    match column.role {
      :name => result.name_parts.has(at) or result.whole_names.has(at) or result.added_names.has(at)
      :address => result.addresses.has(at)
      :text => result.texts.has(at)
      :left_out => true
    }
  }

  Layout {
    name_parts: known(columns, :name, name_columns),
    whole_names: known(columns, :name, whole_name_columns),
    added_names: added(columns, :name),
    addresses: known(columns, :address, address_columns) + added(columns, :address),
    texts: known(columns, :text, text_columns) + added(columns, :text),
  }
}

fn known(columns: [Column], role: Role, headings: [Str]) -> List<Int> {
  claim every at, column in columns {
    if column.role == role and headings.has(column.heading.lower_ascii()) { result.has(at) }
  }

  var found = List<Int>()
  for heading in headings {
    for at, column in columns {
      if column.role == role and column.heading.lower_ascii() == heading { found.push(at) }
    }
  }

  found
}

fn added(columns: [Column], role: Role) -> List<Int> {
  claim every at, column in columns {
    if column.role == role and usual_role(column.heading.lower_ascii()) != role { result.has(at) }
  }

  var found = List<Int>()
  for at, column in columns {
    if column.role == role and usual_role(column.heading.lower_ascii()) != role { found.push(at) }
  }

  found
}

// Where several columns fit, all are used, so that no text is lost and namesakes stay apart.
fn letter_in(row: [Text], layout: Layout) -> Letter {
  claim has_cells(result.sender, row, layout.name_parts)
  claim has_cells(result.sender, row, layout.whole_names)
  claim has_cells(result.sender, row, layout.added_names)
  claim has_cells(result.sender, row, layout.addresses)
  claim has_cells(result.text, row, layout.texts)

  // No comma goes between the parts of one name.
  parts = joined_cells(row, layout.name_parts, " ")
  usual_name = linked(parts, ", ", joined_cells(row, layout.whole_names, ", "))
  name = linked(usual_name, " ", joined_cells(row, layout.added_names, " "))
  address = joined_cells(row, layout.addresses, ", ")

  // An address by itself would pass for a name, and make neighbours one respondent.
  is_nameless =
    name.is_empty() and not address.is_empty() and not has_email_address(wording_of(address))
  sender = linked(if is_nameless { "Anonymous" } else { name }, ", ", address)
  written = cells(row, layout.texts)
  proof joining_keeps_each(written, "\n\n")
  Letter.of_cells(sender, written)
}

spec fn has_cells(text: Str, row: [Text], columns: [Int]) -> Bool {
  every at in 0..row.size {
    if columns.has(at) { text.contains(unicode.trim(row[at])) }
  }
}

fn linked(first: Str, separator: Str, second: Str) -> Text {
  claim every part: Text {
    if first.contains(part) or second.contains(part) { result.contains(part) }
  }

  if first.is_empty() or second.is_empty() { first + second } else { first + separator + second }
}

fn joined_cells(row: [Text], columns: [Int], separator: Str) -> Text {
  claim has_cells(result, row, columns)

  found = cells(row, columns)
  proof joining_keeps_each(found, separator)
  found.join(separator)
}

fn cells(row: [Text], columns: [Int]) -> List<Text> {
  claim every at in 0..row.size {
    if columns.has(at) {
      unicode.trim(row[at]).is_empty() or result.has(unicode.trim(row[at]))
    }
  }

  columns.map(at => Text(unicode.trim(row[at]))).filter(cell => not cell.is_empty())
}

proof fn joining_keeps_each(parts: [Text], separator: Str) {
  claim every part in parts { parts.join(separator).contains(part) }

  if parts.size > 1 { joining_keeps_each(parts[..parts.size - 1], separator) }
}
