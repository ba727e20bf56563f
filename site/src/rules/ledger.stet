// The names behind the report's numbers, and both as spreadsheets.
import csv
import fields
import ./corpus { Corpus }
import ./people { people_of }
import ./report { Finding }

// One respondent's stance on one issue. `letter_id` is that of their first letter.
pub data Entry {
  id: Int,
  name: Text,
  letter_id: Int,
  letter_numbers: Text,
  issue: Text,
  stance: Text,
  source: Text,
  remarks: Text,
}

pub Entry is fields.Fields

pub fn entries_of(letters: Corpus, findings: [Finding]) -> List<Entry> {
  people = people_of(letters)
  var entries = List<Entry>()
  for finding in findings {
    for side in finding.sides() {
      for who, source in side.counted {
        person = people[who]
        theirs = side.remarks.filter(quote => quote.respondent == who)
        entries.push(Entry {
          id: entries.size,
          name: person.name,
          letter_id: person.letter_ids[0],
          letter_numbers: person.letter_numbers(),
          issue: finding.name,
          stance: side.stance.verb,
          source: source.title,
          remarks: theirs.map(quote => quote.text).join(" "),
        })
      }
    }
  }

  entries
}

pub fn entries_csv(entries: [Entry]) -> Text {
  spreadsheet(
    ["Respondent", "Issue", "Stance", "Wording", "Original remarks", "Letters"],
    entries.map(it => [it.name, it.issue, it.stance, it.source, it.remarks, it.letter_numbers]),
  )
}

pub fn totals_csv(findings: [Finding]) -> Text {
  var rows = List<List<Text>>()
  for finding in findings {
    for side in finding.sides() {
      counts = side.tally
      rows.push([
        finding.name,
        side.stance.verb,
        "{counts.total}",
        "{counts.campaign}",
        "{counts.own}",
        "{counts.both}",
      ])
    }
  }

  spreadsheet(
    ["Issue", "Stance", "Respondents", "Campaign text only", "Own words only", "Both"],
    rows,
  )
}

// Excel needs the byte order mark to read accents.
fn spreadsheet(heading: [Text], rows: [List<Text>]) -> Text {
  var writer = csv.Writer.for_people(',')
  writer.write_row(heading)
  for row in rows { writer.write_row(row) }
  "\u{feff}{writer.take_text()}"
}
