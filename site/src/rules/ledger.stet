// The names behind the report's numbers, and both as spreadsheets.
import csv
import fields
import ./corpus { Corpus }
import ./inbox { Respondent }
import ./report { Finding }

// One respondent's stance on one issue. `letter_id` is that of their first letter.
pub data Entry {
  id: Int,
  name: Text,
  letter_id: Int,
  issue: Text,
  stance: Text,
  source: Text,
  remarks: Text,
}

pub Entry is fields.Fields

pub fn entries_of(letters: Corpus, findings: [Finding]) -> List<Entry> {
  var first_letters = Map<Respondent, (Text, Int)>()
  for response in reverse letters.responses {
    first_letters[response.respondent] = (response.name, response.id)
  }

  var entries = List<Entry>()
  for finding in findings {
    for side in finding.sides() {
      for who, source in side.counted {
        (name, letter_id) = first_letters[who]
        theirs = side.remarks.filter(quote => quote.respondent == who)
        entries.push(Entry {
          id: entries.size,
          name,
          letter_id,
          issue: finding.name,
          stance: side.stance.verb,
          source: source.title,
          remarks: theirs.map(quote => quote.text).join(" "),
        })
      }
    }
  }

  entries
}

pub fn entries_csv(entries: [Entry]) -> Text {
  spreadsheet(["Respondent", "Issue", "Stance", "Wording", "Original remarks"], entries.map(it => [
    it.name,
    it.issue,
    it.stance,
    it.source,
    it.remarks,
  ]))
}

pub fn totals_csv(findings: [Finding]) -> Text {
  var rows = List<List<Text>>()
  for finding in findings {
    for side in finding.sides() {
      counts = side.tally
      rows.push([
        finding.name,
        side.stance.verb,
        "{counts.total}",
        "{counts.campaign}",
        "{counts.own}",
        "{counts.both}",
      ])
    }
  }

  spreadsheet(
    ["Issue", "Stance", "Respondents", "Campaign text only", "Own words only", "Both"],
    rows,
  )
}

// Excel needs the byte order mark to read accents.
fn spreadsheet(heading: [Text], rows: [List<Text>]) -> Text {
  var writer = csv.Writer.for_people(',')
  writer.write_row(heading)
  for row in rows { writer.write_row(row) }
  "\u{feff}{writer.take_text()}"
}
