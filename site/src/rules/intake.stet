// Finds the letters in what the officer pastes.
import unicode
import ./inbox { Letter }
import ./sentences { signed_name }

const delivery_headers = ["date", "sent", "to", "cc"]

// A line of dashes ends a letter, and a line that starts with "From:" begins one and names its
// sender. A sender with no text is kept, so that the officer can be told.
pub fn from_paste(pasted: Str) -> List<Letter> {
  var letters = List<Letter>(), draft = Draft {}
  for raw_line in pasted.lines() {
    line = unicode.trim(raw_line)
    if is_divider(line) {
      draft.finish(edit letters)
    } else if header(line, "from") is some(sender) {
      if draft.has_body or draft.sender is not none { draft.finish(edit letters) }
      draft.sender = sender
    } else {
      draft.add(line)
    }
  }

  draft.finish(edit letters)
  letters
}

type Draft { sender: Text? = none, lines: List<Text> = [], has_body: Bool = false }

fn Draft.add(edit self, line: Str) {
  // An email's date and recipients aren't the writer's words, but its subject is.
  if not @has_body and delivery_headers.any(name => header(line, name) is not none) { return }
  if not line.is_empty() and header(line, "subject") is none { @has_body = true }
  @lines.push(line)
}

fn Draft.finish(edit self, edit letters: List<Letter>) {
  letter = Letter { sender: @sender else "", text: @lines.join("\n").trim() }
  if not letter.sender.is_empty() or not letter.text.is_empty() { letters.push(letter) }
  self = Draft {}
}

fn header(line: Str, name: Str) -> Text? {
  (before, some(after)) = line.cut(':') else return none
  if before.equals_no_case_ascii(name) { unicode.trim(after) } else { none }
}

fn is_divider(line: Str) -> Bool { line.size >= 3 and line.bytes.all(byte => byte is '-' | '=') }

// Gives a letter that has no sender the name that it's signed with.
pub fn named_by_signature(letter: Letter) -> Letter {
  if not letter.sender.is_empty() { return letter }
  Letter { ..letter, sender: signed_name(letter.text) else "" }
}
