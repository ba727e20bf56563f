// Finds the letters in what the officer pastes.
import unicode
import ./inbox { Letter }
import ./sentences { signed_name }

const delivery_headers = ["date", "sent", "to", "cc"]

// A line of dashes ends a letter, and a line that starts with "From:" begins one and names its
// sender. A sender with no text is kept, so that the officer can be told.
pub fn from_paste(pasted: Str) -> List<Letter> {
  // Every line is looked at, and only a draft with neither a sender nor any text is dropped.
  claim result == drafts_of(trimmed_lines(pasted))
    .map(letter_from)
    .filter(letter => letter != Letter { sender: "", text: "" })

  drafts_of(trimmed_lines(pasted)).map(letter_from).filter(letter => not letter.is_empty())
}

fn trimmed_lines(pasted: Str) -> List<Text> {
  claim result.size == pasted.lines().size
  claim every at, line in pasted.lines() { result[at] == unicode.trim(line) }

  pasted.lines().map(line => Text(unicode.trim(line)))
}

type Draft { sender: Text? = none, lines: List<Text> = [], has_body: Bool = false }

// Any other line is the writer's, wherever it stands and whatever it starts with.
spec fn may_be_left_out(line: Text) -> Bool {
  is_divider(line)
    or header(line, "from") is not none
    or header(line, "date") is not none
    or header(line, "sent") is not none
    or header(line, "to") is not none
    or header(line, "cc") is not none
}

spec fn written(lines: [Text]) -> [Text] { lines.filter(line => not may_be_left_out(line)) }

fn drafts_of(lines: [Text]) -> List<Draft> {
  // No line of a writer's is lost, repeated or moved.
  claim written(result.flat_map(it => it.lines)) == written(lines)

  var drafts = List<Draft>(), draft = Draft {}
  for at, line in lines {
    invariant written(drafts.flat_map(it => it.lines)) + written(draft.lines)
      == written(lines[..at])

    if is_divider(line) {
      drafts.push(replace(edit draft, Draft {}))
    } else if header(line, "from") is some(sender) {
      if draft.has_body or draft.sender is not none { drafts.push(replace(edit draft, Draft {})) }
      draft.sender = sender
    } else {
      draft.add(line)
    }
  }

  drafts.push(draft)
  drafts
}

fn Draft.add(edit self, line: Text) {
  claim written(@lines) == written(old @lines) + written([line])

  // Once the text has begun, even a line that looks like a header is kept.
  claim if old @has_body { @has_body and @lines == old @lines + [line] }

  // An email's date and recipients aren't the writer's words, but its subject is.
  if not @has_body and delivery_headers.any(name => header(line, name) is not none) { return }
  if not line.is_empty() and header(line, "subject") is none { @has_body = true }
  @lines.push(line)
}

fn letter_from(draft: Draft) -> Letter {
  claim result.sender == (draft.sender else "") and result.text == draft.lines.join("\n").trim()

  Letter { sender: draft.sender else "", text: draft.lines.join("\n").trim() }
}

fn header(line: Str, name: Str) -> Text? {
  claim if result is not none {
    line.bytes.get(name.size) == ':' and line.bytes[..name.size].equals_no_case_ascii(name)
  }

  (before, some(after)) = line.cut(':') else return none
  if before.equals_no_case_ascii(name) { unicode.trim(after) } else { none }
}

fn is_divider(line: Str) -> Bool {
  claim if result {
    every byte in line.bytes { byte is '-' | '=' }
  }

  line.size >= 3 and line.bytes.all(byte => byte is '-' | '=')
}

// Gives a letter that has no sender the name that it's signed with.
pub fn named_by_signature(letter: Letter) -> Letter {
  claim result.text == letter.text and (letter.sender.is_empty() or result.sender == letter.sender)

  if not letter.sender.is_empty() { return letter }
  Letter { ..letter, sender: signed_name(letter.text) else "" }
}
