// Finds the letters in what the officer pastes.
import unicode
import ./english { is_capitalized, is_sign_off, last_word, surely_ends_sentence }
import ./letter { Letter }
import ./tidying { tidied }

const delivery_headers = ["date", "sent", "to", "cc"]

// What divides one letter from the next.
pub table Dividers | title: Str       | has_from_lines: Bool | has_dashes: Bool {
  from_lines       | "From lines"     | true                 | false
  dashes           | "Rows of dashes" | false                | true
  both             | "Both"           | true                 | true
  nothing          | "Nothing"        | false                | false
}

// The first "From:" line above a letter's text names its sender, whether or not such lines divide.
// A sender with no text is kept, so that the officer can be told.
pub fn from_paste(pasted: Str, dividers: Dividers = :both) -> List<Letter> {
  // Every line is looked at, and only a draft with neither a sender nor any text is dropped.
  claim result
    == drafts_of(blanked(trimmed_lines(pasted), dividers), dividers)
      .map(letter_from)
      .filter(letter => letter.sender != "" or letter.text != "")

  divided(trimmed_lines(pasted), dividers)
}

// The preview needs every choice at each keystroke, so this tidies the text only once.
pub fn each_division(pasted: Str) -> Map<Dividers, List<Letter>> {
  claim every dividers, letters in result { letters == from_paste(pasted, dividers) }

  lines = trimmed_lines(pasted)
  Map.of(Dividers.all, dividers => (dividers, divided(lines, dividers)))
}

fn trimmed_lines(pasted: Str) -> List<Text> {
  claim result.size == tidied(pasted).lines().size
  claim every at, line in tidied(pasted).lines() { result[at] == unicode.trim(line) }

  tidied(pasted).lines().map(line => Text(unicode.trim(line)))
}

fn divided(lines: [Text], dividers: Dividers) -> List<Letter> {
  drafts_of(blanked(lines, dividers), dividers).map(letter_from).filter(it => not it.is_empty())
}

// A row of dashes that doesn't divide reads as a blank line.
fn blanked(lines: [Text], dividers: Dividers) -> List<Text> {
  claim result.size == lines.size
  claim every at, line in lines {
    result[at] == line or (is_divider(line) and result[at] == "")
  }

  lines.map(line => Text(if is_divider(line) and not dividers.has_dashes { "" } else { line }))
}

type Draft { sender: Text? = none, lines: List<Text> = [], has_body: Bool = false }

// Any other line is the writer's, wherever it stands and whatever it starts with.
spec fn may_be_left_out(line: Text) -> Bool {
  is_divider(line)
    or header(line, "from") is not none
    or (not ends_as_sentence(line)
      and (header(line, "date") is not none
        or header(line, "sent") is not none
        or header(line, "to") is not none
        or header(line, "cc") is not none))
}

spec fn written(lines: [Text]) -> [Text] { lines.filter(line => not may_be_left_out(line)) }

spec fn after_from(line: Text) -> [Text] {
  if header(line, "from") is some(words) { [words] } else { [] }
}

spec fn Draft.after_each_from(self) -> [Text] {
  (if @sender is some(name) { [name] } else { [] }) + @lines.flat_map(after_from)
}

fn drafts_of(lines: [Text], dividers: Dividers) -> List<Draft> {
  // No line of a writer's is lost, repeated or moved.
  claim written(result.flat_map(it => it.lines)) == written(lines)

  // Nor are the words after any "From:", which are either a sender or part of a letter's text.
  claim result.flat_map(it => it.after_each_from()) == lines.flat_map(after_from)

  // Unless From lines were chosen, nothing but a row of dashes makes another letter.
  claim if dividers is :dashes | :nothing { result.size == 1 + lines.count(it => is_divider(it)) }

  var drafts = List<Draft>(), draft = Draft {}
  for at, line in lines {
    invariant written(drafts.flat_map(it => it.lines)) + written(draft.lines)
      == written(lines[..at])
    invariant drafts.flat_map(it => it.after_each_from()) + draft.after_each_from()
      == lines[..at].flat_map(after_from)
    invariant draft.has_begun() or draft.lines.flat_map(after_from).is_empty()
    invariant dividers.has_from_lines or drafts.size == lines[..at].count(it => is_divider(it))

    if is_divider(line) {
      drafts.push(replace(edit draft, Draft {}))
    } else if header(line, "from") is some(sender)
        and (dividers.has_from_lines or not draft.has_begun())
        and not (draft.has_body and is_closing_sentence(lines, at)) {
      if draft.has_begun() { drafts.push(replace(edit draft, Draft {})) }
      draft.sender = sender
    } else {
      if dividers.has_from_lines and draft.has_begun() and begins_email(lines, at) {
        drafts.push(replace(edit draft, Draft {}))
      }

      draft.add(line)
    }
  }

  drafts.push(draft)
  drafts
}

fn Draft.has_begun(self) -> Bool { @has_body or @sender is not none }

// If this line were taken for a sender, it would have no text, and so would be left out.
fn is_closing_sentence(lines: [Text], at: Int) -> Bool {
  if not ends_as_sentence(lines[at]) { return false }
  next = at + 1 + (lines[at + 1..].find_where(line => not line.is_empty()) else return true)
  is_divider(lines[next]) or header(lines[next], "from") is not none or begins_email(lines, next)
}

// Some mail programs put other headers above "From:", and then the email begins at the first. With
// no subject or blank line to go by, a date there may just be the end of the letter before.
fn begins_email(lines: [Text], at: Int) -> Bool {
  if at == 0 or is_header(lines[at - 1]) or header(lines[at], "from") is not none { return false }
  rest = lines[at..]
  headers = rest[..(rest.find_where(line => not is_header(line)) else rest.size)]
  headers.any(line => header(line, "from") is not none)
    and (lines[at - 1].is_empty() or headers.any(line => header(line, "subject") is not none))
}

fn is_header(line: Str) -> Bool {
  header(line, "from") is not none
    or header(line, "subject") is not none
    or is_delivery_header(line)
}

fn is_delivery_header(line: Str) -> Bool {
  delivery_headers.any(name => header(line, name) is not none) and not ends_as_sentence(line)
}

fn Draft.add(edit self, line: Text) {
  claim written(@lines) == written(old @lines) + written([line])

  // Once the text has begun, even a line that looks like a header is kept.
  claim if old @has_body { @has_body and @lines == old @lines + [line] }

  // An email's date and recipients aren't the writer's words, but its subject is.
  if not @has_body and is_delivery_header(line) { return }
  if not line.is_empty() and header(line, "subject") is none { @has_body = true }
  @lines.push(line)
}

fn letter_from(draft: Draft) -> Letter {
  claim result.sender == (draft.sender else "") and result.text == draft.lines.join("\n").trim()

  Letter { sender: draft.sender else "", text: draft.lines.join("\n").trim() }
}

fn header(line: Str, name: Str) -> Text? {
  claim if result is not none {
    line.bytes.get(name.size) == ':' and line.bytes[..name.size].equals_no_case_ascii(name)
  }

  (before, some(after)) = line.cut(':') else return none
  if before.equals_no_case_ascii(name) { unicode.trim(after) } else { none }
}

fn ends_as_sentence(line: Str) -> Bool { surely_ends_sentence(last_word(line)) }

fn is_divider(line: Str) -> Bool {
  claim if result {
    every byte in line.bytes { byte is '-' | '=' }
  }

  line.size >= 3 and line.bytes.all(byte => byte is '-' | '=')
}

// Gives a letter that has no sender the name that it's signed with.
pub fn named_by_signature(letter: Letter) -> Letter {
  claim result.text == letter.text and (letter.sender.is_empty() or result.sender == letter.sender)

  if not letter.sender.is_empty() { return letter }
  sender = signed_name(letter.text) else return letter
  Letter { ..letter, sender, was_sender_guessed: true }
}

// Returns the name on a letter's last line, if that follows a sign-off such as "Yours sincerely".
fn signed_name(letter: Str) -> Text? {
  text = tidied(letter)
  lines = text.lines().map(line => unicode.words(line)).filter(words => not words.is_empty())
  [.., sign_off, name] = lines else return none
  if not is_sign_off(sign_off) or name.size is not 2..=4 { return none }
  if name.all(is_capitalized) { name.join(" ") } else { none }
}
