import json
import ./corpus { Corpus }
import ./erasing { forget_unused }
import ./helpers { inbox_of, passages_of, review_of, words }
import ./inbox { Inbox }
import ./letter { Letter }
import ./wording { words_of }

const long = "I support the lanes on Mill St. My son rides there."
const pieces = "I support the lanes on Mill St.|My son rides there."

fn split(edit received: Inbox, id: Int, whole: Str, count: WordCount) {
  received.set_split(words(id, whole), :after(count))
}

fn tidy(edit received: Inbox) {
  var decided = review_of([])
  forget_unused(edit received, edit decided)
}

table Word | text: Str {
  plain    | "lanes"
  accented | "Café."
  stops    | "..."
  hidden   | "\u{200d}"
  dash     | "—"
}

test "the halves are all of a passage, and the first has just that many words" (
  drawn: List<Word>,
  less_one: u8,
) {
  text = drawn.map(word => word.text).join(" ")
  compared = words_of(text)
  count = Int(less_one) % 4 + 1
  if halves(text, count) is some((first, second)) {
    expect "{first} {second}" == text
    expect words_of(first) == compared[..count] and not words_of(second).is_empty()
  } else {
    expect compared.size <= count
  }
}

test "a split is for one letter, wherever that has the words, and changes no text" {
  var received = inbox_of(["Cy: {long} Yes. {long}", "Di: {long}"])
  before = received.letters
  split(edit received, 1, long, 7)
  expect passages_of(received) == ["{pieces}|Yes.|{pieces}", long]
  expect received.letters == before
}

test "a piece can be split again, and stays in its list and its paragraph" {
  var received = inbox_of(["Cy: I do not want:\n- lanes on Elm St. Trees on Oak St. Benches"])
  split(edit received, 1, "- lanes on Elm St. Trees on Oak St. Benches", 5)
  split(edit received, 1, "Trees on Oak St. Benches", 4)
  expect Corpus(received).responses[0].written[1..]
      .map(it => "{it.text} {it.gap.name} {it.passage.listing().nots} {it.split_from.size}")
    == ["- lanes on Elm St. line 1 1", "Trees on Oak St. space 1 2", "Benches space 1 2"]
}

test "a last piece that's the sender's name is a signature, unless that name was guessed" {
  was_sender_guessed = each(false, true)
  text = "I support Option B.\nAda Obi"
  var received = Inbox()
  received.add_all([Letter { sender: "Ada Obi", text, was_sender_guessed }])
  split(edit received, 1, text, 4)
  tidy(edit received)
  expect passages_of(received)
    == [if was_sender_guessed { "I support Option B.|Ada Obi" } else { "I support Option B." }]
}

test "a split outlasts any correction but one to its own words, which it then forgets" {
  var received = inbox_of(["Cy: {long}", "Di: {long}"])
  split(edit received, 1, long, 7)
  (text, expected) = each(
    ("Hello. {long}\n\nI hope this helps.", "Hello.|{pieces}|I hope this helps."),
    ("Not this:\n- Vans.\n{long}", "Not this:|- Vans.|{pieces}"),
    (long.replace("St. My", "St . my"), "I support the lanes on Mill St .|my son rides there."),
    (long.replace("support", "never support"), long.replace("support", "never support")),
  )
  received.correct(1, Letter { sender: "Cy Lee", text })
  tidy(edit received)
  expect passages_of(received) == [expected, long]
  expect received.splits.is_empty() == not expected.has('|')
}

test "a split goes with its letter, and with no other" {
  var received = inbox_of(["Ada: I support the lanes on Mill St.", "Cy: {long}"])
  split(edit received, 2, long, 7)
  received.remove(1)
  tidy(edit received)
  expect passages_of(received) == [pieces]
  received.remove(2)
  expect not json.encode(received).contains("rides")
}
