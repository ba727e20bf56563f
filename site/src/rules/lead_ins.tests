// Which of a list's items are copies. The tests of what the page shows are in ../lists.tests.
import ./corpus { Corpus }
import ./helpers { corpus_of, for_lanes, passage_of, review_of }
import ./inbox { Inbox }
import ./letter { Letter }
import ./passage { Passage }
import ./tally { voices }

test "a not in a list's lead-in stops the labels on its items" {
  found = corpus_of([
    "Ada: I want:\n- cycle lanes\n- more trees",
    "Ben: I want:\n- cycle lanes\n- more trees",
    "Cy: I do not want:\n- cycle lanes\n- more trees",
  ])
  decided = review_of([("- cycle lanes", for_lanes)])
  expect voices(found, decided, for_lanes).keys() == [:named("ada"), :named("ben")]
}

// The underscore is where a "not" can go.
table Opening | text: Str {
  colon       | "We do _ want:"
  dash        | "We do _ want:-"
  bare        | "We do _ want"
  stop        | "We do _ want the following."
  wrapped     | "We do _\nwant:"
  negative    | "We do _ see no need for:"
}

table Marker | text: Str {
  hyphen     | "- "
  tight      | "-"
  star       | "* "
  bullet     | "•\t"
  dot        | "· "
  from_word  | "\u{f0b7} "
  number     | "1. "
  bracketed  | "(2) "
  letter     | "a) "
  lettered   | "b. "
  roman      | "(iii) "
}

table Item  | text: Str {
  phrase    | "cycle lanes"
  sentence  | "More trees."
  explained | "A crossing. It is not safe\nthere. Children use it."
  nested    | "Less of these:\n- vans\n- noise"
}

type Items = List<Item> where 1 <= it.size <= 5

test "a not in the lead-in makes a whole list its writer's own, and nothing after it" (
  lead_in: Opening,
  marker: Marker,
  items: Items,
  is_spaced: Bool,
) {
  gap = if is_spaced { "\n\n" } else { "\n" }
  list = items.map(item => "{gap}{marker.text}{item.text}").join("")
  form = "Dear Sir,\nHear us. {lead_in.text}{list.trim_suffix(".")}.\n\nPlease reply."
  (copied, denied) = (form.replace("_", ""), form.replace("_", "not"))

  found = corpus_of(["Ada: {copied}", "Ben: {copied}", "Cy: {denied}"])
  expect found.responses[2].sentences.filter(it => found.is_shared(it.passage)).map(it => it.text)
    == ["Dear Sir,", "Hear us.", "Please reply."]

  // A campaign whose own lead-in has a "not" is shared like any other.
  rival = corpus_of(["Cy: {denied}", "Di: {denied}"])
  expect not found.has_own_words(found.responses[0]) and not rival.has_own_words(rival.responses[0])
}

test "a list needs no markers after a colon, outlasts a page break, and ends at a sign-off" {
  found = corpus_of(["Cy: I don't want:\nLanes.\nTrees on\n\nthe road. Benches.\nRegards,"])
  expect found.responses[0].sentences.map(it => it.passage.listing().nots) == [0, 1, 1, 0]
}

test "a not in an item or in passing leaves the sentences after it shared" {
  opening = each("I want:\n- Lanes. I am not safe.\n- Trees.", "I don't drive: I ride.", "No.\n")
  found = corpus_of(["Ada: Build it.", "Ben: {opening} Build it."])
  expect found.is_shared(passage_of("Build it."))
}

table Heading | text: Str                 | nots: Int {
  want        | "I want:"                 | 0
  street      | "On Elm Row:"             | 0
  refuse      | "I do not want:"          | 1
  doubly      | "Nobody should not have:" | 2
}

// What comes between a lead-in and its item.
type Below = line | blank_line | new_cell

type Sections = List<(Heading, Below)> where 1 <= it.size <= 4

// A list with several lead-ins, and the same item under each.
data Drawn { sections: Sections, is_numbered: Bool }

// Returns each item's passage, with the lead-ins above it.
fn Drawn.items(self) -> List<(Passage, List<Heading>)> {
  var cells: List<Text> = [""]
  for at, (heading, below) in @sections {
    cells[cells.size - 1].add(
      if @is_numbered { "\n{at + 1}. {heading.text}" } else { heading.text }
    )
    if below == :new_cell { cells.push("") }
    cells[cells.size - 1].add("{if below == :blank_line { "\n" } else { "" }}\n- Lanes.\n")
  }

  var received = Inbox()
  received.add_all([Letter.of_cells("Ada", cells)])
  found = Corpus(received).responses[0].sentences.filter(it => it.text == "- Lanes.")
  expect found.size == @sections.size
  List.filled_by(found.size, at => (found[at].passage, @sections[..=at].map(it => it.0)))
}

test "in two lists, an item that's wanted is never a copy of one that isn't" (
  first: Drawn,
  second: Drawn,
) {
  items = (first.items() + second.items()).filter(
    ((_, above)) => above.size <= 2 and not above.has(:doubly)
  )
  for (one, above_one) in items {
    for (other, above_other) in items {
      if above_one.last() == :want and above_other.last() == :refuse { expect one != other }
    }
  }
}

fn has_lead_in_after_not(above: [Heading]) -> Bool {
  above.find_where(it => it.nots > 0) is some(at) and at < above.size - 1
}

test "items are copies just if they have as many nots above, and are placed alike" (
  first: Drawn,
  second: Drawn,
) {
  items = first.items() + second.items()
  for (one, above_one) in items {
    for (other, above_other) in items {
      expect (one == other)
        == (above_one.sum(it => it.nots) == above_other.sum(it => it.nots)
          and has_lead_in_after_not(above_one) == has_lead_in_after_not(above_other))
    }
  }
}
