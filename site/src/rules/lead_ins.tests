// Draws lists with several lead-ins and the same item under each, and asks which items are copies.
import ./corpus { Corpus, Passage }
import ./inbox { Inbox, Letter }

table Heading | text: Str                 | nots: Int {
  want        | "I want:"                 | 0
  street      | "On Elm Row:"             | 0
  refuse      | "I do not want:"          | 1
  doubly      | "Nobody should not have:" | 2
}

// What comes between a lead-in and its item.
type Below = line | blank_line | new_cell

type Sections = List<(Heading, Below)> where 1 <= it.size <= 4
data Drawn { sections: Sections, is_numbered: Bool }

// Returns each item's passage, with the lead-ins above it.
fn Drawn.items(self) -> List<(Passage, List<Heading>)> {
  var cells: List<Text> = [""]
  for at, (heading, below) in @sections {
    cells[cells.size - 1].add(
      if @is_numbered { "\n{at + 1}. {heading.text}" } else { heading.text }
    )
    if below == :new_cell { cells.push("") }
    cells[cells.size - 1].add("{if below == :blank_line { "\n" } else { "" }}\n- Lanes.\n")
  }

  var received = Inbox()
  received.add_all([Letter.of_cells("Ada", cells)])
  found = Corpus(received).responses[0].sentences.filter(it => it.text == "- Lanes.")
  expect found.size == @sections.size
  List.filled_by(found.size, at => (found[at].passage, @sections[..=at].map(it => it.0)))
}

test "in two lists, an item that's wanted is never a copy of one that isn't" (
  first: Drawn,
  second: Drawn,
) {
  items = (first.items() + second.items()).filter(
    ((_, above)) => above.size <= 2 and not above.has(:doubly)
  )
  for (one, above_one) in items {
    for (other, above_other) in items {
      if above_one.last() == :want and above_other.last() == :refuse { expect one != other }
    }
  }
}

fn has_lead_in_after_not(above: [Heading]) -> Bool {
  above.find_where(it => it.nots > 0) is some(at) and at < above.size - 1
}

test "items are copies just if they have as many nots above, and are placed alike" (
  first: Drawn,
  second: Drawn,
) {
  items = first.items() + second.items()
  for (one, above_one) in items {
    for (other, above_other) in items {
      expect (one == other)
        == (above_one.sum(it => it.nots) == above_other.sum(it => it.nots)
          and has_lead_in_after_not(above_one) == has_lead_in_after_not(above_other))
    }
  }
}
