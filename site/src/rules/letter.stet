// A letter as it was received, and the cells that a CSV gave its text.

// The sender is empty if nobody is named. It was guessed if it first came from the text's last
// line.
pub data Letter {
  sender: Text,
  text: Text,
  was_sender_guessed: Bool = false,
  // A CSV's row can give the text several cells. These are the bytes in each but the last.
  cell_sizes: List<Int> = [],
}

const between_cells = "\n\n"

pub fn Letter.of_cells(sender: Str, cells: [Text]) -> Letter {
  var cell_sizes: List<Int> = cells.map(cell => cell.size + between_cells.size)
  _ = cell_sizes.pop()
  Letter { sender, text: cells.join(between_cells), cell_sizes }
}

// A letter that was pasted is all one cell.
pub fn Letter.cells(self) -> List<Text> {
  claim result.join("") == @text
  claim result.size == @cell_sizes.size + 1

  var cells = List<Text>(), rest = @text[..]
  for size in @cell_sizes {
    invariant cells.join("") + rest == @text

    cell = rest.first_bytes(size)
    cells.push(cell)
    rest = rest[cell.size..]
  }

  cells.push(rest)
  cells
}

pub fn Letter.is_empty(self) -> Bool { @sender.is_empty() and @text.is_empty() }
