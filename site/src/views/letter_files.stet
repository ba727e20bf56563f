// Takes text and CSV files, as another way to bring letters in.
import csv
import icons { Icon }
import uploads
import widgets/toasts
import ../rules/inbox { Letter }
import ../rules/intake { Dividers, each_division }
import ../rules/spreadsheet { Imported, NoTextColumn, from_csv }

// Plain text is divided in every way, since the officer has yet to choose.
pub type Contents = plain(Map<Dividers, List<Letter>>) | sheet(Imported)

pub data Opened { name: Text, found: Contents }

pub fn Opened.letters(self, dividers: Dividers) -> List<Letter> {
  match @found {
    :plain(divisions) => divisions[dividers]
    :sheet(imported) => imported.letters
  }
}

pub view LetterFiles(edit opened: List<Opened>) {
  action open(file: File) {
    queue if running

    name = Files.name(file)
    text = await Files.read_text(file) else return refuse(name, "isn't plain text in UTF-8")
    found = (if name.lower_ascii().ends_with(".csv") {
      Contents.sheet(from_csv(text))
    } else {
      Contents.plain(each_division(text))
    }) catch problem {
      return match problem {
        NoTextColumn(_) => refuse(name, "needs a column headed Text")
        csv.ParseError(error) => refuse(name, "can't be read at line {error.line}")
      }
    }

    if not @opened.has(Opened { name, found }) { @opened.push(Opened { name, found }) }
  }

  <uploads.DropZone class="row files" on.files={for file in value { open(file) }}>
    <uploads.FileButton accept=".txt,.csv" on.files={for file in value { open(file) }}>
      "Choose files"
    </uploads.FileButton>
    <small class="muted">
      "Or drop them here: plain text, or a CSV with Name and Text columns."
    </small>
    for i, file in @opened key i {
      <button
        type="button"
        class="small"
        aria-label="Leave out {file.name}"
        on.click={_ = @opened.remove(i)}
      >
        {file.name} <Icon name={icons.x}/>
      </button>
    }
  </uploads.DropZone>
  for i, file in @opened key i {
    :sheet(sheet) = file.found else continue
    if sheet.left_out.is_empty() { continue }
    columns = sheet.left_out.map(it => if it.is_empty() { "one with no heading" } else { "“{it}”" })
    <p class="alert warning" role="status">
      "These columns of {file.name} will be left out: {columns.join(", ")}. "
      "To keep one, head it Text, Comments or Message, or else Name, Address or Email."
    </p>
  }
}

fn refuse(name: Str, reason: Str) { toasts.show("{name} {reason}.", kind: :error, duration: 0s) }
