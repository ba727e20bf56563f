// Takes text and CSV files, as another way to bring letters in.
import csv
import icons { Icon }
import uploads
import widgets/toasts
import ../rules/inbox { Letter }
import ../rules/intake { from_paste }
import ../rules/spreadsheet { NoTextColumn, from_csv }

pub data Opened { name: Text, letters: List<Letter> }

pub view LetterFiles(edit opened: List<Opened>) {
  action open(file: File) {
    queue if running

    name = Files.name(file)
    text = await Files.read_text(file) else return refuse(name, "isn't plain text in UTF-8")
    letters = (if name.lower_ascii().ends_with(".csv") {
      from_csv(text).letters
    } else {
      from_paste(text)
    }) catch problem {
      return match problem {
        NoTextColumn(_) => refuse(name, "needs a column headed Text")
        csv.ParseError(error) => refuse(name, "can't be read at line {error.line}")
      }
    }

    if not @opened.has(Opened { name, letters }) { @opened.push(Opened { name, letters }) }
  }

  <uploads.DropZone class="row files" on.files={for file in value { open(file) }}>
    <uploads.FileButton accept=".txt,.csv" on.files={for file in value { open(file) }}>
      "Choose files"
    </uploads.FileButton>
    <small class="muted">
      "Or drop them here: plain text, or a CSV with Name and Text columns."
    </small>
    for i, file in @opened key i {
      <button
        type="button"
        class="small"
        aria-label="Leave out {file.name}"
        on.click={_ = @opened.remove(i)}
      >
        {file.name} <Icon name={icons.x}/>
      </button>
    }
  </uploads.DropZone>
}

fn refuse(name: Str, reason: Str) { toasts.show("{name} {reason}.", kind: :error, duration: 0s) }
