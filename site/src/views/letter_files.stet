// Takes text and CSV files, as another way to bring letters in.
import csv
import icons { Icon }
import uploads
import widgets/toasts
import ../rules/intake { Dividers, each_division }
import ../rules/letter { Letter }
import ../rules/spreadsheet { Role, Sheet, sheet_of }

// Plain text is divided in every way, since the officer has yet to choose.
pub type Contents = plain(Map<Dividers, List<Letter>>) | sheet(Sheet)

pub data Opened { name: Text, text: Text, found: Contents, is_repeated: Bool = false }

pub fn Opened.is_waiting(self) -> Bool { @found is :sheet(sheet) and not sheet.has_text() }

pub fn Opened.letters(self, dividers: Dividers) -> List<Letter> {
  match @found {
    :plain(divisions) => divisions[dividers]
    :sheet(sheet) => if sheet.has_text() { sheet.letters() } else { [] }
  }
}

fn Opened.is_empty(self, dividers: Dividers) -> Bool {
  not @is_waiting() and @letters(dividers).all(letter => letter.text.is_empty())
}

// The files are kept and read outside any view, so that closing the dialog loses none.
pub var opened = List<Opened>()
pub live is_reading = open.running

action open(file: File) {
  queue if running

  name = Files.name(file)
  text = await Files.read_text(file) else return refuse(name, "isn't plain text in UTF-8")
  if @opened.find_where(it => it.name == name and it.text == text) is some(at) {
    @opened[at].is_repeated = true
    return
  }

  found = (if name.lower_ascii().ends_with(".csv") {
    Contents.sheet(sheet_of(text))
  } else {
    Contents.plain(each_division(text))
  }) catch csv.ParseError(error) {
    return refuse(name, "can't be read at line {error.line}")
  }

  @opened.push(Opened { name, text, found })
}

pub fn close_all() { @opened = [] }

fn choose(file: Int, column: Int, role: Role) {
  if edit @opened[file].found is :sheet(sheet) { sheet.columns[column].role = role }
}

pub view ReadingNotice() {
  if @is_reading {
    <p class="alert screen-only" role="status">
      "Reading files… Their letters can be added once they've all been read."
    </p>
  }
}

pub view LetterFiles(dividers: Dividers) {
  live repeated = @opened.filter_map(file => if file.is_repeated { file.name } else { none })
  live empty = @opened.filter_map(file => if file.is_empty(dividers) { file.name } else { none })

  <uploads.DropZone class="row files" on.files={for file in value { open(file) }}>
    <uploads.FileButton accept=".txt,.csv" on.files={for file in value { open(file) }}>
      "Choose files"
    </uploads.FileButton>
    <small class="muted">"Or drop them here: plain text, or a CSV with a row of headings."</small>
    for i, file in @opened key i {
      <button
        type="button"
        class="small"
        aria-label="Leave out {file.name}"
        on.click={_ = @opened.remove(i)}
      >
        {file.name} <Icon name={icons.x}/>
      </button>
    }
  </uploads.DropZone>
  <ReadingNotice/>
  if not @repeated.is_empty() {
    <small class="muted repeated">
      "These files were chosen again, and the repeats will be left out: {@repeated.join(", ")}."
    </small>
  }

  if not @empty.is_empty() {
    <p class="alert warning" role="status">
      "These files have no letter in them, and will be left out: {@empty.join(", ")}."
    </p>
  }

  for i, file in @opened key i {
    :sheet(sheet) = file.found else continue
    <ChooseColumns name={file.name} sheet={sheet} on.choose={choose(i, value.0, value.1)}/>
  }
}

view ChooseColumns(name: Str, sheet: Sheet, on.choose: (Int, Role)) {
  live left_out =
    sheet.left_out().map(it => if it.is_empty() { "one with no heading" } else { "“{it}”" })

  <fieldset class="roles">
    <legend>"The columns of {name}"</legend>
    for at, column in sheet.columns key at {
      heading = if column.heading.is_empty() { "Column {at + 1}" } else { column.heading }
      <label>
        <span>{heading}</span>
        <select
          aria-label="Use {heading} of {name} as"
          value={column.role}
          on.change={on.choose((at, value))}
        >
          for role in Role.all { <option value={role.name}>{role.title}</option> }
        </select>
      </label>
    }
  </fieldset>
  if not sheet.has_text() {
    <p class="alert warning" role="status">
      "Choose which columns of {name} are text, or leave the file out."
    </p>
  }

  if not @left_out.is_empty() {
    <p class="alert warning" role="status">
      "These columns of {name} will be left out: {@left_out.join(", ")}."
    </p>
  }
}

fn refuse(name: Str, reason: Str) { toasts.show("{name} {reason}.", kind: :error, duration: 0s) }
