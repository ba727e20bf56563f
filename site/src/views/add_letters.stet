// The dialog in which letters are pasted. It shows how they'll be divided before anything is added.
import widgets/dialog
import widgets/toasts
import ../cursor
import ../desk
import ../rules/intake { Dividers }
import ../rules/letter { Letter }
import ../rules/repeats { repeats_among }
import ../rules/senders { respondent_of }
import ./letter_files { LetterFiles }

const example =
  "From: Ada Obi\nI support the cycle lanes.\n---\nFrom: Ben Roe\nPlease keep the parking."

// This view is always drawn, so that what was pasted outlasts a stray Escape.
pub view AddLetters(edit is_open: Bool) {
  var pasted = ""
  var dividers = Dividers.both
  var uses_signatures = false

  live opened = letter_files.opened
  live in_files = Map.of(Dividers.all, it => (it, @opened.flat_map(file => file.letters(it))))
  live found_by = letters_in(@pasted, @in_files)
  live found = @found_by[@dividers]
  live bare_senders = @found.filter(letter => letter.text.is_empty()).map(it => "“{it.sender}”")
  live written = @found.filter(letter => not letter.text.is_empty())
  live signed = @written.map(intake.named_by_signature)
  live batch = if @uses_signatures { @signed } else { @written }

  // Adding closes every file, so it waits until all are read and have their columns chosen.
  live can_add = not @batch.is_empty()
    and not letter_files.is_reading
    and not @opened.any(file => file.is_waiting())

  fn add() {
    if not @can_add { return }
    first_id = desk.received.next_id
    if not desk.add_letters(@batch) { return }
    cursor.open_letter(first_id)
    toasts.show("Added {@batch.size.with_noun("letter", "letters")}.")
    letter_files.close_all()
    (@pasted, @dividers, @is_open) = ("", :both, false)
  }

  if @is_open {
    <dialog.Dialog class="letter-dialog" aria-label="Add letters" on.close={@is_open = false}>
      <form on.submit={add()}>
        <h2>"Add letters"</h2>
        <label>
          <span>
            "Start each letter with "
            <code>"From: name"</code>
            ", or put a line of "
            <code>"---"</code>
            " between them."
          </span>
          <textarea
            aria-label="Letters to add"
            autofocus
            placeholder={example}
            value={edit @pasted}
          ></textarea>
        </label>
        <LetterFiles dividers={@dividers}/>
        if not @pasted.is_blank() or @opened.any(file => file.found is :plain(_)) {
          <ChooseDividers chosen={edit @dividers} found_by={@found_by}/>
        }
        if @signed != @written {
          <label>
            <input type="checkbox" checked={edit @uses_signatures}/>
            "Take missing names from signatures"
          </label>
        }
        // These are shown, since one may be a writer's last line, wrapped before a "from:".
        if not @bare_senders.is_empty() {
          <div class="alert warning bare-senders">
            <p>
              "{@bare_senders.size.with_noun("sender has", "senders have")} no text, and will be left out."
            </p>
            <p>{@bare_senders.join(", ")}</p>
          </div>
        }
        if not @batch.is_empty() { <Preview batch={@batch}/> }
        <footer>
          <button type="button" on.click={@is_open = false}>"Close"</button>
          <button class="primary" disabled={not @can_add}>
            "Add {@batch.size.with_noun("letter", "letters")}"
          </button>
        </footer>
      </form>
    </dialog.Dialog>
  }
}

fn letters_in(pasted: Str, in_files: Map<Dividers, List<Letter>>) -> Map<Dividers, List<Letter>> {
  divisions = intake.each_division(pasted)
  Map.of(Dividers.all, it => (it, divisions[it] + in_files[it]))
}

view ChooseDividers(edit chosen: Dividers, found_by: Map<Dividers, List<Letter>>) {
  <fieldset class="dividers">
    <legend>"Divide the text by"</legend>
    for choice in Dividers.all {
      count = found_by[choice].count(letter => not letter.text.is_empty())
      <label>
        <input
          type="radio"
          name="dividers"
          checked={choice == @chosen}
          on.change={@chosen = choice}
        />
        "{choice.title}: {count.with_noun("letter", "letters")}"
      </label>
    }
  </fieldset>
}

view Preview(batch: [Letter]) {
  live repeats = repeats_among(batch, desk.received.value)

  <ol class="preview" aria-label="Letters found">
    for i, letter in batch key i row_height 32 {
      <li>
        <b>
          if respondent_of(letter.sender, 0) is :unnamed(_) { "Unnamed" } else { {letter.sender} }
        </b>
        if @repeats[i] is some(repeat) { <span class="badge warning">{repeat.note}</span> }
        <span class="opening">{letter.text.first_chars(120)}</span>
      </li>
    }
  </ol>
}
