// The dialog in which a letter is corrected or removed.
import unicode
import widgets/dialog
import widgets/toasts
import ../desk
import ../rules/letter { Letter }

pub view EditLetter(id: Int, letter: Letter, on.close) {
  var opened = letter
  var sender = letter.sender
  var cells = trimmed(letter.cells())
  live corrected =
    Letter.of_cells(unicode.trim(@sender), trimmed(@cells).filter(cell => not cell.is_empty()))

  action save() {
    skip if running

    if not await may_change(id, @opened) or not desk.correct_letter(id, @corrected) { return }
    await on.close()
  }

  action remove() {
    skip if running

    if not await may_change(id, @opened) or not desk.remove_letter(id) { return }
    toasts.show("Removed letter {id}. Undo brings it back.")
    await on.close()
  }

  action ask_to_close() {
    skip if running

    is_unchanged = @sender == letter.sender and @cells == trimmed(letter.cells())
    if is_unchanged
        or await dialog.confirm(
          "Discard your changes?",
          accept: "Discard",
          decline: "Keep editing",
          is_destructive: true,
        ) {
      await on.close()
    }
  }

  <dialog.AlertDialog class="letter-dialog" aria-label="Letter {id}" on.close={ask_to_close()}>
    <form on.submit={save()}>
      <h2>"Letter {id}"</h2>
      <label>
        "From"
        <input aria-label="From" value={edit @sender}/>
        <small>
          "If you change these words, the letter goes with the earliest other from that sender, "
          "or else to a new respondent."
        </small>
      </label>
      for i in 0..@cells.size {
        title = if i == 0 { "Text" } else { "Text, cell {i + 1}" }
        <label>
          {title}
          <textarea
            class.cell={@cells.size > 1}
            aria-label={title}
            value={edit @cells[i]}
          ></textarea>
          if i == @cells.size - 1 {
            <small>"A sentence whose words you change leaves its labels behind."</small>
          }
        </label>
      }
      <footer>
        <button type="button" class="danger" on.click={remove()}>"Remove letter"</button>
        <button type="button" class="end" on.click={on.close()}>"Cancel"</button>
        <button class="primary" disabled={@corrected.text.is_empty()}>"Save"</button>
      </footer>
    </form>
  </dialog.AlertDialog>
}

fn trimmed(cells: [Text]) -> List<Text> { cells.map(cell => Text(unicode.trim(cell))) }

fn may_change(id: Int, opened: Letter) -> Bool {
  desk.latest_letter(id) == opened
    or await dialog.confirm(
      "Another tab has changed this letter",
      detail: "Its change isn't shown here, and will be lost if you go on.",
      accept: "Overwrite it",
      decline: "Keep editing",
      is_destructive: true,
    )
}
