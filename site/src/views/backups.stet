// Keeping a copy of the consultation outside the browser, bringing one back, and starting again.
import browser
import icons { Icon }
import uploads
import widgets/dialog
import widgets/menus
import widgets/toasts
import ../cursor
import ../desk
import ../saving

pub view ConsultationMenu() {
  <menus.Menu class="ghost icon" aria-label="More">
    view label() { <Icon name={icons.ellipsis}/> }
    <menus.MenuItem on.click={download_backup()}>"Download a backup"</menus.MenuItem>
    <menus.MenuItem on.click={start_over()}>"Start over, or open a backup…"</menus.MenuItem>
  </menus.Menu>
}

// This is offered only while there are no letters, so a backup never replaces any.
pub view OpenBackup() {
  <uploads.FileButton
    class="link"
    accept=".json"
    multiple={false}
    on.files={for file in value { restore(file) }}
  >
    "Open a backup"
  </uploads.FileButton>
}

pub view StorageWarning() {
  if saving.has_save_failed {
    <p class="alert danger screen-only" role="alert">
      if saving.is_overtaken {
        "Another tab has saved other work, so this tab's can't be saved. "
        "Reloading shows the saved work, and loses this tab's. "
      } else {
        "This browser couldn't save your latest work. "
      }
      <button class="link" on.click={download_backup()}>"Download a backup now"</button>
    </p>
  }

  if saving.is_save_unreadable {
    <div class="alert danger screen-only" role="alert">
      <div class="row">
        <b>"Some of the work saved in this browser can't be read."</b>
        <span>"Nothing can be changed until you discard that part."</span>
        <button class="small" on.click={download_as_stored()}>"Download it all as stored"</button>
        <button class="small" on.click={ask_to_discard()}>"Discard the unreadable part…"</button>
      </div>
    </div>
  }
}

fn download_backup() { Files.download(File([desk.backup()], "consultation.json")) }

fn download_as_stored() {
  Files.download(File([saving.backup_as_stored()], "damaged-consultation.json"))
}

action ask_to_discard() {
  skip if running

  asked_about = saving.stored()
  detail = "This can't be undone, so download it first. What can be read is kept. "
    + "Any labels on lost letters return as you paste those again, "
    + "until you next correct or remove a letter, change what's set apart, "
    + "or put a split passage together."
  if await dialog.confirm(
    "Discard the work that can't be read?",
    detail: detail,
    accept: "Discard",
    is_destructive: true,
  ) {
    saving.discard_unreadable(asked_about)
  }
}

// Opens the sample or a backup, and returns whether it could.
pub fn begin_with(version: saving.Version) -> ignorable Bool {
  if saving.has_only_labels()
      and not await dialog.confirm(
        "Replace the saved labels?",
        detail: "They're waiting for their letters to be pasted again.",
        accept: "Replace them",
        is_destructive: true,
      ) {
    return false
  }

  has_begun = desk.begin_with(version)
  cursor.resume()
  has_begun
}

action restore(file: File) {
  skip if running

  if await Files.read_text(file) is some(text) and saving.read_backup(text) is some(version) {
    await begin_with(version)
  } else {
    toasts.show("That file isn't a backup from this page.", kind: :error)
  }
}

action start_over() {
  skip if running

  detail =
    "This removes every letter, issue and label. Download a backup first if you may need them."
  if await dialog.confirm(
    "Start over?",
    detail: detail,
    accept: "Remove everything",
    is_destructive: true,
  ) {
    desk.start_over()
  }
}
