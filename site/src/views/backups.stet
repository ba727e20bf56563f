// Keeping a copy of the consultation outside the browser, bringing one back, and starting again.
import browser
import icons { Icon }
import uploads
import widgets/dialog
import widgets/menus
import widgets/toasts
import ../cursor
import ../desk

pub view ConsultationMenu() {
  <menus.Menu class="ghost icon" aria-label="More">
    view label() { <Icon name={icons.ellipsis}/> }
    <menus.MenuItem on.click={download_backup()}>"Download a backup"</menus.MenuItem>
    <menus.MenuItem on.click={start_over()}>"Start over, or open a backup…"</menus.MenuItem>
  </menus.Menu>
}

// This is offered only while there are no letters, so a backup never replaces any.
pub view OpenBackup() {
  <uploads.FileButton
    class="link"
    accept=".json"
    multiple={false}
    on.files={for file in value { restore(file) }}
  >
    "Open a backup"
  </uploads.FileButton>
}

pub view StorageWarning() {
  if desk.has_save_failed {
    <p class="alert danger screen-only" role="alert">
      if desk.is_overtaken {
        "Another tab has saved other work, so this tab's can't be saved. "
        "Reloading shows the saved work, and loses this tab's. "
      } else {
        "This browser couldn't save your latest work. "
      }
      <button class="link" on.click={download_backup()}>"Download a backup now"</button>
    </p>
  } else if desk.is_save_unreadable {
    <p class="alert danger screen-only" role="alert">
      "Some of the work saved in this browser can't be read."
    </p>
  }
}

fn download_backup() { Files.download(File([desk.backup()], "consultation.json")) }

// Opens the sample or a backup, and returns whether it could.
pub fn begin_with(version: desk.Version) -> ignorable Bool {
  has_begun = desk.begin_with(version)
  if not has_begun {
    toasts.show("That wasn't opened, since another tab has added letters.", kind: :warning)
  }

  cursor.resume()
  has_begun
}

action restore(file: File) {
  skip if running

  if await Files.read_text(file) is some(text) and desk.read_backup(text) is some(version) {
    begin_with(version)
  } else {
    toasts.show("That file isn't a backup from this page.", kind: :error)
  }
}

action start_over() {
  skip if running

  detail =
    "This removes every letter, issue and label. Download a backup first if you may need them."
  if await dialog.confirm(
    "Start over?",
    detail: detail,
    accept: "Remove everything",
    is_destructive: true,
  ) {
    desk.start_over()
  }
}
