// Steps and letters that the page tests share.
import test_tabs { BrowserTab, becomes_true, css, open_tab }

// Ada writes twice, Ben adds a sentence, Cy inserts a "not", and Di writes her own letter.
pub const post = """
  From: Ada
  I support the new cycle lanes. Please plant more trees along the street.
  From: Ben
  I support the new cycle lanes! My son rides to school. Please plant more
  trees along the street.
  From: Cy
  I do not support the new cycle lanes. Please plant more trees along the street.
  From: Di
  The lanes would ruin my shop. Thanks for listening.
  From: ADA
  I support the new cycle lanes.
  """

pub fn open_with(letters: Str) -> BrowserTab {
  tab = open_tab("/")
  add_first(tab, letters)
  tab
}

// Opens the page, and then its dialog for adding letters.
pub fn open_dialog() -> BrowserTab {
  tab = open_tab("/")
  tab.click("Paste letters")
  tab
}

// Pastes these letters in one go, where `open_with` types them, and doesn't add them yet.
pub fn open_preview(letters: Str) -> BrowserTab {
  tab = open_dialog()
  tab.paste("Letters to add", letters)
  tab
}

// Chooses a file in the open dialog. It may not have been read yet when this returns.
pub fn choose_file(tab: BrowserTab, name: Str, contents: Str) {
  tab.add_file(name, if name.ends_with(".csv") { "text/csv" } else { "text/plain" }, contents.bytes)
  tab.type(css("dialog input[type=file]"), name)
}

// Opens the dialog with this CSV, as form.csv, once it has been read.
pub fn open_form(contents: Str) -> BrowserTab {
  tab = open_dialog()
  choose_file(tab, "form.csv", contents)
  expect becomes_true(5s, () => tab.is_visible("Leave out form.csv"))
  tab
}

pub fn add_first(tab: BrowserTab, letters: Str) {
  tab.click("Paste letters")
  tab.type("Letters to add", letters)
  tab.click(css("dialog .primary"))
}

pub fn add_more(tab: BrowserTab, letters: Str) {
  tab.click("Add letters")
  tab.type("Letters to add", letters)
  tab.click(css("dialog .primary"))
}

pub fn open_backup(tab: BrowserTab, name: Str, contents: [u8]) {
  tab.add_file(name, "application/json", contents)
  tab.type(css("input[type=file]"), name)
}

pub fn backup(tab: BrowserTab) -> Text {
  tab.click("More")
  tab.click("Download a backup")
  tab.downloads().last()?.text() else panic("nothing was downloaded")
}

pub fn start_over(tab: BrowserTab) {
  for button in ["More", "Start over, or open a backup…", "Remove everything"] { tab.click(button) }
}

// Removes the letter that's open.
pub fn remove_letter(tab: BrowserTab) {
  tab.click("Edit letter")
  tab.click("Remove letter")
}

// Leaves the tab as if it had slept while another made this change.
pub fn miss(tab: BrowserTab, slot: Str, change: fn()) {
  before = tab.stored(:unsent, slot)
  change()
  after = tab.stored(:unsent, slot)
  tab.store(:unsent, slot, before)
  tab.store(:unsent, slot, after, is_heard: false)
}

// Returns all that the page has stored, under any key.
pub fn stored(tab: BrowserTab) -> Text {
  tab.stored_keys(:unsent).map(key => "{key}: {tab.stored(:unsent, key) else ""}").join("\n")
}

pub fn open_entry(tab: BrowserTab, name: Str) { tab.click(css(".entry .name", text: name)) }

pub fn statuses(tab: BrowserTab) -> List<Text> { tab.texts(css(".entry .badge")) }

// Returns the report's counts for its first issue, as in "2 objectors".
pub fn camps(tab: BrowserTab) -> List<Text> {
  tab.click("Report")
  texts = tab.texts(css(".camp h3"))
  tab.click("Letters")
  texts
}

// Opens the report, and returns its numbers of letters, respondents, letters with own words and
// letters read.
pub fn totals(tab: BrowserTab) -> List<Text> {
  tab.click("Report")
  tab.texts(css(".stats dd"))
}

pub fn add_issue(tab: BrowserTab, name: Str) {
  tab.type("New issue", name)
  tab.click("Add issue")
}

// Opens the page with `post`, and the issues Lanes and Trees.
pub fn open_post() -> BrowserTab {
  tab = open_with(post)
  add_issue(tab, "Lanes")
  add_issue(tab, "Trees")
  tab
}

pub fn select(tab: BrowserTab, sentence: Str) { tab.click(css(".sentence", text: sentence)) }

pub fn selected(tab: BrowserTab) -> Text { tab.texts(css(".sentence[aria-current]")).join("|") }

pub fn tags(tab: BrowserTab) -> List<Text> { tab.texts(css("article .tag")) }

pub fn label(tab: BrowserTab, name: Str, sentence: Str, button: Str) {
  open_entry(tab, name)
  select(tab, sentence)
  tab.click(button)
}

// Opens the report on `post`, with everything reviewed but Di's last sentence.
pub fn open_report() -> BrowserTab {
  tab = open_post()
  tab.click("Supports: Lanes")
  label(tab, "Ben", "My son rides to school.", "Supports: Lanes")
  label(tab, "Ben", "Please plant more trees along the street.", "Supports: Trees")
  label(tab, "Cy", "I do not support the new cycle lanes.", "Objects: Lanes")
  label(tab, "Di", "The lanes would ruin my shop.", "Objects: Lanes")
  add_more(
    tab,
    "From: Eve\nI support the new cycle lanes.\nFrom: Flo\nI support the new cycle lanes.",
  )
  tab.click("Report")
  tab
}
