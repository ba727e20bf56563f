import test_tabs { BrowserTab, becomes_true, css }
import ../steps { add_more, backup, open_backup, open_post, open_report, start_over, statuses }

with test_tabs

test "a backup brings everything back after starting over, and no other file does" {
  set_time_limit(120s)
  tab = open_report()
  saved = backup(tab)
  tab.click("More")
  tab.click("Start over, or open a backup…")
  tab.press("escape")
  expect tab.is_visible("What residents said")
  start_over(tab)

  open_backup(tab, "other.json", `{}`)
  expect becomes_true(5s, () => tab.is_visible("That file isn't a backup from this page."))
  open_backup(tab, "consultation.json", saved)
  expect becomes_true(5s, () => tab.is_visible("6 of 7 letters read"))
  tab.click("Report")
  expect tab.texts(css(".bar b")) == ["2", "4", "0", "3"]
}

test "saved work is refused if it has a label for an issue that isn't listed" {
  tab = open_post()
  tab.click("Supports: Lanes")
  saved = tab.stored(:unsent, "review") else panic("the label should be saved")
  tab.store(:unsent, "review", saved.replace(`[1,"Lanes"],`, ""))
  tab.reload()
  expect tab.is_visible("Some of the work saved in this browser can't be read.")
}

test "a save that fails is announced, and is made good once there's room" {
  set_time_limit(120s)
  tab = open_post()
  tab.set_storage_full(true)
  add_more(tab, "From: Eve\nNo.")
  expect tab.is_visible("Download a backup now")
  tab.set_storage_full(false)
  tab.click("Objects: Lanes")
  expect not tab.is_visible("Download a backup now")
  tab.reload()
  expect statuses(tab)[5] == "Read"
}

test "damaged saved work is announced" {
  tab = open_post()
  tab.store(:unsent, "review", "nonsense")
  tab.reload()
  expect tab.is_visible("Some of the work saved in this browser can't be read.")
}

test "labels outlast damaged letters, and return as those are pasted again" {
  set_time_limit(120s)
  tab = open_post()
  tab.click("Supports: Lanes")
  tab.store(:unsent, "letters", "nonsense")
  tab.reload()
  discard_damage(tab)
  steps.add_first(tab, "From: Di\nThe lanes would ruin my shop.")
  add_more(tab, "From: Ada\nI support the new cycle lanes.")
  expect steps.tags(tab) == ["Supports: Lanes"]
}

test "adding to a damaged save takes nothing from the part that can be read" {
  set_time_limit(120s)
  tab = open_post()
  tab.click("Supports: Lanes")
  before = statuses(tab)
  slot = each("letters", "review")
  undamaged = tab.stored(:unsent, slot)
  tab.store(:unsent, slot, "nonsense")
  tab.reload()
  discard_damage(tab)
  if slot == "letters" { steps.add_first(tab, "No.") } else { add_more(tab, "No.") }
  add_more(tab, "Yes.")
  steps.add_issue(tab, "Buses")
  tab.click("Objects: Buses")

  tab.store(:unsent, slot, undamaged)
  expect statuses(tab)[..before.size] == before
}

fn discard_damage(tab: BrowserTab) {
  tab.click("Discard the unreadable part…")
  tab.click("Discard")
}

test "damaged letters outlast a paste, and can be downloaded before they're discarded" {
  set_time_limit(120s)
  tab = steps.open_with("From: Ada\nI object.\nFrom: Ben\nI like them.")
  steps.add_issue(tab, "Lanes")
  tab.click("Objects: Lanes")
  letters = "{tab.stored(:unsent, "letters") else panic("the letters should be saved")}x"
  labels = tab.stored(:unsent, "review") else panic("the label should be saved")
  tab.store(:unsent, "letters", letters)
  tab.reload()
  steps.add_first(tab, "From: Ada\nI object.")
  expect tab.stored(:unsent, "letters") == letters
  expect not tab.is_visible("Added 1 letter.")

  tab.press("escape")
  tab.click("Download it all as stored")
  expect tab.downloads()[0].text().contains(letters) and tab.downloads()[0].text().contains(labels)
  discard_damage(tab)
  tab.click("Paste letters")
  tab.click("Add 1 letter")
  expect tab.is_visible("Added 1 letter.")
  tab.reload()
  expect statuses(tab) == ["Read"] and steps.tags(tab) == ["Objects: Lanes"]
}

// Puts this text in a slot, whether or not the tab is awake to hear of it.
fn damage(tab: BrowserTab, slot: Str) -> Text {
  (text, is_heard) = each((`{"cut short`, true), ("", false))
  tab.store(:unsent, slot, text, is_heard: is_heard)
  steps.stored(tab)
}

test "no way of beginning changes what's stored while some of it can't be read" {
  set_time_limit(240s)
  tab = test_tabs.open_tab("/")
  damaged = damage(tab, each("letters", "review"))
  tab.click("Try 120 sample letters")
  expect steps.stored(tab) == damaged
  saved = `{"received":{"letters":[[1,{"sender":"Ada","text":"No."}]],"next_id":2},"decided":{}}`
  open_backup(tab, "backup.json", saved)
  test_tabs.wait(1s)
  steps.add_first(tab, "Yes.")
  expect steps.stored(tab) == damaged and statuses(tab).is_empty()
}

test "no change to the letters or the review is stored while the labels can't be read" {
  set_time_limit(240s)
  tab = open_post()
  damaged = damage(tab, "review")
  for button in [
    "Undo", "Raises no issue", "Set this copy apart", "Read it separately in every letter", "More",
    "Start over, or open a backup…", "Remove everything", "Discard the unreadable part…", "Cancel",
    "Edit letter", "Remove letter",
  ] {
    if tab.is_enabled(button) { tab.click(button) }
    expect steps.stored(tab) == damaged
  }

  tab.type("Text", "I typed all this out.")
  tab.click("Save")
  expect tab.value("Text") == "I typed all this out."
  tab.click("Cancel")
  steps.add_issue(tab, "Buses")
  add_more(tab, "Yes.")
  tab.reload()
  expect steps.stored(tab) == damaged

  discard_damage(tab)
  tab.click("Raises no issue")
  tab.reload()
  expect tab.is_visible("1 of 5 letters read") and tab.stored_keys(:unsent) == ["letters", "review"]
}

test "a yes discards only the damage that it was asked about" {
  set_time_limit(120s)
  tab = steps.open_with("From: Ada\nNo.")
  tab.store(:unsent, "review", "nonsense")
  tab.click("Discard the unreadable part…")
  (slot, text) = each(("letters", "nonsense"), ("review", `{"next_issue":7}`))
  tab.store(:unsent, slot, text, is_heard: false)
  since = steps.stored(tab)
  tab.click("Discard")
  expect steps.stored(tab) == since
}

test "labels that outlast their letters are replaced only on a yes, as by the mended download" {
  set_time_limit(120s)
  tab = open_post()
  tab.click("Supports: Lanes")
  tab.store(:unsent, "letters", "{tab.stored(:unsent, "letters") else ""}§")
  tab.click("Download it all as stored")
  discard_damage(tab)
  kept = steps.stored(tab)
  tab.click("Try 120 sample letters")
  tab.click("Cancel")
  expect steps.stored(tab) == kept

  open_backup(tab, "mended.json", tab.downloads()[0].text().replace("§", ""))
  expect becomes_true(5s, () => tab.is_visible("Replace them"))
  tab.click("Replace them")
  expect tab.is_visible("1 of 5 letters read")
}
