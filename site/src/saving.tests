import test_tabs { BrowserTab, becomes_true, css, open_tab }
import ./steps { add_first, add_more, miss, open_post, open_with, statuses, tags }

with test_tabs

test "labels and pastes are undone and redone a step at a time" {
  set_time_limit(120s)
  tab = open_post()
  tab.click("Supports: Lanes")
  tab.click("Objects: Lanes")
  add_more(tab, "From: Eve\nNo.")
  tab.click("Undo")
  expect statuses(tab).size == 5 and tags(tab) == ["Objects: Lanes"]
  tab.press("ctrl+z")
  expect tags(tab) == ["Supports: Lanes"]
  tab.click("Redo")
  tab.reload()
  expect statuses(tab).size == 5 and tags(tab) == ["Objects: Lanes"]
}

test "Undo goes back 100 steps, and no further" {
  set_time_limit(240s)
  tab = open_with("I object.")
  for _ in 0..101 { tab.press("x") }
  for _ in 0..100 {
    expect tab.is_enabled("Undo")
    tab.click("Undo")
  }

  expect tab.is_disabled("Undo") and statuses(tab) == ["Read"]
}

test "two tabs work on one consultation, and neither can undo the other's work" {
  set_time_limit(120s)
  first = open_post()
  second = open_tab("/")
  first.click("Supports: Lanes")
  second.click("Objects: Trees")
  expect tags(first) == ["Supports: Lanes", "Objects: Trees"]
  expect first.is_disabled("Undo") and second.is_enabled("Undo")
  add_more(first, "From: Eve\nNo.")
  add_more(second, "From: Flo\nYes.")
  expect statuses(first).size == 7
}

test "a tab that missed another's change doesn't overwrite it" {
  set_time_limit(120s)
  tab = open_post()
  miss(tab, "review", () => tab.click("Supports: Lanes"))
  tab.click("Objects: Trees")
  expect tags(tab) == ["Supports: Lanes", "Objects: Trees"]
}

test "a tab that missed a label keeps it, whichever button is pressed" {
  set_time_limit(120s)
  tab = open_post()
  miss(tab, "review", () => tab.click("Supports: Lanes"))
  tab.click(each("Raises no issue", "Supports: Lanes"))
  expect tags(tab) == ["Supports: Lanes"]
}

type Start = sample | backup | paste

test "a tab that missed the first letters keeps them, however it begins" {
  set_time_limit(120s)
  tab = open_tab("/")
  miss(tab, "letters", () => add_first(tab, "From: Ada\nNo."))
  start = each(Start.sample, Start.backup, Start.paste)
  match start {
    :sample => tab.click("Try 120 sample letters")
    :backup => steps.open_backup(tab, "empty.json", `{"received":{},"decided":{}}`)
    :paste => add_first(tab, "From: Ben\nYes.")
  }

  expected: List<Text> = List.filled(if start == :paste { 2 } else { 1 }, "1 own to read")
  expect becomes_true(5s, () => statuses(tab) == expected)
}

fn offered_backup(tab: BrowserTab) -> Version {
  tab.click("Download a backup now")
  file = tab.downloads().last() else panic("nothing was downloaded")
  json.decode<Version>(file.text())
}

fn says_overtaken(tab: BrowserTab) -> Bool {
  tab.count(css(".alert"), showing: "Another tab has saved other work") == 1
}

test "a tab whose save failed doesn't erase a letter that another has saved since" {
  set_time_limit(120s)
  first = open_with("From: Ada\nNo.")
  first.set_storage_full(true)
  add_more(first, "From: Ben\nYes.")
  first.set_storage_full(false)
  add_more(open_tab("/"), "From: Cy\nMaybe.")
  first.click("Raises no issue")
  expect open_tab("/").texts(css(".entry .name")) == ["Ada", "Cy"]
  expect says_overtaken(first)
  expect offered_backup(first).received.letters.values().map(it => it.sender) == ["Ada", "Ben"]
}

test "a label that one tab saves outlasts a label that another couldn't" {
  set_time_limit(120s)
  first = open_post()
  first.set_storage_full(true)
  first.click("Supports: Lanes")
  first.set_storage_full(false)
  open_tab("/").click("Objects: Lanes")
  first.click("Supports: Trees")
  expect tags(open_tab("/")) == ["Objects: Lanes"]
  expect says_overtaken(first) and tags(first) == ["Supports: Lanes", "Supports: Trees"]
}

// One of these changes the saved letters, and the other the saved review.
type Work = letter | issue

fn do_work(tab: BrowserTab, work: Work, name: Str) {
  match work {
    :letter => add_more(tab, "From: {name}\nYes.")
    :issue => steps.add_issue(tab, name)
  }
}

test "a tab with unsaved work stores nothing once another has saved, and else catches up" {
  set_time_limit(240s)
  first = open_with("From: Ada\nNo.")
  second = open_tab("/")
  first.set_storage_full(true)
  do_work(first, each(Work.letter, Work.issue), "Mine")
  first.set_storage_full(false)
  if each(some(Work.letter), some(Work.issue), none) is some(work) {
    do_work(second, work, "Theirs")
  } else {
    first.click("Raises no issue")
    expect steps.stored(second).contains("Mine") and statuses(second).has("Read")
    expect not first.is_visible("Download a backup now")
    return
  }

  theirs = steps.stored(second)
  first.click("Raises no issue")
  first.click("Edit letter")
  for button in ["Remove letter", "Undo", "Redo", "Undo"] {
    first.click(button)
    expect steps.stored(second) == theirs
  }

  own = json.encode(offered_backup(first))
  expect says_overtaken(first) and own.contains("Mine") and not own.contains("Theirs")
  first.hide()
  test_tabs.wait(10m)
  first.reload()
  expect steps.stored(second) == theirs and not says_overtaken(first)
}

test "a letter that another tab corrected isn't replaced from an open dialog without asking" {
  set_time_limit(120s)
  first = open_with("From: Ada\nSee the scan.")
  second = open_tab("/")
  first.click("Edit letter")
  first.type("From", "Ada Obi")
  second.click("Edit letter")
  second.type("Text", "I object.")
  second.click("Save")
  theirs = steps.stored(second)

  button = each("Save", "Remove letter")
  first.click(button)
  expect steps.stored(second) == theirs
  first.click("Keep editing")
  expect steps.stored(second) == theirs and first.value("From") == "Ada Obi"
  first.click(button)
  first.click("Overwrite it")
  expect not steps.stored(second).contains("I object.")
}
