import test_tabs { css }
import ../steps {
  add_issue, add_more, backup, label, open_entry, open_report, open_with, statuses, tags,
}

with test_tabs

test "a copy that's set apart neither takes the shared label nor changes it" {
  set_time_limit(120s)
  tab = open_report()
  tab.click("Letters")
  open_entry(tab, "Eve")
  tab.click("Set this copy apart")
  expect tags(tab) == [] and statuses(tab)[5] == "1 own to read"
  tab.click("Objects: Lanes")
  tab.click("Report")
  expect tab.texts(css(".bar b")) == ["3", "3", "0", "3"]
  tab.click("Letters")
  tab.click("Share their labels again")
  expect tags(tab) == ["Supports: Lanes"]
}

test "wording can be read separately in every letter, including later ones" {
  tab = open_with("From: Ada\nI object.\nFrom: Ben\nI object.")
  add_issue(tab, "Lanes")
  tab.click("Raises no issue")
  tab.click("Read it separately in every letter")
  label(tab, "Ada", "I object.", "Objects: Lanes")
  add_more(tab, "From: Cy\nI object.\nFrom: Di\nI object.")
  expect statuses(tab) == ["Read", "1 own to read", "1 own to read", "1 own to read"]
  tab.click("Share it again, and drop each letter's labels")
  expect statuses(tab) == List.filled(4, "1 shared left")
}

test "wording that was set apart goes with its last letter, and comes back with Undo" {
  set_time_limit(120s)
  private = "Our son Tom has epilepsy."
  tab = open_with("From: Ada\n{private}\nFrom: Ben\n{private}\nFrom: Cy\nI like trees.")
  tab.click("Read it separately in every letter")
  for button in ["Edit letter", "Remove letter", "Edit letter", "Remove letter"] {
    tab.click(button)
  }

  for kept in [backup(tab), steps.stored(tab)] {
    expect kept.contains("I like trees.") and not kept.contains("epilepsy")
  }

  for _ in 0..2 { tab.click("Undo") }
  open_entry(tab, "Ada")
  expect statuses(tab) == List.filled(3, "1 own to read")
  expect tab.is_visible("Read separately in every letter")
}

test "an earlier build's work opens, and its leftover wording reaches no backup or later copy" {
  set_time_limit(120s)
  tab = test_tabs.open_tab("/")
  letters = `{"letters":[[3,{"sender":"Cy Lee","text":"I like trees.\nThanks\nCy Lee"}]],`
    + `"next_id":4,"exceptions":[{"wording":"tom has epilepsy"}]}`
  tab.store(:unsent, "letters", letters)
  tab.reload()
  expect statuses(tab) == ["2 own to read"] and not backup(tab).contains("epilepsy")
  add_more(tab, "From: Di\nTom has epilepsy.\nFrom: Eve\nTom has epilepsy.")
  expect statuses(tab) == ["2 own to read", "1 shared left", "1 shared left"]
  expect tab.stored_keys(:unsent) == ["letters", "review"]
}
