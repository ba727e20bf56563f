import test_tabs { css }
import ../steps {
  add_issue, add_more, backup, camps, label, open_entry, open_preview, open_report, open_with,
  remove_letter, statuses, tags, totals,
}

with test_tabs

test "a copy that's set apart neither takes the shared label nor changes it" {
  set_time_limit(120s)
  tab = open_report()
  tab.click("Letters")
  open_entry(tab, "Eve")
  tab.click("Set this copy apart")
  expect tags(tab) == [] and statuses(tab)[5] == "1 own to read"
  tab.click("Objects: Lanes")
  tab.click("Report")
  expect tab.texts(css(".bar b")) == ["3", "3", "0", "3"]
  tab.click("Letters")
  tab.click("Share their labels again")
  expect tags(tab) == ["Supports: Lanes"]
}

test "wording can be read separately in every letter, including later ones" {
  tab = open_with("From: Ada\nI object.\nFrom: Ben\nI object.")
  add_issue(tab, "Lanes")
  tab.click("Raises no issue")
  tab.click("Read it separately in every letter")
  label(tab, "Ada", "I object.", "Objects: Lanes")
  add_more(tab, "From: Cy\nI object.\nFrom: Di\nI object.")
  expect statuses(tab) == ["Read", "1 own to read", "1 own to read", "1 own to read"]
  tab.click("Share it again, and drop each letter's labels")
  expect statuses(tab) == List.filled(4, "1 shared left")
}

const lanes = "- Cycle lanes."

test "reading a list's item separately, or sharing it again, leaves a rival's item its label" {
  set_time_limit(240s)
  rivals = List.filled_by(50, i => "From: Resident {i}\nI do not want:\n{lanes}").join("\n")
  tab = open_preview("From: Ada\nI want:\n{lanes}\nFrom: Ben\nI want:\n{lanes}\n{rivals}")
  tab.click("Add 52 letters")
  add_issue(tab, "Lanes")
  label(tab, "Resident 0", lanes, "Objects: Lanes")
  label(tab, "Ada", lanes, "Supports: Lanes")
  tab.click("Read it separately in every letter")
  for _ in 0..2 {
    tab.click("Report")
    expect tab.texts(css(".camp h3")) == ["50 objectors", "0 supporters"]
    expect tab.texts(css(".breakdown"))
      == ["50 by campaign text only · 0 in own words only · 0 by both"]
    expect totals(tab)[2] == "2"
    tab.reload()
  }

  open_entry(tab, "Resident 0")
  steps.select(tab, lanes)
  expect tab.is_visible("Read it separately in every letter")
  open_entry(tab, "Ada")
  steps.select(tab, lanes)
  tab.click("Share it again, and drop each letter's labels")
  expect camps(tab) == ["50 objectors", "0 supporters"] and statuses(tab)[0] == "2 shared left"
}

test "what an earlier build set apart in every list keeps its labels, and is shared a list at a time" {
  set_time_limit(240s)
  tab = test_tabs.open_tab("/")
  letters = `{"letters":[[1,{"sender":"Ada","text":"I want:\n- Cycle lanes."}],`
    + `[2,{"sender":"Cy","text":"I do not want:\n- Cycle lanes."}]],`
    + `"next_id":3,"exceptions":[{"wording":"- cycle lanes"}]}`
  review = `{"issues":[[1,"Lanes"]],"next_issue":2,"verdicts":[`
    + `[{"wording":"- cycle lanes","only_in":1,"nots_above":0},[[1,"support"]]],`
    + `[{"wording":"- cycle lanes","only_in":2,"nots_above":1},[[1,"object"]]]]}`
  steps.open_backup(
    tab,
    "old.json",
    (`{"received":` + letters + `,"decided":` + review + `}`).bytes,
  )
  expect test_tabs.becomes_true(5s, () => tab.is_visible("0 of 2 letters read"))
  expect camps(tab) == ["1 objector", "1 supporter"]
  steps.select(tab, lanes)
  tab.click("Share it again, and drop each letter's labels")
  tab.reload()
  expect camps(tab) == ["1 objector", "0 supporters"]
}

test "wording that was set apart goes with its last letter, and comes back with Undo" {
  set_time_limit(120s)
  private = "Our son Tom has epilepsy."
  tab = open_with("From: Ada\n{private}\nFrom: Ben\n{private}\nFrom: Cy\nI like trees.")
  tab.click("Read it separately in every letter")
  for _ in 0..2 { remove_letter(tab) }
  for kept in [backup(tab), steps.stored(tab)] {
    expect kept.contains("I like trees.") and not kept.contains("epilepsy")
  }

  for _ in 0..2 { tab.click("Undo") }
  open_entry(tab, "Ada")
  expect statuses(tab) == List.filled(3, "1 own to read")
  expect tab.is_visible("Read separately in every letter")
}

test "an earlier build's work opens, and its leftover wording reaches no backup or later copy" {
  set_time_limit(120s)
  tab = test_tabs.open_tab("/")
  letters = `{"letters":[[3,{"sender":"Cy Lee","text":"I like trees.\nThanks\nCy Lee"}]],`
    + `"next_id":4,"exceptions":[{"wording":"tom has epilepsy"}]}`
  tab.store(:unsent, "letters", letters)
  tab.reload()
  expect statuses(tab) == ["2 own to read"] and not backup(tab).contains("epilepsy")
  add_more(tab, "From: Di\nTom has epilepsy.\nFrom: Eve\nTom has epilepsy.")
  expect statuses(tab) == ["2 own to read", "1 shared left", "1 shared left"]
  expect tab.stored_keys(:unsent) == ["letters", "review"]
}
