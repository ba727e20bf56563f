// What the page shows for lists whose items have the same words, under lead-ins that say opposite
// things. The tests of which items are copies are in rules/lead_ins.tests.
import test_tabs { BrowserTab, css }
import ./steps { add_issue, camps, label, open_with, statuses }

with test_tabs

const bumps = "- Speed bumps."
const lanes = "- Cycle lanes."

fn open_letters(campaign: Str, from_cy: Str) -> BrowserTab {
  open_with("From: Ada\n{campaign}\nFrom: Ben\n{campaign}\nFrom: Cy\n{from_cy}")
}

test "an item under a not waits to be read, and says why" {
  set_time_limit(120s)
  tab = open_with("From: Ada\nI want:\n- lanes\nFrom: Cy\nI do not want:\n- lanes")
  add_issue(tab, "Lanes")
  label(tab, "Ada", "- lanes", "Supports: Lanes")
  expect statuses(tab) == ["1 own to read", "2 own to read"]
  label(tab, "Cy", "- lanes", "Objects: Lanes")
  expect tab.has_text(css(".reach"), "It's listed under a “not”")
  tab.reload()
  tab.click("Report")
  expect tab.texts(css(".camp h3")) == ["1 objector", "1 supporter"]
}

test "someone who swaps a campaign's two lists has both items to be read" {
  set_time_limit(240s)
  (first, gap, second) =
    each(("I do not want:", "\n", "I want:"), ("1. I do not want:", "\n\n", "2. I want:"))
  tab = open_letters(
    "{first}\n{bumps}{gap}{second}\n{lanes}",
    "{first}\n{lanes}{gap}{second}\n{bumps}",
  )
  for issue in ["Lanes", "Bumps"] { add_issue(tab, issue) }
  label(tab, "Ada", bumps, "Objects: Bumps")
  label(tab, "Ada", lanes, "Supports: Lanes")
  for lead_in in [first, second] { label(tab, "Ada", lead_in, "Raises no issue") }
  expect statuses(tab) == ["Read", "Read", "2 own to read"]
  tab.click("Report")
  expect tab.texts(css(".bar b")) == ["0", "2", "2", "0"]
}

test "an item under a later lead-in isn't a copy of one straight under the not" {
  set_time_limit(120s)
  tab = open_letters(
    "I do not want:\n{bumps}",
    "I do not want:\n- More traffic.\n\nbut I do want:\n{bumps}",
  )
  add_issue(tab, "Bumps")
  label(tab, "Ada", bumps, "Objects: Bumps")
  expect camps(tab) == ["2 objectors", "0 supporters"]
  expect not tab.has_text(css(".reach"), "Another lead-in comes in between")
  label(tab, "Cy", bumps, "Supports: Bumps")
  expect tab.has_text(css(".reach"), "Another lead-in comes in between")
  tab.reload()
  expect camps(tab) == ["2 objectors", "1 supporter"]
}

test "a not still reaches the items under a subheading" {
  set_time_limit(120s)
  items = "\n- Trees.\nOn Elm Row:\n{lanes}"
  tab = open_letters("I want:{items}", "I do not want:{items}")
  add_issue(tab, "Lanes")
  label(tab, "Ada", lanes, "Supports: Lanes")
  expect camps(tab) == ["0 objectors", "2 supporters"]
}

// Returns the first issue's objectors and supporters, and whose words they used.
fn counts(tab: BrowserTab) -> List<Text> {
  tab.click("Report")
  tab.texts(css(".camp :is(h3, .breakdown)"))
}

test "one of a letter's two like items is set apart, and a backup has each one's place" {
  set_time_limit(240s)
  text = "I do not want:\n- Vans.\nI want:\n- Trees.\n- Vans."
  tab = open_with("From: Ada\n{text}\nFrom: Ben\n{text}")
  add_issue(tab, "Vans")
  for (item, button) in [
    (css("#sentence-1"), "Objects: Vans"), (css("#sentence-4"), "Supports: Vans"),
  ] {
    tab.click(item)
    tab.click(button)
  }

  tab.click("Set this copy apart")
  expect steps.tags(tab) == ["Objects: Vans"]
  expected: List<Text> = [
    "2 objectors",
    "2 by campaign text only · 0 in own words only · 0 by both",
    "1 supporter",
    "0 by campaign text only · 1 in own words only · 0 by both",
  ]
  expect counts(tab) == expected

  letter = `"text":"I do not want:\n- Vans.\nI want:\n- Trees.\n- Vans.",`
    + `"was_sender_guessed":false,"cell_sizes":[]`
  saved = `{"received":{"letters":[[1,{"sender":"Ada",`
    + letter
    + `}],`
    + `[2,{"sender":"Ben",`
    + letter
    + `}]],"next_id":3,`
    + `"exceptions":[{"wording":"- vans","letter_id":1,"listing":{"nots":1,"is_past_lead_in":true}}],`
    + `"marks":[],"groups":[],"next_group":1,"splits":[]},`
    + `"decided":{"issues":[[1,"Vans"]],"next_issue":2,"verdicts":[`
    + `[{"wording":"- vans","nots_above":1,"is_past_lead_in":false},[[1,"object"]]],`
    + `[{"wording":"- vans","nots_above":1,"is_past_lead_in":true},[[1,"support"]]]]}}`
  expect steps.backup(tab) == saved

  other = test_tabs.open_tab("/", browser: "other")
  steps.open_backup(other, "consultation.json", saved)
  expect test_tabs.becomes_true(5s, () => other.is_visible("0 of 2 letters read"))
  expect counts(other) == expected
}
