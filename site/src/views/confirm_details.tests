import test_tabs { BrowserTab, css, open_tab }
import ../steps { add_more, backup, open_preview, open_with, remove_letter, statuses, totals }

with test_tabs

fn offered(tab: BrowserTab) -> List<Text> { tab.texts(css(".offers .words")) }

fn ticked(tab: BrowserTab) -> List<Text> { tab.texts(css(".offers :checked + span .words")) }

fn toggle(tab: BrowserTab, text: Str) { tab.click(css(".offers .words", text: text)) }

test "400 addresses are confirmed in one step, which leaves the 60 additions" {
  set_time_limit(240s)
  letters = List.filled_by(400, i => {
    own = if i < 60 { "I have lived here for {i} years.\n" } else { "" }
    "From: Resident {i}\nDear Councillors,\nPlease plant more trees.\n{own}Yours sincerely,\n"
      + "Resident {i}\n{i} Elm Row\nMB1 2AB"
  })

  tab = open_preview(letters.join("\n"))
  tab.click("Add 400 letters")
  for sentence in ["Dear Councillors,", "Please plant more trees.", "Yours sincerely,"] {
    steps.select(tab, sentence)
    tab.press("x")
  }

  expect totals(tab) == ["400", "400", "400", "0"]
  tab.click("Confirm contact details")
  expect tab.is_visible("400 of 400 passages ticked")
  tab.click("Confirm")
  expect totals(tab) == ["400", "400", "60", "340"]
  tab.click("Undo")
  expect totals(tab) == ["400", "400", "400", "0"]
  tab.click("Redo")
  tab.reload()
  expect totals(tab) == ["400", "400", "60", "340"]
}

const ending = ["Keep The Parking", "P.S. My son was hurt there.", "No lanes"]

fn open_ada() -> BrowserTab {
  tab = open_with("From: Ada Obi\nI object.\nRegards,\nAda Obi\n4 Elm Row\n\n{ending.join("\n\n")}")
  for key in ["x", "j", "x"] { tab.press(key) }
  tab.click("Confirm contact details")
  tab
}

test "what's left unticked stays so, and a corrected address has to be looked at again" {
  set_time_limit(120s)
  tab = open_ada()
  expect offered(tab).size == 4 and ticked(tab) == ["Ada Obi 4 Elm Row", "Keep The Parking"]
  toggle(tab, "Keep The Parking")
  tab.press("escape")
  tab.click("Confirm contact details")
  expect ticked(tab) == ["Ada Obi 4 Elm Row"]
  tab.click("Confirm")
  expect statuses(tab) == ["3 own to read"]

  tab.reload()
  tab.click("Confirm contact details")
  expect offered(tab).join("|") == ending.join("|") and ticked(tab) == []
  tab.click("Close")
  tab.click("Edit letter")
  tab.type("Text", tab.value("Text").replace("4", "5"))
  tab.click("Save")
  expect statuses(tab) == ["4 own to read"]
  expect not steps.stored(tab).lower_ascii().contains("4 elm")

  add_more(tab, "From: Ben Roe\nI object.\nBen Roe\n9 Ash Lane")
  tab.click("Confirm contact details")
  expect ticked(tab) == ["Ada Obi 5 Elm Row", "Ben Roe 9 Ash Lane"]
}

test "keys do nothing behind the list, and it isn't confirmed while the labels can't be read" {
  set_time_limit(120s)
  tab = open_ada()
  before = steps.stored(tab)
  toggle(tab, "No lanes")
  for key in ["x", "ctrl+z"] { tab.press(key) }
  expect steps.stored(tab) == before

  tab.store(:unsent, "review", "nonsense")
  damaged = steps.stored(tab)
  tab.click("Confirm")
  expect steps.stored(tab) == damaged and ticked(tab).size == 3
}

test "an open list marks nothing that another tab has since added, labelled or removed" {
  set_time_limit(120s)
  first = open_with(
    "From: Ada\nNo.\nRegards,\nElm Row\n\nWhy?\nFrom: Ben\nNo.\nRegards,\nSave It\n\nAsh Lane"
  )
  first.click("Confirm contact details")
  second = open_tab("/")
  remove_letter(second)
  steps.add_issue(second, "Lanes")
  steps.label(second, "Ben", "Save It", "Objects: Lanes")
  add_more(second, "From: Cy\nNo.\nRegards,\nOak Way")

  first.click("Confirm")
  expect first.is_visible("2 could no longer be marked.")
  expect first.texts(css(".sentence.details")) == ["Ash Lane"]
  expect statuses(first) == ["2 shared left", "1 own to read"]
  kept = (steps.stored(first) + backup(second)).lower_ascii()
  expect not kept.contains("elm row") and not kept.contains("why?")
}

test "a name that the sender has in quotes is offered, and any other is a signature" {
  set_time_limit(120s)
  tab = open_with("""
    From: "Ada Obi" <ada@example.org>
    I object.
    Ada Obi
    From: Ben Roe <ben@example.org>
    I object.
    Ben Roe
    From: Anonymous
    I object.
    Anonymous
    """)
  steps.select(tab, "I object.")
  tab.click("Raises no issue")
  expect statuses(tab) == ["1 own to read", "Read", "Read"]
  tab.click("Confirm contact details")
  expect offered(tab) == ["Ada Obi"] and ticked(tab) == ["Ada Obi"]
}

test "the list says when it's empty" {
  tab = open_with("From: Ada\nNo.\nRegards,\nAda")
  tab.click("Confirm contact details")
  expect tab.has_text(css("dialog .empty"), "There's nothing to confirm.")
  expect tab.is_disabled("Confirm")
}
