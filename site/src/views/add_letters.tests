import test_tabs { BrowserTab, becomes_true, css }
import ../steps {
  add_more, backup, choose_file, open_dialog, open_form, open_preview, open_with, start_over,
  statuses, totals,
}

with test_tabs

test "a paste outlasts Escape, and is cleared once it's added" {
  tab = open_dialog()
  expect tab.is_disabled("Add 0 letters")
  tab.type("Letters to add", "From: Ada\nFrom: Ben\nNo.")
  expect tab.is_visible("1 sender has no text, and will be left out.") and tab.is_visible("“Ada”")
  tab.press("escape")
  tab.click("Paste letters")
  tab.click("Add 1 letter")
  expect tab.texts(css(".entry .name")) == ["Ben"]
  tab.click("Add letters")
  expect tab.value("Letters to add") == ""
}

test "the preview warns of repeats, and can take names from signatures" {
  tab = open_with("From: Ada Obi\nYes.\n---\nMaybe.")
  tab.click("Add letters")
  tab.type("Letters to add", "No.\nRegards,\nAda Obi\n---\nMaybe.")
  expect tab.texts(css(".preview b")) == ["Unnamed", "Unnamed"]
  tab.click("Take missing names from signatures")
  expect tab.texts(css(".preview b")) == ["Ada Obi", "Unnamed"]
  expect tab.texts(css(".preview .badge"))
    == ["Has written before: counts once", "Already added: would count again"]
  tab.click("Add 2 letters")
  expect tab.is_visible("Sent 2 letters, and counts once for each issue and stance.")
}

test "files are read once each, and those that can't be are named" {
  set_time_limit(120s)
  tab = open_dialog()
  tab.add_file("post.txt", "text/plain", "From: Ada\nYes.".bytes)
  tab.add_file("form.CSV", "text/csv", "Name,Text\nBen,No.\nCy,Yes.".bytes)
  tab.add_file("ages.csv", "text/csv", "Name,Age\nDi,40".bytes)
  tab.add_file("scan.jpg", "image/jpeg", [0xff, 0xd8])
  tab.drop_files(css(".drop-zone"), ["post.txt", "form.CSV", "ages.csv", "scan.jpg", "post.txt"])
  expect becomes_true(5s, () => tab.is_visible("scan.jpg isn't plain text in UTF-8."))
  expect tab.is_visible("Choose which columns of ages.csv are text, or leave the file out.")
  expect tab.texts(css(".preview b")) == ["Ada", "Ben", "Cy"] and tab.is_disabled("Add 3 letters")
  tab.click("Leave out ages.csv")
  tab.click("Leave out post.txt")
  tab.press_in("Add 2 letters", "enter")
  expect tab.texts(css(".entry .name")) == ["Ben", "Cy"]
}

test "files with no letter in them are named, and so is one that's chosen again" {
  set_time_limit(120s)
  tab = open_dialog()
  choose_file(tab, "post.txt", "From: Ada\nYes.")
  choose_file(tab, "blank.txt", "\n")
  choose_file(tab, "post.txt", "From: Ada\nYes.")
  choose_file(tab, "form.csv", "Name,Text\n")
  expect becomes_true(5s, () => tab.is_visible("Leave out form.csv"))
  expect tab.texts(css("dialog :is(.repeated, .alert)")) == [
    "These files were chosen again, and the repeats will be left out: post.txt.",
    "These files have no letter in them, and will be left out: blank.txt, form.csv.",
  ]
  tab.click("Add 1 letter")
  expect tab.texts(css(".entry .name")) == ["Ada"]
}

test "a spreadsheet's columns that won't be read are named before it's added" {
  form = "Name,Age,Comments,Anything else?\nAda,40,Build it.,But not outside my house."
  tab = open_form(form)
  expect tab.is_visible("Add 1 letter")
  expect tab.texts(css("dialog .alert"))
    == ["These columns of form.csv will be left out: “Age”, “Anything else?”."]
}

test "a form with no known columns waits, and the preview follows what's chosen" {
  set_time_limit(120s)
  form = """
    Your name,Postcode,Ref,Your views,Anything else?
    John Smith,MB1 2AB,17,I object.,My son was hurt there.
    John Smith,MB9 7ZZ,18,I object.,
    ,MB1 2AB,19,I like it.,
    ,MB1 2AB,20,Plant trees.,
    """
  tab = open_form(form)
  expect tab.is_disabled("Add 0 letters")
  tab.type("Use Your views of form.csv as", "Text")
  expect tab.texts(css(".preview b")) == List.filled(4, "Unnamed")
  tab.type("Use Your name of form.csv as", "Name")
  tab.type("Use Postcode of form.csv as", "Address or email")
  tab.type("Use Anything else? of form.csv as", "Text")

  // Opening the file again neither adds it twice nor loses what was chosen.
  choose_file(tab, "form.csv", form)
  test_tabs.wait(1s)
  expect tab.texts(css("dialog .alert")) == ["These columns of form.csv will be left out: “Ref”."]
  expect tab.texts(css(".preview b"))
    == ["John Smith, MB1 2AB", "John Smith, MB9 7ZZ", "Unnamed", "Unnamed"]
  tab.click("Add 4 letters")
  expect tab.texts(css(".sentence")) == ["I object.", "My son was hurt there."]
  expect totals(tab)[..2] == ["4", "4"]
  tab.click("Respondents")
  expect tab.texts(css(".alike p"))
    == ["John Smith, MB1 2AB (letter 1)", "John Smith, MB9 7ZZ (letter 2)"]
}

test "a form and what was chosen for its columns outlast Escape, but not a reload" {
  set_time_limit(120s)
  tab = open_form("Who,Views\nAda,I object.\nBen,I agree.")
  tab.type("Use Who of form.csv as", "Name")
  tab.type("Use Views of form.csv as", "Text")
  tab.press("escape")
  expect tab.count(css("dialog")) == 0
  tab.click("Paste letters")
  expect tab.texts(css(".preview b")) == ["Ada", "Ben"] and tab.is_enabled("Add 2 letters")
  tab.reload()
  tab.click("Paste letters")
  expect tab.count(css(".preview")) == 0 and tab.is_disabled("Add 0 letters")
}

test "a form with two headings that differ only in case is refused" {
  tab = open_dialog()
  choose_file(tab, "a.csv", "Name,Comments,comments\nAda,I object.,Truly.")
  expect becomes_true(5s, () => tab.is_visible("a.csv can't be read at line 1."))
  expect tab.is_disabled("Add 0 letters")
}

test "neighbours who give no name and no email address are each a respondent" {
  set_time_limit(240s)
  (form, choice, repeats, respondents) = each(
    (
      "Address,Comments\nMill Street,I object.\nMill Street,I object too.\nMill Street,So do I.",
      none,
      0,
      "3",
    ),
    (
      "Postcode,Comments\nMB1 2AB,I object.\nMB1 2AB,I object too.\nMB1 2AB,So do I.",
      some(("Postcode", "Address or email")),
      0,
      "3",
    ),
    (
      "Name,Address,Comments\nAda,Mill Street,No.\nBen,Mill Street,Yes.",
      some(("Name", "Left out")),
      0,
      "2",
    ),
    (
      "Email,Postcode,Comments\na@example.org,MB1 2AB,No.\na@example.org,MB1 2AB,Never.\n,MB1 2AB,Yes.\n,MB1 2AB,Do.",
      some(("Postcode", "Address or email")),
      1,
      "3",
    ),
  )
  tab = open_form(form)
  if choice is some((heading, role)) { tab.type("Use {heading} of form.csv as", role) }
  expect tab.texts(css(".preview .badge"))
    == List.filled(repeats, "Has written before: counts once")
  tab.click(css("dialog .primary"))
  expect totals(tab)[1] == respondents
}

fn choices(tab: BrowserTab) -> List<Text> { tab.texts(css(".dividers label")) }

test "divided by From lines, a postscript under dashes stays with its writer" {
  set_time_limit(120s)
  tab = open_preview(
    "From: Ada\nI object to the lanes.\n---\nP.S. They will ruin my shop.\nFrom: Ben\nI like them."
  )
  expect tab.texts(css(".preview b")) == ["Ada", "Unnamed", "Ben"]
  expect choices(tab) == [
    "From lines: 2 letters",
    "Rows of dashes: 2 letters",
    "Both: 3 letters",
    "Nothing: 1 letter",
  ]
  tab.click("From lines: 2 letters")
  tab.click("Add 2 letters")
  expect tab.texts(css(".entry .name")) == ["Ada", "Ben"]
  expect tab.texts(css(".sentence")) == ["I object to the lanes.", "P.S. They will ruin my shop."]
}

test "divided by dashes or by nothing, a quoted From line stays in its letter" {
  set_time_limit(120s)
  text = "I object.\nFrom: City Council\nWe propose new lanes."
  tab = open_preview("From: Ada\n{text}\n---\nFrom: Ben\nI like them.")
  tab.click("Nothing: 1 letter")
  expect tab.texts(css(".preview b")) == ["Ada"]
  tab.click("Rows of dashes: 2 letters")
  tab.click("Add 2 letters")
  expect tab.texts(css(".entry .name")) == ["Ada", "Ben"]
  tab.click("Edit letter")
  expect tab.value("Text") == text
}

test "the choice divides text files that are already open, leaves a CSV alone, and isn't kept" {
  set_time_limit(120s)
  tab = open_dialog()
  tab.add_file("post.txt", "text/plain", "From: Ada\nYes.\n---\nPS Soon.\nFrom: Cy".bytes)
  tab.add_file("form.csv", "text/csv", "Name,Text\nBen,\"No.\n---\nFrom: me\"".bytes)
  tab.drop_files(css(".drop-zone"), ["post.txt", "form.csv"])
  expect becomes_true(5s, () => tab.is_visible("Leave out form.csv"))
  expect choices(tab) == [
    "From lines: 2 letters",
    "Rows of dashes: 3 letters",
    "Both: 3 letters",
    "Nothing: 2 letters",
  ]
  tab.click("Nothing: 2 letters")
  tab.click("Add 2 letters")
  expect tab.texts(css(".entry .name")) == ["Ada", "Ben"]
  expect tab.texts(css(".sentence")) == ["Yes.", "PS Soon.", "From: Cy"]
  tab.click("Add letters")
  tab.paste("Letters to add", "No.")
  expect tab.is_checked("Both: 1 letter")
}

fn open_with_guessed_name() -> BrowserTab {
  tab = open_preview("My shop needs the bays.\nThanks\nKeep The Parking!")
  tab.click("Take missing names from signatures")
  tab.click("Add 1 letter")
  for key in ["x", "j", "x"] { tab.press(key) }
  tab
}

test "a slogan that was guessed to be a name waits to be read, and a known name doesn't" {
  set_time_limit(120s)
  tab = open_with_guessed_name()
  expect statuses(tab) == ["1 own to read"]
  tab.reload()
  expect statuses(tab) == ["1 own to read"]
  expect tab.texts(css(".sentence.waiting")) == ["Keep The Parking!"]
  add_more(tab, "From: Ada Obi\nI object.\nThanks\nAda Obi")
  tab.press("x")
  expect statuses(tab) == ["1 own to read", "Read"]
}

test "no correction lets off a line that was guessed to be a name" {
  set_time_limit(120s)
  tab = open_with_guessed_name()
  tab.click("Edit letter")
  (field, added) = each(("From", ""), ("From", ", 4 Elm Row"), ("Text", "!"))
  tab.type(field, tab.value(field) + added)
  tab.click("Save")
  expect tab.count(css("dialog")) == 0 and statuses(tab) == ["1 own to read"]
}

test "a CSV's No leaves the next cell its label, after a reload, a correction and a backup too" {
  set_time_limit(120s)
  form = "Name,Response,Comments\nAda,No,Please keep the parking.\nBen,Yes,Please keep the parking."
  tab = open_form(form)
  expect tab.is_visible("Add 2 letters")
  tab.click("Add 2 letters")
  tab.reload()
  expect tab.texts(css(".sentence")) == ["No", "Please keep the parking."]
  tab.click("Edit letter")
  tab.type("Text", "No, never")
  tab.click("Save")
  steps.add_issue(tab, "Parking")
  steps.label(tab, "Ben", "Please keep the parking.", "Supports: Parking")

  saved = backup(tab)
  start_over(tab)
  steps.open_backup(tab, "consultation.json", saved)
  expect becomes_true(5s, () => tab.is_visible("0 of 2 letters read"))
  expect tab.texts(css(".sentence")) == ["No, never", "Please keep the parking."]
  tab.click("Report")
  expect tab.texts(css(".camp h3")) == ["0 objectors", "2 supporters"]
  expect tab.texts(css(".breakdown"))
    == ["2 by campaign text only · 0 in own words only · 0 by both"]
}
