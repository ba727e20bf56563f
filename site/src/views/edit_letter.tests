import test_tabs { css }
import ../steps { open_entry, open_report, open_with, remove_letter, statuses, tags }

with test_tabs

test "a corrected sentence has to be read again, and a namesake can be told apart" {
  set_time_limit(120s)
  tab = open_report()
  tab.click("Letters")
  open_entry(tab, "ADA")
  tab.click("Edit letter")
  tab.type("From", "Ada, 9 Oak Way")
  tab.click("Save")
  expect tab.is_visible("Shared by 5 respondents")

  tab.click("Edit letter")
  tab.type("Text", " ")
  expect tab.is_disabled("Save")
  tab.click("Cancel")
  tab.click("Edit letter")
  expect tab.value("Text") == "I support the new cycle lanes."
  tab.type("Text", "I can't support the new cycle lanes.")
  tab.click("Save")
  expect tags(tab) == [] and statuses(tab)[4] == "1 own to read"
}

test "removing a letter erases its words, and can leave shared wording as someone's own" {
  tab = open_with("From: Ada\nI have asthma. Build it.\nFrom: Ben\nBuild it.")
  tab.click("Raises no issue")
  expect tab.stored(:unsent, "review")?.contains("asthma") == true
  remove_letter(tab)
  expect statuses(tab) == ["1 own to read"] and tab.count(css("dialog")) == 0
  expect tab.stored(:unsent, "review")?.contains("asthma") == false
  tab.click("Undo")
  expect statuses(tab) == ["1 shared left", "1 shared left"]
}

test "a correction outlasts a stray Escape, in any field, until it's given up" {
  set_time_limit(120s)
  tab = open_with("From: Ada\nSee the attached scan.")
  tab.click("Edit letter")
  field = each("From", "Text")
  saved = tab.value(field)
  tab.type(field, "I typed all this out.")
  tab.press("escape")
  tab.click("Keep editing")
  for _ in 0..4 { tab.press("escape") }
  expect tab.value(field) == "I typed all this out."

  tab.press("escape")
  tab.click("Discard")
  tab.click("Edit letter")
  expect tab.value(field) == saved
  tab.press("escape")
  expect tab.count(css("dialog")) == 0
}
