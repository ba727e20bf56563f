import test_tabs { css }
import ../steps {
  add_issue, add_more, open_entry, open_post, open_with, select, selected, statuses, tags,
}

with test_tabs

test "a label reaches every copy, even a later one, but not one with a not in it" {
  set_time_limit(120s)
  tab = open_post()
  expect tab.is_visible("Shared by 2 respondents")
  tab.click("Supports: Lanes")
  tab.reload()
  open_entry(tab, "Ben")
  expect tags(tab) == ["Supports: Lanes"]
  expect tab.is_visible("This writer's own words")
  open_entry(tab, "Cy")
  expect tags(tab) == []
  add_more(tab, "From: Eve\ni support the new cycle lanes")
  expect tags(tab) == ["Supports: Lanes"]
  expect tab.is_visible("Shared by 3 respondents")
}

test "a letter is read only while its own sentences are reviewed" {
  set_time_limit(120s)
  tab = open_post()
  tab.click("Supports: Lanes")
  tab.click("Next to review")
  tab.click("Supports: Trees")
  expect statuses(tab) == ["Read", "1 own to read", "1 own to read", "2 own to read", "Read"]
  tab.click("Next to review")
  expect selected(tab) == "My son rides to school."
  button = each("Raises no issue", "Comments: Lanes")
  tab.click(button)
  expect tab.is_visible("3 of 5 letters read")
  tab.click(button)
  expect tab.is_visible("2 of 5 letters read")
}

test "a letter can be reviewed from the keyboard" {
  tab = open_post()
  open_entry(tab, "Di")
  for key in ["k", "2", "s", "1", "o", "2", "s", "x", "j", "j", "x"] { tab.press(key) }
  expect tags(tab) == ["Objects: Lanes"]
  expect statuses(tab)[3] == "Read"
  tab.press("k")
  expect selected(tab) == "The lanes would ruin my shop."
}

test "only the first nine issues have a number, and the tenth is labelled by its buttons" {
  set_time_limit(120s)
  tab = open_with("I object.")
  for n in 1..=10 { add_issue(tab, "Issue {n}") }
  select(tab, "I object.")
  expect tab.texts(css(".stances kbd")) == List.filled_by(9, i => "{i + 1}")
  expect tab.texts(css(".stances .issue")).last() == "Issue 10"
  for key in ["9", "o"] { tab.press(key) }
  expect tags(tab) == ["Objects: Issue 9"]
  tab.click("Supports: Issue 10")
  expect tags(tab) == ["Objects: Issue 9", "Supports: Issue 10"]
}

test "typing an issue's name sets off no shortcut, and a name can't be used twice" {
  tab = open_post()
  tab.press_in("New issue", "x")
  expect statuses(tab)[0] == "2 shared left"
  tab.type("New issue", "lanes ")
  expect tab.is_disabled("Add issue") and tab.is_visible("That issue is already listed.")
}

test "going on comes back to a sentence that was skipped, and says when none is left" {
  tab = open_with("From: Ada\nOne. Two.\nFrom: Ben\nThree.")
  select(tab, "Two.")
  for key in ["x", "n"] { tab.press(key) }
  expect selected(tab) == "One."
  for key in ["n", "x", "n", "n"] { tab.press(key) }
  expect selected(tab) == "One." and tab.is_visible("This is the last sentence to review.")
  for key in ["x", "n"] { tab.press(key) }
  expect tab.is_visible("Every letter has been read.")
}

test "the words that a writer changed are pointed out" {
  tab = open_post()
  open_entry(tab, "Cy")
  expect tab.texts(css(".sentence strong")) == ["do not"]
  expect selected(tab) == "I do not support the new cycle lanes."
  expect tab.is_visible("Changed from wording that 2 share")
  expect tab.has_text(css(".alteration ins"), "do not")
  open_entry(tab, "Ben")
  expect tab.count(css(".alteration, .sentence strong")) == 0
}

test "the highlight and the buttons show what's been decided" {
  tab = open_post()
  open_entry(tab, "Di")
  pressed = css(".inspector [aria-pressed=true]")
  expect tab.count(css(".sentence.waiting")) == 2 and tab.count(pressed) == 0
  tab.click("Objects: Trees")
  expect tab.texts(css(".sentence.waiting")) == ["Thanks for listening."]
  expect tab.name_of(pressed) == "Objects: Trees"
  select(tab, "Thanks for listening.")
  tab.click("Raises no issue")
  expect tab.count(css(".sentence.waiting")) == 0 and tab.name_of(pressed) == "Raises no issue"
}

test "contact details stay in view, take no label, and are shared again once they're unmarked" {
  set_time_limit(120s)
  slogan = "Traders For Parking"
  tab = open_with("From: Ada\nI object.\n\n{slogan}\nFrom: Ben\nI object.\n\n{slogan}")
  add_issue(tab, "Parking")
  steps.label(tab, "Ada", slogan, "Mark as contact details")
  for key in ["x", "1", "o"] { tab.press(key) }
  expect statuses(tab) == ["1 shared left", "1 own to read"]
  tab.press("k")
  expect tab.is_disabled("Mark as contact details")
  expect tab.is_visible("A letter's only remaining sentence can't be marked.")

  steps.label(tab, "Ben", slogan, "Supports: Parking")
  expect tab.is_disabled("Mark as contact details")
  expect tab.is_visible("A passage that has a label can't be marked.")
  tab.reload()
  expect tab.texts(css(".sentence.details")) == [slogan] and tags(tab) == []
  tab.click("Report")
  expect tab.texts(css(".breakdown"))
    == ["0 by campaign text only · 1 in own words only · 0 by both"]
  expect tab.texts(css(".remarks .link")) == ["Ben"]

  tab.click("Letters")
  steps.label(tab, "Ada", slogan, "Unmark")
  tab.click("Report")
  expect tab.texts(css(".breakdown"))
    == ["2 by campaign text only · 0 in own words only · 0 by both"]
  tab.click("Undo")
  expect tab.is_visible("1 supporter")
}

test "going on, and a quote's link, both step over an address at the top of a letter" {
  set_time_limit(120s)
  tab = open_with("From: Ada\n4 Elm Row\n\nI object. Truly.")
  add_issue(tab, "Lanes")
  tab.click("Mark as contact details")
  for key in ["n", "1", "o", "n", "n"] { tab.press(key) }
  expect selected(tab) == "Truly." and tab.is_visible("Letter 1 · 2 own sentences · 0 shared")
  tab.click("Report")
  tab.click(css(".remarks .link"))
  expect selected(tab) == "I object."
  tab.type("Search letters", "elm row")
  expect statuses(tab) == ["1 own to read"]
}
