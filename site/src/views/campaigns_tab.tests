import test_tabs { css }
import ../steps { add_more, open_post, open_with, selected, statuses }

with test_tabs

test "labelling a campaign once finishes its copies, and leads on to the additions" {
  tab = open_post()
  add_more(tab, "From: Eve\nThanks for listening.")
  tab.click("Shared wording")
  expect tab.texts(css(".entry .name")) == ["Campaign 1", "Other shared wording"]
  expect tab.is_visible("Used in 4 letters · 2 with own words too")
  expect statuses(tab) == ["2 left", "1 left"]
  for key in ["1", "s", "n", "2", "s", "n"] { tab.press(key) }
  expect tab.is_visible("2 of 3 shared sentences reviewed")
  expect selected(tab) == "Thanks for listening."
  for key in ["x", "n"] { tab.press(key) }
  expect selected(tab) == "My son rides to school."
  expect statuses(tab)
    == ["Read", "1 own to read", "1 own to read", "1 own to read", "Read", "Read"]
}

test "the tab says so when nothing is shared" {
  tab = open_with("No.")
  tab.click("Shared wording")
  tab.press("x")
  expect tab.is_visible("No two respondents have used the same sentence.")
  tab.click("Letters")
  expect statuses(tab) == ["1 own to read"]
}
