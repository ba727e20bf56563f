// Follows the example in README.md, so change the two together.
import test_tabs { css }
import ./steps { add_issue, open_preview, selected, start_over, statuses, totals }

with test_tabs

const letters = """
  From: Ada Obi
  I support the new cycle lanes.

  From: Ben Roe
  I support the new cycle lanes. My son rides to school.

  From: Cy Lee
  I do not support the new cycle lanes.
  """

test "the example works as shown, even if it's pasted with its indent" {
  set_time_limit(240s)
  indent = each("", "       ")
  tab = open_preview(letters.lines().map(line => "{indent}{line}").join("\n"))
  tab.click("Add 3 letters")
  expect selected(tab) == "I support the new cycle lanes."
  add_issue(tab, "Cycle lanes")
  tab.click("Supports: Cycle lanes")
  expect statuses(tab) == ["Read", "1 own to read", "1 own to read"]
  tab.click("Next to review")
  expect selected(tab) == "My son rides to school."
  tab.click("Supports: Cycle lanes")
  tab.click("Next to review")
  expect selected(tab) == "I do not support the new cycle lanes."
  tab.click("Objects: Cycle lanes")

  expect totals(tab) == ["3", "3", "2", "3"]
  expect tab.texts(css(".finding :is(h2, h3, .breakdown, h4, q, .link)")) == [
    "Cycle lanes",
    "1 objector",
    "0 by campaign text only · 1 in own words only · 0 by both",
    "Original remarks",
    "I do not support the new cycle lanes.",
    "Cy Lee",
    "2 supporters",
    "1 by campaign text only · 0 in own words only · 1 by both",
    "Campaign text",
    "I support the new cycle lanes.",
    "2 respondents",
    "Original remarks",
    "My son rides to school.",
    "Ben Roe",
  ]

  start_over(tab)
  expect tab.is_visible("Try 120 sample letters")
}
