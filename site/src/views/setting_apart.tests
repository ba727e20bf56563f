import test_tabs { css }
import ../steps { add_issue, add_more, label, open_entry, open_report, open_with, statuses, tags }

with test_tabs

test "a copy that's set apart neither takes the shared label nor changes it" {
  set_time_limit(120s)
  tab = open_report()
  tab.click("Letters")
  open_entry(tab, "Eve")
  tab.click("Set this copy apart")
  expect tags(tab) == [] and statuses(tab)[5] == "1 own to read"
  tab.click("Objects: Lanes")
  tab.click("Report")
  expect tab.texts(css(".bar b")) == ["3", "3", "0", "3"]
  tab.click("Letters")
  tab.click("Share their labels again")
  expect tags(tab) == ["Supports: Lanes"]
}

test "wording can be read separately in every letter, including later ones" {
  tab = open_with("From: Ada\nI object.\nFrom: Ben\nI object.")
  add_issue(tab, "Lanes")
  tab.click("Raises no issue")
  tab.click("Read it separately in every letter")
  label(tab, "Ada", "I object.", "Objects: Lanes")
  add_more(tab, "From: Cy\nI object.\nFrom: Di\nI object.")
  expect statuses(tab) == ["Read", "1 own to read", "1 own to read", "1 own to read"]
  tab.click("Share it again, and drop each letter's labels")
  expect statuses(tab) == List.filled(4, "1 shared left")
}
