import test_tabs
import ../steps { open_post, statuses, tags }

with test_tabs

test "a renamed issue keeps its labels, and can't take another's name" {
  set_time_limit(120s)
  tab = open_post()
  tab.click("Supports: Lanes")
  tab.click("Edit issues")
  tab.type("Name of Lanes", "trees")
  tab.press("enter")
  expect tab.value("Name of Lanes") == "Lanes"
  tab.type("Name of Lanes", "Cycling")
  tab.click("Done")
  expect tags(tab) == ["Supports: Cycling"]
}

test "removing an issue reopens the letters that were read for it alone" {
  set_time_limit(120s)
  tab = open_post()
  tab.click("Supports: Lanes")
  expect statuses(tab)[4] == "Read"
  tab.click("Edit issues")
  tab.click("Remove Lanes")
  tab.click("Remove")
  tab.click("Done")
  expect statuses(tab)[4] == "1 shared left"
  for key in ["1", "o"] { tab.press(key) }
  expect tags(tab) == ["Objects: Trees"]
}
