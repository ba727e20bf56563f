import test_tabs { css, open_tab }
import ./steps { open_entry, open_preview, open_with, post, statuses, totals }

with test_tabs

test "shared wording is dimmed, and a writer's own sentence stands out" {
  set_time_limit(120s)
  tab = open_with(post)
  tab.reload()
  expect statuses(tab)
    == ["2 shared left", "1 own to read", "1 own to read", "2 own to read", "1 shared left"]
  open_entry(tab, "Ben")
  expect tab.is_visible("Letter 2 · 1 own sentence · 2 shared")
  expect tab.texts(css(".sentence.own")) == ["My son rides to school."]
  expect tab.texts(css(".sentence.shared"))
    == ["I support the new cycle lanes!", "Please plant more trees along the street."]
  expect tab.count(css("[aria-current] .strip > .own")) == 1
  expect tab.count(css("[aria-current] .strip > .own.waiting:nth-child(2)")) == 1
}

test "in the sample, one label finishes every plain copy of a campaign" {
  set_time_limit(120s)
  tab = open_tab("/")
  tab.click("Try 120 sample letters")

  // Five of the shops' copies are waiting only for their addresses.
  expect tab.is_visible("40 of 120 letters read")
  tab.click("Confirm contact details")
  expect tab.is_visible("15 of 16 passages ticked")
  tab.click("Confirm")

  // That's the 41 plain copies of the shops' letter, and Priya, Harold, Yusuf and Wendy.
  expect tab.is_visible("45 of 120 letters read")
  steps.select(tab, "The new street trees will give us shade and cleaner air.")
  tab.click("Supports: Street trees")

  // That adds the 63 plain copies of the cyclists' letter, and Tomasz, Aisha and Nadia.
  expect tab.is_visible("111 of 120 letters read")
  tab.click("Respondents")
  tab.click("Join the two with tomasz@example.org")
  expect tab.is_visible("119 respondents") and tab.count(css(".alike")) == 0
}

test "all that a writer wrote is drawn, and has to be reviewed" {
  tab = open_with(
    "From: Ada Obi\n> Remove the parking.\nPlease do not\n\nremove the parking. PS Mend the road.\nAda Obi"
  )
  expect tab.texts(css(".sentence.waiting"))
    == ["> Remove the parking.", "Please do not remove the parking.", "PS Mend the road."]
  expect tab.texts(css(".signature")) == ["Ada Obi"]
  for key in ["x", "j", "x", "j"] { tab.press(key) }
  expect statuses(tab) == ["1 own to read"]
  tab.press("x")
  expect statuses(tab) == ["Read"]
}

test "hundreds of pasted letters are all saved and counted" {
  set_time_limit(120s)
  letters = List.filled_by(400, i => "From: Resident {i}\nBuild it.")
  tab = open_preview(letters.join("\n") + " I ride.")
  tab.click("Add 400 letters")
  steps.add_issue(tab, "Lanes")
  tab.click("Supports: Lanes")
  tab.reload()
  expect totals(tab) == ["400", "400", "1", "399"]
  expect tab.texts(css(".camp h3")) == ["0 objectors", "400 supporters"]
}

test "every screen fits a phone" {
  set_time_limit(120s)
  tab = open_tab("/")
  tab.resize(360, 740)
  expect not tab.overflows_horizontally(css("html"))
  for button in ["Try 120 sample letters", "Shared wording", "Respondents", "Report"] {
    tab.click(button)
    expect not tab.overflows_horizontally(css("html"))
  }

  tab.click("Confirm contact details")
  expect not tab.overflows_horizontally(css("dialog[open]"))
  expect not tab.overflows_horizontally(css(".offers"))
}

test "a phone's larger buttons keep clear of the screen's top edge" {
  set_time_limit(120s)
  tab = test_tabs.open_blank_tab()
  tab.add_touch_screen()
  tab.resize(360, 740)
  tab.visit("/")
  steps.add_first(tab, "From: Ada\nNo.")
  top = tab.bounding_box(css("html")).y
  expect tab.bounding_boxes(css(".tools > button")).map(box => box.y - top) == List.filled(5, 12.0)
}

test "random use breaks nothing" {
  set_time_limit(120s)
  tab = steps.open_post()
  tab.run_random_steps(120)
}
