import test_tabs { css, open_tab }
import ./steps { open_entry, open_with, post, statuses }

with test_tabs

test "shared wording is dimmed, and a writer's own sentence stands out" {
  tab = open_with(post)
  tab.reload()
  expect statuses(tab)
    == ["2 shared left", "1 own to read", "1 own to read", "2 own to read", "1 shared left"]
  open_entry(tab, "Ben")
  expect tab.is_visible("Letter 2 · 1 own sentence · 2 shared")
  expect tab.texts(css(".sentence.own")) == ["My son rides to school."]
  expect tab.texts(css(".sentence.shared"))
    == ["I support the new cycle lanes!", "Please plant more trees along the street."]
  expect tab.count(css("[aria-current] .strip > .own")) == 1
  expect tab.count(css("[aria-current] .strip > .own.waiting:nth-child(2)")) == 1
}

test "in the sample, one label finishes every plain copy of a campaign" {
  tab = open_tab("/")
  tab.click("Try 120 sample letters")

  // That's the 41 plain copies of the shops' letter, and Priya, Harold, Yusuf and Wendy.
  expect tab.is_visible("45 of 120 letters read")
  steps.select(tab, "The new street trees will give us shade and cleaner air.")
  tab.click("Supports: Street trees")

  // That adds the 63 plain copies of the cyclists' letter, and Tomasz, Aisha and Nadia.
  expect tab.is_visible("111 of 120 letters read")
}

test "every screen fits a phone" {
  tab = open_tab("/")
  tab.resize(360, 740)
  expect not tab.overflows_horizontally(css("html"))
  for button in ["Try 120 sample letters", "Shared wording", "Report"] {
    tab.click(button)
    expect not tab.overflows_horizontally(css("html"))
  }
}

test "random use breaks nothing" {
  set_time_limit(120s)
  tab = steps.open_post()
  tab.run_random_steps(120)
}
