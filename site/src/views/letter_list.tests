import test_tabs { css }
import ../steps { open_post }

with test_tabs

test "the list can be narrowed by what's left to do, and by a search" {
  tab = open_post()
  tab.click("Supports: Lanes")
  tab.click("Unread")
  expect tab.texts(css(".entry .name")) == ["Ada", "Ben", "Cy", "Di"]
  tab.click("Own words")
  expect tab.texts(css(".entry .name")) == ["Ben", "Cy", "Di"]
  tab.type("Search letters", "MORE TREES ")
  expect tab.texts(css(".entry .name")) == ["Ben", "Cy"]
  tab.type("Search letters", "ada")
  expect tab.is_visible("No letters match.")
  tab.click("All")
  expect tab.texts(css(".entry .name")) == ["Ada", "ADA"]
  expect tab.is_visible("1 of 5 letters read")
}
