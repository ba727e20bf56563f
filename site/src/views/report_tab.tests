import test_tabs { css }
import ../steps { add_issue, label, open_report, open_with, selected, totals }

with test_tabs

test "the report counts respondents once, and keeps campaign text apart from remarks" {
  set_time_limit(120s)
  tab = open_report()
  expect totals(tab) == ["7", "6", "3", "6"]
  expect tab.is_visible("Provisional: 1 letter has sentences left to review.")
  expect tab.texts(css(".camp h3"))
    == ["2 objectors", "4 supporters", "0 objectors", "3 supporters"]
  expect tab.texts(css(".breakdown")) == [
    "0 by campaign text only · 2 in own words only · 0 by both",
    "3 by campaign text only · 0 in own words only · 1 by both",
    "3 by campaign text only · 0 in own words only · 0 by both",
  ]
  expect tab.texts(css(".campaign-text q"))
    == ["I support the new cycle lanes.", "Please plant more trees along the street."]
  expect tab.texts(css(".campaign-text .link")) == ["4 respondents", "3 respondents"]
  expect tab.texts(css(".remarks q")) == [
    "I do not support the new cycle lanes.",
    "The lanes would ruin my shop.",
    "My son rides to school.",
  ]
  expect tab.texts(css(".remarks .link")) == ["Cy", "Di", "Ben"]

  // Ben alone makes up the part for both, so it's the width of one respondent.
  expect tab.texts(css(".bar b")) == ["2", "4", "0", "3"]
  one = tab.bounding_box(css(".bar.stance-support .from-both")).width
  expect tab.bounding_boxes(css(".bar i")).map(part => (part.width / one).to_fixed(1))
    == ["2.0", "1.0", "3.0", "3.0"]

  tab.click(css(".remarks .link", text: "Ben"))
  expect selected(tab) == "My son rides to school."
}

test "someone on both sides is pointed out, and a finished report isn't provisional" {
  set_time_limit(120s)
  tab = open_report()
  tab.click("Letters")
  label(tab, "Di", "Thanks for listening.", "Supports: Lanes")
  tab.click("Report")
  expect tab.is_visible("1 respondent is counted on both sides.")
  expect tab.count(css(".report .alert")) == 0
}

test "keys label nothing while the report hides the letter" {
  tab = open_with("No.")
  tab.click("Report")
  tab.press("x")
  expect totals(tab) == ["1", "1", "1", "0"]
  expect tab.has_text(css(".empty"), "There's nothing to count yet.")
}

test "a long list of remarks unfolds" {
  tab = open_with("One. Two. Three. Four. Five.")
  add_issue(tab, "Lanes")
  for _ in 0..5 {
    tab.click("Comments: Lanes")
    tab.press("j")
  }

  tab.click("Report")
  expect tab.is_visible("1 commenter") and not tab.is_visible("Five.")
  tab.click("Show all 5")
  expect tab.is_visible("Five.")
}
