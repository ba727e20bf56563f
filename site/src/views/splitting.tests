import test_tabs { BrowserTab, css, open_tab }
import ../steps { add_issue, label, open_entry, open_with, select, selected, statuses }

with test_tabs

const lanes = "I support the lanes on Mill St."
const son = "{lanes} My son rides there."
const from_di = "From: Di\n{lanes} My shop is there."

// Ada and Ben share the wording, which is selected and labelled as supporting Lanes.
fn open_campaign(wording: Str, others: Str) -> BrowserTab {
  tab = open_with("From: Ada\n{wording}\nFrom: Ben\n{wording}\n{others}")
  add_issue(tab, "Lanes")
  tab.click("Supports: Lanes")
  tab
}

fn offered(tab: BrowserTab) -> List<Text> { tab.texts(css(".longer :is(button, li)")) }

// Returns the report's supporters, as in "3: 2 1 0" for campaign text, own words and both.
fn supporters(tab: BrowserTab) -> Text {
  tab.click("Report")
  texts = tab.texts(css(".camp.stance-support :is(h3, .breakdown)")).join(" ")
  tab.click("Letters")
  numbers = texts.words().list().filter(word => word.to_int() is not none)
  "{numbers[0]}: {numbers[1..].join(" ")}"
}

test "a campaign's sentence is split off, and the rest is its writer's remark" {
  set_time_limit(240s)
  tab = open_campaign(lanes, "From: Cy\n{son}")
  expect supporters(tab) == "2: 2 0 0" and offered(tab) == ["Split 1 passage"]
  tab.click("Split 1 passage")
  expect tab.is_visible("Split 1 passage.") and tab.count(css(".longer")) == 0
  expect supporters(tab) == "3: 3 0 0" and statuses(tab) == ["Read", "Read", "1 own to read"]
  label(tab, "Cy", "My son rides there.", "Supports: Lanes")
  expect supporters(tab) == "3: 2 0 1"
  tab.click("Report")
  expect tab.texts(css(".remarks q")) == ["My son rides there."]
}

test "passages are split at either end in one step, from a letter or the shared wording" {
  set_time_limit(240s)
  tab = open_campaign(
    "Please plant more trees.",
    """
      From: Di
      I live on Elm St. Please plant more trees.
      From: Eve
      Please plant more trees
      My street is bare
      From: Flo
      Please plant more trees. my street is bare.
      """,
  )
  tab.click(each("Letters", "Shared wording"))
  select(tab, "Please plant more trees.")
  tab.click("Split 3 passages")
  expect selected(tab) == "Please plant more trees." and supporters(tab) == "5: 5 0 0"
  expect statuses(tab)[2..] == ["1 own to read", "1 shared left", "1 shared left"]
  tab.click("Undo")
  expect supporters(tab) == "2: 2 0 0"
  tab.click("Redo")
  tab.reload()
  expect supporters(tab) == "5: 5 0 0"
}

test "a passage that's already reviewed is left whole, and the page says so" {
  set_time_limit(240s)
  tab = open_campaign(lanes, "From: Cy\n{son}\n{from_di}")
  label(tab, "Cy", son, "Comments: Lanes")
  open_entry(tab, "Ada")
  expect offered(tab) == ["Split 1 passage", "1 already reviewed"]
  tab.click("Split 1 passage")
  expect tab.is_visible("Split 1 passage. 1 was left whole.")
  expect tab.is_visible("1 passage is left whole:") and offered(tab) == ["1 already reviewed"]
  expect statuses(tab) == ["Read", "Read", "Read", "1 own to read"]
  tab.click("Report")
  expect tab.texts(css(".camp h3")) == ["0 objectors", "3 supporters", "1 commenter"]
}

test "nothing is offered for part of a word, the middle of a passage or a not" {
  set_time_limit(120s)
  tab = open_campaign(
    "Keep the park.",
    "From: Cy\nKeep the parking. it matters.\nFrom: Di\nI live on Elm St. Keep the park\nIt matters",
  )
  expect tab.count(css(".longer")) == 0
  steps.add_more(tab, "From: Eve\nPlease do not\nKeep the park.")
  open_entry(tab, "Ada")
  expect offered(tab) == ["1 with a “not” that may belong to both pieces"]
}

test "the wording stays selected, though a split moves it in its letter or among the campaigns" {
  set_time_limit(240s)
  rival = "Please keep every one of our bays. Our shops cannot do without them."
  tab = open_with("""
    From: Ada
    I live on Elm St. {lanes}

    And you? {lanes}
    From: Ben
    {lanes}
    From: Cy
    {lanes} My son rides there daily.
    From: Di
    {lanes} My son rides there daily.
    From: Eve
    {rival}
    From: Flo
    {rival}
    """)
  if each(true, false) {
    tab.click("Shared wording")
    open_entry(tab, "Other shared wording")
  }

  select(tab, lanes)
  tab.click("Split 3 passages")
  expect selected(tab) == lanes
  tab.press("x")
  expect tab.attribute("Raises no issue", "aria-pressed") == "true"
}

test "sixty of 400 letters are split in one step" {
  set_time_limit(240s)
  letters = List.filled_by(400, i => {
    "From: Resident {i}\nI support Option B.{if i >= 340 { " I ride {i} miles." } else { "" }}"
  })

  tab = open_tab("/")
  tab.click("Paste letters")
  tab.paste("Letters to add", letters.join("\n"))
  tab.click("Add 400 letters")
  add_issue(tab, "Option B")
  tab.click("Supports: Option B")
  expect supporters(tab) == "340: 340 0 0"
  tab.click("Split 60 passages")
  expect supporters(tab) == "400: 400 0 0"
  tab.click("Report")
  expect tab.texts(css(".stats dd")) == ["400", "400", "60", "340"]
}
