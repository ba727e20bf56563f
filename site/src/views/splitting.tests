import test_tabs { BrowserTab, becomes_true, css, open_tab }
import ../steps {
  add_issue, camps, label, miss, open_entry, open_preview, open_with, remove_letter, select,
  selected, statuses, totals,
}

with test_tabs

const lanes = "I support the lanes on Mill St."
const son = "{lanes} My son rides there."
const from_di = "From: Di\n{lanes} My shop is there."

// Ada and Ben share the wording, which is selected and labelled as supporting Lanes.
fn open_campaign(wording: Str, others: Str) -> BrowserTab {
  tab = open_with("From: Ada\n{wording}\nFrom: Ben\n{wording}\n{others}")
  add_issue(tab, "Lanes")
  tab.click("Supports: Lanes")
  tab
}

fn offered(tab: BrowserTab) -> List<Text> { tab.texts(css(".longer :is(button, li)")) }

// Returns the report's supporters, as in "3: 2 1 0" for campaign text, own words and both.
fn supporters(tab: BrowserTab) -> Text {
  tab.click("Report")
  texts = tab.texts(css(".camp.stance-support :is(h3, .breakdown)")).join(" ")
  tab.click("Letters")
  numbers = texts.words().list().filter(word => word.to_int() is not none)
  "{numbers[0]}: {numbers[1..].join(" ")}"
}

test "a campaign's sentence is split off, and the rest is its writer's remark" {
  set_time_limit(240s)
  tab = open_campaign(lanes, "From: Cy\n{son}")
  expect supporters(tab) == "2: 2 0 0" and offered(tab) == ["Split 1 passage"]
  tab.click("Split 1 passage")
  expect tab.is_visible("Split 1 passage.") and tab.count(css(".longer")) == 0
  expect supporters(tab) == "3: 3 0 0" and statuses(tab) == ["Read", "Read", "1 own to read"]
  label(tab, "Cy", "My son rides there.", "Supports: Lanes")
  expect supporters(tab) == "3: 2 0 1"
  tab.click("Report")
  expect tab.texts(css(".remarks q")) == ["My son rides there."]
}

test "passages are split at either end in one step, from a letter or the shared wording" {
  set_time_limit(240s)
  tab = open_campaign(
    "Please plant more trees.",
    """
      From: Di
      I live on Elm St. Please plant more trees.
      From: Eve
      Please plant more trees
      My street is bare
      From: Flo
      Please plant more trees. my street is bare.
      """,
  )
  tab.click(each("Letters", "Shared wording"))
  select(tab, "Please plant more trees.")
  tab.click("Split 3 passages")
  expect selected(tab) == "Please plant more trees." and supporters(tab) == "5: 5 0 0"
  expect statuses(tab)[2..] == ["1 own to read", "1 shared left", "1 shared left"]
  tab.click("Undo")
  expect supporters(tab) == "2: 2 0 0"
  tab.click("Redo")
  tab.reload()
  expect supporters(tab) == "5: 5 0 0"
}

test "a passage that's already reviewed is left whole, and the page says so" {
  set_time_limit(240s)
  tab = open_campaign(lanes, "From: Cy\n{son}\n{from_di}")
  label(tab, "Cy", son, "Comments: Lanes")
  open_entry(tab, "Ada")
  expect offered(tab) == ["Split 1 passage", "1 already reviewed"]
  tab.click("Split 1 passage")
  expect tab.is_visible("Split 1 passage. 1 was left whole.")
  expect tab.is_visible("1 passage is left whole:") and offered(tab) == ["1 already reviewed"]
  expect statuses(tab) == ["Read", "Read", "Read", "1 own to read"]
  tab.click("Report")
  expect tab.texts(css(".camp h3")) == ["0 objectors", "3 supporters", "1 commenter"]
}

test "nothing is offered for part of a word, the middle of a passage or a not" {
  set_time_limit(120s)
  tab = open_campaign(
    "Keep the park.",
    "From: Cy\nKeep the parking. it matters.\nFrom: Di\nI live on Elm St. Keep the park\nIt matters",
  )
  expect tab.count(css(".longer")) == 0
  steps.add_more(tab, "From: Eve\nPlease do not\nKeep the park.")
  open_entry(tab, "Ada")
  expect offered(tab) == ["1 with a “not” that may belong to both pieces"]
}

test "a doubter's sentence isn't split into two that others wrote" {
  set_time_limit(240s)
  (claimed, doubt) = ("Mill Street needs cycle lanes.", "I am not convinced.")
  tab = open_campaign(
    claimed,
    "From: Di\n{doubt}\nFrom: Eve\n{doubt}\nFrom: Cy\nI am not convinced{each(" ", "\n")}{claimed}",
  )
  label(tab, "Di", doubt, "Objects: Lanes")
  for name in ["Ada", "Di"] {
    open_entry(tab, name)
    expect offered(tab) == ["1 with a “not” that may belong to both pieces"]
    expect tab.is_visible("1 passage is left whole:")
  }

  expect camps(tab) == ["2 objectors", "2 supporters"] and statuses(tab)[4] == "1 own to read"
}

test "objectors whose sentences end with a campaign's words are left whole" {
  set_time_limit(240s)
  others = [
    "I oppose the plan to remove the parking.",
    "I oppose any plan to\nremove the parking.",
    "Do not let the Highways Dept. remove the parking.",
    "Please don't (why would you?) remove the parking.",
    "Remove the parking\nIt blocks the view",
    "Remove the parking. it is ugly.",
    "I do not park on Elm St. Remove the parking.",
  ]
  tab = open_campaign("Remove the parking.", others.map(text => "---\n{text}\n").join(""))
  expect offered(tab) == [
    "Split 3 passages",
    "2 with a “not” that may belong to both pieces",
    "2 with neither a stop nor a line break before a capital where the pieces meet",
  ]
  expect tab.is_visible("4 passages are left whole:")
  tab.click("Split 3 passages")
  expect supporters(tab) == "5: 5 0 0"
}

test "a whole sentence with a not is split off at an ellipsis" {
  set_time_limit(240s)
  tab = open_campaign("Do not close it.", "From: Cy\nDo not close it... My shop is there.")
  expect offered(tab) == ["Split 1 passage"]
  tab.click("Split 1 passage")
  expect supporters(tab) == "3: 3 0 0" and statuses(tab)[2] == "1 own to read"
}

test "an ellipsis won't do if nobody ended the wording with a stop, or the rest has a not" {
  set_time_limit(240s)
  (wording, rest) =
    each(("Do not close it", "My shop is there."), ("Do not close it.", "My shop has no bay."))
  tab = open_campaign(wording, "From: Cy\nDo not close it... {rest}")
  expect offered(tab) == ["1 with a “not” that may belong to both pieces"]
  expect supporters(tab) == "2: 2 0 0"
}

test "an earlier build's split stays, though it wouldn't be offered now" {
  set_time_limit(120s)
  tab = open_tab("/")
  letters = `{"letters":[[1,{"sender":"Cy","text":"I say remove the parking."}]],"next_id":2,`
    + `"splits":[[1,{"i say remove the parking":{"after":2}}]]}`
  tab.store(:unsent, "letters", letters)
  tab.reload()
  steps.add_more(tab, "From: Di\nYes.")
  remove_letter(tab)
  expect sentences(tab) == ["I say", "remove the parking."]
}

test "the wording stays selected, though a split moves it in its letter or among the campaigns" {
  set_time_limit(240s)
  rival = "Please keep every one of our bays. Our shops cannot do without them."
  tab = open_with("""
    From: Ada
    I live on Elm St. {lanes}

    And you? {lanes}
    From: Ben
    {lanes}
    From: Cy
    {lanes} My son rides there daily.
    From: Di
    {lanes} My son rides there daily.
    From: Eve
    {rival}
    From: Flo
    {rival}
    """)
  if each(true, false) {
    tab.click("Shared wording")
    open_entry(tab, "Other shared wording")
  }

  select(tab, lanes)
  tab.click("Split 3 passages")
  expect selected(tab) == lanes
  tab.press("x")
  expect tab.attribute("Raises no issue", "aria-pressed") == "true"
}

test "sixty of 400 letters are split in one step" {
  set_time_limit(240s)
  letters = List.filled_by(400, i => {
    "From: Resident {i}\nI support Option B.{if i >= 340 { " I ride {i} miles." } else { "" }}"
  })

  tab = open_preview(letters.join("\n"))
  tab.click("Add 400 letters")
  add_issue(tab, "Option B")
  tab.click("Supports: Option B")
  expect supporters(tab) == "340: 340 0 0"
  tab.click("Split 60 passages")
  expect supporters(tab) == "400: 400 0 0"
  expect totals(tab) == ["400", "400", "60", "340"]
}

// Returns the page with Cy's passage split, and his letter open.
fn open_split() -> BrowserTab {
  tab = open_campaign(lanes, "From: Cy\n{son}")
  tab.click("Split 1 passage")
  open_entry(tab, "Cy")
  tab
}

fn sentences(tab: BrowserTab) -> List<Text> { tab.texts(css(".sentence")) }

test "a passage that's put together is left whole, and a later one waits to be asked for" {
  set_time_limit(240s)
  tab = open_split()
  tab.click("Put it together again")
  expect selected(tab) == son and tab.count(css(".split-from")) == 0
  expect supporters(tab) == "2: 2 0 0" and statuses(tab)[2] == "1 own to read"
  open_entry(tab, "Ada")
  expect offered(tab) == ["1 put together again"]
  steps.add_more(tab, from_di)
  open_entry(tab, "Ada")
  expect supporters(tab) == "2: 2 0 0"
  tab.click("Split 1 passage")
  expect supporters(tab) == "3: 3 0 0"

  other = open_tab("/", browser: "other")
  steps.open_backup(other, "consultation.json", steps.backup(tab))
  expect becomes_true(5s, () => other.is_visible("2 of 4 letters read"))
  expect supporters(other) == "3: 3 0 0"
  open_entry(other, "Cy")
  expect sentences(other) == [son]
  open_entry(other, "Ada")
  expect offered(other) == ["1 put together again"]
}

test "either piece puts it together, even as contact details, in one step that's saved" {
  set_time_limit(240s)
  tab = open_split()
  if each(true, false) { select(tab, lanes) } else { tab.click("Mark as contact details") }
  expect tab.texts(css(".split-from q")) == [son]
  before = steps.stored(tab)
  tab.click("Put it together again")
  tab.click("Undo")
  expect steps.stored(tab) == before
  tab.click("Redo")
  tab.reload()
  expect sentences(tab) == [son] and statuses(tab)[2] == "1 own to read"
}

test "a split outlasts other changes, and goes with its own letter until Undo" {
  set_time_limit(240s)
  tab = open_split()
  open_entry(tab, "Ben")
  remove_letter(tab)
  expect supporters(tab) == "2: 2 0 0"
  open_entry(tab, "Cy")
  tab.click("Edit letter")
  expect tab.value("Text") == son
  tab.type("Text", "{son}\n\nI hope this helps.")
  tab.click("Save")
  expect supporters(tab) == "2: 2 0 0" and statuses(tab) == ["Read", "2 own to read"]
  label(tab, "Cy", "My son rides there.", "Comments: Lanes")
  remove_letter(tab)
  for kept in [steps.backup(tab), steps.stored(tab)] {
    expect kept.contains(lanes) and not kept.contains("rides")
  }

  tab.click("Undo")
  open_entry(tab, "Cy")
  expect sentences(tab) == [lanes, "My son rides there.", "I hope this helps."]
}

test "a tab that missed another's label or removal splits and stores nothing of that passage" {
  set_time_limit(240s)
  tab = open_campaign(lanes, "From: Cy\n{son}\n{from_di}")
  slot = each("review", "letters")
  miss(tab, slot, () => {
    other = open_tab("/")
    open_entry(other, "Cy")
    if slot == "review" {
      for button in ["Comments: Lanes", "Objects: Lanes"] { other.click(button) }
    } else {
      remove_letter(other)
    }
  })

  tab.click("Split 2 passages")
  expect tab.is_visible(
    if slot == "review" { "Split 1 passage. 1 was left whole." } else { "Split 1 passage." }
  )
  expect tab.stored(:unsent, "letters")?.contains("st my son") == false
  expect tab.stored(:unsent, "letters")?.contains("st my shop") == true
}

test "nothing is split or put together over unreadable work" {
  set_time_limit(240s)
  tab = open_split()
  steps.add_more(tab, from_di)
  open_entry(tab, "Cy")
  select(tab, lanes)
  tab.store(:unsent, "review", "nonsense")
  damaged = steps.stored(tab)
  for button in ["Split 1 passage", "Put it together again"] { tab.click(button) }
  expect steps.stored(tab) == damaged
}

test "a passage is split and put together on a phone" {
  set_time_limit(240s)
  tab = open_campaign(lanes, "From: Cy\n{son}")
  tab.resize(360, 740)
  tab.click("Split 1 passage")
  open_entry(tab, "Cy")
  expect sentences(tab) == [lanes, "My son rides there."]
  expect not tab.overflows_horizontally(css("html"))
    and not tab.overflows_horizontally(css(".inspector"))
  tab.click("Put it together again")
  expect sentences(tab) == [son]
}
