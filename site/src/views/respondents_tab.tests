import test_tabs { BrowserTab, becomes_true, css, open_tab }
import ../steps { add_issue, add_more, backup, open_with, remove_letter, start_over, totals }

with test_tabs

fn names(tab: BrowserTab) -> List<Text> { tab.texts(css(".person")) }

// Returns each respondent's letters, as in "1 3|2".
fn grouping(tab: BrowserTab) -> Text {
  tab.click("Respondents")
  List
    .filled_by(names(tab).size, row => {
      tab.texts(css("tbody tr:nth-child({row + 1}) .letters .link"))
        .join(" ")
        .replace("Letter ", "")
    })
    .join("|")
}

fn tick(tab: BrowserTab, row: Int) { tab.click(css("tbody tr:nth-child({row}) [type=checkbox]")) }

fn join_rows(tab: BrowserTab, first: Int, second: Int) {
  tab.click("Respondents")
  tick(tab, first)
  tick(tab, second)
  tab.click("Join 2 respondents")
}

// Returns how the objectors divide, and then each one's name and letters. Every letter is read.
fn objectors(tab: BrowserTab) -> List<Text> {
  counts = totals(tab)
  expect counts[0] == counts[3]
  tab.texts(css(".breakdown")) + tab.texts(css("tbody :is(th, td):nth-child(-n + 2)"))
}

test "counts and sharing follow a joining and a parting, and the letters stay read" {
  set_time_limit(240s)
  (ada, obi) = ("Ada Obi <ada@example.org>", "A. Obi, ada@example.org")
  two = "2 by campaign text only · 0 in own words only · 0 by both"
  one = "0 by campaign text only · 1 in own words only · 0 by both"
  tab = open_with("From: {ada}\nI need my bay.\nFrom: {obi}\nI need my bay.")
  add_issue(tab, "Lanes")
  tab.click("Objects: Lanes")
  tab.click("Respondents")
  expect tab.texts(css(".alike > *"))
    == ["Same email address: ada@example.org", "{ada} (letter 1)", "{obi} (letter 2)"]
  expect objectors(tab) == [two, obi, "2", ada, "1"]
  tab.click("Respondents")
  tab.click("Join the two with ada@example.org")
  expect tab.count(css(".alike")) == 0
  expect objectors(tab) == [one, ada, "1, 2"]
  add_more(tab, "From: {obi}\nI need my bay.")
  expect tab.is_visible("Counted as {ada}.")
  expect objectors(tab) == [one, ada, "1, 2, 3"]
  tab.click("Respondents")
  tab.click("Part letter 2")
  tab.reload()
  expect objectors(tab) == [two, obi, "2", ada, "1, 3"]
}

test "namesakes are parted, the unnamed are joined, and a backup keeps both" {
  set_time_limit(240s)
  tab = open_with("From: John Smith\nYes.\nFrom: John Smith\nNo.")
  tab.click("Respondents")
  tab.click("Part letter 2")
  tab.click("Undo")
  expect grouping(tab) == "1 2"
  tab.click("Redo")
  add_more(tab, "From: John Smith\nYes.\nFrom: Anonymous\nNo.")
  expect grouping(tab) == "1 3|2|4"
  join_rows(tab, 3, 2)
  expect grouping(tab) == "1 3|2 4" and names(tab) == ["John Smith", "John Smith"]
  add_more(tab, "From: Anonymous\nNo.")

  saved = backup(tab)
  start_over(tab)
  steps.open_backup(tab, "consultation.json", saved)
  expect becomes_true(5s, () => tab.is_visible("0 of 5 letters read"))
  expect grouping(tab) == "1 3|2 4|5" and names(tab)[2] == "Unnamed (letter 5)"
}

test "a removed letter leaves the others joined, and nothing of itself" {
  set_time_limit(240s)
  tab = open_with(
    "From: Ada Obi\nI object.\nFrom: A. Obi\nI object.\nFrom: Mrs Quill\nI object.\n\n9 Larch Way"
  )
  steps.label(tab, "Mrs Quill", "9 Larch Way", "Mark as contact details")
  join_rows(tab, 1, 3)
  join_rows(tab, 1, 2)
  tab.click("Letter 3")
  remove_letter(tab)
  expect grouping(tab) == "1 2"
  kept = (steps.stored(tab) + backup(tab)).lower_ascii()
  expect kept.contains("obi") and not kept.contains("quill") and not kept.contains("larch")
  tab.click("Undo")
  expect grouping(tab) == "1 2 3" and tab.texts(css("tbody .details li")) == ["9 Larch Way"]
}

test "a search finds any sender or contact details, and keeps what's ticked" {
  set_time_limit(240s)
  tab = open_with("From: Ada\nYes.\n\n4 Elm Row\nFrom: Ben\nNo.\nFrom: Anon, Mill Street\nNo.")
  steps.label(tab, "Ada", "4 Elm Row", "Mark as contact details")
  tab.click("Respondents")
  for (query, name) in [("ELM", "Ada"), ("mill", "Unnamed (letter 3)")] {
    tab.type("Search respondents", query)
    expect becomes_true(5s, () => names(tab) == [name])
    tick(tab, 1)
  }

  expect tab.is_visible("Ada · Unnamed (letter 3)")
  tab.click("Join 2 respondents")
  expect names(tab) == ["Ada"] and tab.is_visible("2 respondents")
}

test "a tab that missed a change keeps it, and joins no letters that have been replaced" {
  set_time_limit(240s)
  tab = open_with("From: Ada\nNo.\nFrom: Ben\nNo.\nFrom: Cy\nNo.\nFrom: Cy\nNo.")
  before = tab.stored(:unsent, "letters") else panic("the letters should be saved")
  tab.click("Respondents")
  tab.click("Part letter 4")
  parted = tab.stored(:unsent, "letters") else panic("the parting should be saved")
  (missed, expected) = each((parted, "1 2|3|4"), (parted.replace("Ben", "Di"), "1|2|3|4"))
  tab.store(:unsent, "letters", before)
  tab.store(:unsent, "letters", missed, is_heard: false)
  join_rows(tab, 1, 2)
  expect grouping(open_tab("/")) == expected
}

test "nothing is joined or parted over unreadable work, or over another tab's" {
  set_time_limit(240s)
  tab = open_with("From: Ada\nNo.\nFrom: Ben\nNo.\nFrom: Ben\nNo.")
  if each(true, false) {
    tab.store(:unsent, "review", "nonsense")
  } else {
    tab.set_storage_full(true)
    add_issue(tab, "Lanes")
    tab.set_storage_full(false)
    add_more(open_tab("/"), "From: Cy\nYes.")
  }

  theirs = steps.stored(tab)
  join_rows(tab, 1, 2)
  tab.click("Part letter 3")
  expect steps.stored(tab) == theirs
}

test "an earlier build's work opens with the same respondents and read marks" {
  set_time_limit(120s)
  tab = open_tab("/")
  letters = ["Ada", "ADA", "Anon", "Anon", "Mill Street", "Mill Street"].map(
    sender => `{"sender":"` + sender + `","text":"No.\n\nAda"}`
  )
  numbered = List.filled_by(6, i => "[{i + 1},{letters[i]}]").join(",")
  tab.store(:unsent, "letters", `{"letters":[` + numbered + `],"next_id":7}`)
  tab.store(:unsent, "review", `{"verdicts":[[{"wording":"no"},[]]]}`)
  tab.reload()
  expect tab.is_visible("2 of 6 letters read") and grouping(tab) == "1 2|3|4|5 6"
}

test "many namesakes are pointed out together, and shown in the table to choose from" {
  set_time_limit(120s)
  smiths = List.filled_by(5, i => "From: John Smith, MB{i}\nNo.\n").join("")
  tab = open_with("From: Ada\nNo.\n{smiths}")
  tab.click("Respondents")
  expect tab.is_visible("and 2 more") and tab.texts(css(".likenesses button")) == ["Show"]
  tab.click("Show those with john smith")
  expect grouping(tab) == "2|3|4|5|6"
}

test "a phone's card has a part for contact details only if the respondent has some" {
  set_time_limit(120s)
  tab = open_with("From: Ada\nI object.\n\n4 Elm Row\nFrom: Ben\nYes.")
  steps.select(tab, "4 Elm Row")
  tab.click("Mark as contact details")
  tab.click("Respondents")
  expect tab.count(css("td:has(.details)")) == 2
  tab.resize(360, 740)
  expect tab.texts(css("td:has(.details)")) == ["4 Elm Row"]
}
