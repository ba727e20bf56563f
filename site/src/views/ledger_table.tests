import test_tabs { css }
import ../steps { open_report }

with test_tabs

test "the table and the spreadsheets name those who were counted" {
  set_time_limit(120s)
  tab = open_report()
  expect tab.texts(css("tbody .link"))
    == ["Ada", "Ada", "Ben", "Ben", "Cy", "Cy", "Di", "Eve", "Flo"]
  expect tab.texts(css("tbody tr:nth-child(5) :is(th, td)"))
    == ["Cy", "3", "Lanes", "Objects", "Own words only"]

  tab.click("Totals (CSV)")
  tab.click("Names (CSV)")
  [totals, names] = tab.downloads() else panic("there should be two files")
  expect totals.body.starts_with("\u{feff}")
  expect totals.text().lines() == [
    "Issue,Stance,Respondents,Campaign text only,Own words only,Both",
    "Lanes,Supports,4,3,0,1",
    "Lanes,Objects,2,0,2,0",
    "Lanes,Comments,0,0,0,0",
    "Trees,Supports,3,3,0,0",
    "Trees,Objects,0,0,0,0",
    "Trees,Comments,0,0,0,0",
  ]
  expect names.text().lines() == [
    "Respondent,Issue,Stance,Wording,Original remarks,Letters",
    "Ada,Lanes,Supports,Campaign text only,,\"1, 5\"",
    "Ben,Lanes,Supports,Campaign text and own words,My son rides to school.,2",
    "Eve,Lanes,Supports,Campaign text only,,6",
    "Flo,Lanes,Supports,Campaign text only,,7",
    "Cy,Lanes,Objects,Own words only,I do not support the new cycle lanes.,3",
    "Di,Lanes,Objects,Own words only,The lanes would ruin my shop.,4",
    "Ada,Trees,Supports,Campaign text only,,\"1, 5\"",
    "Ben,Trees,Supports,Campaign text only,,2",
    "Cy,Trees,Supports,Campaign text only,,3",
  ]

  tab.click(css("tbody .link", text: "Di"))
  expect tab.texts(css("h1")) == ["Di"]
}
