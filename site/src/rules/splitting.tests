import ./erasing { forget_unused }
import ./helpers { for_lanes, inbox_of, passage_of, passages_of, review_of, words }
import ./lead_ins { Listing }
import ./tally { voices }

const lanes = "I support the lanes on Mill St."
const son = "{lanes} My son rides there."

// Ada and Ben share the wording. The others are numbered from 3.
fn campaign(wording: Str, others: [Str]) -> Inbox {
  letters: List<Text> = ["Ada: {wording}", "Ben: {wording}"]
  inbox_of((letters + others.map(it => Text(it))).map(it => it[..]))
}

fn outcomes(wording: Str, received: Inbox, decided: Review) -> List<Obstacle?> {
  candidates_for(passage_of(wording), received, Corpus(received), decided).map(it => it.obstacle)
}

fn split(edit received: Inbox, wording: Str) {
  split_off(edit received, Corpus(received), review_of([]), passage_of(wording))
}

test "wording is split off either end, as its words are compared, and just once" {
  (text, expected) = each(
    ("I live on Elm St. Please plant more trees.", "I live on Elm St.|Please plant more trees."),
    ("Please plant more trees\nMy street is bare", "Please plant more trees|My street is bare"),
    ("PLEASE plant  more trees! ours is bare.", "PLEASE plant more trees!|ours is bare."),
    ("Please plant more trees ... soon", "Please plant more trees ...|soon"),
    (
      "Please plant more trees. yes please plant more trees",
      "Please plant more trees.|yes please plant more trees",
    ),
  )
  var received = campaign("Please plant more trees.", ["Cy: {text}"])
  split(edit received, "Please plant more trees.")
  expect passages_of(received)[2] == expected
}

test "part of a word, the middle of a passage, a comma and unshared wording offer nothing" {
  received = campaign("Keep the park.", [
    "Cy: Keep the parking. it matters.",
    "Di: I live on Elm St. Keep the park\nIt matters",
    "Eve: Upkeep the park.",
    "Flo: Keep the park, please. Keep the park .",
    "Gus: It matters. It matters a lot.",
  ])
  expect outcomes(each("Keep the park.", "It matters."), received, review_of([])) == []
}

test "a not that may belong to the shared wording keeps its label away" {
  (wording, text) = each(
    ("Remove the parking.", "Do not remove the parking."),
    ("Remove the parking.", "Please don’t\n\nRemove the parking."),
    ("Remove the parking.", "Nobody wants you to\nRemove the parking."),
    ("Remove the parking.", "Please do NOT! remove the parking."),
    ("Remove the parking.", "Never ever... Remove the parking."),
    ("Remove the parking.", "Never ever . . . Remove the parking."),
    ("Remove the parking.", "Do not, e.g. Remove the parking."),
    ("Remove the parking.", "Do not on Mill St. remove the parking."),
    ("Remove the parking.", "Remove the parking\nIs what I would never say."),
    ("Remove the parking.", "Remove the parking. Not!"),
    ("Remove the parking.", "Remove the parking. - NOT"),
    ("Remove the parking.", "Remove the parking. never."),
    (lanes, "{lanes} Not really."),
    (lanes, "{lanes} but not that much."),
    ("No.", "No more parking."),
    ("I do not agree.", "I do not agree the lanes are safe."),
    ("I do not want:", "I do not want:\nMore trees."),
    ("We do not want", "We do not want\nMore trees."),
    ("We do not want...", "We do not want... More trees."),
    ("Not at all.", "I support the plan\nNot at all."),
    ("Do not close it.", "Do not close it... Ⓐ my shop is there."),
    ("Plant trees.", "Plant trees. my street has no shade."),
    ("Do not close it.", "Do not close it\nMy shop is there"),
    ("Do not close Mill St.", "Do not close Mill St\nMy shop is there"),
    ("Do not close it.", "My shop is there\nDo not close it"),
  )
  var received = campaign(wording, ["Cy: {text}"])
  decided = review_of([(wording, for_lanes)])
  expect outcomes(wording, received, decided) == [:negation]
  split(edit received, wording)
  expect voices(Corpus(received), decided, for_lanes).size == 2 and received.splits.is_empty()
}

test "a not that stays in its own sentence stops no split" {
  (wording, text) = each(
    (lanes, "{lanes} My son does not drive."),
    (lanes, "{lanes} No one is safe there."),
    ("I support Option B.", "I support Option B. I don't drive."),
    ("Plant trees.", "I do not live on Elm St. Plant trees."),
    ("Do not close Mill St.", "Do not close Mill St. My shop is there."),
  )
  expect outcomes(wording, campaign(wording, ["Cy: {text}"]), review_of([])) == [none]
}

test "with no not, a stop is enough, and so is a line break before a capital" {
  (text, is_split) = each(
    ("Why wait? plant trees.", true),
    ("I say (why wait?) plant trees.", true),
    ("We need “shade!” plant trees.", true),
    ("My street\nis bare\r\nPlant\ntrees.", true),
    ("Plant trees\nÉva likes them.", true),
    ("Plant trees Éva likes them.", false),
    ("I would hate\nyou to Plant\nTrees.", false),
    ("I would hate you to\n\nplant trees.", false),
    ("I oppose this: Plant trees.", false),
    ("I oppose lanes, etc., plant trees.", false),
    ("Plant trees\n20 miles away.", false),
    ("Plant trees… elsewhere.", false),
  )
  expect outcomes("Plant trees.", campaign("Plant trees.", ["Cy: {text}"]), review_of([]))
    == [if is_split { none } else { some(Obstacle.unbroken) }]
}

test "a piece keeps its line breaks, and so can be split at one" {
  var received =
    campaign(lanes, ["Cy: {lanes} Plant trees\nSoon", "Di: Plant trees.", "Eve: Plant trees."])
  split(edit received, lanes)
  split(edit received, "Plant trees.")
  expect passages_of(received)[2] == "{lanes}|Plant trees|Soon"
}

test "a split isn't made if it would reach the same words where they have no break" {
  (other, obstacle) =
    each(("Plant trees Soon", some(Obstacle.unbroken)), ("Plant trees\nSoon", none))
  var received = campaign(lanes, [
    "Cy: Plant trees\nSoon. {lanes} {other}",
    "Di: Plant trees.",
    "Eve: Plant trees.",
  ])
  split(edit received, "Plant trees.")
  expect outcomes(lanes, received, review_of([])) == [obstacle]

  signed = campaign("Save Us", ["Save Us Now: Save Us\nNow! Do. Save Us Now"])
  expect outcomes("Save Us", signed, review_of([])) == [:treated_apart]
}

test "what the officer chose for a passage, or for the wording in its letter, leaves it whole" {
  var received = campaign(lanes, ["Cy: {son} {lanes}", "Di: {lanes} My shop is there."])
  var decided = review_of([])
  obstacle = each(Obstacle.reviewed, Obstacle.marked, Obstacle.set_apart, Obstacle.treated_apart)
  text = if obstacle == :treated_apart { lanes } else { son }
  if obstacle == :reviewed {
    decided.mark_reviewed(passage_of(son))
  } else if obstacle == :marked or (obstacle == :treated_apart and each(true, false)) {
    received.mark(words(3, text), :details)
  } else {
    received.set_apart(Apart.of(passage_of(text), 3))
  }

  expect outcomes(lanes, received, decided) == [obstacle, none]
  split_off(edit received, Corpus(received), decided, passage_of(lanes))
  expect passages_of(received)[2..] == ["{son}|{lanes}", "{lanes}|My shop is there."]
}

test "a copy under a not is left whole, and so are that letter's others" {
  received = campaign(lanes, ["Cy: {son} I do not say:\n- this.\n{son}", "Di: {son} {son}"])
  expect outcomes(lanes, received, review_of([])) == [:listed, :listed, none, none]
}

test "so is one that has another lead-in between it and the not" {
  list = "I do not want:\n- Vans.\n"
  received = campaign("{list}{lanes}", ["Cy: {list}{son}", "Di: {list}I want:\n- Trees.\n{son}"])
  shared = Passage(wording_of(lanes), Listing { nots: 1 })
  expect candidates_for(shared, received, Corpus(received), review_of([])).map(it => it.obstacle)
    == [none, :listed]
}

test "wording isn't split off to become a signature, and so escape its label" {
  text = "I object\nSave The Bays"
  received = campaign("Save The Bays", ["Save The Bays: {text}", "Di: {text}"])
  expect outcomes("Save The Bays", received, review_of([])) == [:treated_apart, none]
}

test "a passage that's put together is as it was, and is left whole" {
  var received = campaign(lanes, ["Cy: {son}"]), decided = review_of([(lanes, for_lanes)])
  received.mark(words(3, son), :not_details)
  before = (received, decided)
  split(edit received, lanes)
  received.set_apart(Apart.of(passage_of(lanes), 3))
  received.mark(words(3, "My son rides there."), :details)
  for piece in Corpus(received).responses[2].written { decided.mark_reviewed(piece.passage) }
  forget_unused(edit received, edit decided)

  put_together(edit received, words(3, son))
  forget_unused(edit received, edit decided)
  expect outcomes(lanes, received, decided) == [:put_together]
  received.keep_splits_only(Set())
  expect (received, decided) == before
}

test "a piece that's split again is put together by itself, or with its whole passage" {
  rest = "I live on Elm St. Plant trees."
  var received = campaign(lanes, ["Cy: {lanes} {rest}", "Di: Plant trees.", "Eve: Plant trees."])
  var decided = review_of([])
  split(edit received, lanes)
  split(edit received, "Plant trees.")
  expect passages_of(received)[2] == "{lanes}|I live on Elm St.|Plant trees."
  (whole, expected) = each((rest, "{lanes}|{rest}"), ("{lanes} {rest}", "{lanes} {rest}"))
  put_together(edit received, words(3, whole))
  forget_unused(edit received, edit decided)
  expect passages_of(received)[2] == expected
  expect outcomes("Plant trees.", received, decided) == [:put_together]
}

test "putting together what isn't split stores none of its words" {
  var received = campaign(lanes, [])
  put_together(edit received, words(each(1, 3), son))
  expect received.splits.is_empty()
}
