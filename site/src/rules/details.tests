import ./apart { Apart }
import ./erasing { forget_unused }
import ./helpers { for_lanes, for_trees, inbox_of, passage_of, review_of, words }
import ./letter { Letter }
import ./progress { statuses_of }
import ./tally { Tally, voices }

fn mark(edit received: Inbox, decided: Review, chosen: [Words]) {
  confirm(edit received, Corpus(received), decided, Map.of(chosen, it => (it, Mark.details)))
}

fn said(received: Inbox) -> List<Text> {
  Corpus(received).responses.map(response => response.sentences.map(it => it.text).join("|"))
}

test "a mark is for one letter, and leaves the other copy its writer's own" {
  slogan = "Traders For Parking"
  var received = inbox_of(["Ada: I object.\n\n{slogan}", "Ben: I object.\n\n{slogan}"])
  mark(edit received, review_of([]), [words(1, slogan)])
  expect statuses_of(Corpus(received), review_of([])).values() == [:shared_left(1), :own_left(1)]

  decided = review_of([(slogan, for_lanes)])
  mark(edit received, decided, [words(2, slogan), words(1, "I object.")])
  expect said(received) == ["I object.", "I object.|{slogan}"]
  expect Tally.of(voices(Corpus(received), decided, for_lanes))
    == Tally { total: 1, own: 1, both: 0, campaign: 0 }

  received.mark(words(1, slogan), :not_details)
  expect Tally.of(voices(Corpus(received), decided, for_lanes))
    == Tally { total: 2, own: 0, both: 0, campaign: 2 }
}

test "a lead-in that's marked still keeps its list apart" {
  var received = inbox_of(["Cy: I do not want:\n- More trees", "Di: I want:\n- More trees"])
  decided = review_of([("- More trees", for_trees)])
  mark(edit received, decided, [words(1, "I do not want:")])
  expect said(received)[0] == "- More trees"
  expect voices(Corpus(received), decided, for_trees).keys() == [:named("di")]
  expect statuses_of(Corpus(received), decided)[1] == :own_left(1)
}

test "marking everything at once leaves a sentence, however often it's repeated or signed" {
  var received = inbox_of(["Ada Obi: One. Two. Two.\nAda Obi"])
  mark(edit received, review_of([]), [words(1, "One."), words(1, "Two.")])
  expect said(received) == ["Two.|Two."]
}

test "words aren't marked if the letter has a labelled copy of them under a not" {
  var received = inbox_of(["Cy: I want:\n- trees\n\nI do not want:\n- trees"])
  var decided = review_of([])
  decided.add_label(Corpus(received).responses[0].sentences[3].passage, for_trees)
  mark(edit received, decided, [words(1, "- trees")])
  expect received.marks.is_empty()
}

test "marking an address doesn't turn the line above it into a signature" {
  var received = inbox_of(["Save The Bays: I object.\n\nSave The Bays\n\n4 Elm Row"])
  mark(edit received, review_of([]), [words(1, "4 Elm Row")])
  expect said(received) == ["I object.|Save The Bays"]
}

test "a correction that leaves only contact details has them reviewed after all" {
  var received = inbox_of(["Ada: 4 Elm Row\n\nBen"]), decided = review_of([])
  mark(edit received, decided, [words(1, "4 Elm Row")])
  (sender, text) = each(("Ada", "4 Elm Row"), ("Ben", "4 Elm Row\n\nBen"))
  received.correct(1, Letter { sender, text })
  forget_unused(edit received, edit decided)
  expect said(received) == ["4 Elm Row"]
}

test "a copy that was set apart and reviewed still is when it's unmarked" {
  var received = inbox_of(["Ada: No. Elm Row.", "Ben: Elm Row.", "Cy: Yes."])
  var decided = review_of([("Elm Row.", for_lanes)])
  received.set_apart(Apart.of(passage_of("Elm Row."), 1))
  decided.mark_reviewed(Corpus(received).responses[0].sentences[1].passage)
  mark(edit received, decided, [words(1, "Elm Row.")])
  expect said(received)[0] == "No."
  received.remove(3)
  forget_unused(edit received, edit decided)
  received.mark(words(1, "Elm Row."), :not_details)
  expect voices(Corpus(received), decided, for_lanes).keys() == [:named("ben")]
  expect statuses_of(Corpus(received), decided).values() == [:own_left(1), :read]
}
