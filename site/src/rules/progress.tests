import ./helpers { corpus_of, for_lanes, passage_of, review_of }

fn statuses(letters: Corpus, decided: Review) -> List<Status> {
  letters.responses.map(response => status_of(response, letters, decided))
}

test "labelling a form letter leaves additions and changes to be read" {
  letters = corpus_of(["Ada: Build it.", "Ben: Build it. I cycle. Daily.", "Cy: Do not build it."])
  var decided = review_of([])
  expect statuses(letters, decided) == [:shared_left(1), :own_left(2), :own_left(1)]
  decided.add_label(passage_of("Build it."), for_lanes)
  expect statuses(letters, decided) == [:read, :own_left(2), :own_left(1)]
  decided.mark_reviewed(passage_of("I cycle."))
  expect statuses(letters, decided) == [:read, :own_left(1), :own_left(1)]
  decided.mark_reviewed(passage_of("Daily."))
  expect statuses(letters, decided) == [:read, :read, :own_left(1)]
}
