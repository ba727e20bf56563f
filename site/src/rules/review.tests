import ./helpers { against_lanes, for_lanes, for_trees, passage_of, review_of }

test "a passage takes one stance on each issue" {
  decided = review_of([("Yes.", for_lanes), ("Yes.", for_trees), ("YES", against_lanes)])
  expect decided.labels_of(passage_of("Yes.")) == [against_lanes, for_trees]
}

test "a passage that loses its last label is no longer reviewed" {
  var decided = review_of([("Yes.", for_lanes), ("Yes.", for_trees)])
  decided.remove_label(passage_of("Yes."), for_lanes)
  expect decided.labels_of(passage_of("Yes.")) == [for_trees]
  decided.remove_label(passage_of("Yes."), for_trees)
  expect not decided.is_reviewed(passage_of("Yes."))
}

test "marking a passage reviewed keeps its labels" {
  var decided = review_of([("Yes.", for_lanes)])
  decided.mark_reviewed(passage_of("Yes."))
  expect decided.has_label(passage_of("Yes."), for_lanes)
}

test "an issue needs a name that no other has" {
  var decided = review_of([])
  expect not decided.add_issue(each(" ", " LANES "))
  expect decided.add_issue(" Buses ")
  expect decided.issues.values() == ["Lanes", "Trees", "Buses"]
}

test "removing an issue reopens only the passages that had no other" {
  var decided = review_of([("One.", for_lanes), ("Two.", for_lanes), ("Two.", for_trees)])
  decided.mark_reviewed(passage_of("Three."))
  decided.remove_issue(for_lanes.issue)
  expect ["One.", "Two.", "Three."].map(it => decided.is_reviewed(passage_of(it)))
    == [false, true, true]
  expect decided.labels_of(passage_of("Two.")) == [for_trees]
}
