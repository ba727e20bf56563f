import ./helpers { against_lanes, corpus_of, for_lanes, for_trees, review_of }

test "each respondent counts once for each issue and stance" {
  letters = corpus_of([
    "Ada: Build it. It is safe.",
    "Ada: Build it.",
    "Ben: Build it. It is safe. I would ride. So would Sam.",
    "Cy: It is safe. But not on my side.",
    "Di: Do not build it.",
  ])
  decided = review_of([
    ("Build it.", for_lanes),
    ("It is safe.", for_lanes),
    ("I would ride.", for_lanes),
    ("So would Sam.", for_lanes),
    ("But not on my side.", against_lanes),
    ("Do not build it.", against_lanes),
  ])
  expect Tally.of(voices(letters, decided, for_lanes))
    == Tally { total: 3, own: 0, both: 1, campaign: 2 }
  expect Tally.of(voices(letters, decided, against_lanes))
    == Tally { total: 2, own: 2, both: 0, campaign: 0 }
  expect voices(letters, decided, for_trees).is_empty()
}

type Person = ada | ben | cy | di
type Line = one | two | three | four | five | six

test "the tally matches a plain count" (sent: List<(Person, Line, Line)>, labelled: List<Line>) {
  texts = sent.map(((who, first, second)) => "{who.name}: {first.name}. {second.name}.")
  letters = corpus_of(texts.map(text => text[..]))
  decided = review_of(labelled.map(line => (line.name[..], for_lanes)))

  var expected = Tally { total: 0, own: 0, both: 0, campaign: 0 }
  for person in Person.all {
    theirs = labelled.filter(line => sent.any(((who, a, b)) => who == person and [a, b].has(line)))
    copied = theirs.count(line => sent.any(((who, a, b)) => who != person and [a, b].has(line)))
    if theirs.is_empty() { continue }
    expected.total += 1
    if copied == 0 {
      expected.own += 1
    } else if copied == theirs.size {
      expected.campaign += 1
    } else {
      expected.both += 1
    }
  }

  expect Tally.of(voices(letters, decided, for_lanes)) == expected
}

test "a not before a page break keeps its writer out of the other side's count" {
  letters = corpus_of(["Ada: Remove the parking.", "Ben: Please do not\n\nremove the parking."])
  decided = review_of([("Remove the parking.", for_lanes)])
  expect voices(letters, decided, for_lanes).keys() == [:named("ada")]
}
