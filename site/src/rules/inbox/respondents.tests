import ../helpers { inbox_of }

// Returns each respondent's letters, as in "1 3|2".
fn grouping(received: Inbox) -> Text {
  var sent = Map<Respondent, List<Text>>()
  for id, _ in received.letters { sent.get_or_insert(received.respondent(id), []).push("{id}") }
  sent.values().map(ids => ids.join(" ")).join("|")
}

fn from(sender: Str) -> Letter { Letter { sender, text: "No." } }

test "a later letter goes with the earliest from its sender, unless that names nobody" {
  var received = inbox_of(["John Smith: No.", "John Smith: No."])
  received.part(2)
  received.add_all([from("JOHN SMITH"), from("Anonymous")])
  expect grouping(received) == "1 3|2|4"
  received.join([4, 2])
  received.add_all([from("Anonymous")])
  expect grouping(received) == "1 3|2 4|5"
  for id in [1, 3] { received.remove(id) }
  received.add_all([from("John Smith")])
  expect grouping(received) == "2 4 6|5"
}

test "a correction moves a letter only if its sender's words change" {
  var received = inbox_of(["Ada: No.", "Anon: No.", "Ben: No.", "Ben: No."])
  received.join([1, 2])
  received.part(3)
  (id, sender, expected) = each(
    (1, "ADA.", "1 2|3|4"),
    (2, "anon", "1 2|3|4"),
    (4, "ben", "1 2|3|4"),
    (1, "Ada Obi", "1|2|3|4"),
    (2, "Anonymous", "1|2|3|4"),
    (1, "Ben", "1 3|2|4"),
    (4, "Ada", "1 2 4|3"),
  )
  received.correct(id, Letter { sender, text: "Yes." })
  expect grouping(received) == expected
}

test "joining one respondent, or parting a lone letter, changes nothing" {
  var received = inbox_of(["Ada: No.", "Ada: No.", "Ben: No."])
  before = received
  for id in [3, 9] { received.part(id) }
  received.join([1, 2, 9])
  expect received == before
}

type Sender = ada | ben | anonymous
type Id = Int where 1 <= it <= 6
type Change = add(Sender, Sender) | correct(Id, Sender) | remove(Id) | join(Id, Id) | part(Id)

// Each letter has a sender, and the number of a respondent.
data Model { letters: Map<Int, (Sender, Int)> = Map(), added: Int = 0, respondents: Int = 0 }

fn Model.newcomer(edit self) -> Int {
  @respondents += 1
  @respondents
}

fn Model.put(edit self, id: Int, sender: Sender) {
  same = @letters.keys().filter(other => other != id and @letters[other].0 == sender).min()
  who = if sender != :anonymous and same is some(other) { @letters[other].1 } else { @newcomer() }
  @letters[id] = (sender, who)
}

fn Model.apply(edit self, change: Change) {
  match change {
    :add(first, second) => for sender in [first, second] {
      @added += 1
      @put(@added, sender)
    }
    :correct(id, sender) => if @letters.has(id) and @letters[id].0 != sender { @put(id, sender) }
    :remove(id) => @letters.retain((other, _) => other != id)
    :join(first, second) => if @letters.has(first) and @letters.has(second) {
      (kept, gone) = (copy @letters[first].1, copy @letters[second].1)
      for _, edit letter in @letters {
        if letter.1 == gone { letter.1 = kept }
      }
    }
    :part(id) => if @letters.has(id) {
      who = @newcomer()
      @letters[id].1 = who
    }
  }
}

test "letters are grouped as in a model that numbers every respondent" (
  senders: [Sender; 4],
  changes: List<Change>,
) {
  var received = Inbox(), model = Model {}
  start: List<Change> = [:add(senders[0], senders[1]), :add(senders[2], senders[3])]
  for change in start + changes {
    match change {
      :add(first, second) => received.add_all([from(first.name), from(second.name)])
      :correct(id, sender) => received.correct(id, from(sender.name))
      :remove(id) => received.remove(id)
      :join(first, second) => received.join([first, second])
      :part(id) => received.part(id)
    }

    model.apply(change)
    var sent = Map<Int, List<Text>>()
    for id, letter in model.letters { sent.get_or_insert(letter.1, []).push("{id}") }
    expect grouping(received) == sent.values().map(ids => ids.join(" ")).join("|")
  }
}
