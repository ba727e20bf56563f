import ./helpers { inbox_of }
import ./letter { Letter }

fn pointed_out(received: Inbox) -> Text {
  likenesses_of(received).map(it => "{it.clue.words}: {it.respondents.size}").join("|")
}

fn shared_by(first: Str, second: Str) -> Text {
  var received = Inbox()
  received.add_all([first, second].map(sender => Letter { sender, text: "No." }))
  pointed_out(received)
}

test shared_by {
  "Ada Obi <ada@example.org>", "A. Obi, ADA@example.org" => "ada@example.org: 2"
  "Ada<ada@example.org>", "Anon, (email:ada@example.org)." => "ada@example.org: 2"
  "Ada <ada@example.org>", "Ada, 4 Elm Row, ada@example.org" => "ada@example.org: 2"
  "ada@example.org", "Obi, a@example.com; ada@example.org" => "ada@example.org: 2"
  "John Smith, MB1 2AB", "JOHN  SMITH, MB9 7ZZ"  => "john smith: 2"
  "\"John Smith\" <j@example.org>", "John Smith" => "john smith: 2"
  "John Smith", "John Smith"                     => ""
  "John Smith", "John Smithson"                  => ""
  "Ada, 4 Elm Row", "Ben, 4 Elm Row"             => ""
  "Ada <ada@example.org>", "Nada <nada@example.org>" => ""
  "Anonymous, MB1 2AB", "Anonymous, MB1 2AB"     => ""
  "Anonymous <a@example.org>", "Anonymous <b@example.org>" => ""
  "", ""                                         => ""
}

test "any of a respondent's senders is a clue, until they're all joined" {
  var received = inbox_of(["Ada: No.", "Obi, MB1: No.", "Obi, MB2: No.", "Obi, MB2: No."])
  received.join([1, 2])
  received.part(4)
  expect pointed_out(received) == "obi: 3"
  received.join([1, 3, 4])
  expect pointed_out(received) == ""
}
