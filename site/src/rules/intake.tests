test "letters are divided by dashes, or by their From lines" {
  pasted = "From: Ada\nYes.\n\nTruly.\nfrom:Ben\r\n\r\nNo.\r\n---\n\n=====\nMaybe.\n---\n"
  expect from_paste(pasted) == [
    Letter { sender: "Ada", text: "Yes.\n\nTruly." },
    Letter { sender: "Ben", text: "No." },
    Letter { sender: "", text: "Maybe." },
  ]
}

test "an email keeps its subject, and loses only the headers above its text" {
  pasted =
    "Date: 3 May\nSubject: Lanes\nFrom: Ada <a@example.org>\nTo: Council\n\nNo.\nTo: all, no."
  expect from_paste(pasted)
    == [Letter { sender: "Ada <a@example.org>", text: "Subject: Lanes\n\nNo.\nTo: all, no." }]
}

expect from_paste(" \n---\n").is_empty()
expect from_paste("From: Ada\nFrom: Ben\nNo.").map(letter => letter.text) == ["", "No."]

test "a signature names only a letter that has no sender" {
  text = "No.\nRegards,\nAda Obi"
  expect named_by_signature(Letter { sender: "", text }).sender == "Ada Obi"
  expect named_by_signature(Letter { sender: "Ben", text }).sender == "Ben"
}
