test "a spreadsheet's columns are found by name" {
  text = "Date;Email; NAME;Comments\r\n1 May;a@example.org;Ada;\"Yes.\nTruly; yes.\"\r\n;;;\r\n2 May;;;No.\r\n"
  expect from_csv(text) == [
    Letter { sender: "Ada, a@example.org", text: "Yes.\nTruly; yes." },
    Letter { sender: "", text: "No." },
  ]
}

expect from_csv("Name,Age\nAda,40") fails NoTextColumn {}
expect from_csv("Name,Text\nAda,\"Yes") fails csv.ParseError { .. }
