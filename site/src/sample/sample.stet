// An invented consultation, partly reviewed, for trying the page out.
import ../rules/corpus { Corpus }
import ../rules/inbox { Inbox }
import ../rules/intake
import ../rules/letter { Letter }
import ../rules/review { Label, Review, Stance }

// These letters name a campaign's paragraphs in brackets.
const personal_letters: Str = embed "letters.txt"

// Each line has the start of a sentence, and then its issue and stance if it has any.
const labels: Str = embed "labels.txt"

const issues = [
  "Cycle lanes",
  "Removing parking",
  "20 mph limit",
  "Street trees",
  "Moving the bus stop",
]

const cycle_campaign = [
  "Dear Councillors,\n\nI am writing as a supporter of Safe Streets for Millbrook.",
  "I support the protected cycle lanes along the full length of Mill Street. A 20 mph limit will make the street safer for children and older people.",
  "Wider pavements are a better use of the space than parked cars. The new street trees will give us shade and cleaner air.",
  "Please build the scheme without delay.\n\nYours sincerely,",
]

const shops_campaign = [
  "Dear Highways Team,\n\nAs a customer and neighbour, I back the Keep Mill Street Open campaign.",
  "Removing forty parking spaces will drive customers away from our independent shops. The cycle lanes will leave no room for deliveries.",
  "Moving the bus stop away from the surgery is unfair to those who cannot walk far.",
  "Please think again before it is too late.\n\nYours faithfully,",
]

// The lists' lengths have no common factor, so stepping through both repeats no name.
const first_names = [
  "Alice", "Bilal", "Carmen", "Dylan", "Esther", "Farid", "Grace", "Hugo", "Imogen", "Jamal",
  "Keiko",
]

const last_names = [
  "Novak", "Osei", "Patel", "Quinn", "Reyes", "Singh", "Turner", "Usman", "Vance", "Walsh", "Xu",
  "Young", "Zaman",
]

const plain_copies = 104
const copies_per_address = 9

pub fn sample_inbox() -> Inbox {
  var letters = intake.from_paste(with_campaign_text(personal_letters))
    .map(letter => signed(letter.sender, letter.text))
  for i in 0..plain_copies {
    paragraphs = if i % 5 < 3 { cycle_campaign } else { shops_campaign }
    name = "{first_names[i % first_names.size]} {last_names[i % last_names.size]}"
    var letter = signed(name, paragraphs.join("\n\n"))
    if i % copies_per_address == 0 { letter.text.add("\n{i + 2} Weir Lane\nMillbrook") }
    letters.push(letter)
  }

  var received = Inbox()
  received.add_all(letters)
  received
}

fn with_campaign_text(letters: Str) -> Text {
  var text: Text = letters
  for i, paragraph in cycle_campaign { text = text.replace("[cycle {i + 1}]", paragraph) }
  for i, paragraph in shops_campaign { text = text.replace("[shops {i + 1}]", paragraph) }
  text
}

fn signed(sender: Str, text: Str) -> Letter {
  Letter { sender, text: if text.ends_with(",") { "{text}\n{sender}" } else { text } }
}

pub fn sample_review(letters: Corpus) -> Review {
  var decided = Review()
  for issue in issues { decided.add_issue(issue) }

  sentences = letters.responses.flat_map(response => response.sentences)
  for line in labels.lines() {
    cells = line.split_text(" | ")
    for sentence in sentences {
      if not sentence.text.starts_with(cells[0]) { continue }
      decided.mark_reviewed(sentence.passage)
      [_, issue_name, stance_name] = cells else continue
      issue = decided.issue_named(issue_name) else panic("the sample has no such issue")
      stance = Stance.from_name(stance_name) else panic("there's no such stance")
      decided.add_label(sentence.passage, Label { issue, stance })
    }
  }

  decided
}
