// The respondents, each with their letters and the name that they go by.
import ./corpus { Corpus }
import ./inbox { Respondent }

// The letters are in the order that they were added.
pub data Person { name: Text, is_named: Bool, letter_ids: List<Int>, details: Set<Text> }

pub fn Person.letter_numbers(self) -> Text { @letter_ids.map(id => "{id}").join(", ") }

// A respondent goes by their earliest sender that names someone.
pub fn people_of(letters: Corpus) -> Map<Respondent, Person> {
  // Each letter is listed under its own respondent, and under no other.
  claim every response in letters.responses { result.has(response.respondent) }
  claim every who, person in result {
    person.letter_ids == letters.responses.filter(it => it.respondent == who).map(it => it.id)
  }

  var people = Map<Respondent, Person>()
  for response in letters.responses {
    edit person = people.get_or_insert(
      response.respondent,
      Person { name: response.name, is_named: response.is_named, letter_ids: [], details: Set() },
    )
    person.letter_ids.push(response.id)
    for sentence in response.written {
      if sentence.is_details { person.details.add(sentence.text) }
    }

    if response.is_named and not person.is_named {
      (person.name, person.is_named) = (response.name, true)
    }
  }

  people
}
