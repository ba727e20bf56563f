// The respondents, each with their letters and the name that they go by.
import ./corpus { Corpus, Response }
import ./senders { Respondent }

// The letters are in the order that they were added.
pub data Person { name: Text, is_named: Bool, letter_ids: List<Int>, details: Set<Text> }

pub fn Person.letter_numbers(self) -> Text { @letter_ids.map(id => "{id}").join(", ") }

spec fn ids_of(responses: [Response], who: Respondent) -> [Int] {
  responses.filter(it => it.respondent == who).map(it => it.id)
}

// A respondent goes by their earliest sender that names someone.
pub fn people_of(letters: Corpus) -> Map<Respondent, Person> {
  // Each letter is listed under its own respondent, and under no other.
  claim every response in letters.responses { result.has(response.respondent) }
  claim every who, person in result { person.letter_ids == ids_of(letters.responses, who) }

  var people = Map<Respondent, Person>()
  for done, response in letters.responses {
    invariant every earlier in letters.responses[..done] { people.has(earlier.respondent) }
    invariant every who, it in people { it.letter_ids == ids_of(letters.responses[..done], who) }

    edit person = people.get_or_insert(response.respondent, Person {
      name: response.name,
      is_named: response.is_named,
      letter_ids: [],
      details: Set(),
    })

    person.letter_ids.push(response.id)
    person.details.extend(response.written.filter(it => it.is_details).map(it => it.text))
    if response.is_named and not person.is_named {
      (person.name, person.is_named) = (response.name, true)
    }
  }

  people
}
