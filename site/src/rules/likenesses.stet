// Points out respondents who may be one person. No count depends on this, and it joins nobody.
import unicode
import ./inbox { Inbox }
import ./senders { Respondent, has_email_address, name_in }
import ./wording { wording_of }

pub table Kind | title: Str {
  email        | "Same email address"
  name         | "Same name"
}

// The words are as they're compared, in lower case.
pub data Clue { kind: Kind, words: Text }

// Those who share a clue are kept together, since 1,000 namesakes would make half a million pairs.
pub data Likeness { key clue: Clue, respondents: List<Respondent> }

// Email addresses are the surer clue, and come first.
pub fn likenesses_of(received: Inbox) -> List<Likeness> {
  var sharers = Map<Clue, Set<Respondent>>()
  for id, letter in received.letters {
    who = received.respondent(id)
    for clue in clues_in(letter.sender) { sharers.get_or_insert(clue, Set()).add(who) }
  }

  var found = List<Likeness>(), seen = Set<List<Respondent>>()
  for kind in Kind.all {
    for clue, who in sharers {
      if clue.kind == kind and who.size > 1 and seen.add(who.keys()) {
        found.push(Likeness { clue, respondents: who.keys() })
      }
    }
  }

  found
}

fn clues_in(sender: Str) -> List<Clue> {
  words = wording_of(sender)
  var clues = unicode
    .split_where(words, char => char is ' ' | ',' | ';' | ':' | '<' | '>' | '(' | ')' | '[' | ']')
    .filter(word => has_email_address(word))
    .map(word => Clue {
      kind: :email,
      words: unicode.trim_where(word, char => char is '"' | '\'' | '.'),
    })

  if name_in(sender) is some(name) { clues.push(Clue { kind: :name, words: name }) }
  clues
}
