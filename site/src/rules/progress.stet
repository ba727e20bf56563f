// How far each letter has been read. This is worked out from the review each time and never stored,
// so no later change can leave a letter marked read by mistake.
import ./corpus { Corpus, Response }
import ./review { Review }

// The numbers count the sentences that are left. A writer's own come first.
pub type Status = own_left(Int) | shared_left(Int) | read

// Shared wording has to be reviewed too, though only once for all its copies. Otherwise a letter
// that two neighbours both sent would count as read without anyone looking at it.
pub fn status_of(response: Response, letters: Corpus, decided: Review) -> Status {
  claim (result == :read)
    == every sentence in response.sentences { decided.is_reviewed(sentence.passage) }

  // However much shared wording is reviewed, a personal addition keeps asking to be read.
  claim every sentence in response.sentences {
    letters.is_shared(sentence.passage)
      or decided.is_reviewed(sentence.passage)
      or result is :own_left(_)
  }

  left = response.sentences.count(sentence => not decided.is_reviewed(sentence.passage))
  if left == 0 { return :read }
  own = response.sentences.count(sentence => {
    not decided.is_reviewed(sentence.passage) and not letters.is_shared(sentence.passage)
  })

  if own > 0 { :own_left(own) } else { :shared_left(left) }
}
