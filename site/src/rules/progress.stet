// How far each letter has been read. This is worked out from the review each time and never stored,
// so no later change can leave a letter marked read by mistake.
import ./corpus { Corpus, Response, letter_says }
import ./inbox { Inbox, is_regrouped }
import ./passage { Passage }
import ./review { Review }

// The numbers count the sentences that are left. A writer's own come first.
pub type Status = own_left(Int) | shared_left(Int) | read

// Shared wording has to be reviewed too, though only once for all its copies. Otherwise a letter
// that two neighbours both sent would count as read without anyone looking at it.
pub fn status_of(response: Response, letters: Corpus, decided: Review) -> Status {
  claim (result == :read)
    == every sentence in response.sentences { decided.is_reviewed(sentence.passage) }

  // However much shared wording is reviewed, a personal addition keeps asking to be read.
  claim every sentence in response.sentences {
    letters.is_shared(sentence.passage)
      or decided.is_reviewed(sentence.passage)
      or result is :own_left(_)
  }

  left = response.sentences.count(sentence => not decided.is_reviewed(sentence.passage))
  if left == 0 { return :read }
  own = response.sentences.count(sentence => {
    not decided.is_reviewed(sentence.passage) and not letters.is_shared(sentence.passage)
  })

  if own > 0 { :own_left(own) } else { :shared_left(left) }
}

// Returns each letter's status, by its id.
pub fn statuses_of(letters: Corpus, decided: Review) -> Map<Int, Status> {
  claim every response in letters.responses { result.has(response.id) }
  claim every id, status in result {
    any response in letters.responses {
      response.id == id and status == status_of(response, letters, decided)
    }
  }

  Map.of(letters.responses, it => (it.id, status_of(it, letters, decided)))
}

// A letter that was received is read exactly when all that it says has been reviewed, apart from
// the very words that were marked in it as contact details.
pub proof fn read_means_all_reviewed(received: Inbox, decided: Review, id: Int) {
  require received.letters.has(id)
  claim (statuses_of(Corpus(received), decided).get(id) == :read) == every passage: Passage {
    if letter_says(received, id, received.letters[id], passage) { decided.is_reviewed(passage) }
  }
}

// Joining and parting leave each letter the passages that it had, and so its labels. It's read
// afterwards exactly if it was before.
pub proof fn regrouping_reads_nothing(before: Inbox, after: Inbox, decided: Review, id: Int) {
  require is_regrouped(before, after) and before.letters.has(id)
  claim every passage: Passage {
    letter_says(after, id, after.letters[id], passage)
      == letter_says(before, id, before.letters[id], passage)
  }

  claim (statuses_of(Corpus(after), decided).get(id) == :read)
    == (statuses_of(Corpus(before), decided).get(id) == :read)

  // Both before and after, being read depends only on those passages.
  read_means_all_reviewed(before, decided, id)
  read_means_all_reviewed(after, decided, id)
}
