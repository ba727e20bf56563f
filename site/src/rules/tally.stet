// Counts the respondents who take a stance on an issue.
import ./corpus { Corpus, letter_says, wrote }
import ./inbox { Inbox }
import ./passage { Passage }
import ./review { Label, Review }
import ./senders { Respondent }

// Whose words a respondent used to make a point.
pub table Source | title: Str {
  own            | "Own words only"
  both           | "Campaign text and own words"
  campaign       | "Campaign text only"
}

pub data Tally { total: Int, own: Int, both: Int, campaign: Int }

// Returns everyone who takes this stance. A Map has each key once, so nobody can count twice.
pub fn voices(letters: Corpus, decided: Review, label: Label) -> Map<Respondent, Source> {
  // Nobody who made the point is left out, and nobody else is counted.
  claim every who: Respondent {
    result.has(who) == any passage: Passage {
      decided.has_label(passage, label) and wrote(letters.responses, passage, who)
    }
  }

  // An original remark is never passed off as campaign text, nor campaign text as original.
  claim every who, source in result {
    (source != :campaign) == says(letters, decided, label, who, false)
      and (source != :own) == says(letters, decided, label, who, true)
  }

  labelled = decided.passages_with(label)
  in_campaign = writers_among(letters, labelled, true)
  in_own = writers_among(letters, labelled, false)
  merge(in_campaign, in_own)
}

// Someone is counted exactly when a letter that was received from them makes the point.
pub proof fn counts_follow_letters(
  received: Inbox,
  decided: Review,
  label: Label,
  who: Respondent,
) {
  // This leaves out only what's too large to fit in memory.
  require Corpus(received) returns _ and voices(Corpus(received), decided, label) returns _

  spec letters = Corpus(received)
  claim voices(letters, decided, label).has(who) == any id, letter in received.letters {
    received.respondent(id) == who and any passage: Passage {
      letter_says(received, id, letter, passage) and decided.has_label(passage, label)
    }
  }

  prove every passage: Passage {
    wrote(letters.responses, passage, who) == any id, letter in received.letters {
      received.respondent(id) == who and letter_says(received, id, letter, passage)
    }
  }
}

spec fn says(
  letters: Corpus,
  decided: Review,
  label: Label,
  who: Respondent,
  is_shared: Bool,
) -> Bool {
  any passage: Passage {
    decided.has_label(passage, label)
      and wrote(letters.responses, passage, who)
      and letters.is_shared(passage) == is_shared
  }
}

fn writers_among(letters: Corpus, passages: [Passage], is_shared: Bool) -> Set<Respondent> {
  claim every who: Respondent {
    result.has(who) == any passage in passages {
      letters.is_shared(passage) == is_shared and wrote(letters.responses, passage, who)
    }
  }

  var found = Set<Respondent>()
  for passage in passages {
    if letters.is_shared(passage) == is_shared { found.add_all(letters.writers_of(passage)) }
  }

  found
}

fn merge(in_campaign: Set<Respondent>, in_own: Set<Respondent>) -> Map<Respondent, Source> {
  claim every who: Respondent { result.has(who) == (in_campaign.has(who) or in_own.has(who)) }
  claim every who, source in result {
    (source != :campaign) == in_own.has(who) and (source != :own) == in_campaign.has(who)
  }

  var sources = Map<Respondent, Source>()
  for who in in_campaign { sources[who] = :campaign }
  for who in in_own {
    sources[who] = if in_campaign.has(who) { :both } else { :own }
  }

  sources
}

pub fn Tally.of(counted: Map<Respondent, Source>) -> Tally {
  claim result.total == counted.size
  claim result.own + result.both + result.campaign == result.total
  claim every source: Source {
    result.using(source) == counted.values().count(it => it == source)
  }

  sources = counted.values()
  Tally {
    total: sources.size,
    own: sources.count(source => source == :own),
    both: sources.count(source => source == :both),
    campaign: sources.count(source => source == :campaign),
  }
}

pub fn Tally.using(self, source: Source) -> Int {
  match source {
    :own => @own
    :both => @both
    :campaign => @campaign
  }
}
