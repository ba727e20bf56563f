// Pieces shared wording back together into the form letters that it came from, so that each can be
// labelled once, in context. The grouping is a guess, and no label or count depends on it.
import ./corpus { Corpus, Sentence }
import ./passage { Passage }
import ./wording { word_count }

pub data Campaign {
  key name: Text,
  sentences: List<Sentence>,
  letter_count: Int,
  // This is how many of those letters have words of their own too.
  adapted_count: Int,
}

// A greeting and a stock phrase don't make a form letter, which needs several long sentences.
const least_long_sentences = 2
const least_words_when_long = 5

pub fn is_long(sentence: Sentence) -> Bool { word_count(sentence.text) >= least_words_when_long }

// Some letters, by their positions in the corpus, and the shared sentences that they use.
type Group { sentences: Map<Passage, Sentence>, members: List<Int> }

// Every shared passage is in at least one of the results. The last has those that fit no campaign.
pub fn campaigns_of(letters: Corpus) -> List<Campaign> {
  var groups = List<Group>()
  for variant in variants_of(letters) { place(variant, edit groups) }
  groups.retain(group => group.members.size > 1)
  groups.sort_by(group => -group.members.size)

  var found = List<Campaign>()
  for i, group in groups { found.push(group.named("Campaign {i + 1}", letters)) }
  rest = leftovers(letters, groups)
  if not rest.sentences.is_empty() { found.push(rest.named("Other shared wording", letters)) }
  found
}

// Groups the letters whose shared sentences are exactly the same, with the commonest first.
fn variants_of(letters: Corpus) -> List<Group> {
  var variants = Map<List<Passage>, Group>()
  for at, response in letters.responses {
    shared = by_passage(response.sentences.filter(it => letters.is_shared(it.passage)))
    passages = shared.keys()
    variants.get_or_insert(passages, Group { sentences: shared, members: [] }).members.push(at)
  }

  variants.values().sorted_by(group => (-group.members.size, -group.sentences.size))
}

// A variant joins the group that has most of its long sentences, or else starts one.
fn place(variant: Group, edit groups: List<Group>) {
  if groups.find_where(group => group.has_most_of(variant)) is some(at) {
    groups[at].members.extend(variant.members)
    for passage, sentence in variant.sentences {
      if is_long(sentence) and not groups.any(group => group.sentences.has(passage)) {
        groups[at].sentences[passage] = sentence
      }
    }
  } else if variant.sentences.count((_, sentence) => is_long(sentence)) >= least_long_sentences {
    groups.push(variant)
  }
}

fn Group.has_most_of(self, other: Group) -> Bool {
  long = other.sentences.values().filter(is_long)
  2 * long.count(sentence => @sentences.has(sentence.passage)) > long.size
}

fn leftovers(letters: Corpus, groups: [Group]) -> Group {
  loose = letters.shared_sentences()
    .filter(it => not groups.any(group => group.sentences.has(it.passage)))
  var rest = Group { sentences: by_passage(loose.map(it => it.in_own_paragraph())), members: [] }
  for at, response in letters.responses {
    if response.sentences.any(it => rest.sentences.has(it.passage)) { rest.members.push(at) }
  }

  rest
}

fn by_passage(sentences: [Sentence]) -> Map<Passage, Sentence> {
  Map.of(sentences, it => (it.passage, it))
}

fn Group.named(self, name: Str, letters: Corpus) -> Campaign {
  Campaign {
    name,
    sentences: @sentences.values(),
    letter_count: @members.size,
    adapted_count: @members.count(at => letters.has_own_words(letters.responses[at])),
  }
}
