// Spots a sentence that's nearly shared wording, so that the words which differ can be pointed out.
// This only guides the eye. No label or count depends on it.
import diff
import unicode
import ./corpus { Sentence }
import ./wording { fold, words_of }

// Shorter sentences resemble each other by chance.
const least_words = 4
const least_percent_alike = 65

pub data Original { sentence: Sentence, words: Set<Text> }
pub data Run { text: Text, is_changed: Bool }

pub fn originals_of(shared: [Sentence]) -> List<Original> {
  shared
    .map(sentence => Original { sentence, words: Set.of(words_of(sentence.text)) })
    .filter(original => original.words.size >= least_words)
}

// Returns the shared sentence that this one seems to have been adapted from.
pub fn adapted_from(sentence: Sentence, originals: [Original]) -> Sentence? {
  words = Set.of(words_of(sentence.text))
  closest = try originals.max_by(original => percent_alike(words, original.words))
  if closest.sentence.passage.wording == sentence.passage.wording { return none }
  if percent_alike(words, closest.words) < least_percent_alike { return none }
  closest.sentence
}

fn percent_alike(first: Set<Text>, second: Set<Text>) -> Int {
  200 * first.count(word => second.has(word)) / (first.size + second.size)
}

// Divides `text` into the runs of words that it kept from `original`, and those that it didn't.
pub fn runs_of(text: Str, original: Str) -> List<Run> {
  words = unicode.words(text)
  var runs = List<Run>()
  for change in diff.items(unicode.words(original).map(fold), words.map(fold)) {
    (at, is_changed) = match change {
      :same(_, after) => (after, false)
      :added(after) => (after, true)
      :removed(_) => continue
    }

    if runs.last()?.is_changed == is_changed {
      runs[runs.size - 1].text.add(" {words[at]}")
    } else {
      runs.push(Run { text: words[at], is_changed })
    }
  }

  runs
}
