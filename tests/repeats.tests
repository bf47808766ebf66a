// The README's limits on what counts as a repeat, each with its remedy and what that costs.
import ../lexrank { Choice, Corpus, Document, Options, Passage }
import ./answers { empty, included, standing, texts }
import ./inputs { ask, at, line, openings, reports, tokenize }

// Passages are only too similar if they're nearly the same.
fn lenient(take documents: List<Document>) -> Corpus {
  Corpus(documents, Options { too_similar: 0.95 })
}

const safe = "the water is safe to drink"
const not_safe = "the water is not safe to drink"

test "a choice hides its opposite and stands for it, unless the limit is raised" {
  documents = reports([safe, safe, not_safe])
  expect Corpus(documents).summarize(9).choices
    == [Choice { place: at(0, 0), context: [], stands_for: openings([1, 2]) }]
  expect lenient(documents).summarize(9).choices == [
    Choice { place: at(0, 0), context: [], stands_for: openings([1]) },
    Choice { place: at(2, 0), context: [] },
  ]
}

test "a raised limit lets rewordings in too" {
  documents = reports([safe, "the water is now safe to drink"])
  expect Corpus(documents).summarize(9).length == 1
  expect lenient(documents).summarize(9).length == 2
}

test "a raised limit still hides an opposite if there's no room, or if the passage is long" {
  expect standing(lenient(reports([safe, safe, not_safe])).summarize(1)) == [(at(0, 0), 2)]

  opening = "officials in elm valley told reporters late last night that tests show "
  long = reports([opening + safe, opening + safe, opening + not_safe])
  expect standing(lenient(long).summarize(9)) == [(at(0, 0), 2)]
}

// Each word, and between each two the pair that they make.
fn with_pairs(text: Str) -> List<Text> {
  var tokens = List<Text>()
  for word in tokenize(text) {
    if tokens.last() is some(previous) { tokens.push("{previous} {word}") }
    tokens.push(word)
  }

  tokens
}

fn paired(sentences: [Str]) -> List<Document> {
  sentences.map(text => [Passage { ..line(text), tokens: with_pairs(text) }])
}

test "what was read hides the same tokens in any order, unless pairs of words are tokens too" {
  (seen, correction) = ("smith beat jones", "jones beat smith")
  expect Corpus(reports([correction])).summarize(9, [tokenize(seen)]) == empty()
  expect texts(Corpus(paired([correction])).summarize(9, [with_pairs(seen)])) == [correction]
}

test "a choice hides the same tokens in any order, unless there are pairs and a raised limit" {
  results = ["smith beat jones", "jones beat smith"]
  expect standing(lenient(reports(results)).summarize(9)) == [(at(0, 0), 1)]
  expect standing(Corpus(paired(results)).summarize(9)) == [(at(0, 0), 1)]
  expect standing(lenient(paired(results)).summarize(9)) == [(at(0, 0), 0), (at(1, 0), 0)]
}

test "pairs make a rewording less alike, so it can be told twice" {
  tellings = ["the dam broke monday", "monday the old dam finally broke"]
  expect Corpus(reports(tellings)).summarize(9).length == 1
  expect Corpus(paired(tellings)).summarize(9).length == 2
}

test "a copy inside a longer passage is only found if each pair is between its words" {
  sentences = ["dam broke", "the dam broke today"]
  expect Corpus(paired(sentences)).with_copies(at(0, 0)) == openings([0, 1])

  pairs_last = sentences.map(text => {
    tokens = tokenize(text) + with_pairs(text).filter(token => token.contains(" "))
    [Passage { ..line(text), tokens }].list()
  })

  expect Corpus(pairs_last).with_copies(at(0, 0)) == openings([0])
}

fn admissions(smith: Str, jones: Str) -> List<Document> {
  admission = line("he admitted it", [0])
  [
    [
      line("smith was charged with fraud"),
      Passage { ..admission, tokens: [smith, "admitted", "it"] },
    ],
    [
      line("jones was accused of arson"),
      Passage { ..admission, tokens: [jones, "admitted", "it"] },
    ],
  ]
}

test "the same words about two people are a repeat, unless they're named and the limit is raised" {
  extract = Corpus(admissions("he", "he")).summarize(9)
  expect included(extract) == [at(0, 0), at(0, 1), at(1, 0)]
  expect extract.choices.first_where(choice => choice.place == at(0, 1))?.stands_for == [at(1, 1)]

  named = admissions("smith", "jones")
  expect texts(lenient(named).summarize(9)) == [
    "smith was charged with fraud",
    "he admitted it",
    "jones was accused of arson",
    "he admitted it",
  ]

  // Neither half of the remedy is enough.
  expect Corpus(named).summarize(9).length == 3
  expect lenient(admissions("he", "he")).summarize(9).length == 3
}

test "a question's only answer is barred by its own context, unless the limit is raised" {
  report = [
    line("the elm valley dam broke on monday"),
    line("when that elm valley dam broke on monday four died", [0]),
  ]

  corpus = Corpus([report])
  expect corpus.summarize(9, question: ask("died")) == empty()
  expect corpus.relevant_to(ask("died")).map(each => each.place) == [at(0, 1)]
  expect lenient([report]).summarize(9, question: ask("died")).choices
    == [Choice { place: at(0, 1), context: [at(0, 0)] }]
}

test "a raised limit still bars an answer that adds a word to a long context" {
  context = "officials in elm valley told reporters late last night that the dam broke on monday"
  corpus = lenient([[line(context), line(context + " fatally", [0])]])
  expect corpus.summarize(9, question: ask("fatally")) == empty()
}
