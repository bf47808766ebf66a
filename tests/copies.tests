// Finding a passage's copies, to withhold them.
import ../lexrank { Choice, Corpus, Document, Options, Passage, Weights }
import ./answers { chosen, empty, standing, texts }
import ./inputs { at, equally_weighed, line, openings, places_in, reports }

const wire = "the elm valley dam broke on monday after heavy rain"

fn bylined(number: Int) -> Document { [line("{wire} first{number} last{number}")] }

test "a sentence isn't reprinted from the many reports that add a byline to it" {
  carriers = reports([wire]) + List.filled_by(49, n => bylined(n + 1))
  corpus = Corpus(carriers)
  withheld = corpus.with_copies(at(0, 0))
  expect corpus.summarize(1, withheld: withheld) == empty()
  expect withheld == places_in(carriers)

  retold = Corpus(carriers + reports(["the dam gave way"]))
  expect retold.with_copies(at(0, 0)) == withheld
  expect chosen(retold.summarize(1, withheld: withheld)) == [at(50, 0)]
}

test "a longer passage that quotes a sentence is a copy, and a rewording isn't" {
  documents = reports([
    "the dam broke on monday",
    "officials in elm valley told reporters late last night that the dam broke on monday and "
      + "urged all residents to leave their homes at once",
    "on monday the dam broke",
    "the dam broke on tuesday",
  ])

  corpus = Corpus(documents)
  withheld = corpus.with_copies(at(0, 0))
  expect withheld == openings([0, 1])
  expect standing(corpus.summarize(1, withheld: withheld)) == [(at(2, 0), 3)]

  // A passage with no tokens is matched by its text alone.
  dividers = ["* * *", "* * *", "---"].map(text => [Passage { text, tokens: [], length: 1 }].list())
  expect Corpus(documents + dividers).with_copies(at(4, 0)) == openings([4, 5])
}

test "a copy can start anywhere, even inside a false start, and weights play no part" {
  documents = reports(["a a b", "a a a b", "a a b c", "a a", "a a c b", "a ab", "b a a"])
  corpus = Corpus(documents, Options { weights: Weights { others: each(0.0, 1.0) } })
  expect corpus.with_copies(at(0, 0)) == openings([0, 1, 2])
}

test "a copy doesn't come in as context" {
  quoting = [line("they say the dam broke"), line("it flooded", [0])]
  corpus = Corpus([[line("the dam broke")], quoting])
  expect corpus.summarize(9, withheld: corpus.with_copies(at(0, 0))) == empty()
}

test "the copies of two passages are withheld by joining their lists" {
  corpus = Corpus(reports([
    "dam broke",
    "the dam broke today",
    "school shut",
    "school shut early",
    "road closed",
  ]))

  withheld = corpus.with_copies(at(0, 0)) + corpus.with_copies(at(2, 0))
  extract = corpus.summarize(9, withheld: withheld)
  expect texts(extract) == ["road closed"]
  expect standing(extract) == [(at(4, 0), 0)]
}

// The rest are the README's limits.

test "passages with the same text are copies whatever their tokens, even if the text is empty" {
  text = each("The dam broke", "")
  corpus = Corpus([[Passage { ..line("dam"), text }], [Passage { ..line("broke"), text }]])
  expect corpus.with_copies(at(0, 0)) == openings([0, 1])
}

test "a copy that was changed in the middle, cut short or split isn't caught" {
  edited = reports(["the dam broke", "the old dam broke", "the dam"])
  corpus = Corpus(edited + [[line("the dam"), line("broke")]])
  expect corpus.with_copies(at(0, 0)) == [at(0, 0)]
}

// Why near-duplicates aren't the way to find copies.

test "near-duplicates take in rewordings as well as copies" {
  corpus = equally_weighed(reports(["dam broke monday", "dam broke monday", "dam broke tuesday"]))
  expect corpus.summarize(10, withheld: [at(0, 0)] + corpus.near_duplicates(at(0, 0))) == empty()
  expect standing(corpus.summarize(10, withheld: openings([0, 1]))) == [(at(2, 0), 2)]
}

test "near-duplicates miss the copies of a passage with no tokens, which can come in as context" {
  report = [Passage { ..line("So it was"), tokens: [] }, line("dam broke", [0])]
  corpus = equally_weighed([report, report])
  expect corpus.summarize(10, withheld: [at(0, 0)] + corpus.near_duplicates(at(0, 0))).choices
    == [Choice { place: at(1, 1), context: [at(1, 0)], stands_for: [at(0, 1)] }]
}

test "near-duplicates catch such copies in a few short reports, and miss them all in many" {
  edited = List.filled_by(49, n => reports([wire.replace("dam", "dam first{n} last{n}")])[0])
  expect Corpus(reports([wire]) + edited[..3]).near_duplicates(at(0, 0)) == openings([1, 2, 3])

  many = Corpus(reports([wire]) + edited)
  expect many.with_copies(at(0, 0)) + many.near_duplicates(at(0, 0)) == [at(0, 0)]
}
