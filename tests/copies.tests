// The README's way to withhold a passage's copies.
import ../lexrank { Corpus, Document, Passage }
import ./one_liners { empty, line, openings, reports, standing }
import ./samples { at, places_in }

const wire = "the elm valley dam broke on monday after heavy rain"

fn bylined(number: Int) -> Document { [line("{wire} first{number} last{number}")] }

test "a sentence isn't reprinted from the many reports that add a byline to it" {
  carriers = reports([wire]) + List.filled_by(49, n => bylined(n + 1))
  corpus = Corpus(carriers)
  withheld = corpus.with_copies(at(0, 0))
  expect corpus.summarize(1, withheld: withheld) == empty()
  expect withheld == places_in(carriers)

  retold = Corpus(carriers + reports(["the dam gave way"]))
  expect retold.with_copies(at(0, 0)) == withheld
  expect retold.summarize(1, withheld: withheld).choices.map(choice => choice.place) == [at(50, 0)]
}

test "a longer passage that quotes a sentence is a copy, and a rewording isn't" {
  documents = reports([
    "the dam broke on monday",
    "officials in elm valley told reporters late last night that the dam broke on monday and "
      + "urged all residents to leave their homes at once",
    "on monday the dam broke",
    "the dam broke on tuesday",
  ])

  corpus = Corpus(documents)
  withheld = corpus.with_copies(at(0, 0))
  expect withheld == openings([0, 1])
  expect standing(corpus.summarize(1, withheld: withheld)) == [(at(2, 0), 3)]

  // A passage with no tokens is matched by its text alone.
  dividers = ["* * *", "* * *", "---"].map(text => [Passage { text, tokens: [], length: 1 }].list())
  expect Corpus(documents + dividers).with_copies(at(4, 0)) == openings([4, 5])
}
