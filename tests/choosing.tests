import random
import ../lexrank { Corpus, Document, Options, Passage }
import ./answers { chosen, empty, standing, texts }
import ./inputs { at, document, line, passage, reports, tokenize }

// Reports of which five tell of a dam, three of a school and two of cats.
fn news() -> List<Document> {
  [
    document(["cats purr loudly", "school shut today", "dam broke overnight"]),
    document(["dam broke monday", "school shut early", "happy cats purr"]),
    document(["old dam broke", "village school shut", "dam broke suddenly", "river dam broke"]),
  ]
}

test "each story is told once before any is told twice, the most reported first" {
  extract = Corpus(news()).summarize(9)
  expect chosen(extract) == [at(0, 2), at(0, 1), at(0, 0)]
  expect texts(extract) == ["cats purr loudly", "school shut today", "dam broke overnight"]
  expect extract.length == 9
}

test "a new detail of the main story beats a remark that nothing else resembles" {
  corpus = Corpus([document(["cats purr loudly", "dam broke overnight", "dam holds water"])])
  expect chosen(corpus.summarize(9)) == [at(0, 1), at(0, 2), at(0, 0)]
}

test "a sentence that fifty reports repeat beats one that two do, though their ranks are equal" {
  documents = List.filled(2, document(["cats purr"])) + List.filled(50, document(["dam broke"]))
  corpus = Corpus(documents)
  expect corpus.rank(at(0, 0)).is_near(corpus.rank(at(2, 0)), 1e-9)
  expect chosen(corpus.summarize(2)) == [at(2, 0)]
}

test "a footer that one report has 51 times beats a story that fifty tell, unless it has no tokens" {
  stories = reports(List.filled(50, "dam broke"))
  footer = line("subscribe today")
  expect standing(Corpus(stories + [List.filled(51, footer)]).summarize(1)) == [(at(50, 0), 50)]

  blank = Passage { ..footer, tokens: [] }
  expect standing(Corpus(stories + [List.filled(51, blank)]).summarize(1)) == [(at(0, 0), 49)]
}

test "chance resemblances between filler don't outweigh a story that every report tells" {
  // The filler's words follow Zipf's law, as they do in prose whose stop words have been left in.
  var rng = random.new(1)
  documents = List.filled_by(10, _ => List.filled_by(100, position => {
    var tokens = List.filled_by(8 + rng.below(12), _ => "w{30_000.0.pow(rng.float()).floor()}")
    if position == 7 {
      tokens += tokenize("old Elm Valley dam broke early Monday flooding town")
    }

    Passage { tokens, length: 1 }
  }))

  expect chosen(Corpus(documents).summarize(1)).map(place => place.passage) == [7]
}

test "a shorter passage is chosen when the best one doesn't fit" {
  corpus = Corpus([document(["dam broke", "dam broke flooding town", "flooding town"])])
  expect texts(corpus.summarize(4)) == ["dam broke flooding town"]
  expect texts(corpus.summarize(3)) == ["dam broke"]
}

test "a choice comes with its context, or gives way if that doesn't fit" {
  first = [passage("Hoover is old"), passage("it flooded town", [0])]
  corpus = Corpus([first, document(["it flooded fields", "town is wet"])])
  roomy = corpus.summarize(6)
  expect texts(roomy) == ["Hoover is old", "it flooded town"]
  expect chosen(roomy) == [at(0, 1)] and roomy.choices[0].context == [at(0, 0)]
  expect not texts(corpus.summarize(5)).has("it flooded town")
}

test "what a choice's context says isn't said again" {
  first = [passage("dam broke"), passage("it flooded town", [0])]
  corpus = Corpus([first, document(["it flooded fields", "town wet", "dam broke"])])
  expect texts(corpus.summarize(100)).count(text => text == "dam broke") == 1
}

test "with no passages, no tokens or no budget, the extract is empty" {
  expect Corpus([]).summarize(10) == empty()
  expect Corpus([[], []]).summarize(10) == empty()
  expect Corpus([document(["", ""])]).summarize(10) == empty()
  expect Corpus(news()).summarize(each(0, 2)) == empty()
}

test "a passage of length 0 fits in a budget of 0" {
  corpus = Corpus([[line("dam broke")], [Passage { ..line("school shut"), length: 0 }]])
  extract = corpus.summarize(0)
  expect texts(extract) == ["school shut"] and extract.length == 0
}

test "a lone passage is its own summary" {
  expect texts(Corpus([document(["dam broke"])]).summarize(2)) == ["dam broke"]
}

test "a near-duplicate is left out, however much room there is" {
  corpus = Corpus([document(["the dam broke on monday"]), document(["the dam broke on tuesday"])])
  expect corpus.near_duplicates(at(0, 0)) == [at(1, 0)]
  expect texts(corpus.summarize(100)) == ["the dam broke on monday"]
}

test "the defaults are the ones in the README" {
  expect Options {} == Options { linked: 0.1, too_similar: 0.5, weights: none }
}

test "a similarity that equals the limit is too similar" {
  documents = [document(["a b", "b c", "c a"])]  // Each pair's cosine is 0.5.
  expect texts(Corpus(documents, Options { too_similar: 0.5 }).summarize(100)) == ["a b"]
  expect Corpus(documents, Options { too_similar: 0.51 }).summarize(100).choices.size == 3
}

test "the limit holds even when it's below the threshold for links" {
  corpus = Corpus([document(["a b", "b c", "c a"])], Options { linked: 0.9, too_similar: 0.4 })
  expect texts(corpus.summarize(100)) == ["a b"]
}

test "below the threshold for links, a choice doesn't stand for a passage" {
  documents = [document(["a b", "b c", "c a"])]  // Each pair's cosine is 0.5.
  linked = Corpus(documents, Options { linked: 0.5, too_similar: 1.0 })
  expect linked.summarize(2).choices[0].stands_for == [at(0, 1), at(0, 2)]

  apart = Corpus(documents, Options { linked: 0.51, too_similar: 1.0 })
  expect apart.summarize(2).choices[0].stands_for == []
}

test "with a limit of 0, no two choices share a token" {
  corpus = Corpus([document(["a b c d e f", "f g h i j k", "z"])], Options { too_similar: 0.0 })
  expect texts(corpus.summarize(100)) == ["a b c d e f", "z"]
}

test "a copy of an earlier choice still comes in when another choice depends on it" {
  second = [passage("dam broke"), passage("it flooded town", [0])]
  extract = Corpus([document(["dam broke"]), second]).summarize(100)
  expect texts(extract) == ["dam broke", "dam broke", "it flooded town"]
  expect chosen(extract) == [at(0, 0), at(1, 1)]
}

test "a story that was read elsewhere gives way to one that wasn't" {
  corpus = Corpus(news())
  expect texts(corpus.summarize(3)) == ["dam broke overnight"]
  expect texts(corpus.summarize(3, [tokenize("a dam broke")])) == ["school shut today"]
}

test "a passage that was read word for word is never chosen, but an update of it can be" {
  corpus = Corpus([document(["flood toll rises to ten", "flood toll rises to twelve"])])
  read_before = [tokenize("flood toll rises to ten")]
  expect texts(corpus.summarize(100, read_before)) == ["flood toll rises to twelve"]
}

test "what was read hides the same tokens in the same proportions, and in no others" {
  corpus = Corpus(reports(["dam broke"]))
  expect texts(corpus.summarize(9, [tokenize("broke dam broke dam")])) == []
  expect chosen(corpus.summarize(9, [tokenize("dam dam broke")])) == [at(0, 0)]
}

test "a passage that was read is shown and paid for again if a choice depends on it" {
  corpus = Corpus([[passage("dam broke"), passage("it flooded town", [0])]])
  read_before = [tokenize("dam broke")]
  expect texts(corpus.summarize(5, read_before)) == ["dam broke", "it flooded town"]
  expect texts(corpus.summarize(4, read_before)) == []
}

test "having read something unrelated changes nothing" {
  corpus = Corpus(news())
  expect corpus.summarize(9, [tokenize("stocks fell"), []]) == corpus.summarize(9)
}

test "each choice stands for the other reports of its story, and an untold story has no choice" {
  extract = Corpus(news()).summarize(6)
  expect extract.choices.map(choice => choice.stands_for)
    == [[at(1, 0), at(2, 0), at(2, 2), at(2, 3)], [at(1, 1), at(2, 1)]]
}

test "a passage that's like two choices goes to the nearer, or to the earlier if they tie" {
  // The last two are too long to be chosen.
  long = ["a b b", "a b"].map(text => Passage { ..passage(text), length: 9 })
  extract = Corpus([document(["a", "a", "a", "b", "b", "b"]), long]).summarize(2)
  expect chosen(extract) == [at(0, 3), at(0, 0)]
  expect extract.choices[0].stands_for == [at(0, 4), at(0, 5), at(1, 0), at(1, 1)]
  expect extract.choices[1].stands_for == [at(0, 1), at(0, 2)]
}

test "a later choice takes over the passages that are more like it" {
  long = [Passage { ..passage("a b b"), length: 9 }]
  extract = Corpus([document(["a", "a", "a", "a", "b"]), long]).summarize(2)
  expect chosen(extract) == [at(0, 0), at(0, 4)]
  expect extract.choices[1].stands_for == [at(1, 0)]
}

test "no choice stands for a passage that's in the extract" {
  extract = Corpus([[passage("the old dam"), passage("the flood followed", [0])]]).summarize(6)
  expect extract.excerpts.size == 2
  expect extract.choices.all(choice => choice.stands_for.is_empty())
}
