import sim
import tasks
import ../lexrank { Choice, Corpus, Options, Passage, Weights }
import ./answers { chosen, empty, standing }
import ./inputs { at, equally_weighed, lines, tokenize, weighing, words }

test "with equal weights, a story that all reports tell comes before one that three tell" {
  documents = List.filled_by(50, n => lines([
    words("dam", 5) + words("first{n}", 5),
    if n < 3 { words("cats", 5) + words("second{n}", 5) } else { words("second{n}", 10) },
    words("third{n}", 10),
  ]))

  expect chosen(Corpus(documents).summarize(2)) == [at(0, 1), at(1, 1)]
  expect standing(equally_weighed(documents).summarize(2)) == [(at(0, 0), 49), (at(0, 1), 2)]
}

test "with equal weights, one sentence stands for all those that differ from it in one token" {
  documents = List.filled_by(200, n => lines([words("dam", 10) + "id{n}"]))
  expect chosen(Corpus(documents).summarize(4)) == [at(0, 0), at(1, 0), at(2, 0), at(3, 0)]
  expect standing(equally_weighed(documents).summarize(4)) == [(at(0, 0), 199)]
}

test "with equal weights, a sentence that was read with one word more gives way to an unread one" {
  opening = words("dam", 10)
  documents =
    List.filled(10, lines([opening, words("school", 10)])) + List.filled(40, lines([opening]))
  already_read = [tokenize(opening + "today")]
  expect chosen(Corpus(documents).summarize(1, already_read)) == [at(0, 0)]
  expect standing(equally_weighed(documents).summarize(1, already_read)) == [(at(0, 1), 9)]
}

test "even with equal weights, a short sentence that was read with one word more can come back" {
  opening = "elm valley dam broke monday"
  documents =
    List.filled(4, lines([opening, "school shut until friday"])) + List.filled(46, lines([opening]))
  already_read = [tokenize("elm valley dam broke monday reuters")]
  expect standing(equally_weighed(documents).summarize(1, already_read)) == [(at(0, 0), 49)]
}

test "a passage whose tokens all weigh 0 is never chosen, but comes in whole as context" {
  stop_words = Passage { tokens: ["the", "of"], length: 1 }
  story = Passage { tokens: ["dam", "broke"], length: 1, depends_on: [0] }
  corpus = Corpus([[stop_words, story], [stop_words]], weighing([("the", 0.0), ("of", 0.0)]))
  extract = corpus.summarize(10)
  expect extract.choices == [Choice { place: at(0, 1), context: [at(0, 0)], stands_for: [] }]
  expect extract.excerpts.map(excerpt => excerpt.passage) == [stop_words, story]
  expect extract.length == 2
  expect corpus.near_duplicates(at(0, 0)) == []
}

test "a given weight stays as it is, however many passages have the token" {
  others = lines(List.filled_by(200, n => "a own{n}"))
  documents = [lines(["a b", "a c"]), others].first_items(each(1, 2))
  options = weighing([("a", 3.0)])  // Each pair's cosine is 0.9.
  expect Corpus(documents, Options { ..options, too_similar: 0.89 })
    .near_duplicates(at(0, 0))
    .has(at(0, 1))
  expect Corpus(documents, Options { ..options, too_similar: 0.91 }).near_duplicates(at(0, 0)) == []
}

test "weights apply to what was read, even to a token that no document has" {
  documents = [lines(["a b"])]
  already_read = [tokenize("a b q")]
  expect Corpus(documents, weighing([("q", 0.0)])).summarize(1, already_read).excerpts == []
  expect chosen(equally_weighed(documents).summarize(1, already_read)) == [at(0, 0)]
}

test "if every token weighs 0, the extract is empty" {
  corpus =
    Corpus([lines(["a b", "a b", "c"])], Options { weights: Weights { others: each(0.0, -0.0) } })
  expect corpus.summarize(each(0, 1, 1 << 56)) == empty()
}

fn with_weight(weight: F64, in_table: Bool) -> Weights {
  if in_table {
    Weights { tokens: Map.of_pairs([("dam", weight)]) }
  } else {
    Weights { others: weight }
  }
}

test "a weight outside the range is refused, in the table or for other tokens" {
  weight = each(-1.0, 0.0000001, 2_000_000.0, F64.infinity(), 0.0 / 0.0)
  in_table = each(true, false)
  sim.allow_panics(1)
  expect tasks.isolated(() => with_weight(weight, in_table)) fails tasks.StopReport {
    reason: :panic,
    ..,
  }
}

test "a weight of 0, or at either end of the range, is accepted" {
  weight = each(0.0, 0.000001, 1_000_000.0)
  expect with_weight(weight, in_table: each(true, false)).of("dam") == weight
}
