import sim
import tasks
import ../lexrank { Choice, Corpus, Document, Extract, Options, Passage, Place, Weight, Weights }
import ./samples { at, tokenize }

fn equal_weights() -> Options { Options { weights: Weights {} } }

// Tokens that aren't listed weigh 1.
fn weighing(take listed: List<(Text, Weight)>) -> Options {
  Options { weights: Weights { tokens: Map.of_pairs(listed) } }
}

// Every passage here has length 1.
fn report(texts: [Text]) -> Document {
  texts.map(text => Passage { text, tokens: tokenize(text), length: 1 })
}

// Some different tokens, which no other name gives.
fn words(name: Str, count: Size) -> Text { List.filled_by(count, n => "{name}.{n} ").join("") }

fn chosen(extract: Extract) -> List<Place> { extract.choices.map(choice => choice.place) }

// Each choice, and how many passages it stands for.
fn standing(extract: Extract) -> List<(Place, Int)> {
  extract.choices.map(choice => (choice.place, choice.stands_for.size))
}

test "with equal weights, a story that all reports tell comes before one that three tell" {
  reports = List.filled_by(50, n => report([
    words("dam", 5) + words("first{n}", 5),
    if n < 3 { words("cats", 5) + words("second{n}", 5) } else { words("second{n}", 10) },
    words("third{n}", 10),
  ]))

  expect chosen(Corpus(reports).summarize(2)) == [at(0, 1), at(1, 1)]
  expect standing(Corpus(reports, equal_weights()).summarize(2)) == [(at(0, 0), 49), (at(0, 1), 2)]
}

test "with equal weights, one sentence stands for all those that differ from it in one token" {
  reports = List.filled_by(200, n => report([words("dam", 10) + "id{n}"]))
  expect chosen(Corpus(reports).summarize(4)) == [at(0, 0), at(1, 0), at(2, 0), at(3, 0)]
  expect standing(Corpus(reports, equal_weights()).summarize(4)) == [(at(0, 0), 199)]
}

test "with equal weights, a sentence that was read with one word more gives way to an unread one" {
  opening = words("dam", 10)
  reports =
    List.filled(10, report([opening, words("school", 10)])) + List.filled(40, report([opening]))
  already_read = [tokenize(opening + "today")]
  expect chosen(Corpus(reports).summarize(1, already_read)) == [at(0, 0)]
  expect standing(Corpus(reports, equal_weights()).summarize(1, already_read)) == [(at(0, 1), 9)]
}

test "even with equal weights, a short sentence that was read with one word more can come back" {
  opening = "elm valley dam broke monday"
  reports = List.filled(4, report([opening, "school shut until friday"]))
    + List.filled(46, report([opening]))
  already_read = [tokenize("elm valley dam broke monday reuters")]
  expect standing(Corpus(reports, equal_weights()).summarize(1, already_read)) == [(at(0, 0), 49)]
}

test "a passage whose tokens all weigh 0 is never chosen, but comes in whole as context" {
  stop_words = Passage { tokens: ["the", "of"], length: 1 }
  story = Passage { tokens: ["dam", "broke"], length: 1, depends_on: [0] }
  corpus = Corpus([[stop_words, story], [stop_words]], weighing([("the", 0.0), ("of", 0.0)]))
  extract = corpus.summarize(10)
  expect extract.choices == [Choice { place: at(0, 1), context: [at(0, 0)], stands_for: [] }]
  expect extract.excerpts.map(excerpt => excerpt.passage) == [stop_words, story]
  expect extract.length == 2
  expect corpus.near_duplicates(at(0, 0)) == []
}

test "a given weight stays as it is, however many passages have the token" {
  others = report(List.filled_by(200, n => "a own{n}"))
  documents = [report(["a b", "a c"]), others].first_items(each(1, 2))
  options = weighing([("a", 3.0)])  // Each pair's cosine is 0.9.
  expect Corpus(documents, Options { ..options, too_similar: 0.89 })
    .near_duplicates(at(0, 0))
    .has(at(0, 1))
  expect Corpus(documents, Options { ..options, too_similar: 0.91 }).near_duplicates(at(0, 0)) == []
}

test "weights apply to what was read, even to a token that no document has" {
  documents = [report(["a b"])]
  already_read = [tokenize("a b q")]
  expect Corpus(documents, weighing([("q", 0.0)])).summarize(1, already_read).excerpts == []
  expect chosen(Corpus(documents, equal_weights()).summarize(1, already_read)) == [at(0, 0)]
}

test "if every token weighs 0, the extract is empty" {
  corpus =
    Corpus([report(["a b", "a b", "c"])], Options { weights: Weights { others: each(0.0, -0.0) } })
  expect corpus.summarize(each(0, 1, 1 << 56)) == Extract { excerpts: [], choices: [], length: 0 }
}

fn with_weight(weight: F64, in_table: Bool) -> Weights {
  if in_table {
    Weights { tokens: Map.of_pairs([("dam", weight)]) }
  } else {
    Weights { others: weight }
  }
}

test "a weight outside the range is refused, in the table or for other tokens" {
  weight = each(-1.0, 0.0000001, 2_000_000.0, F64.infinity(), 0.0 / 0.0)
  in_table = each(true, false)
  sim.allow_panics(1)
  expect tasks.isolated(() => with_weight(weight, in_table)) fails tasks.StopReport {
    reason: :panic,
    ..,
  }
}

test "a weight of 0, or at either end of the range, is accepted" {
  weight = each(0.0, 0.000001, 1_000_000.0)
  expect with_weight(weight, in_table: each(true, false)).of("dam") == weight
}
