import sim
import tasks
import ../lexrank { Choice, Corpus, Document, Options, Passage, Question, Weights }
import ./answers { empty, listed, standing }
import ./generated { Hefts, Sentence, Sketches, documents_of, tokens_of, weights_of }
import ./inputs {
  ask, at, dams_and_schools, equally_weighed, line, places_in, reports, tokenize, weighing,
}
import ./model

fn closures() -> List<Document> {
  reports(["road shut"]) + List.filled(3, [line("bridge shut until friday")])
}

fn inspection() -> List<Document> {
  [
    [
      line("inspectors came in march"),
      line("they saw cracks", [0]),
      line("these grew", [1]),
      line("fair canceled"),
    ],
  ]
}

test "the relevant passages are listed in source order, each with its match" {
  expect listed(equally_weighed(dams_and_schools()), ask("school"))
    == [(at(5, 0), "0.7071"), (at(6, 0), "0.7071"), (at(7, 0), "0.7071")]
}

test "a relevance that equals the least is enough" {
  corpus = equally_weighed(closures())
  expect listed(corpus, ask("shut", each(0.0, 0.5)))
    == [(at(0, 0), "0.7071"), (at(1, 0), "0.5000"), (at(2, 0), "0.5000"), (at(3, 0), "0.5000")]
  expect listed(corpus, ask("shut", 0.6)) == [(at(0, 0), "0.7071")]
}

test "a match is halved once for all that depend on it, and doesn't pass the other way" {
  corpus = equally_weighed(inspection())
  expect listed(corpus, ask("inspectors", each(0.0, 0.25)))
    == [(at(0, 0), "0.5000"), (at(0, 1), "0.2500"), (at(0, 2), "0.2500")]
  expect listed(corpus, ask("inspectors", 0.3)) == [(at(0, 0), "0.5000")]
  expect listed(corpus, ask("cracks")) == [(at(0, 1), "0.5774"), (at(0, 2), "0.2887")]
}

test "a passage has the greater of its own match and half the best that it depends on" {
  own = [line("a"), line("a b c", [0]), line("a b c d e", [0]), line("z", [2, 1])]
  expect listed(equally_weighed([[line("z")], own]), ask("a"))
    == [(at(1, 0), "1.0000"), (at(1, 1), "0.5774"), (at(1, 2), "0.5000"), (at(1, 3), "0.5000")]
}

test "a token that no document has weakens every match" {
  expect listed(equally_weighed(dams_and_schools()), ask("school volcano"))
    == [(at(5, 0), "0.5000"), (at(6, 0), "0.5000"), (at(7, 0), "0.5000")]
}

test "with no weights given, a question is weighed by rarity" {
  corpus = Corpus(reports(["dam broke", "dam held", "school shut"]))
  expect listed(corpus, ask("dam school"))
    == [(at(0, 0), "0.4459"), (at(1, 0), "0.4459"), (at(2, 0), "0.5263")]
  expect corpus.summarize(1, question: ask("dam school")).choices
    == [Choice { place: at(0, 0), context: [], stands_for: [at(1, 0)] }]
}

test "nothing is relevant to no tokens, to an unknown token or to one that weighs 0" {
  (corpus, question) = match each(0..3) {
    0 => (equally_weighed(dams_and_schools()), ask(""))
    1 => (equally_weighed(dams_and_schools()), ask("volcano"))
    else => (Corpus(dams_and_schools(), weighing([("school", 0.0)])), ask("school"))
  }

  expect corpus.relevant_to(question) == []
  expect corpus.summarize(10, question: question) == empty()
}

test "a match counts even below the threshold for links and the level of chance" {
  long = Passage { tokens: List.filled_by(400, number => "w{number}"), length: 1 }
  corpus = equally_weighed([[long]])
  question = ask("w7", each(0.0, 0.05))
  expect listed(corpus, question) == [(at(0, 0), "0.0500")]
  expect standing(corpus.summarize(10, question: question)) == [(at(0, 0), 0)]
}

fn with_least(least_relevance: F32) -> Question { Question { tokens: ["school"], least_relevance } }

test "a least relevance outside 0 to 1 is refused" {
  least: F32 = each(-0.1, 1.1, 0.0 / 0.0)
  sim.allow_panics(1)
  expect tasks.isolated(() => with_least(least)) fails tasks.StopReport { reason: :panic, .. }
}

test "a least relevance of 0, which is the default, or of 1 is accepted" {
  corpus = equally_weighed(reports(["school", "school shut"]))
  expect with_least(0.0) == Question { tokens: ["school"] }
  expect listed(corpus, with_least(0.0)) == [(at(0, 0), "1.0000"), (at(1, 0), "0.7071")]
  expect listed(corpus, with_least(1.0)) == [(at(0, 0), "1.0000")]
}

test "relevances agree with the model" (sketches: Sketches, asked: Sentence, hefts: Hefts) {
  documents = documents_of(sketches)
  weights: Weights? = if each(true, false) { weights_of(hefts) } else { none }
  question = Question { tokens: tokens_of(asked), least_relevance: each(0.0, 0.25, 0.5) }
  relevances = model.relevances(documents, question, weights)
  places = places_in(documents)
  expected = List.filled_by(places.size, number => (places[number], relevances[number]))
  found = Corpus(documents, Options { weights }).relevant_to(question)
  expect found.map(each => (each.place, F64(each.relevance)))
    == expected.filter(((_, relevance)) => relevance > 0.0)
}

test "a question gets its own story, leaves the rest of the budget unspent and leaves no trace" {
  corpus = equally_weighed(dams_and_schools())
  unasked = corpus.summarize(1)
  expect standing(unasked) == [(at(0, 0), 4)]

  asked = corpus.summarize(each(1, 10), question: ask("school"))
  expect asked.choices
    == [Choice { place: at(5, 0), context: [], stands_for: [at(6, 0), at(7, 0)] }]
  expect asked.length == 1
  expect corpus.summarize(1) == unasked
}

test "three weaker matches outweigh a stronger one" {
  corpus = equally_weighed(closures())
  expect standing(corpus.summarize(1, question: ask("shut"))) == [(at(1, 0), 3)]
}

test "of two passages with equal ranks, the more relevant is chosen, whichever comes first" {
  documents = closures().first_items(2)
  expect standing(equally_weighed(documents).summarize(1, question: ask("shut"))) == [(at(0, 0), 1)]
  expect standing(equally_weighed(documents.reversed()).summarize(1, question: ask("shut")))
    == [(at(1, 0), 1)]
}

test "a passage under the least relevance is neither chosen nor stood for" {
  corpus = equally_weighed(closures())
  expect standing(corpus.summarize(10, question: ask("shut", 0.5)))
    == [(at(1, 0), 2), (at(0, 0), 0)]
  expect standing(corpus.summarize(10, question: ask("shut", 0.6))) == [(at(0, 0), 0)]
}

test "passages that depend on a match are chosen too" {
  corpus = equally_weighed(inspection())
  expect standing(corpus.summarize(10, question: ask("inspectors")))
    == [(at(0, 0), 0), (at(0, 1), 0), (at(0, 2), 0)]
  expect standing(corpus.summarize(10, question: ask("inspectors", 0.3))) == [(at(0, 0), 0)]
  expect corpus.summarize(10, question: ask("cracks")).choices
    == [Choice { place: at(0, 1), context: [at(0, 0)] }, Choice { place: at(0, 2), context: [] }]
}

test "context that isn't relevant comes in and is paid for" {
  corpus =
    equally_weighed([[line("dam broke"), line("it flooded school", [0])], [line("dam broke")]])
  expect corpus.summarize(2, question: ask("school")).choices
    == [Choice { place: at(0, 1), context: [at(0, 0)], stands_for: [] }]
  expect corpus.summarize(1, question: ask("school")) == empty()
  expect listed(corpus, ask("school")) == [(at(0, 1), "0.5774")]
}

test "context that isn't relevant still bars a later choice" {
  // The last report would add something, and is too similar only to the first one's opening.
  rest = reports(["school", "old dam broke near school"])
  corpus = equally_weighed([[line("old dam broke"), line("school", [0])]] + rest)
  expect corpus.near_duplicates(at(2, 0)) == [at(0, 0)]
  expect standing(corpus.summarize(10, question: ask("school"))) == [(at(0, 1), 2)]
}

test "what was read is discounted, but the question doesn't count as read" {
  corpus = equally_weighed(dams_and_schools())
  already_read = [tokenize("school shut"), tokenize("school fair")]
  expect standing(corpus.summarize(10, already_read[..1], ask("school"))) == [(at(7, 0), 2)]
  expect corpus.summarize(10, already_read, ask("school")) == empty()
  expect standing(corpus.summarize(10, question: ask("school shut"))) == [(at(5, 0), 2)]
}

test "a passage that's linked to a choice but isn't relevant isn't stood for" {
  corpus = equally_weighed(reports(["dam broke monday", "dam broke tuesday", "dam broke tuesday"]))
  expect corpus.near_duplicates(at(0, 0)) == [at(1, 0), at(2, 0)]
  expect standing(corpus.summarize(10, question: ask("monday"))) == [(at(0, 0), 0)]
}

test "a passage that isn't relevant isn't chosen, even if it would cover relevant ones" {
  long = ["q a b", "q c d"].map(text => Passage { ..line(text), length: 2 })
  expect equally_weighed([[line("a b c d")], long]).summarize(1, question: ask("q")) == empty()
}

test "a relevant passage isn't chosen if it would only cover ones that aren't relevant" {
  corpus = equally_weighed(reports(["q y", "y"]))

  // To seven digits, this is fully like the first report. It's a little less like the second.
  already_read = [tokenize("q y ".repeat(5_000) + "q")]
  expect standing(corpus.summarize(1, already_read)) == [(at(1, 0), 1)]
  expect corpus.summarize(1, already_read, ask("q")) == empty()
}

test "a relevant passage with no tokens is listed, but never chosen" {
  corpus = equally_weighed([[line("dam"), line("", [0])]])
  expect listed(corpus, ask("dam")) == [(at(0, 0), "1.0000"), (at(0, 1), "0.5000")]
  expect standing(corpus.summarize(10, question: ask("dam"))) == [(at(0, 0), 0)]
}

test "the faintest matches are still chosen in the order of their scores" {
  weights = Weights { tokens: Map.of_pairs([("the", 0.000001)]), others: 1_000_000.0 }
  corpus = Corpus(reports(["the dam", "the the school", "fair"]), Options { weights })
  expect standing(corpus.summarize(10, question: ask("the volcano")))
    == [(at(1, 0), 0), (at(0, 0), 0)]
}

// The rest are the README's limits, each with its remedy.

test "a question misses other forms of a word, unless it has them too" {
  corpus = equally_weighed(reports(["patent rights", "patents lapse"]))
  expect listed(corpus, ask("patent")) == [(at(0, 0), "0.7071")]
  expect listed(corpus, ask("patent patents")) == [(at(0, 0), "0.5000"), (at(1, 0), "0.5000")]
}

test "a stop word in the question makes everything relevant, unless it weighs 0" {
  documents = reports(["the dam broke", "the school shut", "the fair opened"])
  expect Corpus(documents).relevant_to(ask("the school")).size == 3

  ignoring = Corpus(documents, weighing([("the", 0.0)]))
  expect listed(ignoring, ask("the school")) == [(at(1, 0), "0.7071")]
}

test "a bare heading beats its sentence, unless it has no tokens or is joined to it" {
  sentence = line("you may use our patents", [0])
  question = ask("patents")
  bare = Corpus([[line("patents"), sentence]])
  expect standing(bare.summarize(2, question: question))[0].0 == at(0, 0)

  blank = Corpus([[Passage { ..line("patents"), tokens: [] }, sentence]])
  expect blank.summarize(2, question: question).choices
    == [Choice { place: at(0, 1), context: [at(0, 0)] }]

  joined = Corpus([[line("patents you may use ours")]])
  expect standing(joined.summarize(2, question: question)) == [(at(0, 0), 0)]
}

test "a much-repeated story beats the exact answer, unless the least relevance is raised" {
  answer = "dam inspectors warned cracks"
  corpus = Corpus(reports(List.filled(49, "dam broke monday")) + reports([answer]))
  expect standing(corpus.summarize(1, question: ask(answer))) == [(at(0, 0), 48)]
  expect standing(corpus.summarize(1, question: ask(answer, 0.1))) == [(at(49, 0), 0)]
}
