import sim
import tasks
import ../lexrank { BadDependency, Corpus, Options }
import ./generated { Sketches, documents_of }
import ./inputs { at, document, passage, places_in, reports }
import ./model

test "the passage that the others resemble is the most central, across documents" {
  corpus = Corpus([document(["dam broke"]), [], document(["dam flooded town", "town evacuated"])])

  // The middle one's rank is 0.05 + 0.85 * (1 - itself), and the other two share the rest.
  expect corpus.rank(at(2, 0)).is_near(18.0 / 37.0, 1e-9)
  expect corpus.rank(at(0, 0)).is_near(9.5 / 37.0, 1e-9)
  expect corpus.rank(at(2, 1)).is_near(9.5 / 37.0, 1e-9)
}

test "a passage that resembles nothing is the least central" {
  corpus = Corpus([document(["dam broke", "dam burst", "cats purr"])])
  expect corpus.rank(at(0, 2)) < corpus.rank(at(0, 0)) / 5.0
}

test "a lone passage has all the rank, even with no tokens" {
  expect Corpus([document([each("dam broke", "")])]).rank(at(0, 0)) == 1.0
}

test "has knows which places exist" {
  corpus = Corpus([document(["a", "b"]), []])
  expect corpus.has(at(0, 1))
  expect not corpus.has(each(at(0, 2), at(1, 0), at(2, 0)))
}

test "rank, near_duplicates and with_copies each panic for a place that doesn't exist" {
  corpus = Corpus(reports(["dam broke", "school shut"]))
  place = each(at(0, 1), at(2, 0))
  sim.allow_panics(3)
  expect tasks.isolated(() => corpus.rank(place)) fails tasks.StopReport { reason: :panic, .. }
  expect tasks.isolated(() => corpus.near_duplicates(place)) fails tasks.StopReport {
    reason: :panic,
    ..,
  }

  expect tasks.isolated(() => corpus.with_copies(place)) fails tasks.StopReport {
    reason: :panic,
    ..,
  }
}

test "a dependency on the passage itself, a later one or a missing one is refused" {
  depends_on: Size = each(1, 2, 3)
  second = [passage("a"), passage("b", [0, depends_on]), passage("c")]
  expect Corpus([document(["x"]), second]) fails BadDependency { place: at(1, 1), depends_on }
}

test "the refusal says where the bad dependency is" {
  problem = BadDependency { place: at(3, 1), depends_on: 2 }
  expect "{problem}" == "passage 1 of document 3 depends on passage 2, which doesn't come before it"
}

test "ranks solve LexRank's equations" (sketches: Sketches) {
  linked = each(0.0, 0.1, 0.5)
  documents = documents_of(sketches)
  corpus = Corpus(documents, Options { linked: F32(linked) })
  expected = model.ranks(documents.flat_map(passages => passages.map(p => p.tokens)), linked)
  for number, place in places_in(documents) {
    expect corpus.rank(place).is_near(expected[number], 1e-6)
  }
}
