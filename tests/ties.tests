// A tie goes to the first passage in source order.
import ../lexrank { Choice, Corpus, Options, Passage, Question, Weight, Weights }
import ./answers { chosen, included, standing }
import ./inputs {
  ask, at, document, equally_weighed, line, openings, passage, reports, tokenize, weighing, words,
}

test "of four reports that mirror each other, the first is chosen" {
  (dam, school) = ("the dam broke early on monday", "the school will stay shut today")
  corpus = Corpus(reports(each([dam, school, dam, school], [school, dam, school, dam])))
  expect standing(corpus.summarize(1)) == [(at(0, 0), 3)]
  expect corpus.summarize(2).choices == [
    Choice { place: at(0, 0), context: [], stands_for: openings([2]) },
    Choice { place: at(1, 0), context: [], stands_for: openings([3]) },
  ]
}

test "of five interchangeable reports, the first is chosen" {
  corpus = equally_weighed(reports([
    "dam broke", "dam burst", "dam failed", "dam fell", "dam cracked", "school shut", "school fair",
    "road closed", "road flooded", "road blocked", "road gone",
  ]))

  expect standing(corpus.summarize(3)) == [(at(0, 0), 4), (at(7, 0), 3), (at(5, 0), 1)]
}

test "a copy with long context wins a tie and uses up the budget, if it fits" {
  newsletter = [
    Passage { ..line("our weekly newsletter begins here"), length: 8 },
    passage("dam broke", [0]),
  ]

  others = ["dam broke", "school shut", "school shut"].map(text => document([text]))
  corpus = Corpus([newsletter] + others)
  expect included(corpus.summarize(10)) == [at(0, 0), at(0, 1)]

  tighter = corpus.summarize(9)
  expect standing(tighter) == [(at(1, 0), 1), (at(2, 0), 1)]
  expect tighter.length == 4
}

// The groups share one token, so each adds up the same parts in another order. Each request treats
// them all alike, so they still tie.
test "groups of copies that mirror each other are chosen in source order, whatever the request" {
  (groups, copies, size) = (each(2..=6), each(2..=8), each(2..=13))
  is_interleaved = each(true, false)
  documents = List.filled_by(groups * copies, number => {
    group = if is_interleaved { number % groups } else { number / copies }
    [line("the " + words("{group}", size))].list()
  })

  // Each group's first copy, and its second.
  (apart, next) = if is_interleaved { (1, groups) } else { (copies, 1) }
  firsts = List.filled_by(groups, group => at(group * apart, 0))
  seconds = firsts.map(first => at(first.document + next, 0))

  question = Question { tokens: List.filled_by(groups, group => "{group}.0") }
  already_read = List.filled_by(groups, group => tokenize(words("{group}", size + 1) + "the"))
  for corpus in [Corpus(documents), equally_weighed(documents)] {
    expect chosen(corpus.summarize(groups)) == firsts
    expect chosen(corpus.summarize(groups, question: question)) == firsts
    expect chosen(corpus.summarize(groups, already_read)) == firsts
    expect chosen(corpus.summarize(groups, withheld: firsts)) == seconds
  }
}

// A group of n copies, each of n * n tokens, matches the question by 1 / n. So all such groups tie,
// though their matches are rounded differently.
test "groups that tie without mirroring each other are chosen in source order" {
  (first, second) = (each(2..=8), each(2..=8))
  documents = List.filled(first, [line("q " + words("a", first * first - 1))].list())
    + List.filled(second, [line("q " + words("b", second * second - 1))].list())
  corpus = Corpus(documents, Options { linked: 0.3, weights: Weights {} })
  expect chosen(corpus.summarize(2, question: ask("q"))) == openings([0, first])
}

// The reports share no token, and the question has them all. So each score is in proportion to its
// token's weight.
test "no choice scores one part in a million less than a passage that's left" (
  steps: List<u8>,
  stride: u8,
) {
  // With a small stride, many scores are each close to the next, and still far apart in all.
  var weight = 1.0, weights = List<Weight>()
  for step in steps {
    weight *= 1.0 + F64(Int(step) % 8 - 2) * F64(stride) * 1e-8
    weights.push(weight)
  }

  tokens = tokenize(words("a", weights.size))
  given = List.filled_by(weights.size, number => (tokens[number], weights[number]))
  documents = tokens.map(token => [line(token)].list())
  corpus = Corpus(documents, weighing(given))
  order = chosen(corpus.summarize(weights.size, question: Question { tokens }))
  expect order.size == weights.size
  for turn, place in order {
    expect order[turn..].all(left => weights[left.document] <= weights[place.document] * 1.000001)
  }
}
