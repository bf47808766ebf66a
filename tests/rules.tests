// Replays each extract, a choice at a time, against a plain statement of the rules in NOTES.md.
import random
import ../lexrank { Corpus, Document, Extract, Options, Passage, Place, Question, Weights }
import ./generated {
  Heft, Hefts, Sentence, Sentences, Sketches, documents_of, tokens_of, tokens_of_each, weights_of,
}
import ./inputs { at, places_in }
import ./model

// The options, as the model's F64s.
data Limits { linked: F64, too_similar: F64 }

// All that goes into a corpus and one summary of it.
data Case {
  documents: List<Document>,
  already_read: List<List<Text>>,
  budget: Size,
  limits: Limits = Limits { linked: 0.1, too_similar: 0.5 },
  weights: Weights? = none,
  question: Question? = none,
  withheld: List<Place> = [],
}

// Everything that the rules speak of, with passages numbered in source order.
type World {
  places: List<Place>,
  passages: List<Passage>,
  budget: Size,
  too_similar: F64,
  ranks: List<F64>,
  relevances: List<F64>,  // These are 0 for a passage that isn't relevant, and 1 with no question.
  similarities: List<List<F64>>,
  read_similarities: List<List<F64>>,
  withheld: List<Place>,
}

fn World.new(case: Case) -> World {
  passages = case.documents.flat_map(document => document)
  corpus = passages.map(passage => passage.tokens)
  linked = min(case.limits.linked, case.limits.too_similar)
  World {
    places: places_in(case.documents),
    passages,
    budget: case.budget,
    too_similar: case.limits.too_similar,
    ranks: model.ranks(corpus, linked, case.weights),
    relevances: match case.question {
      some(asked) => model.relevances(case.documents, asked, case.weights)
      none => List.filled(corpus.size, 1.0)
    },
    similarities: corpus.map(
      a => corpus.map(b => model.linked_similarity(a, b, corpus, linked, case.weights))
    ),
    read_similarities: case.already_read.map(a => {
      corpus.map(b => model.linked_similarity(a, b, corpus, linked, case.weights))
    }),
    withheld: case.withheld,
  }
}

fn World.number(self, place: Place) -> Int { @places.find(place) else panic("no such passage") }

// What the extract would hold if this passage were chosen, in source order.
fn World.after_choosing(self, included: [Int], choice: Int) -> List<Int> {
  var all = Set.of(included)
  all.add(choice)
  for number in reverse 0..@places.size {
    if not all.has(number) { continue }
    for position in @passages[number].depends_on {
      all.add(@number(at(@places[number].document, position)))
    }
  }

  all.keys().sorted()
}

fn World.length(self, included: [Int]) -> Int { included.sum(number => @passages[number].length) }

// Passages that share no token are never too similar, even with a limit of 0.
fn World.is_repeat(self, number: Int, other: Int) -> Bool {
  similarity = @similarities[number][other]
  other != number and similarity > 0.0 and model.reaches(similarity, @too_similar)
}

fn World.may_choose(self, included: [Int], choice: Int) -> Bool {
  after = @after_choosing(included, choice)
  repeats = after.any(other => @is_repeat(choice, other))
  @relevances[choice] > 0.0
    and not included.has(choice)
    and @length(after) <= @budget
    and not repeats
    and not after.any(other => @withheld.has(@places[other]))
}

fn World.score(self, included: [Int], choice: Int) -> F64 {
  seen = @read_similarities + included.map(number => @similarities[number])
  var score = 0.0
  for number, rank in @ranks {
    var covered = model.rounded(0.1)
    for row in seen { covered = max(covered, row[number]) }
    score += rank * @relevances[number] * max(@similarities[choice][number] - covered, 0.0)
  }

  score
}

fn World.best_score(self, included: [Int]) -> F64 {
  var best = 0.0
  for choice in 0..@places.size {
    if @may_choose(included, choice) { best = max(best, @score(included, choice)) }
  }

  best
}

fn World.lowest_relevance(self) -> F64 { @relevances.filter(each => each > 0.0).min() else 1.0 }

// The first of the choices that this passage is most like, if it's relevant and like any.
fn World.speaker(self, choices: [Int], number: Int) -> Int? {
  if @relevances[number] == 0.0 { return none }
  var best: Int? = none, best_similarity = 0.0
  for choice in choices {
    if not model.reaches(best_similarity, @similarities[choice][number]) {
      (best, best_similarity) = (choice, @similarities[choice][number])
    }
  }

  best
}

fn World.check_corpus(self, corpus: Corpus) {
  for number, place in @places {
    expect corpus.rank(place).is_near(@ranks[number], 1e-6)
    expect corpus.near_duplicates(place)
      == @places.filter(other => @is_repeat(number, @number(other)))
  }
}

fn World.check_extract(self, extract: Extract) {
  var included = List<Int>()
  choices = extract.choices.map(choice => @number(choice.place))
  for turn, choice in choices {
    expect @may_choose(included, choice)
    score = @score(included, choice)
    expect score > 1e-12 * @lowest_relevance()

    // The package keeps similarities and scores to seven digits, however small they are.
    expect score.is_near(@best_score(included), 1e-6 * score)

    // A tie goes to the first in source order.
    for earlier in 0..choice {
      if not @may_choose(included, earlier) { continue }
      expect not @score(included, earlier).is_near(score, 1e-14 * max(score, @lowest_relevance()))
    }

    after = @after_choosing(included, choice)
    context = after.filter(number => number != choice and not included.has(number))
    expect extract.choices[turn].context == context.map(number => @places[number])
    included = after
  }

  expect @best_score(included) == 0.0
  expect extract.excerpts.map(excerpt => excerpt.place) == included.map(number => @places[number])
  expect extract.excerpts.map(excerpt => excerpt.passage) == included.map(n => @passages[n])
  expect not extract.excerpts.any(excerpt => @withheld.has(excerpt.place))
  expect extract.length == @length(included) and extract.length <= @budget
  for turn, choice in choices {
    expect extract.choices[turn].stands_for == @places.filter(place => {
      not included.has(@number(place)) and @speaker(choices, @number(place)) == choice
    })
  }
}

fn check_rules(case: Case) {
  options = Options {
    linked: F32(case.limits.linked),
    too_similar: F32(case.limits.too_similar),
    weights: case.weights,
  }

  corpus = Corpus(case.documents, options)
  world = World(case)
  world.check_extract(
    corpus.summarize(case.budget, case.already_read, case.question, case.withheld)
  )
  world.check_corpus(corpus)
}

type Budget = Int where 0 <= it <= 40
type Tenths = Int where 0 <= it <= 10

// A case that's tried with nothing read, and with up to two sentences. The tests draw its parts as
// parameters of their own, since documents that are drawn inside a record come out smaller.
fn small_case(sketches: Sketches, budget: Budget, seen: Sentences) -> Case {
  already_read = tokens_of_each(seen).first_items(each(0, 2))
  Case { documents: documents_of(sketches), already_read, budget }
}

fn in_tenths(linked: Tenths, too_similar: Tenths) -> Limits {
  Limits { linked: F64(linked) / 10.0, too_similar: F64(too_similar) / 10.0 }
}

test "small extracts keep the rules" (sketches: Sketches, budget: Budget, seen: Sentences) {
  limits = Limits { linked: 0.1, too_similar: each(0.05, 0.5, 1.0) }
  check_rules(Case { ..small_case(sketches, budget, seen), limits })
}

test "small extracts keep the rules, whatever the options" (
  sketches: Sketches,
  budget: Budget,
  seen: Sentences,
  linked: Tenths,
  too_similar: Tenths,
) {
  check_rules(Case { ..small_case(sketches, budget, seen), limits: in_tenths(linked, too_similar) })
}

test "small extracts keep the rules, whatever the weights" (
  sketches: Sketches,
  budget: Budget,
  seen: Sentences,
  linked: Tenths,
  too_similar: Tenths,
  hefts: Hefts,
) {
  case = small_case(sketches, budget, seen)
  check_rules(Case { ..case, limits: in_tenths(linked, too_similar), weights: weights_of(hefts) })
}

test "small extracts keep the rules, whatever the question" (
  sketches: Sketches,
  budget: Budget,
  seen: Sentences,
  linked: Tenths,
  too_similar: Tenths,
  hefts: Hefts,
  asked: Sentence,
  least: Tenths,
) {
  weights: Weights? = if each(true, false) { weights_of(hefts) } else { none }
  question = Question { tokens: tokens_of(asked), least_relevance: each(0.0, F32(least) / 10.0) }
  case = small_case(sketches, budget, seen)
  check_rules(Case { ..case, limits: in_tenths(linked, too_similar), weights, question })
}

// Each is a passage's number, once it's been wrapped around. They can repeat, and have no order.
type Picks = List<u8> where it.size <= 6

test "small extracts keep the rules, whatever is withheld" (
  sketches: Sketches,
  budget: Budget,
  seen: Sentences,
  linked: Tenths,
  too_similar: Tenths,
  hefts: Hefts?,
  asked: Sentence?,
  picks: Picks,
) {
  case = small_case(sketches, budget, seen)
  places = places_in(case.documents)
  withheld: List<Place> = if places.is_empty() {
    []
  } else {
    picks.map(pick => places[Int(pick) % places.size])
  }

  weights = hefts.map(given => weights_of(given))
  question = asked.map(sentence => Question { tokens: tokens_of(sentence) })
  check_rules(Case { ..case, limits: in_tenths(linked, too_similar), weights, question, withheld })
}

// Low-numbered words are the commoner ones.
fn random_tokens(edit rng: random.Rng) -> List<Text> {
  List.filled_by(1 + rng.below(6), _ => "w{rng.below(1 + rng.below(40))}")
}

fn random_documents(edit rng: random.Rng) -> List<Document> {
  List.filled_by(4, _ => List.filled_by(10, position => {
    depends_on: List<Size> = if position > 0 and rng.below(3) == 0 {
      [rng.below(position)]
    } else {
      []
    }

    Passage { tokens: random_tokens(edit rng), length: 1 + rng.below(9), depends_on }
  }))
}

// Four documents of ten passages. Up to two sentences were read, unless `read_count` is given.
fn fuller_case(edit rng: random.Rng, budget: Size, read_count: Size? = none) -> Case {
  documents = random_documents(edit rng)
  already_read = List.filled_by(read_count else rng.below(3), _ => random_tokens(edit rng))
  Case { documents, already_read, budget }
}

test "extracts of fuller documents keep the rules" {
  var rng = random.new(each(1, 2, 3, 4, 5, 6))
  case = fuller_case(edit rng, budget: each(30, 1000))
  limits = Limits { linked: each(0.0, 0.1, 0.3, 0.8), too_similar: 0.5 }
  check_rules(Case { ..case, limits })
}

test "extracts of fuller documents keep the rules, with weights from all over the range" {
  var rng = random.new(each(1, 2, 3))
  case = fuller_case(edit rng, budget: 100, read_count: 3)
  listed = List.filled_by(20, number => ("w{number}", Heft.all[rng.below(Heft.all.size)].weight))
  weights = Weights { tokens: Map.of_pairs(listed), others: each(0.0, 1.0) }
  limits = Limits { linked: each(0.0, 0.1), too_similar: each(0.5, 1.0) }
  check_rules(Case { ..case, limits, weights })
}

test "extracts of fuller documents keep the rules, with a question" {
  var rng = random.new(each(1, 2, 3, 4, 5, 6))
  case = fuller_case(edit rng, budget: each(20, 1000))
  question = Question { tokens: random_tokens(edit rng), least_relevance: each(0.0, 0.15) }
  limits = Limits { linked: each(0.0, 0.3), too_similar: 0.5 }
  check_rules(Case { ..case, limits, question })
}

test "extracts of fuller documents keep the rules, with few passages withheld or many" {
  var rng = random.new(each(1, 2, 3, 4, 5, 6))
  case = fuller_case(edit rng, budget: each(20, 1000))
  question: Question? = if each(true, false) {
    Question { tokens: random_tokens(edit rng) }
  } else {
    none
  }

  withheld = List.filled_by(each(4, 30), _ => at(rng.below(4), rng.below(10)))
  check_rules(Case { ..case, question, withheld })
}

test "extracts of long, repetitive or barely linked passages keep the rules" {
  var rng = random.new(each(1, 2, 3))
  long =
    List.filled_by(5, _ => List.filled_by(40, _ => random_tokens(edit rng)).flat_map(run => run))

  // These two share one token in forty with each other, and none with the rest.
  faint = [0, 39].map(first => List.filled_by(40, offset => "rare{first + offset}"))
  passages = (long + faint).map(tokens => Passage { tokens, length: 1 })
  limits = Limits { linked: each(0.0, 0.1), too_similar: 0.9 }
  already_read: List<List<Text>> = [random_tokens(edit rng)]
  check_rules(Case { documents: [passages], already_read, budget: each(2, 7), limits })
}
