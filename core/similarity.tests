import ../tests/generated { Hefts, Sentence, Sentences, tokens_of, tokens_of_each, weights_of }
import ../tests/inputs { tokenize }
import ../tests/model

fn links_of(query: Str, sentences: [Str], threshold: F32 = 0.0) -> List<Link> {
  passages = sentences.map(sentence => tokenize(sentence))
  index = Index.new(passages.map(tokens => tokens[..]))
  index.links(tokenize(query), threshold)
}

test "copies are fully alike, in any word order, even with no other passage" {
  links = links_of("the dam broke", ["the dam broke", "broke the dam"], threshold: 1.0)
  expect links == [Link { to: 0, strength: 1.0 }, Link { to: 1, strength: 1.0 }]
}

test "passages with no token in common are never linked" {
  expect links_of("dam", ["bridge", "", "Dam"]) == []
  expect links_of("", ["bridge", ""]) == []
}

test "a rare token in common counts for more than a common one" {
  links = links_of("the dam", ["the road", "a dam", "the town", "the river"])
  expect links[1].strength > links[0].strength
}

test "a similarity that equals the threshold makes a link" {
  sentences = ["a b", "b c", "c a"]
  expect links_of("a b", sentences, threshold: 0.5).map(link => link.strength) == [1.0, 0.5, 0.5]
  expect links_of("a b", sentences, threshold: 0.51).size == 1
}

test "an unknown token makes a query less similar" {
  // The weights are ln(101 / 2) and ln 101, so the cosine is 3.92197 / hypot(3.92197, 4.61512).
  expect links_of("dam burst", ["dam"])[0].strength.is_near(0.64756, 0.00001)
}

test "links agree with the plain formula" (indexed: Sentences, asked: Sentences) {
  passages = tokens_of_each(indexed)
  queries = passages + tokens_of_each(asked)
  index = Index.new(passages.map(tokens => tokens[..]))
  for query in queries {
    links = index.links(query, 0.3)
    for number, passage in passages {
      expected = model.linked_similarity(query, passage, passages, 0.3)
      found = links.filter(link => link.to == number)
      expect found.size == Int(expected > 0.0)
      expect found.all(link => F64(link.strength).is_near(expected, 1e-6))
    }
  }
}

test "a very long passage is exactly as like itself as a short one is" {
  tokens = List.filled_by(each(1_000, 100_000), at => "w{at.isqrt() + at % 7_919}")
  expect Index.new([tokens[..], tokens[..]]).links(tokens, 1.0).map(link => link.strength)
    == [1.0, 1.0]
}

test "a passage with tokens is fully like itself" (sentences: Sentences) {
  passages = tokens_of_each(sentences)
  index = Index.new(passages.map(tokens => tokens[..]))
  for number, tokens in passages {
    expect index.links(tokens, 1.0).any(link => link.to == number) == not tokens.is_empty()
  }
}

test "a token that thousands of passages share links every one of them" {
  passages: List<List<Text>> = List.filled_by(5_000, number => ["dam", "w{number}"])
  links = Index.new(passages.map(tokens => tokens[..])).links(["dam"], 0.0)
  expected = model.linked_similarity(["dam"], passages[0], passages, 0.0)
  expect links.size == passages.size
  expect links.all(link => F64(link.strength).is_near(expected, 1e-9))
}

// How alike `query` is to the last of the passages.
fn likeness_to_last(query: [Text], passages: [List<Text>], weights: Weights) -> F32 {
  links = Index.new(passages.map(tokens => tokens[..]), weights).links(query, 0.0)
  links.first_where(link => link.to == passages.size - 1)?.strength else 0.0
}

test "with weights, no other passage changes how alike two are" (
  a: Sentence,
  b: Sentence,
  others: Sentences,
  hefts: Hefts,
) {
  (first, second, weights) = (tokens_of(a), tokens_of(b), weights_of(hefts))
  alone = likeness_to_last(first, [second], weights)
  expect likeness_to_last(first, tokens_of_each(others) + [second], weights) == alone
  expect likeness_to_last(second, tokens_of_each(others) + [first], weights) == alone
  expect F64(alone) == model.linked_similarity(first, second, [], 0.0, weights)
}

test "with weights, a passage is fully like itself unless all its tokens weigh 0" (
  sentence: Sentence,
  hefts: Hefts,
) {
  (tokens, weights) = (tokens_of(sentence), weights_of(hefts))
  expected: F32 = if tokens.any(token => weights.of(token) > 0.0) { 1.0 } else { 0.0 }
  expect likeness_to_last(tokens, [tokens], weights) == expected
}

test "the lightest token still links two long passages of the heaviest" {
  weights = Weights { tokens: Map.of_pairs([("the", 0.000001)]), others: 1_000_000.0 }
  first: List<Text> = List.filled(100_000, "dam") + ["the"]
  second: List<Text> = List.filled(100_000, "school") + ["the"]
  expect F64(likeness_to_last(first, [second], weights)).is_near(1e-34, 1e-40)
  expect likeness_to_last(first, [first], weights) == 1.0
}
