// Measures how alike passages are, as the cosine of their vectors of token weights. A token's
// weight in a passage is its count times the caller's weight for it, or else times its rarity, as
// in TF-IDF.
import ./weights as weighing { Weights, is_blank, is_ignored }

// Rarity is judged as if this many unrelated passages had been supplied too. Otherwise a token that
// every passage has would weigh nothing, and two copies of a sentence with nothing else beside them
// wouldn't be alike at all. In a large corpus it matters little, so stop words still fade away.
const background_passages = 100

// Says that passage number `to` resembles the one that the link belongs to. A strength runs from 0,
// for no token in common, to 1, for the same tokens in the same proportions.
//
// Strengths are worked out as F64s and then rounded to F32. Besides halving the memory, that drops
// the rounding errors, so a copy scores exactly 1, nothing scores more, and a score that equals a
// threshold meets it.
pub data Link { to: u32, strength: F32 } where 0.0 < strength <= 1.0

// One token's weight in one passage.
data Posting { passage: u32, weight: F64 }

// An inverted index, so that a passage is only compared with those that share a token with it.
pub type Index {
  pub readonly passage_count: Size,
  pub readonly weights: Weights?,  // If there are any, they replace the rarities.
  terms: Map<Text, Size>,          // Gives each distinct token a number, which is called a term.
  rarities: List<F64>,             // For each term, its inverse document frequency.
  postings: List<List<Posting>>,   // For each term, the passages that have it.
}

// Indexes passages by their tokens, and numbers them in the order given.
pub fn Index.new(passages: [[Text]], take weights: Weights? = none) -> Index {
  claim result.passage_count == passages.size and identical(result.weights, old weights)
  claim result.lists_only(passages)

  var frequencies = Map<Text, Int>()
  for tokens in passages {
    for token, _ in count_tokens(tokens) { frequencies.increment(token) }
  }

  var index = Index {
    passage_count: passages.size,
    weights,
    terms: Map(),
    rarities: [],
    postings: [],
  }

  for token, frequency in frequencies {
    invariant every _, term in index.terms { term < index.rarities.size }
    invariant index.has_distinct_terms()

    index.terms[token] = index.rarities.size
    index.rarities.push(rarity(frequency, passages.size))
    index.postings.push([])
  }

  for number, tokens in passages {
    // No two tokens share a term, so a passage is only ever listed under its own.
    invariant index.lists_only(passages)

    for (term, weight) in index.unit_vector(tokens) {
      index.postings[term].push(Posting { passage: u32(number), weight })
    }
  }

  index
}

// Returns a passage's links to the indexed passages that are at least `threshold` similar to it. A
// passage that was itself indexed is linked to itself, unless it's blank.
pub fn Index.links(self, tokens: [Text], threshold: F32) -> List<Link> {
  claim @are_links(result, tokens, threshold)

  var row = List<Link>()
  cosines = @cosines(tokens)
  for to, cosine in cosines {
    // The row so far is in order.
    invariant every j in 0..row.size {
      every i in 0..j { row[i].to < row[j].to }
    }

    // Each of its links is right.
    invariant every link in row {
      link.to < to
        and identical(link.strength, @similarity(tokens, link.to))
        and meets(link.strength, threshold)
    }

    // It has missed no passage.
    invariant every number in 0..to {
      if meets(@similarity(tokens, number), threshold) { row.any(link => link.to == number) }
    }

    strength = F32(cosine)
    if strength >= threshold and strength > 0.0 { row.push(Link { to: u32(to), strength }) }
  }

  row.shrink_to_fit()
  row
}

// How similar some tokens are to the indexed passage with this number. Claims take this as given,
// since the arithmetic in `cosines` is only tested.
pub spec fn Index.similarity(self, tokens: [Text], number: Int) -> F32 {
  claim if is_blank(tokens, @weights) { result == 0.0 }
  claim if result > 0.0 { @shares(tokens, number) }

  // A type's claim can only call code that may panic by asking whether it returns.
  if @cosines(tokens) returns cosines { return F32(cosines.get(number) else 0.0) }
  0.0
}

// The passage with this number is indexed under this token.
pub spec fn Index.lists(self, token: Text, number: Int) -> Bool {
  @terms.get(token) is some(term)
    and term < @postings.size
    and @postings[term].any(posting => posting.passage == number)
}

// No passage is indexed under a token that it doesn't have.
pub spec fn Index.lists_only(self, passages: [[Text]]) -> Bool {
  every number, tokens in passages {
    every token: Text {
      if @lists(token, number) { tokens.has(token) }
    }
  }
}

// The passage is indexed under one of these tokens that doesn't weigh 0.
pub spec fn Index.shares(self, tokens: [Text], number: Int) -> Bool {
  any token in tokens { not is_ignored(token, @weights) and @lists(token, number) }
}

spec fn Index.has_distinct_terms(self) -> Bool {
  every token, term in @terms {
    every other, other_term in @terms {
      if term == other_term { token == other }
    }
  }
}

// The term is that of one of these tokens that doesn't weigh 0.
spec fn Index.is_term_of(self, term: Int, tokens: [Text]) -> Bool {
  any token in tokens {
    not is_ignored(token, @weights) and @terms.get(token) is some(own) and own == term
  }
}

// Passages with no token in common meet no threshold, even one of 0.
pub spec fn meets(similarity: F32, threshold: F32) -> Bool {
  similarity >= threshold and similarity > 0.0
}

// The links are to passages that exist, in order.
pub spec fn is_row(links: [Link], passage_count: Int) -> Bool {
  (every link in links { link.to < passage_count }) and every j in 0..links.size {
    every i in 0..j { links[i].to < links[j].to }
  }
}

// The links are to just the passages that are similar enough, in order, and say how similar each
// is.
pub spec fn Index.are_links(self, links: [Link], tokens: [Text], threshold: F32) -> Bool {
  opaque
  is_row(links, @passage_count)
    and (every link in links {
      identical(link.strength, @similarity(tokens, link.to)) and meets(link.strength, threshold)
    })
    and every number in 0..@passage_count {
      if meets(@similarity(tokens, number), threshold) { links.any(link => link.to == number) }
    }
}

fn Index.cosines(self, tokens: [Text]) -> List<F64> {
  claim result.size == @passage_count
  claim if is_blank(tokens, @weights) { result.all(cosine => cosine == 0.0) }
  claim every number, cosine in result { cosine == 0.0 or @shares(tokens, number) }

  var cosines = List.filled(@passage_count, 0.0)
  for (term, weight) in @unit_vector(tokens) {
    for posting in @postings[term] { cosines[posting.passage] += weight * posting.weight }
  }

  cosines
}

// Returns the weight of each term in a passage. A token that isn't in the index has no term, but
// still counts toward the vector's length, since it makes the passage less like any indexed one.
//
// Tokens that weigh 0 are left out, so a length of 0 is never divided by.
fn Index.unit_vector(self, tokens: [Text]) -> List<(Size, F64)> {
  claim if is_blank(tokens, @weights) { result.is_empty() }
  claim every entry in result { @is_term_of(entry.0, tokens) }

  var weights = List<(Size, F64)>(), squares = 0.0
  for token, count in count_tokens(tokens) {
    invariant every entry in weights { @is_term_of(entry.0, tokens) }

    term = @terms.get(token)
    weight_of_one = @weight(token, term)
    if weight_of_one == 0.0 { continue }
    weight = F64(count) * weight_of_one
    squares += weight * weight
    if term is some(known) { weights.push((known, weight)) }
  }

  weights.map(((term, weight)) => (term, weight / squares.sqrt()))
}

// The weight of one occurrence of a token, given its term if it has one.
fn Index.weight(self, token: Str, term: Size?) -> F64 {
  if @weights is some(given) { return given.of(token) }
  if term is some(known) { @rarities[known] } else { rarity(0, @passage_count) }
}

// The inverse document frequency of a token that `frequency` of the passages have.
fn rarity(frequency: Int, total: Size) -> F64 {
  (F64(total + background_passages) / F64(1 + frequency)).ln()
}

fn count_tokens(tokens: [Text]) -> Map<Str, Int> {
  claim every token, _ in result { tokens.any(each => each == token) }

  var counts = Map<Str, Int>()
  for token in tokens { counts.increment(token) }
  counts
}
