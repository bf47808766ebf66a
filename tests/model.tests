// A slow, plain version of the package's arithmetic. It must call none of the package's code.
import ../lexrank { Document, Question, Weights }

fn weight(token: Text, passage: [Text], corpus: [List<Text>], weights: Weights?) -> F64 {
  count = F64(passage.count(each => each == token))
  if weights is some(given) {
    return count * if given.tokens.has(token) { given.tokens[token] } else { given.others }
  }

  frequency = corpus.count(other => other.has(token))
  count * (F64(corpus.size + 100).ln() - F64(frequency + 1).ln())
}

fn dot(a: [Text], b: [Text], corpus: [List<Text>], weights: Weights?) -> F64 {
  var total = 0.0
  for token in Set.of(a) {
    total += weight(token, a, corpus, weights) * weight(token, b, corpus, weights)
  }

  total
}

// The cosine of two passages, or 0 if it's under the threshold.
pub fn linked_similarity(
  a: [Text],
  b: [Text],
  corpus: [List<Text>],
  threshold: F64,
  weights: Weights? = none,
) -> F64 {
  lengths = (dot(a, a, corpus, weights) * dot(b, b, corpus, weights)).sqrt()
  if lengths == 0.0 { return 0.0 }
  cosine = rounded(dot(a, b, corpus, weights) / lengths)
  if reaches(cosine, threshold) { cosine } else { 0.0 }
}

// Similarities are kept to seven digits, however small they are.
pub fn rounded(similarity: F64) -> F64 { F64(F32(similarity)) }

pub fn reaches(similarity: F64, threshold: F64) -> Bool { similarity >= rounded(threshold) }

// Solves LexRank's equations by elimination, where the package iterates:
// rank[i] = 0.15 / n + 0.85 * (the sum over j of rank[j] * the chance of moving from j to i).
pub fn ranks(corpus: [List<Text>], threshold: F64, weights: Weights? = none) -> List<F64> {
  n = corpus.size
  var rows = List.filled(n, List.filled(n, 0.0) + [0.15 / F64(n)])
  for j in 0..n {
    strengths = List.filled_by(n, i => {
      if i == j {
        0.0
      } else {
        linked_similarity(corpus[j], corpus[i], corpus, threshold, weights)
      }
    })

    var degree = 0.0
    for strength in strengths { degree += strength }
    for i in 0..n {
      chance = if degree > 0.0 { strengths[i] / degree } else { 1.0 / F64(n) }
      rows[i][j] = F64(Int(i == j)) - 0.85 * chance
    }
  }

  // The diagonal dominates each column, so no pivot is zero.
  for pivot in 0..n {
    for i in 0..n {
      if i == pivot { continue }
      factor = rows[i][pivot] / rows[pivot][pivot]
      for j in 0..=n { rows[i][j] -= factor * rows[pivot][j] }
    }
  }

  List.filled_by(n, i => rows[i][n] / rows[i][i])
}

// The positions of all that a passage depends on, directly or not. Some may be there twice.
fn all_needed(document: Document, position: Int) -> List<Int> {
  document[position].depends_on.flat_map(direct => all_needed(document, direct) + [Int(direct)])
}

// Each passage's relevance, in source order, or 0 if it isn't relevant.
pub fn relevances(documents: [Document], question: Question, weights: Weights?) -> List<F64> {
  corpus = documents.flat_map(document => document).map(passage => passage.tokens)
  documents.flat_map(document => {
    matches = document.map(passage => {
      linked_similarity(question.tokens, passage.tokens, corpus, 0.0, weights)
    })

    List.filled_by(document.size, position => {
      var relevance = matches[position]
      for other in all_needed(document, position) {
        relevance = max(relevance, matches[other] / 2.0)
      }

      if reaches(relevance, F64(question.least_relevance)) { relevance } else { 0.0 }
    })
  })
}
