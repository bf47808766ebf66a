// A slow, plain version of the package's arithmetic. It must call none of the package's code.

fn weight(token: Text, passage: [Text], corpus: [List<Text>]) -> F64 {
  frequency = corpus.count(other => other.has(token))
  idf = F64(corpus.size + 100).ln() - F64(frequency + 1).ln()
  F64(passage.count(each => each == token)) * idf
}

fn dot(a: [Text], b: [Text], corpus: [List<Text>]) -> F64 {
  var total = 0.0
  for token in Set.of(a) { total += weight(token, a, corpus) * weight(token, b, corpus) }
  total
}

// The cosine of two passages, or 0 if it's under the threshold.
pub fn linked_similarity(a: [Text], b: [Text], corpus: [List<Text>], threshold: F64) -> F64 {
  if a.is_empty() or b.is_empty() { return 0.0 }
  cosine = dot(a, b, corpus) / (dot(a, a, corpus) * dot(b, b, corpus)).sqrt()
  if reaches(cosine, threshold) { cosine } else { 0.0 }
}

// Allows for the rounding of a cosine that is exactly the threshold.
pub fn reaches(cosine: F64, threshold: F64) -> Bool { cosine >= threshold - 1e-12 }

// Solves LexRank's equations by elimination, where the package iterates:
// rank[i] = 0.15 / n + 0.85 * (the sum over j of rank[j] * the chance of moving from j to i).
pub fn ranks(corpus: [List<Text>], threshold: F64) -> List<F64> {
  n = corpus.size
  var rows = List.filled(n, List.filled(n, 0.0) + [0.15 / F64(n)])
  for j in 0..n {
    weights = List.filled_by(n, i => {
      if i == j { 0.0 } else { linked_similarity(corpus[j], corpus[i], corpus, threshold) }
    })

    var degree = 0.0
    for each_weight in weights { degree += each_weight }
    for i in 0..n {
      chance = if degree > 0.0 { weights[i] / degree } else { 1.0 / F64(n) }
      rows[i][j] = F64(Int(i == j)) - 0.85 * chance
    }
  }

  // The diagonal dominates each column, so no pivot is zero.
  for pivot in 0..n {
    for i in 0..n {
      if i == pivot { continue }
      factor = rows[i][pivot] / rows[pivot][pivot]
      for j in 0..=n { rows[i][j] -= factor * rows[pivot][j] }
    }
  }

  List.filled_by(n, i => rows[i][n] / rows[i][i])
}
