// A slow, plain version of the package's arithmetic. It must call none of the package's code.

fn weight(token: Text, passage: [Text], corpus: [List<Text>]) -> F64 {
  frequency = corpus.count(other => other.has(token))
  idf = (F64(corpus.size + 1) / F64(frequency + 1)).ln() + 1.0
  F64(passage.count(each => each == token)) * idf
}

fn dot(a: [Text], b: [Text], corpus: [List<Text>]) -> F64 {
  var total = 0.0
  for token in Set.of(a) { total += weight(token, a, corpus) * weight(token, b, corpus) }
  total
}

// The cosine of two passages, or 0 if it's under the threshold.
pub fn linked_similarity(a: [Text], b: [Text], corpus: [List<Text>], threshold: F64) -> F64 {
  if a.is_empty() or b.is_empty() { return 0.0 }
  cosine = dot(a, b, corpus) / (dot(a, a, corpus) * dot(b, b, corpus)).sqrt()
  if reaches(cosine, threshold) { cosine } else { 0.0 }
}

// Allows for the rounding of a cosine that is exactly the threshold.
pub fn reaches(cosine: F64, threshold: F64) -> Bool { cosine >= threshold - 1e-12 }
