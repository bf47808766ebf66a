// Finds the passages that reprint another.
import ./passages { Passage }

// Whether this passage has the original's text, or all its tokens in a row if it has any.
pub fn is_copy(passage: Passage, original: Passage) -> Bool {
  if passage.text == original.text { return true }
  if original.tokens.is_empty() { return false }
  for start in 0..=passage.tokens.size - original.tokens.size {
    if passage.tokens[start..].starts_with(original.tokens) { return true }
  }

  false
}
