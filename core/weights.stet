// The caller's own weights for tokens.

// Within this range, no square or product of two weights overflows or rounds to 0.
pub type Weight = F64 where it == 0.0 or 0.000001 <= it <= 1_000_000.0

// How much each token counts toward a similarity. One that weighs 0 is ignored. With no table, as
// in `Weights {}`, all tokens weigh the same.
pub data Weights {
  tokens: Map<Text, Weight> = Map(),
  // The weight of every token that isn't in the table.
  others: Weight = 1.0,
}

pub fn Weights.of(self, token: Str) -> Weight { @tokens.get(token) else @others }

// The caller has given this token a weight of 0.
pub spec fn is_ignored(token: Text, weights: Weights?) -> Bool {
  weights is some(given) and (given.tokens.get(token) else given.others) == 0.0
}

// There are no tokens, or the caller has given each of them a weight of 0.
pub spec fn is_blank(tokens: [Text], weights: Weights?) -> Bool {
  every token in tokens { is_ignored(token, weights) }
}
