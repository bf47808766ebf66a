// Why a tie is never far from the best.
part of candidates

// A score that ties with the lead is within one part in a million of any that's no higher than it.
proof fn ties_are_close(lead: F32, coverage: Coverage, links: [List<Link>]) {
  claim every row in links {
    score = coverage.score(row)
    if score <= lead { score * promised_share <= lowest_tie(lead) }
  } by {
    margin_is_small(coverage.score(row), lead)
  }
}

proof fn margin_is_small(score: F32, lead: F32) {
  claim if 0.0 <= score <= lead { score * promised_share <= lowest_tie(lead) }
}
