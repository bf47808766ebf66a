import sim
import tasks
import ../lexrank { Weights }

fn with_weight(weight: F64, in_table: Bool) -> Weights {
  if in_table {
    Weights { tokens: Map.of_pairs([("dam", weight)]) }
  } else {
    Weights { others: weight }
  }
}

test "a weight outside the range is refused, in the table or for other tokens" {
  weight = each(-1.0, 0.0000001, 2_000_000.0, F64.infinity(), 0.0 / 0.0)
  in_table = each(true, false)
  sim.allow_panics(1)
  expect tasks.isolated(() => with_weight(weight, in_table)) fails tasks.StopReport {
    reason: :panic,
    ..,
  }
}

test "a weight of 0, or at either end of the range, is accepted" {
  weight = each(0.0, 0.000001, 1_000_000.0)
  expect with_weight(weight, in_table: each(true, false)).of("dam") == weight
}
