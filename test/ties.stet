// Summarizes thousands of passages that all tie, and prints the time that it took.
import lexrank { Passage }
import ./support/timing { check, timed_summary }

const total = 10_000

fn main() {
  copies = List.filled(total / 5, Passage { tokens: ["same"], length: 1 })
  check(timed_summary("all copies", [copies], total).choices.size == 1, "one copy is chosen")

  unrelated = List.filled_by(total, number => Passage { tokens: ["a{number}"], length: 1 })
  order = timed_summary("all tied", [unrelated], total).choices.map(choice => choice.place.passage)
  check(order.size == total and order.is_sorted(), "ties are chosen in source order")
}
