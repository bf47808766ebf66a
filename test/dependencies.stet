// Checks that a summary stays quick when each passage lists everything that it depends on, whatever
// the lists' order and whatever the reason that most passages are refused. It also has to stay
// quick when a question is about the far end of a long chain, or when any part of one is withheld.
// And it prints the time for a chain whose best passages don't fit.
import lexrank { Corpus, Document, Passage, Place, Question }
import random
import tasks
import ./support/timing { check, timed_summary }

const total = 3_000

// Reading every list once takes under a tenth of this.
const limits = tasks.Limits { cpu: :total(3s) }

type Order = earliest_first | nearest_first | shuffled

// `crowded_out` has room for the whole transcript, until another document takes half of it.
table Refusal | budget: Size | expected_length: Size {
  too_long    | total / 2    | total / 2
  crowded_out | total        | total
  too_similar | total        | 1
}

// Each passage depends on all those before it. Those that score best are the ones to be refused.
fn transcript(order: Order, refusal: Refusal) -> Document {
  var rng = random.new(1)
  List.filled_by(total, position => {
    var depends_on = List.filled_by(position, earlier => Size(earlier))
    match order {
      :earliest_first => {}
      :nearest_first => depends_on.reverse()
      :shuffled => rng.shuffle(edit depends_on)
    }

    // Neighbors that share one token in three are linked. With two in three, they're too similar.
    tokens: List<Text> = match refusal {
      :too_similar => ["a{position}", "a{position + 1}", "a{position + 2}"]
      _ if position >= total / 2 => ["a{position}", "a{position + 1}", "b{position}"]
      else => ["a{position}"]
    }

    Passage { tokens, length: 1, depends_on }
  })
}

fn is_quick(order: Order, refusal: Refusal) -> Bool {
  var documents: List<Document> = [transcript(order, refusal)]
  if refusal is :crowded_out {
    documents.push(List.filled(10, Passage { tokens: ["headline"], length: total / 2 }))
  }

  title = "{order.name}, {refusal.name}"
  summarizes_in_time(title, Corpus(documents), refusal.budget, refusal.expected_length)
}

const chain_size = 50_000

// Each passage depends on the one before.
fn chain(size: Size, tokens_at: fn(Int) -> List<Text>) -> Document {
  List.filled_by(size, position => {
    depends_on: List<Size> = if position == 0 { [] } else { [position - 1] }
    Passage { tokens: tokens_at(position), length: 1, depends_on }
  })
}

// No two passages share a token.
fn unlinked_chain() -> Corpus { Corpus([chain(chain_size, position => ["a{position}"])]) }

// The second half are the most attractive. They don't fit, which takes a long walk to find out,
// unless they're also too similar to their neighbors.
fn check_half_a_chain(is_repetitive: Bool) {
  size = 10_000
  passages = chain(size, position => {
    var tokens: List<Text> = ["a{position}"]
    if position >= size / 2 {
      tokens.push("a{position + 1}")
      if not is_repetitive { tokens.push("b{position}") }
    }

    tokens
  })

  title = if is_repetitive { "one repetitive chain" } else { "one long chain" }
  extract = timed_summary(title, [passages], size / 2)
  check(extract.excerpts.size == size / 2, "the first half of the chain is included")
}

// Nothing that's relevant fits, so all of the budget is still there as each passage is tried.
fn is_quick_down_a_chain() -> Bool {
  question = Question { tokens: ["a25000"] }
  summarizes_in_time("a question down a chain", unlinked_chain(), 25_000, 0, question)
}

// There's room for the whole chain, so only what's withheld can stop it. Each place is listed ten
// times, and the last comes first.
fn is_quick_withholding(from: Size, to: Size) -> Bool {
  places = List.filled_by(to - from, back => Place { document: 0, passage: to - 1 - back })
  withheld = List.filled(10, places).flat_map(each => each)
  title = "a chain with {from}..{to} withheld"
  summarizes_in_time(title, unlinked_chain(), chain_size, from, withheld: withheld)
}

fn summarizes_in_time(
  title: Str,
  corpus: Corpus,
  budget: Size,
  expected_length: Size,
  question: Question? = none,
  withheld: [Place] = [],
) -> Bool {
  start = Clock.monotonic()
  extract = tasks.isolated(
    limits: limits,
    () => corpus.summarize(budget, question: question, withheld: withheld),
  ) catch tasks.StopReport(_) {
    Console.print("{title}: too slow")
    return false
  }

  Console.print("{title}: {Clock.monotonic() - start}")
  if extract.length != expected_length { panic("the extract's length is {extract.length}") }
  true
}

fn main() -> u8 {
  for is_repetitive in [true, false] { check_half_a_chain(is_repetitive) }

  slow_cases = Order.all.sum(order => Refusal.all.count(refusal => not is_quick(order, refusal)))
  spans: List<(Size, Size)> = [(0, 1), (100, 101), (chain_size / 2, chain_size), (0, chain_size)]
  slow_spans = spans.count(((from, to)) => not is_quick_withholding(from, to))
  if is_quick_down_a_chain() and slow_cases == 0 and slow_spans == 0 { 0 } else { 1 }
}
