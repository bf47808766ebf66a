import sim
import tasks
import ../lexrank { Corpus, Document, Extract, Options, Passage, Place, Weights }
import ./samples { at, tokenize }

fn equal_weights() -> Options { Options { weights: Weights {} } }

// Every passage here has length 1.
fn report(texts: [Text]) -> Document {
  texts.map(text => Passage { text, tokens: tokenize(text), length: 1 })
}

// Some different tokens, which no other name gives.
fn words(name: Str, count: Size) -> Text { List.filled_by(count, n => "{name}.{n} ").join("") }

fn chosen(extract: Extract) -> List<Place> { extract.choices.map(choice => choice.place) }

// Each choice, and how many passages it stands for.
fn standing(extract: Extract) -> List<(Place, Int)> {
  extract.choices.map(choice => (choice.place, choice.stands_for.size))
}

test "with equal weights, a story that all reports tell comes before one that three tell" {
  reports = List.filled_by(50, n => report([
    words("dam", 5) + words("first{n}", 5),
    if n < 3 { words("cats", 5) + words("second{n}", 5) } else { words("second{n}", 10) },
    words("third{n}", 10),
  ]))

  expect chosen(Corpus(reports).summarize(2)) == [at(0, 1), at(1, 1)]
  expect standing(Corpus(reports, equal_weights()).summarize(2)) == [(at(0, 0), 49), (at(0, 1), 2)]
}

test "with equal weights, one sentence stands for all those that differ from it in one token" {
  reports = List.filled_by(200, n => report([words("dam", 10) + "id{n}"]))
  expect chosen(Corpus(reports).summarize(4)) == [at(0, 0), at(1, 0), at(2, 0), at(3, 0)]
  expect standing(Corpus(reports, equal_weights()).summarize(4)) == [(at(0, 0), 199)]
}

test "with equal weights, a sentence that was read with one word more gives way to an unread one" {
  opening = words("dam", 10)
  reports =
    List.filled(10, report([opening, words("school", 10)])) + List.filled(40, report([opening]))
  already_read = [tokenize(opening + "today")]
  expect chosen(Corpus(reports).summarize(1, already_read)) == [at(0, 0)]
  expect standing(Corpus(reports, equal_weights()).summarize(1, already_read)) == [(at(0, 1), 9)]
}

fn with_weight(weight: F64, in_table: Bool) -> Weights {
  if in_table {
    Weights { tokens: Map.of_pairs([("dam", weight)]) }
  } else {
    Weights { others: weight }
  }
}

test "a weight outside the range is refused, in the table or for other tokens" {
  weight = each(-1.0, 0.0000001, 2_000_000.0, F64.infinity(), 0.0 / 0.0)
  in_table = each(true, false)
  sim.allow_panics(1)
  expect tasks.isolated(() => with_weight(weight, in_table)) fails tasks.StopReport {
    reason: :panic,
    ..,
  }
}

test "a weight of 0, or at either end of the range, is accepted" {
  weight = each(0.0, 0.000001, 1_000_000.0)
  expect with_weight(weight, in_table: each(true, false)).of("dam") == weight
}
