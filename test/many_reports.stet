// Summarizes fifty long reports in several ways, and prints the time that each took.
import lexrank { Corpus, Document, Options, Passage, Place, Question }
import random
import ./support/timing { check, timed_summary }

const report_count = 50
const report_size = 200
const story_count = 5

// Words follow Zipf's law, as they do in prose whose stop words have been left in.
fn random_word(edit rng: random.Rng) -> Text { "w{30_000.0.pow(rng.float()).floor()}" }

// A report opens with each story in its own words, and goes on with filler.
fn report(edit rng: random.Rng, size: Size) -> Document {
  List.filled_by(size, position => {
    var tokens = List.filled_by(8 + rng.below(12), _ => random_word(edit rng))
    if position < story_count {
      tokens += List.filled_by(12, word => "story{position}.{word}")
    }

    depends = position > story_count and rng.below(5) == 0
    Passage { length: tokens.size, tokens, depends_on: if depends { [position - 1] } else { [] } }
  })
}

fn fifty_reports(size: Size) -> List<Document> {
  var rng = random.new(1)
  List.filled_by(report_count, _ => report(edit rng, size))
}

fn check_brief_summary(title: Str, take reports: List<Document>, options: Options) {
  brief = timed_summary(title, reports, 200, options)
  told = brief.choices.first_items(story_count)
  check(told.map(choice => choice.place.passage).sorted() == [0, 1, 2, 3, 4], "the stories lead")
  check(told.all(choice => choice.stands_for.size >= report_count - 1), "each speaks for all")
  check(brief.length <= 200, "the budget holds")
}

// Asks one corpus about each story, and then about the commonest word.
fn check_questions(take reports: List<Document>) {
  corpus = Corpus(reports)
  start = Clock.monotonic()
  for story in 0..story_count {
    question = Question { tokens: ["story{story}.0"] }
    check(corpus.relevant_to(question).size == report_count, "each report is relevant once")
    choices = corpus.summarize(200, question: question).choices
    check(choices.all(choice => choice.place.passage == story), "only that story is told")
    check(
      choices.sum(choice => 1 + choice.stands_for.size) == report_count,
      "the choices speak for just that story",
    )
  }

  stop_word = Question { tokens: ["w1"] }
  relevant = corpus.relevant_to(stop_word).size
  check(relevant > report_count * report_size / 2, "a stop word makes most passages relevant")
  check(corpus.summarize(200, question: stop_word).length <= 200, "the budget holds")
  Console.print("{story_count + 1} questions: answered in {Clock.monotonic() - start}")
}

// Withholds every report but the last, which then has to tell each story for them all.
fn check_withholding(take reports: List<Document>) {
  corpus = Corpus(reports)
  last = report_count - 1
  withheld = List.filled_by(last * report_size, number => {
    Place { document: number / report_size, passage: number % report_size }
  })

  start = Clock.monotonic()
  extract = corpus.summarize(200, withheld: withheld)
  Console.print("{withheld.size} withheld: summarized in {Clock.monotonic() - start}")
  check(extract.excerpts.all(excerpt => excerpt.place.document == last), "none of them is in")
  told = extract.choices.first_items(story_count)
  check(told.map(choice => choice.place.passage).sorted() == [0, 1, 2, 3, 4], "the stories lead")
  check(told.all(choice => choice.stands_for.size >= last), "each speaks for all")
}

// Every other report quotes the first one's opening, between two words of its own.
fn check_copies(take reports: List<Document>) {
  quoted = copy reports[0][0].tokens
  for document in 1..report_count {
    reports[document][0].tokens = ["by{document}"] + quoted + ["end{document}"]
  }

  // Passages with no text would all be copies.
  for document, edit passages in reports {
    for position, edit passage in passages { passage.text = "{document}.{position}" }
  }

  corpus = Corpus(reports)
  start = Clock.monotonic()
  copies = corpus.with_copies(Place { document: 0, passage: 0 })
  Console.print("{copies.size} copies: found in {Clock.monotonic() - start}")
  check(
    copies == List.filled_by(report_count, document => Place { document, passage: 0 }),
    "just the openings are copies",
  )
  check(
    corpus.summarize(200, withheld: copies).excerpts.all(excerpt => excerpt.place.passage > 0),
    "none of them is in",
  )
}

fn main() {
  total = report_size * report_count
  reports = fifty_reports(report_size)
  check_brief_summary("a brief summary", reports, Options {})
  check_questions(reports)
  check_withholding(reports)
  check_copies(reports)

  // At twice the size, filler leads unless `linked` is raised.
  check_brief_summary("longer reports", fifty_reports(2 * report_size), Options { linked: 0.3 })

  whole = timed_summary("no real budget", reports, 1 << 40)
  check(whole.excerpts.size > total / 2, "most passages are included")
}
