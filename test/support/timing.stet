// What the scripts in test/ share.
import lexrank { Corpus, Document, Extract, Options, Place }

pub data Broken { rule: Text }

pub fn check(holds: Bool, rule: Str) {
  if not holds { fail Broken { rule } }
}

// Builds a corpus and summarizes it, prints the time that each took, and checks the ranks.
pub fn timed_summary(
  title: Str,
  take documents: List<Document>,
  budget: Size,
  options: Options = Options {},
) -> Extract {
  start = Clock.monotonic()
  corpus = Corpus(documents, options)
  ranked = Clock.monotonic()
  extract = corpus.summarize(budget)
  Console.print("{title}: ranked in {ranked - start}, summarized in {Clock.monotonic() - ranked}")

  var total_rank = 0.0
  for document, passages in corpus.documents {
    for passage in 0..passages.size { total_rank += corpus.rank(Place { document, passage }) }
  }

  check(total_rank.is_near(1.0, 1e-9), "the ranks add up to 1")
  extract
}
