// Checks that a summary stays quick when each passage lists everything that it depends on.
import lexrank { Corpus, Passage }
import tasks

const total = 3_000

// Reading every list once takes under a tenth of this.
const limits = tasks.Limits { cpu: :total(3s) }

fn main() {
  // Each passage depends on all those before it. The second half score best, but don't fit.
  transcript = List.filled_by(total, position => {
    tokens = if position < total / 2 { ["a{position}"] } else { ["a{position}", "a{position + 1}"] }
    Passage { tokens, length: 1, depends_on: List.filled_by(position, earlier => Size(earlier)) }
  })

  corpus = Corpus([transcript])
  extract = tasks.isolated(limits: limits, () => corpus.summarize(total / 2))
  if extract.length != total / 2 { panic("the first half should be included") }
}
