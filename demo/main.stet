// Summarizes four reports of a flood, and then tells a reader who has seen that summary what else
// there is to know.
import lexrank { Corpus, Document, Extract, Passage }
import unicode

const reports: List<Text> = [
  """
    The Elm Valley dam broke on Monday after a week of rain.
    It was built in 1931.
    Rescue crews moved 400 residents to the high school.
    The mayor thanked the volunteers.
    """,
  """
    After days of heavy rain, the dam at Elm Valley broke.
    About 400 residents were moved to the high school.
    Inspectors visited the site in March.
    They warned of cracks in the spillway.
    """,
  """
    The Elm Valley dam broke early on Monday.
    Cracks in the spillway had drawn a warning.
    Route 9 is closed until Friday.
    Residents are sheltering at the high school.
    """,
  """
    Rain broke the Elm Valley dam on Monday.
    Police closed Route 9.
    Engineers blame cracks in the spillway.
    Saturday's fair has been canceled.
    """,
]

const stop_words: List<Text> = [
  "a", "about", "after", "are", "at", "been", "had", "has", "in", "is", "it", "of", "on", "the",
  "they", "to", "until", "was", "were",
]

const punctuation = ascii_set(".,")

// Each line is a passage, and one that opens with a pronoun depends on the line before.
fn prepare(report: Str) -> Document {
  lines = report.lines()
  List.filled_by(lines.size, position => {
    words = unicode.words(lines[position]).map(word => unicode.lower(word.trim_chars(punctuation)))
    opens_with_pronoun = words.first() is some(word) and (word == "it" or word == "they")
    Passage {
      text: lines[position],
      tokens: words.filter(word => not stop_words.has(word)),
      length: words.size,
      depends_on: if opens_with_pronoun and position > 0 { [position - 1] } else { [] },
    }
  })
}

fn show(title: Str, extract: Extract) {
  Console.print("{title} ({extract.length} words):")
  for excerpt in extract.excerpts {
    reason = match extract.choices.first_where(choice => choice.place == excerpt.place) {
      some(choice) => "stands for {choice.stands_for.size.with_noun("other", "others")}"
      none => "context"
    }

    Console.print("  {excerpt.passage.text} [{reason}]")
  }
}

fn main() {
  corpus = Corpus(reports.map(report => prepare(report)))
  summary = corpus.summarize(budget: 32)
  show("Summary", summary)

  already_read = summary.excerpts.map(excerpt => excerpt.passage.tokens)
  show("What else", corpus.summarize(budget: 12, already_read: already_read))
}
