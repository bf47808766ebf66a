// Helpers for tests whose passages each have length 1.
import ../lexrank {
  Corpus, Document, Extract, Options, Passage, Place, Question, Relevance, Weights,
}
import ./samples { at, tokenize }

pub fn line(text: Str, take depends_on: List<Size> = []) -> Passage {
  Passage { text, tokens: tokenize(text), length: 1, depends_on }
}

// Reports of one passage each.
pub fn reports(texts: [Str]) -> List<Document> { texts.map(text => [line(text)]) }

// The first passage of each of these reports.
pub fn openings(documents: [Size]) -> List<Place> { documents.map(document => at(document, 0)) }

pub fn equally_weighed(take documents: List<Document>) -> Corpus {
  Corpus(documents, Options { weights: Weights {} })
}

pub fn ask(text: Str, least_relevance: Relevance = 0.0) -> Question {
  Question { tokens: tokenize(text), least_relevance }
}

// Each relevant passage, and its relevance to four places.
pub fn listed(corpus: Corpus, question: Question) -> List<(Place, Text)> {
  corpus.relevant_to(question).map(each => (each.place, F64(each.relevance).to_fixed(4)))
}

// Each choice, and how many passages it stands for.
pub fn standing(extract: Extract) -> List<(Place, Int)> {
  extract.choices.map(choice => (choice.place, choice.stands_for.size))
}

pub fn empty() -> Extract { Extract { excerpts: [], choices: [], length: 0 } }

pub fn dams_and_schools() -> List<Document> {
  List.filled(5, [line("dam broke")]) + reports(["school shut", "school shut", "school fair"])
}
