// Helpers that put the package's answers in a form that's short to compare.
import ../lexrank { Corpus, Extract, Place, Question }

pub fn empty() -> Extract { Extract { excerpts: [], choices: [], length: 0 } }

// Each excerpt's text.
pub fn texts(extract: Extract) -> List<Text> {
  extract.excerpts.map(excerpt => excerpt.passage.text)
}

// Each excerpt's place.
pub fn included(extract: Extract) -> List<Place> { extract.excerpts.map(excerpt => excerpt.place) }

// Each choice's place.
pub fn chosen(extract: Extract) -> List<Place> { extract.choices.map(choice => choice.place) }

// Each choice, and how many passages it stands for.
pub fn standing(extract: Extract) -> List<(Place, Int)> {
  extract.choices.map(choice => (choice.place, choice.stands_for.size))
}

// Each relevant passage, and its relevance to four places.
pub fn listed(corpus: Corpus, question: Question) -> List<(Place, Text)> {
  corpus.relevant_to(question).map(each => (each.place, F64(each.relevance).to_fixed(4)))
}
