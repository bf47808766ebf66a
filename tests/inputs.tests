// Helpers for writing a test's passages, places, corpora and questions by hand.
import ../lexrank {
  Corpus, Document, Options, Passage, Place, Question, Relevance, Weight, Weights,
}

pub fn tokenize(sentence: Str) -> List<Text> { sentence.words().map(word => "{word}") }

// A text of this many different words, which no other name gives. It ends with a space.
pub fn words(name: Str, count: Size) -> Text { List.filled_by(count, n => "{name}.{n} ").join("") }

// A passage whose length is its count of words.
pub fn passage(text: Str, take depends_on: List<Size> = []) -> Passage {
  tokens = tokenize(text)
  Passage { text, length: tokens.size, tokens, depends_on }
}

pub fn document(texts: [Str]) -> Document { texts.map(text => passage(text)) }

// A passage of length 1.
pub fn line(text: Str, take depends_on: List<Size> = []) -> Passage {
  Passage { ..passage(text, depends_on), length: 1 }
}

pub fn lines(texts: [Text]) -> Document { texts.map(text => line(text)) }

// Reports of one line each.
pub fn reports(texts: [Str]) -> List<Document> { texts.map(text => [line(text)]) }

pub fn dams_and_schools() -> List<Document> {
  List.filled(5, [line("dam broke")]) + reports(["school shut", "school shut", "school fair"])
}

pub fn at(document: Size, passage: Size) -> Place { Place { document, passage } }

// The first passage of each of these reports.
pub fn openings(documents: [Size]) -> List<Place> { documents.map(document => at(document, 0)) }

pub fn places_in(documents: [Document]) -> List<Place> {
  var places = List<Place>()
  for document, passages in documents {
    for position, _ in passages { places.push(at(document, position)) }
  }

  places
}

pub fn equally_weighed(take documents: List<Document>) -> Corpus {
  Corpus(documents, Options { weights: Weights {} })
}

// Tokens that aren't listed weigh 1.
pub fn weighing(take listed: List<(Text, Weight)>) -> Options {
  Options { weights: Weights { tokens: Map.of_pairs(listed) } }
}

pub fn ask(text: Str, least_relevance: Relevance = 0.0) -> Question {
  Question { tokens: tokenize(text), least_relevance }
}
