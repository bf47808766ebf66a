// Helpers that make passages for tests.
import ../lexrank { Document, Passage, Place, Weight, Weights }

pub fn tokenize(sentence: Str) -> List<Text> { sentence.words().map(word => "{word}") }

// There are few words, so that generated sentences often overlap.
pub type Word = dam | flood | town | rain | road | bridge | school | mayor
pub type Sentence = List<Word> where it.size <= 5
pub type Sentences = List<Sentence> where it.size <= 10

pub fn tokens_of(sentence: Sentence) -> List<Text> { sentence.map(word => "{word.name}") }

pub fn tokens_of_each(sentences: Sentences) -> List<List<Text>> {
  sentences.map(sentence => tokens_of(sentence))
}

// Weights to be generated. There are few, so that ties are common, and they span the whole range.
pub table Heft | weight: Weight {
  ignored      | 0.0
  least        | 0.000001
  light        | 0.7
  plain        | 1.0
  heavy        | 3.0
  most         | 1_000_000.0
}

pub data Hefts { listed: List<(Word, Heft)>, others: Heft }

pub fn weights_of(hefts: Hefts) -> Weights {
  Weights {
    tokens: Map.of(hefts.listed, ((word, heft)) => ("{word.name}", heft.weight)),
    others: hefts.others.weight,
  }
}

// A passage whose length is its count of words.
pub fn passage(text: Str, take depends_on: List<Size> = []) -> Passage {
  tokens = tokenize(text)
  Passage { text, length: tokens.size, tokens, depends_on }
}

pub fn document(texts: [Str]) -> Document { texts.map(text => passage(text)) }

pub fn at(document: Size, passage: Size) -> Place { Place { document, passage } }

// A passage to be generated. Each of `reaches` is how far back one of its dependencies is.
pub data Sketch { sentence: Sentence, length: Length, reaches: Reaches }
pub type Length = Int where 0 <= it <= 6
pub type Reach = Int where 1 <= it <= 4
pub type Reaches = List<Reach> where it.size <= 2
pub type DocumentSketch = List<Sketch> where it.size <= 6
pub type Sketches = List<DocumentSketch> where it.size <= 3

pub fn documents_of(sketches: Sketches) -> List<Document> {
  List.filled_by(sketches.size, document => {
    List.filled_by(sketches[document].size, position => {
      sketch = sketches[document][position]
      Passage {
        text: "{document}.{position}",
        tokens: tokens_of(sketch.sentence),
        length: sketch.length,
        depends_on: sketch.reaches.filter_map(reach => Size.of(position - reach)),
      }
    })
  })
}

pub fn places_in(documents: [Document]) -> List<Place> {
  var places = List<Place>()
  for document, passages in documents {
    for position, _ in passages { places.push(at(document, position)) }
  }

  places
}
