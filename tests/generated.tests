// Types that tests generate, and how they become tokens, weights and documents.
import ../lexrank { Document, Passage, Weight, Weights }

// There are few words, so that generated sentences often overlap.
pub type Word = dam | flood | town | rain | road | bridge | school | mayor
pub type Sentence = List<Word> where it.size <= 5
pub type Sentences = List<Sentence> where it.size <= 10

pub fn tokens_of(sentence: Sentence) -> List<Text> { sentence.map(word => "{word.name}") }

pub fn tokens_of_each(sentences: Sentences) -> List<List<Text>> {
  sentences.map(sentence => tokens_of(sentence))
}

// Weights to be generated. There are few, so that ties are common, and they span the whole range.
pub table Heft | weight: Weight {
  ignored      | 0.0
  least        | 0.000001
  light        | 0.7
  plain        | 1.0
  heavy        | 3.0
  most         | 1_000_000.0
}

pub data Hefts { listed: List<(Word, Heft)>, others: Heft }

pub fn weights_of(hefts: Hefts) -> Weights {
  Weights {
    tokens: Map.of(hefts.listed, ((word, heft)) => ("{word.name}", heft.weight)),
    others: hefts.others.weight,
  }
}

// A passage to be generated. Each of `reaches` is how far back one of its dependencies is.
pub data Sketch { sentence: Sentence, length: Length, reaches: Reaches }
pub type Length = Int where 0 <= it <= 6
pub type Reach = Int where 1 <= it <= 4
pub type Reaches = List<Reach> where it.size <= 2
pub type DocumentSketch = List<Sketch> where it.size <= 6
pub type Sketches = List<DocumentSketch> where it.size <= 3

pub fn documents_of(sketches: Sketches) -> List<Document> {
  List.filled_by(sketches.size, document => {
    List.filled_by(sketches[document].size, position => {
      sketch = sketches[document][position]
      Passage {
        text: "{document}.{position}",
        tokens: tokens_of(sketch.sentence),
        length: sketch.length,
        depends_on: sketch.reaches.filter_map(reach => Size.of(position - reach)),
      }
    })
  })
}
