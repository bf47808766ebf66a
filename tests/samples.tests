// Helpers that make passages for tests.

pub fn tokenize(sentence: Str) -> List<Text> { sentence.words().map(word => "{word}") }

// There are few words, so that generated sentences often overlap.
pub type Word = dam | flood | town | rain | road | bridge | school | mayor
pub type Sentence = List<Word> where it.size <= 5
pub type Sentences = List<Sentence> where it.size <= 10

pub fn tokens_of(sentence: Sentence) -> List<Text> { sentence.map(word => "{word.name}") }

pub fn tokens_of_each(sentences: Sentences) -> List<List<Text>> {
  sentences.map(sentence => tokens_of(sentence))
}
