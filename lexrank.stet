// Picks the passages that best represent one or more documents, by LexRank.

pub module

import ./core/centrality
import ./core/passages
import ./core/similarity { Index, Link }

pub type Passage = passages.Passage
pub type Document = passages.Document
pub type Place = passages.Place
pub type BadDependency = passages.BadDependency

// The cosine of two passages' TF-IDF vectors. It's 0 if they have no token in common, and 1 if they
// have the same tokens in the same proportions.
pub type Similarity = F32 where 0.0 <= it <= 1.0

pub data Options {
  // Passages that are at least this similar are linked, if they share a token. Raising it makes
  // fewer links, which saves time and memory.
  linked: Similarity = 0.1,
}

// Documents whose passages have been linked and ranked.
pub type Corpus {
  pub readonly documents: List<Document>,
  // Passages are numbered through all the documents. These two convert between numbers and places.
  places: List<Place>,
  first_numbers: List<Size>,
  // For each passage's number.
  links: List<List<Link>>,
  ranks: List<F64>,
}

// Links and ranks the documents' passages. It takes time in proportion to the square of their
// number, and memory in proportion to the links.
pub fn Corpus.new(take documents: List<Document>, options: Options = Options {}) -> Corpus
    fails BadDependency {
  passages.check_dependencies(documents)
  places = passages.all_places(documents)
  first_numbers: List<Size> = List.filled_by(documents.size, document => {
    places.partition_point(place => place.document < document)
  })

  tokens = places.map(place => documents[place.document][place.passage].tokens[..])
  links = Index.new(tokens).links(tokens, options.linked)
  ranks = centrality.ranks(links)
  Corpus { documents, places, first_numbers, links, ranks }
}

// Whether there's a passage at this place.
pub fn Corpus.has(self, place: Place) -> Bool {
  place.document < @documents.size and place.passage < @documents[place.document].size
}

// A passage's LexRank. The ranks of all the passages add up to 1.
pub fn Corpus.rank(self, place: Place) -> F64 {
  require @has(place)

  @ranks[@number(place)]
}

fn Corpus.number(self, place: Place) -> Size { @first_numbers[place.document] + place.passage }
