// What the caller supplies, and the terms in which claims speak of it.
part proofs/passages

pub data Passage {
  // Only compared to find copies. It's carried into the extract, for the caller to show.
  text: Text = "",
  // Compared exactly, so fold their case, stem them and drop stop words first if you want that.
  tokens: List<Text>,
  // In the budget's unit, such as words, characters or seconds.
  length: Size,
  // The positions, from 0, of the earlier passages in its document that it can't be read without.
  depends_on: List<Size> = [],
}

// A document's passages, in the order that they're read.
pub type Document = List<Passage>

// Where a passage is. Both positions count from 0, and places compare in source order.
pub data Place { document: Size, passage: Size }

Place is Ordered

// The passage at `place` depends on itself, on a later passage, or on one that doesn't exist.
pub data BadDependency { place: Place, depends_on: Size }

BadDependency is Shown {
  fn text(self) -> Text {
    "passage {@place.passage} of document {@place.document} depends on passage {@depends_on}, "
      + "which doesn't come before it"
  }
}

// Fails at the first dependency that doesn't point back, since no extract in source order could
// put it ahead of the passage that needs it.
pub fn check_dependencies(documents: [Document]) fails BadDependency {
  claim succeeds == all_point_back(documents)

  for document, passages in documents {
    for position, passage in passages {
      if passage.depends_on.first_where(other => other >= position) is some(depends_on) {
        fail BadDependency { place: Place { document, passage: position }, depends_on }
      }
    }
  }
}

// These are for claims.

// Every dependency is on an earlier passage.
pub spec fn points_back(document: [Passage]) -> Bool {
  every position, passage in document {
    every other in passage.depends_on { other < position }
  }
}

pub spec fn all_point_back(documents: [Document]) -> Bool {
  documents.all(document => points_back(document))
}

pub spec fn exists(documents: [Document], place: Place) -> Bool {
  place.document < documents.size and place.passage < documents[place.document].size
}

pub fn tokens_at(documents: [Document], place: Place) -> [Text] {
  document = documents.get(place.document) else return []
  passage = document.get(place.passage) else return []
  passage.tokens
}

// Each place comes after all those before it in the list, so none is there twice.
pub spec fn in_source_order(places: [Place]) -> Bool {
  every later in 0..places.size {
    every earlier in 0..later { places[earlier] < places[later] }
  }
}

pub spec fn total_length(documents: [Document], places: [Place]) -> Int {
  places.sum(place => {
    if exists(documents, place) { documents[place.document][place.passage].length } else { 0 }
  })
}

// The places of the passages that this one directly depends on.
pub spec fn dependencies(documents: [Document], place: Place) -> [Place] {
  if not exists(documents, place) { return [] }
  positions = documents[place.document][place.passage].depends_on
  positions.map(passage => Place { document: place.document, passage })
}

// Whether the passage at `place` depends on `other`, directly or through others.
pub spec fn needs(documents: [Document], place: Place, other: Place) -> Bool {
  decreases place.passage
  claim if result {
    other.document == place.document and other.passage < place.passage
  }

  any direct in dependencies(documents, place) {
    direct.passage < place.passage and (direct == other or needs(documents, direct, other))
  }
}
