// What the caller supplies.

pub data Passage {
  // Only compared to find copies. It's carried into the extract, for the caller to show.
  text: Text = "",
  // Compared exactly, so fold their case, stem them and drop stop words first if you want that.
  tokens: List<Text>,
  // In the budget's unit, such as words, characters or seconds.
  length: Size,
  // The positions, from 0, of the earlier passages in its document that it can't be read without.
  depends_on: List<Size> = [],
}

// Whether this passage has the original's text, or all its tokens in a row if it has any.
pub fn is_copy(passage: Passage, original: Passage) -> Bool {
  if passage.text == original.text { return true }
  if original.tokens.is_empty() { return false }
  for start in 0..=passage.tokens.size - original.tokens.size {
    if passage.tokens[start..].starts_with(original.tokens) { return true }
  }

  false
}

// A document's passages, in the order that they're read.
pub type Document = List<Passage>

// Where a passage is. Both positions count from 0, and places compare in source order.
pub data Place { document: Size, passage: Size }

Place is Ordered

// The passage at `place` depends on itself, on a later passage, or on one that doesn't exist.
pub data BadDependency { place: Place, depends_on: Size }

BadDependency is Shown {
  fn text(self) -> Text {
    "passage {@place.passage} of document {@place.document} depends on passage {@depends_on}, "
      + "which doesn't come before it"
  }
}

// Fails at the first dependency that doesn't point back, since no extract in source order could
// put it ahead of the passage that needs it.
pub fn check_dependencies(documents: [Document]) fails BadDependency {
  claim succeeds == all_point_back(documents)

  for document, passages in documents {
    for position, passage in passages {
      if passage.depends_on.first_where(other => other >= position) is some(depends_on) {
        fail BadDependency { place: Place { document, passage: position }, depends_on }
      }
    }
  }
}

// These are for claims.

// Every dependency is on an earlier passage.
pub spec fn points_back(document: [Passage]) -> Bool {
  every position, passage in document {
    every other in passage.depends_on { other < position }
  }
}

pub spec fn all_point_back(documents: [Document]) -> Bool {
  documents.all(document => points_back(document))
}

pub spec fn exists(documents: [Document], place: Place) -> Bool {
  place.document < documents.size and place.passage < documents[place.document].size
}

pub fn tokens_at(documents: [Document], place: Place) -> [Text] {
  document = documents.get(place.document) else return []
  passage = document.get(place.passage) else return []
  passage.tokens
}

// The run's tokens are all among these, in order, with nothing between them.
pub spec fn has_in_a_row(tokens: [Text], run: [Text]) -> Bool {
  any start in 0..=tokens.size - run.size { tokens[start..start + run.size] == run }
}

// Each place comes after all those before it in the list, so none is there twice.
pub spec fn in_source_order(places: [Place]) -> Bool {
  every later in 0..places.size {
    every earlier in 0..later { places[earlier] < places[later] }
  }
}

pub spec fn total_length(documents: [Document], places: [Place]) -> Int {
  places.sum(place => {
    if exists(documents, place) { documents[place.document][place.passage].length } else { 0 }
  })
}

// The places of the passages that this one directly depends on.
pub spec fn dependencies(documents: [Document], place: Place) -> [Place] {
  if not exists(documents, place) { return [] }
  positions = documents[place.document][place.passage].depends_on
  positions.map(passage => Place { document: place.document, passage })
}

// Whether the passage at `place` depends on `other`, directly or through others.
pub spec fn needs(documents: [Document], place: Place, other: Place) -> Bool {
  decreases place.passage
  claim if result {
    other.document == place.document and other.passage < place.passage
  }

  any direct in dependencies(documents, place) {
    direct.passage < place.passage and (direct == other or needs(documents, direct, other))
  }
}

pub proof fn needs_is_transitive(documents: [Document], a: Place, b: Place, c: Place) {
  decreases a.passage
  claim if needs(documents, a, b) and needs(documents, b, c) { needs(documents, a, c) }

  prove every direct in dependencies(documents, a) {
    if direct.passage < a.passage and needs(documents, direct, b) and needs(documents, b, c) {
      needs(documents, direct, c)
    }
  } by {
    needs_is_transitive(documents, direct, b, c)
  }
}

// A list that has its passages' direct dependencies has the indirect ones too.
pub proof fn has_all_needs(documents: [Document], places: [Place], place: Place, other: Place) {
  require every each in places {
    every direct in dependencies(documents, each) { places.has(direct) }
  }

  decreases place.passage
  claim if places.has(place) and needs(documents, place, other) { places.has(other) }

  prove every direct in dependencies(documents, place) {
    if direct.passage < place.passage and places.has(direct) and needs(documents, direct, other) {
      places.has(other)
    }
  } by {
    has_all_needs(documents, places, direct, other)
  }
}

// Some different passages are no longer than any list that has them all.
pub proof fn part_is_no_longer(documents: [Document], few: [Place], all: [Place]) {
  require every j in 0..few.size {
    every i in 0..j { few[i] != few[j] }
  }

  require every place in few { all.has(place) }
  decreases few.size
  claim total_length(documents, few) <= total_length(documents, all)

  if few.last() is some(last) and all.find(last) is some(at) {
    part_is_no_longer(documents, few[..few.size - 1], all.without(at))
  }
}
