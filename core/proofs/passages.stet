// Lemmas about dependencies and lengths.
part of passages

pub proof fn needs_is_transitive(documents: [Document], a: Place, b: Place, c: Place) {
  decreases a.passage
  claim if needs(documents, a, b) and needs(documents, b, c) { needs(documents, a, c) }

  prove every direct in dependencies(documents, a) {
    if direct.passage < a.passage and needs(documents, direct, b) and needs(documents, b, c) {
      needs(documents, direct, c)
    }
  } by {
    needs_is_transitive(documents, direct, b, c)
  }
}

// A list that has its passages' direct dependencies has the indirect ones too.
pub proof fn has_all_needs(documents: [Document], places: [Place], place: Place, other: Place) {
  require every each in places {
    every direct in dependencies(documents, each) { places.has(direct) }
  }

  decreases place.passage
  claim if places.has(place) and needs(documents, place, other) { places.has(other) }

  prove every direct in dependencies(documents, place) {
    if direct.passage < place.passage and places.has(direct) and needs(documents, direct, other) {
      places.has(other)
    }
  } by {
    has_all_needs(documents, places, direct, other)
  }
}

// Some different passages are no longer than any list that has them all.
pub proof fn part_is_no_longer(documents: [Document], few: [Place], all: [Place]) {
  require every j in 0..few.size {
    every i in 0..j { few[i] != few[j] }
  }

  require every place in few { all.has(place) }
  decreases few.size
  claim total_length(documents, few) <= total_length(documents, all)

  if few.last() is some(last) and all.find(last) is some(at) {
    part_is_no_longer(documents, few[..few.size - 1], all.without(at))
  }
}
