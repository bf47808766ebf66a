// Lemmas for the claims in lexrank.stet.
part of lexrank

// What `attribution` works out from the links is what `speaks_for` says of the similarities.
proof fn nearest_choice_speaks(
  corpus: Corpus,
  choices: [Choice],
  rows: [[Link]],
  turn: Int,
  number: Int,
) {
  require rows.size == choices.size,
    0 <= turn < choices.size,
    0 <= number < corpus.numbering.places.size
  require every at, choice in choices {
    corpus.are_links(rows[at], tokens_at(corpus.documents, choice.place))
  }

  claim corpus.speaks_for(choices, turn, corpus.numbering.places[number])
    == any link in rows[turn] {
      link.to == number and attribution.is_nearest(rows, turn, link)
    }
}

// Each passage's level is its strongest link to anything that was read or brought in, or else 0.1.
spec fn Corpus.is_coverage_of(
  self,
  coverage: Coverage,
  already_read: [List<Text>],
  choices: [Choice],
) -> Bool {
  coverage.levels.size == @numbering.places.size and every number, place in @numbering.places {
    level = coverage.levels[number]
    @is_covered(already_read, choices, place, level)
      and already_read.all(tokens => @strength(tokens, place) <= level)
      and every other: Place {
        if brings(choices, other) { @strength(tokens_at(@documents, other), place) <= level }
      }
  }
}

// The passage needn't be offered to this draft again.
spec fn Corpus.is_settled(
  self,
  draft: Draft,
  already_read: [List<Text>],
  choices: [Choice],
  place: Place,
) -> Bool {
  draft.has(place)
    or draft.lacks_room_for(@documents, place)
    or (any other: Place {
      @is_too_similar(place, other) and (draft.has(other) or needs(@documents, place, other))
    })
    or not @adds_something(already_read, choices, place)
}

proof fn covered_adds_nothing(
  corpus: Corpus,
  coverage: Coverage,
  already_read: [List<Text>],
  choices: [Choice],
  number: Int,
) {
  about corpus.is_coverage_of(coverage, already_read, choices), corpus.links[number]

  require corpus.is_coverage_of(coverage, already_read, choices),
    0 <= number < corpus.numbering.places.size

  claim coverage.covers(corpus.links[number])
    != corpus.adds_something(already_read, choices, corpus.numbering.places[number])

  prove corpus.are_links(
    corpus.links[number],
    tokens_at(corpus.documents, corpus.numbering.places[number]),
  )
}

// Each level has risen to its passage's strongest link to these places, unless it was higher.
spec fn Corpus.is_raised_by(self, before: Coverage, after: Coverage, places: [Place]) -> Bool {
  before.levels.size == after.levels.size == @numbering.places.size
    and every number, place in @numbering.places {
      level = after.levels[number]
      level >= before.levels[number]
        and (every each in places { @strength(tokens_at(@documents, each), place) <= level })
        and (level == before.levels[number]
          or any each in places { @strength(tokens_at(@documents, each), place) == level })
    }
}

proof fn covers_one_more(
  corpus: Corpus,
  before: Coverage,
  after: Coverage,
  already_read: [List<Text>],
  earlier: [Choice],
  choice: Choice,
) {
  require corpus.is_coverage_of(before, already_read, earlier)
  require corpus.is_raised_by(before, after, choice.context + [choice.place])
  claim corpus.is_coverage_of(after, already_read, earlier + [choice])

  prove every each: Place {
    brings(earlier + [choice], each)
      == (brings(earlier, each) or (choice.context + [choice.place]).has(each))
  }
}

proof fn stays_settled(
  corpus: Corpus,
  before: Draft,
  after: Draft,
  already_read: [List<Text>],
  earlier: [Choice],
  choice: Choice,
  place: Place,
) {
  require before.budget == after.budget,
    every each: Place {
      if before.has(each) { after.has(each) }
    }

  claim if corpus.is_settled(before, already_read, earlier, place) {
    corpus.is_settled(after, already_read, earlier + [choice], place)
  }

  prove every each: Place {
    if brings(earlier, each) { brings(earlier + [choice], each) }
  }
}

proof fn adds_the_same(
  corpus: Corpus,
  already_read: [List<Text>],
  a: [Choice],
  b: [Choice],
  place: Place,
) {
  require every each: Place { brings(a, each) == brings(b, each) }
  claim corpus.adds_something(already_read, a, place)
    == corpus.adds_something(already_read, b, place)
}

proof fn settled_is_not_chosen(
  corpus: Corpus,
  draft: Draft,
  already_read: [List<Text>],
  choices: [Choice],
  place: Place,
) {
  require every each: Place { draft.has(each) == brings(choices, each) }
  require every each: Place {
    if draft.has(each) { corpus.has(each) }
  }

  require corpus.has(place), corpus.is_settled(draft, already_read, choices, place)
  claim draft.has(place) or not corpus.could_choose(draft.budget, already_read, choices, place)

  larger = corpus.numbering.places.filter(each => {
    brings(choices, each) or each == place or needs(corpus.documents, place, each)
  })

  prove every each: Place {
    if draft.has(each) or each == place or needs(corpus.documents, place, each) { larger.has(each) }
  }

  prove draft.grows_into(corpus.documents, place, larger)
  prove if draft.lacks_room_for(corpus.documents, place) {
    total_length(corpus.documents, larger) > draft.budget
  }
}
