// Lemmas for the claims in lexrank.stet.
part of lexrank

// What `attribution` works out from the links is what `speaks_for` says of the similarities.
proof fn nearest_choice_speaks(
  corpus: Corpus,
  choices: [Choice],
  rows: [[Link]],
  turn: Int,
  number: Int,
) {
  require rows.size == choices.size,
    0 <= turn < choices.size,
    0 <= number < corpus.numbering.places.size
  require every at, choice in choices {
    corpus.are_links(rows[at], tokens_at(corpus.documents, choice.place))
  }

  claim corpus.speaks_for(choices, turn, corpus.numbering.places[number])
    == any link in rows[turn] {
      link.to == number and attribution.is_nearest(rows, turn, link)
    }
}

// The passage needn't be offered to this draft again.
spec fn Corpus.is_settled(
  self,
  draft: Draft,
  request: Request,
  choices: [Choice],
  place: Place,
) -> Bool {
  draft.has(place)
    or draft.lacks_room_for(@documents, place)
    or (any other: Place {
      @is_too_similar(place, other) and (draft.has(other) or needs(@documents, place, other))
    })
    or is_blocked(@documents, request.withheld, place)
    or not @is_relevant(request.question, place)
    or not @adds_something(request, choices, place)
}

// The test that drops a candidate is the one that `adds_something` describes.
proof fn covered_adds_nothing(
  corpus: Corpus,
  coverage: Coverage,
  request: Request,
  choices: [Choice],
  number: Int,
) {
  about corpus.is_coverage_of(coverage, request, choices), corpus.links[number]

  require corpus.is_coverage_of(coverage, request, choices),
    0 <= number < corpus.numbering.places.size

  claim coverage.covers(corpus.links[number])
    != corpus.adds_something(request, choices, corpus.numbering.places[number])

  prove corpus.are_links(
    corpus.links[number],
    tokens_at(corpus.documents, corpus.numbering.places[number]),
  )
}

// Each level has risen to its passage's strongest link to these places, unless it was higher.
// The worths are as they were.
spec fn Corpus.is_raised_by(self, before: Coverage, after: Coverage, places: [Place]) -> Bool {
  before.levels.size == after.levels.size == @numbering.places.size
    and identical(before.worths, after.worths)
    and every number, place in @numbering.places {
      level = after.levels[number]
      level >= before.levels[number]
        and (every each in places { @strength(tokens_at(@documents, each), place) <= level })
        and (level == before.levels[number]
          or any each in places { @strength(tokens_at(@documents, each), place) == level })
    }
}

// Covering a choice and its context keeps the levels right, and raises no score.
proof fn covers_one_more(
  corpus: Corpus,
  before: Coverage,
  after: Coverage,
  request: Request,
  earlier: [Choice],
  choice: Choice,
) {
  require corpus.is_coverage_of(before, request, earlier)
  require corpus.is_raised_by(before, after, choice.context + [choice.place])
  claim corpus.is_coverage_of(after, request, earlier + [choice])
  claim every row in corpus.links { after.score(row) <= before.score(row) } by {
    scores_only_fall(before, after, row)
  }

  prove every each: Place {
    brings(earlier + [choice], each)
      == (brings(earlier, each) or (choice.context + [choice.place]).has(each))
  }
}

// A reason to pass over a passage still holds after another choice.
proof fn all_stay_settled(
  corpus: Corpus,
  before: Draft,
  after: Draft,
  request: Request,
  earlier: [Choice],
  choice: Choice,
) {
  require before.budget == after.budget,
    every each: Place {
      if before.has(each) { after.has(each) }
    }

  claim every place in corpus.numbering.places {
    if corpus.is_settled(before, request, earlier, place) {
      corpus.is_settled(after, request, earlier + [choice], place)
    }
  }

  prove every each: Place {
    if brings(earlier, each) { brings(earlier + [choice], each) }
  }
}

// What a passage adds depends only on which passages are in.
proof fn adds_the_same(corpus: Corpus, request: Request, a: [Choice], b: [Choice], place: Place) {
  require every each: Place { brings(a, each) == brings(b, each) }
  claim corpus.adds_something(request, a, place) == corpus.adds_something(request, b, place)
}

// The loop's reasons for passing over a passage are the rules' reasons.
proof fn settled_is_not_chosen(
  corpus: Corpus,
  draft: Draft,
  request: Request,
  choices: [Choice],
  place: Place,
) {
  require every each: Place { draft.has(each) == brings(choices, each) }
  require every each: Place {
    if draft.has(each) { corpus.has(each) }
  }

  require draft.budget == request.budget,
    corpus.has(place),
    corpus.is_settled(draft, request, choices, place)
  claim draft.has(place) or not corpus.could_choose(request, choices, place)

  larger = corpus.numbering.places.filter(each => {
    brings(choices, each) or each == place or needs(corpus.documents, place, each)
  })

  prove every each: Place {
    if draft.has(each) or each == place or needs(corpus.documents, place, each) { larger.has(each) }
  }
}

// A copy has the same links as its original, and a blank passage has none.
proof fn what_adds_is_new(corpus: Corpus, request: Request, choices: [Choice], place: Place) {
  claim if corpus.adds_something(request, choices, place) {
    corpus.is_new(request.already_read, choices, place)
  }
}

// A passage that fits alone could be the first choice, since it covers itself.
proof fn could_open_with(corpus: Corpus, request: Request, choices: [Choice], place: Place) {
  require request.already_read.is_empty(),
    choices.is_empty(),
    corpus.fits_alone(request.budget, place)
  require corpus.is_relevant(request.question, place), not request.withheld.has(place)
  claim corpus.could_choose(request, choices, place)

  larger = corpus.numbering.places.filter(each => {
    brings(choices, each) or each == place or needs(corpus.documents, place, each)
  })

  passages.part_is_no_longer(corpus.documents, larger, [place])
  prove corpus.strength(tokens_at(corpus.documents, place), place) == 1.0
  prove not corpus.is_covered(
    request.already_read,
    choices,
    place,
    corpus.strength(tokens_at(corpus.documents, place), place),
  )
}

// The threshold for links is never above `too_similar`, so a row has every near-duplicate.
proof fn repeats_are_linked(corpus: Corpus, place: Place, number: Int) {
  require 0 <= number < corpus.links.size, corpus.numbering.places[number] == place
  claim every other: Place {
    corpus.is_too_similar(place, other) == any link in corpus.links[number] {
      link.to != number
        and link.strength >= corpus.options.too_similar
        and corpus.numbering.places.get(link.to) == other
    }
  }

  prove corpus.index.are_links(
    corpus.links[number],
    tokens_at(corpus.documents, place),
    corpus.options.link_threshold(),
  )
}

// Which choice speaks for a passage depends only on the choices' places.
proof fn speaks_the_same(corpus: Corpus, a: [Choice], b: [Choice]) {
  require a.size == b.size, every turn, choice in a { choice.place == b[turn].place }
  claim every turn in 0..a.size {
    every place: Place {
      corpus.speaks_for(a, turn, place) == corpus.speaks_for(b, turn, place)
    }
  }
}

proof fn only_one_speaks(corpus: Corpus, choices: [Choice]) {
  claim every later in 0..choices.size {
    every earlier in 0..later {
      every place: Place {
        not (corpus.speaks_for(choices, earlier, place)
          and corpus.speaks_for(choices, later, place))
      }
    }
  }
}

// What `choose` claims is still true once its choices say what they stand for.
proof fn leaves_nothing_out(
  corpus: Corpus,
  draft: Draft,
  request: Request,
  bare: [Choice],
  attributed: [Choice],
) {
  require bare.size == attributed.size, draft.budget == request.budget
  require every turn, choice in bare {
    choice.place == attributed[turn].place and choice.context == attributed[turn].context
  }

  require every place: Place { draft.has(place) == brings(bare, place) }
  require every place: Place {
    if draft.has(place) { corpus.has(place) }
  }

  require corpus.all_add_something(request, bare)
  require every place in corpus.numbering.places { corpus.is_settled(draft, request, bare, place) }

  require corpus.all_are_best(request, bare)
  claim corpus.all_add_something(request, attributed)
  claim corpus.all_are_best(request, attributed)
  claim corpus.is_complete(request, attributed)

  prove every turn, choice in attributed {
    corpus.is_best(request, attributed[..turn], choice.place)
  } by {
    best_is_the_same(corpus, request, bare[..turn], attributed[..turn], choice.place)
  }

  prove every turn, choice in attributed {
    corpus.adds_something(request, attributed[..turn], choice.place)
  } by {
    adds_the_same(corpus, request, bare[..turn], attributed[..turn], choice.place)
  }

  prove every place in corpus.numbering.places {
    brings(attributed, place) or not corpus.could_choose(request, attributed, place)
  } by {
    adds_the_same(corpus, request, bare, attributed, place)
    settled_is_not_chosen(corpus, draft, request, attributed, place)
  }
}

proof fn does_no_harm(corpus: Corpus, request: Request, choices: [Choice]) {
  require corpus.all_add_something(request, choices), corpus.is_complete(request, choices)
  claim every turn, choice in choices {
    corpus.is_new(request.already_read, choices[..turn], choice.place)
  } by {
    what_adds_is_new(corpus, request, choices[..turn], choice.place)
  }

  claim every place: Place {
    if request.already_read.is_empty()
        and corpus.is_relevant(request.question, place)
        and corpus.fits_alone(request.budget, place)
        and not request.withheld.has(place) {
      not choices.is_empty()
    }
  } by {
    could_open_with(corpus, request, choices, place)
  }
}

// A passage that beats every remaining candidate beats every one that could be chosen.
proof fn beats_the_rest(
  corpus: Corpus,
  draft: Draft,
  coverage: Coverage,
  request: Request,
  choices: [Choice],
  best: Int,
) {
  require draft.budget == request.budget,
    0 <= best < corpus.links.size,
    corpus.is_coverage_of(coverage, request, choices)
  require every place: Place { draft.has(place) == brings(choices, place) }
  require every place: Place {
    if draft.has(place) { corpus.has(place) }
  }

  require every number, rival in corpus.numbering.places {
    corpus.is_settled(draft, request, choices, rival)
      or prevails(
        best,
        coverage.score(corpus.links[best]),
        number,
        coverage.score(corpus.links[number]),
      )
  }

  claim corpus.is_best(request, choices, corpus.numbering.places[best])

  prove every rival in corpus.numbering.places {
    if corpus.is_settled(draft, request, choices, rival) {
      draft.has(rival) or not corpus.could_choose(request, choices, rival)
    }
  } by {
    settled_is_not_chosen(corpus, draft, request, choices, rival)
  }

  prove corpus.wins(coverage, request, choices, best)
}

// Which passage is best depends only on which passages are in.
proof fn best_is_the_same(
  corpus: Corpus,
  request: Request,
  a: [Choice],
  b: [Choice],
  place: Place,
) {
  require every each: Place { brings(a, each) == brings(b, each) }
  claim if corpus.is_best(request, a, place) { corpus.is_best(request, b, place) }

  prove every rival in corpus.numbering.places {
    corpus.could_choose(request, a, rival) == corpus.could_choose(request, b, rival)
  } by {
    adds_the_same(corpus, request, a, b, rival)
  }

  prove every coverage: Coverage {
    corpus.is_coverage_of(coverage, request, a) == corpus.is_coverage_of(coverage, request, b)
  }
}

// Relevance comes only from a match, and a match only from a token in common.
proof fn relevant_bears_on(corpus: Corpus, question: Question?) {
  claim if question is some(asked) {
    every place in corpus.numbering.places {
      if corpus.relevance(question, place) > 0.0 { corpus.bears_on(asked, place) }
    }
  }

  prove if question is some(asked) {
    every place in corpus.numbering.places {
      if corpus.match_with(asked, place) > 0.0 { corpus.mentions(asked, place) }
    }
  }
}
