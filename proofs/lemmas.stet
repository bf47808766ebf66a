// Lemmas for the claims in lexrank.stet, in the order of the functions that use them.
part of lexrank

// For `near_duplicates`.

// The threshold for links is never above `too_similar`, so a row has every near-duplicate.
proof fn repeats_are_linked(corpus: Corpus, place: Place, number: Int) {
  require 0 <= number < corpus.links.size, corpus.numbering.places[number] == place
  claim every other: Place {
    corpus.is_too_similar(place, other) == any link in corpus.links[number] {
      link.to != number
        and link.strength >= corpus.options.too_similar
        and corpus.numbering.places.get(link.to) == other
    }
  }

  prove corpus.index.are_links(
    corpus.links[number],
    tokens_at(corpus.documents, place),
    corpus.options.link_threshold(),
  )
}

// For `summarize`: the harms that its rules keep from happening.

// No passage is under two choices.
proof fn only_one_speaks(corpus: Corpus, picks: [Pick]) {
  claim every later in 0..picks.size {
    every earlier in 0..later {
      every place: Place {
        not (corpus.speaks_for(picks, earlier, place) and corpus.speaks_for(picks, later, place))
      }
    }
  }
}

// Relevance comes only from a match, and a match only from a token in common.
proof fn relevant_bears_on(corpus: Corpus, question: Question?) {
  claim if question is some(asked) {
    every place in corpus.numbering.places {
      if corpus.relevance(question, place) > 0.0 { corpus.bears_on(asked, place) }
    }
  }

  prove if question is some(asked) {
    every place in corpus.numbering.places {
      if corpus.match_with(asked, place) > 0.0 { corpus.mentions(asked, place) }
    }
  }
}

// No pick is blank or was seen before, and a reader who could be given something is.
proof fn does_no_harm(corpus: Corpus, request: Request, picks: [Pick]) {
  require corpus.all_add_something(request, picks), corpus.is_complete(request, picks)
  claim every turn, pick in picks {
    corpus.is_new(request.already_read, picks[..turn], pick.place)
  } by {
    what_adds_is_new(corpus, request, picks[..turn], pick.place)
  }

  claim every place: Place {
    if request.already_read.is_empty()
        and corpus.is_relevant(request.question, place)
        and corpus.fits_alone(request.budget, place)
        and not request.withheld.has(place) {
      not picks.is_empty()
    }
  } by {
    could_open_with(corpus, request, picks, place)
  }
}

// A copy has the same links as its original, and a blank passage has none.
proof fn what_adds_is_new(corpus: Corpus, request: Request, picks: [Pick], place: Place) {
  claim if corpus.adds_something(request, picks, place) {
    corpus.is_new(request.already_read, picks, place)
  }
}

// A passage that fits alone could be the first choice, since it covers itself.
proof fn could_open_with(corpus: Corpus, request: Request, picks: [Pick], place: Place) {
  require request.already_read.is_empty(),
    picks.is_empty(),
    corpus.fits_alone(request.budget, place)
  require corpus.is_relevant(request.question, place), not request.withheld.has(place)
  claim corpus.could_choose(request, picks, place)

  larger = corpus.numbering.places.filter(each => {
    brings(picks, each) or each == place or needs(corpus.documents, place, each)
  })

  passages.part_is_no_longer(corpus.documents, larger, [place])
  prove corpus.strength(tokens_at(corpus.documents, place), place) == 1.0
  prove not corpus.is_covered(
    request.already_read,
    picks,
    place,
    corpus.strength(tokens_at(corpus.documents, place), place),
  )
}

// For `choose`: its coverage keeps up with its picks.

// Each level has risen to its passage's strongest link to these places, unless it was higher.
// The worths are as they were.
spec fn Corpus.is_raised_by(self, before: Coverage, after: Coverage, places: [Place]) -> Bool {
  before.levels.size == after.levels.size == @numbering.places.size
    and identical(before.worths, after.worths)
    and every number, place in @numbering.places {
      level = after.levels[number]
      level >= before.levels[number]
        and (every each in places { @strength(tokens_at(@documents, each), place) <= level })
        and (level == before.levels[number]
          or any each in places { @strength(tokens_at(@documents, each), place) == level })
    }
}

// Covering a choice and its context keeps the levels right, and raises no score.
proof fn covers_one_more(
  corpus: Corpus,
  request: Request,
  earlier: [Pick],
  pick: Pick,
  before: Coverage,
  after: Coverage,
) {
  require corpus.is_coverage_of(request, earlier, before)
  require corpus.is_raised_by(before, after, pick.context + [pick.place])
  claim corpus.is_coverage_of(request, earlier + [pick], after)
  claim every row in corpus.links { after.score(row) <= before.score(row) } by {
    scores_only_fall(before, after, row)
  }

  prove every each: Place {
    brings(earlier + [pick], each)
      == (brings(earlier, each) or (pick.context + [pick.place]).has(each))
  }
}

// The test that drops a candidate is the one that `adds_something` describes.
proof fn covered_adds_nothing(
  corpus: Corpus,
  request: Request,
  picks: [Pick],
  coverage: Coverage,
  number: Int,
) {
  about corpus.is_coverage_of(request, picks, coverage), corpus.links[number]

  require corpus.is_coverage_of(request, picks, coverage),
    0 <= number < corpus.numbering.places.size

  claim coverage.covers(corpus.links[number])
    != corpus.adds_something(request, picks, corpus.numbering.places[number])

  prove corpus.are_links(
    corpus.links[number],
    tokens_at(corpus.documents, corpus.numbering.places[number]),
  )
}

// For `choose`: no passage that it passes over could be chosen, so each pick is the best, and it
// doesn't stop early.

// The draft has the request's budget, and just the passages that the picks bring, which all exist.
spec fn Corpus.is_draft_of(self, request: Request, picks: [Pick], draft: Draft) -> Bool {
  draft.budget == request.budget
    and (every place: Place { draft.has(place) == brings(picks, place) })
    and every place: Place {
      if draft.has(place) { @has(place) }
    }
}

// The passage needn't be offered to this draft again.
spec fn Corpus.is_settled(
  self,
  request: Request,
  picks: [Pick],
  draft: Draft,
  place: Place,
) -> Bool {
  draft.has(place)
    or draft.lacks_room_for(@documents, place)
    or (any other: Place {
      @is_too_similar(place, other) and (draft.has(other) or needs(@documents, place, other))
    })
    or is_blocked(@documents, request.withheld, place)
    or not @is_relevant(request.question, place)
    or not @adds_something(request, picks, place)
}

// A reason to pass over a passage still holds after another choice.
proof fn all_stay_settled(
  corpus: Corpus,
  request: Request,
  earlier: [Pick],
  pick: Pick,
  before: Draft,
  after: Draft,
) {
  require before.budget == after.budget,
    every each: Place {
      if before.has(each) { after.has(each) }
    }

  claim every place in corpus.numbering.places {
    if corpus.is_settled(request, earlier, before, place) {
      corpus.is_settled(request, earlier + [pick], after, place)
    }
  }

  prove every each: Place {
    if brings(earlier, each) { brings(earlier + [pick], each) }
  }
}

// The loop's reasons for passing over a passage are the rules' reasons.
proof fn settled_is_not_chosen(
  corpus: Corpus,
  request: Request,
  picks: [Pick],
  draft: Draft,
  place: Place,
) {
  require corpus.is_draft_of(request, picks, draft)
  require corpus.has(place), corpus.is_settled(request, picks, draft, place)
  claim draft.has(place) or not corpus.could_choose(request, picks, place)

  larger = corpus.numbering.places.filter(each => {
    brings(picks, each) or each == place or needs(corpus.documents, place, each)
  })

  prove every each: Place {
    if draft.has(each) or each == place or needs(corpus.documents, place, each) { larger.has(each) }
  }
}

// A passage that beats every remaining candidate beats every one that could be chosen.
proof fn beats_the_rest(
  corpus: Corpus,
  request: Request,
  picks: [Pick],
  draft: Draft,
  coverage: Coverage,
  best: Int,
) {
  require corpus.is_draft_of(request, picks, draft), corpus.is_coverage_of(request, picks, coverage)
  require 0 <= best < corpus.links.size
  require every number, rival in corpus.numbering.places {
    corpus.is_settled(request, picks, draft, rival)
      or prevails(
        best,
        coverage.score(corpus.links[best]),
        number,
        coverage.score(corpus.links[number]),
      )
  }

  claim corpus.is_best(request, picks, corpus.numbering.places[best])

  prove every rival in corpus.numbering.places {
    if corpus.is_settled(request, picks, draft, rival) {
      draft.has(rival) or not corpus.could_choose(request, picks, rival)
    }
  } by {
    settled_is_not_chosen(corpus, request, picks, draft, rival)
  }

  prove corpus.wins(request, picks, coverage, best)
}

// Once every passage is settled, none could be chosen.
proof fn settled_is_complete(corpus: Corpus, request: Request, picks: [Pick], draft: Draft) {
  require corpus.is_draft_of(request, picks, draft)
  require every place in corpus.numbering.places { corpus.is_settled(request, picks, draft, place) }
  claim corpus.is_complete(request, picks)

  prove every place in corpus.numbering.places {
    draft.has(place) or not corpus.could_choose(request, picks, place)
  } by {
    settled_is_not_chosen(corpus, request, picks, draft, place)
  }
}

// For `attribute`.

// What `attribution` works out from the links is what `speaks_for` says of the similarities.
proof fn nearest_choice_speaks(
  corpus: Corpus,
  picks: [Pick],
  rows: [[Link]],
  turn: Int,
  number: Int,
) {
  require rows.size == picks.size,
    0 <= turn < picks.size,
    0 <= number < corpus.numbering.places.size
  require every at, pick in picks {
    corpus.are_links(rows[at], tokens_at(corpus.documents, pick.place))
  }

  claim corpus.speaks_for(picks, turn, corpus.numbering.places[number]) == any link in rows[turn] {
    link.to == number and attribution.is_nearest(rows, turn, link)
  }
}
