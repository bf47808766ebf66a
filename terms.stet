// Defines the terms that the claims in lexrank.stet use. None of this is ever run.
part of lexrank

// How similar some tokens are to the passage at this place.
spec fn Corpus.similarity(self, tokens: [Text], place: Place) -> F32 {
  number = @numbering.places.find(place) else return 0.0
  @index.similarity(tokens, number)
}

spec fn Corpus.is_too_similar(self, place: Place, other: Place) -> Bool {
  other != place and meets(@similarity(tokens_at(@documents, place), other), @options.too_similar)
}

// The passage has the original's text. Or the original has tokens, and the passage has them all in
// a row.
spec fn Corpus.reprints(self, place: Place, original: Place) -> Bool {
  require exists(@documents, place), exists(@documents, original)

  passage = @documents[place.document][place.passage]
  source = @documents[original.document][original.passage]
  passage.text == source.text
    or (not source.tokens.is_empty() and has_in_a_row(passage.tokens, source.tokens))
}

// The run's tokens are all among these, in order, with nothing between them.
spec fn has_in_a_row(tokens: [Text], run: [Text]) -> Bool {
  any start in 0..=tokens.size - run.size { tokens[start..start + run.size] == run }
}

// The same similarity if it makes a link, and otherwise 0.
spec fn Corpus.strength(self, tokens: [Text], place: Place) -> F32 {
  opaque

  claim result >= 0.0
  claim if result > 0.0 { @has(place) }

  alike = @similarity(tokens, place)
  if meets(alike, @options.linked) or meets(alike, @options.too_similar) { alike } else { 0.0 }
}

// The links are to just the passages that these tokens are linked to, each with its strength.
spec fn Corpus.are_links(self, links: [Link], tokens: [Text]) -> Bool {
  is_row(links, @numbering.places.size)
    and (every link in links {
      identical(link.strength, @strength(tokens, @numbering.places[link.to]))
    })
    and every number, place in @numbering.places {
      if @strength(tokens, place) > 0.0 { links.any(link => link.to == number) }
    }
}

// How well the passage matches a question. No threshold applies.
spec fn Corpus.match_with(self, question: Question, place: Place) -> F32 {
  opaque

  claim result >= 0.0

  alike = @similarity(question.tokens, place)
  if alike > 0.0 { alike } else { 0.0 }
}

// The best match among all that the passage depends on, directly or not.
spec fn Corpus.best_needed(self, question: Question, place: Place) -> F32 {
  opaque

  claim result >= 0.0
  claim every other in @numbering.places {
    if needs(@documents, place, other) { @match_with(question, other) <= result }
  }

  claim result == 0.0 or any other in @numbering.places {
    needs(@documents, place, other) and @match_with(question, other) == result
  }

  needed = @numbering.places.filter(other => needs(@documents, place, other))
  needed.map(other => @match_with(question, other)).max() else 0.0
}

// The passage's relevance, or 0 if it isn't relevant. With no question, it's fully relevant.
spec fn Corpus.relevance(self, question: Question?, place: Place) -> F32 {
  opaque

  asked = question else return 1.0
  relevance = max(@match_with(asked, place), @best_needed(asked, place) / 2.0)
  if relevance >= asked.least_relevance { relevance } else { 0.0 }
}

spec fn Corpus.is_relevant(self, question: Question?, place: Place) -> Bool {
  @has(place) and @relevance(question, place) > 0.0
}

// The focus has the question's relevances, or is on everything if there's no question.
spec fn Corpus.is_focus_of(self, question: Question?, focus: Focus) -> Bool {
  match focus {
    :everything => question is none
    :question(relevances) => relevances.size == @numbering.places.size
      and every number, place in @numbering.places {
        relevances[number] == @relevance(question, place)
      }
  }
}

// Each passage is worth its rank times its relevance.
spec fn Corpus.are_worths_for(self, question: Question?, worths: [Worth]) -> Bool {
  worths.size == @numbering.places.size and every number, place in @numbering.places {
    worths[number] == @ranks[number] * F64(@relevance(question, place))
  }
}

// The choices as they were made, before it was known what they stand for.
spec fn picks_of(choices: [Choice]) -> [Pick] {
  choices.map(choice => Pick { place: choice.place, context: choice.context })
}

// Whether one of these picks puts the passage in the extract, as itself or as its context.
spec fn brings(picks: [Pick], place: Place) -> Bool {
  picks.any(pick => pick.place == place or pick.context.has(place))
}

// No choice is too similar to an earlier choice, to that one's context or to its own.
spec fn Corpus.avoids_repeats(self, picks: [Pick]) -> Bool {
  every turn, pick in picks {
    every other: Place {
      if @is_too_similar(pick.place, other) { not brings(picks[..turn + 1], other) }
    }
  }
}

// Each choice is new to the extract. Its context is just the passages that it depends on, directly
// or not, which weren't in by its turn.
spec fn Corpus.has_exact_context(self, picks: [Pick]) -> Bool {
  every turn, pick in picks {
    not brings(picks[..turn], pick.place) and in_source_order(pick.context) and every other: Place {
      pick.context.has(other)
        == (needs(@documents, pick.place, other) and not brings(picks[..turn], other))
    }
  }
}

// The choice of this turn is linked to the passage, more strongly than any earlier choice is, and
// at least as strongly as any later one.
spec fn Corpus.speaks_for(self, picks: [Pick], turn: Int, place: Place) -> Bool {
  opaque

  require 0 <= turn < picks.size

  own = @strength(tokens_at(@documents, picks[turn].place), place)
  own > 0.0 and every other_turn, other in picks {
    rival = @strength(tokens_at(@documents, other.place), place)
    if other_turn < turn { rival < own } else { rival <= own }
  }
}

// Whether something that was read or brought in is linked to the passage at least this strongly.
// Any passage counts as covered up to 0.1.
spec fn Corpus.is_covered(
  self,
  already_read: [List<Text>],
  picks: [Pick],
  place: Place,
  level: F32,
) -> Bool {
  level <= 0.1
    or already_read.any(tokens => level <= @strength(tokens, place))
    or any other: Place {
      brings(picks, other) and level <= @strength(tokens_at(@documents, other), place)
    }
}

// A relevant passage's level is its strongest link to anything that was read or brought in, or else
// 0.1. Any other's is 1, which nothing can raise. The worths are right too.
spec fn Corpus.is_coverage_of(self, request: Request, picks: [Pick], coverage: Coverage) -> Bool {
  @are_worths_for(request.question, coverage.worths)
    and coverage.levels.size == @numbering.places.size
    and every number, place in @numbering.places {
      level = coverage.levels[number]
      if @is_relevant(request.question, place) {
        @is_covered(request.already_read, picks, place, level)
          and request.already_read.all(tokens => @strength(tokens, place) <= level)
          and every other: Place {
            if brings(picks, other) { @strength(tokens_at(@documents, other), place) <= level }
          }
      } else {
        level == 1.0
      }
    }
}

// Some relevant passage is more strongly linked to this one than to anything that was read or
// brought in.
spec fn Corpus.adds_something(self, request: Request, picks: [Pick], place: Place) -> Bool {
  opaque
  any other in @numbering.places {
    @is_relevant(request.question, other)
      and not @is_covered(
        request.already_read,
        picks,
        other,
        @strength(tokens_at(@documents, place), other),
      )
  }
}

spec fn Corpus.all_add_something(self, request: Request, picks: [Pick]) -> Bool {
  every turn, pick in picks { @adds_something(request, picks[..turn], pick.place) }
}

spec fn Corpus.all_are_best(self, request: Request, picks: [Pick]) -> Bool {
  every turn, pick in picks { @is_best(request, picks[..turn], pick.place) }
}

// Of the passages that could be chosen next, each earlier one scores less than this one, and none
// scores more by over one part in a million. Only one coverage meets `is_coverage_of`, so the `any`
// just names it.
spec fn Corpus.is_best(self, request: Request, picks: [Pick], place: Place) -> Bool {
  opaque
  own = @numbering.places.find(place) else return false
  any coverage: Coverage {
    @is_coverage_of(request, picks, coverage) and @wins(request, picks, coverage, own)
  }
}

// By this coverage, the passage with the number `own` prevails over each that could be chosen next.
spec fn Corpus.wins(self, request: Request, picks: [Pick], coverage: Coverage, own: Int) -> Bool {
  0 <= own < @links.size and every number, rival in @numbering.places {
    if not brings(picks, rival) and @could_choose(request, picks, rival) {
      prevails(own, coverage.score(@links[own]), number, coverage.score(@links[number]))
    }
  }
}

// No passage outside the extract could be chosen next.
spec fn Corpus.is_complete(self, request: Request, picks: [Pick]) -> Bool {
  every place: Place {
    if @has(place) and not brings(picks, place) { not @could_choose(request, picks, place) }
  }
}

// With this passage and all that it depends on, the extract would be within the budget and have
// nothing that's too similar to it. None of them is withheld. And the passage is relevant, and
// would add something.
spec fn Corpus.could_choose(self, request: Request, picks: [Pick], place: Place) -> Bool {
  larger = @numbering.places.filter(each => {
    brings(picks, each) or each == place or needs(@documents, place, each)
  })

  total_length(@documents, larger) <= request.budget
    and not larger.any(other => @is_too_similar(place, other))
    and not is_blocked(@documents, request.withheld, place)
    and @is_relevant(request.question, place)
    and @adds_something(request, picks, place)
}

// The passage has a token that isn't ignored, and its tokens aren't just those of one that was read
// or brought in.
spec fn Corpus.is_new(self, already_read: [List<Text>], picks: [Pick], place: Place) -> Bool {
  tokens = tokens_at(@documents, place)
  not is_blank(tokens, @options.weights)
    and already_read.all(seen => seen != tokens)
    and every other: Place {
      if brings(picks, other) { tokens_at(@documents, other) != tokens }
    }
}

// The passage depends on nothing, and is within the budget. It's also fully like itself, which is
// true of any passage that isn't blank, though that's only tested.
spec fn Corpus.fits_alone(self, budget: Size, place: Place) -> Bool {
  if not exists(@documents, place) { return false }
  passage = @documents[place.document][place.passage]
  passage.depends_on.is_empty()
    and passage.length <= budget
    and @similarity(passage.tokens, place) == 1.0
}

// The passage has one of the question's tokens, and that token doesn't weigh 0.
spec fn Corpus.mentions(self, question: Question, place: Place) -> Bool {
  any token in question.tokens {
    tokens_at(@documents, place).has(token) and not is_ignored(token, @options.weights)
  }
}

// The passage mentions the question, or depends on one that does.
spec fn Corpus.bears_on(self, question: Question, place: Place) -> Bool {
  opaque
  @mentions(question, place) or any other: Place {
    needs(@documents, place, other) and @mentions(question, other)
  }
}
