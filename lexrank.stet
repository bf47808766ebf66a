// Picks the passages that best represent one or more documents, by LexRank.

pub module

part terms, proofs/lemmas

import ./core/attribution
import ./core/candidates as queue { Candidates, prevails }
import ./core/centrality { Rank }
import ./core/copies as copying { is_copy }
import ./core/coverage as coverages { Coverage, scores_only_fall }
import ./core/draft as drafts { Draft }
import ./core/numbering as numberings { Numbering }
import ./core/passages { all_point_back, exists, in_source_order, needs, tokens_at, total_length }
import ./core/relevance as asking { Focus, Worth }
import ./core/similarity { Index, Link, is_row, meets }
import ./core/weights as weighing { is_blank, is_ignored }
import ./core/withholding { is_blocked }

pub type Passage = passages.Passage
pub type Document = passages.Document
pub type Place = passages.Place
pub type BadDependency = passages.BadDependency
pub type Excerpt = drafts.Excerpt
pub type Weight = weighing.Weight
pub type Weights = weighing.Weights
pub type Question = asking.Question
pub type Relevance = asking.Relevance

// The cosine of two passages' vectors of token weights, which are TF-IDF unless you give your own.
// It's 0 if they have no token in common, and 1 if they have the same tokens in the same
// proportions. Tokens that weigh 0 don't count.
pub type Similarity = F32 where 0.0 <= it <= 1.0

pub data Options {
  // Passages that are at least this similar are linked, if they share a token. Raising it makes
  // fewer links, which saves time and memory.
  linked: Similarity = 0.1,
  // A passage isn't chosen if it's at least this similar to one in the extract. Such passages are
  // linked even if `linked` is higher.
  too_similar: Similarity = 0.5,
  // Your own weights for tokens, in place of their rarity among the passages. They apply to what
  // was already read too.
  weights: Weights? = none,
}

pub data Extract {
  // What to show the reader: the chosen passages and those that they depend on, in source order.
  excerpts: List<Excerpt>,
  // The passages that were chosen for their own sake, the best first.
  choices: List<Choice>,
  // The excerpts' total length.
  length: Size,
}

pub data Choice {
  place: Place,
  // The passages that came into the extract because this one depends on them, in source order.
  context: List<Place>,
  // The passages outside the extract that are linked to this choice, and are more like it than
  // like any other, in source order. A tie goes to the earlier choice.
  stands_for: List<Place> = [],
}

pub data RelevantPassage { place: Place, relevance: Relevance }

// What one call of `summarize` asks for.
data Request {
  budget: Size,
  already_read: [List<Text>],
  question: read Question?,
  withheld: [Place],
}

// A passage that was chosen, and the context that it brought in. It only becomes a `Choice` once
// all are picked, since a later pick can take over what it would have stood for.
data Pick { place: Place, context: List<Place> }

// What was picked for a request, and which passages were relevant to it.
data Selection { draft: Draft, picks: List<Pick>, focus: Focus }

// Near-duplicates are found by their links, so they have to be linked.
fn Options.link_threshold(self) -> Similarity { min(@linked, @too_similar) }

// Documents whose passages have been linked and ranked.
pub type Corpus {
  pub readonly documents: List<Document>,
  options: Options,
  numbering: Numbering,
  index: Index,
  // For each passage's number.
  links: List<List<Link>>,
  ranks: List<Rank>,
}
  claim all_point_back(@documents)
  claim every place: Place { @numbering.places.has(place) == exists(@documents, place) }
  claim identical(@index.weights, @options.weights)
  claim @index.passage_count == @links.size == @ranks.size == @numbering.places.size
  claim every number, place in @numbering.places {
    @index.are_links(@links[number], tokens_at(@documents, place), @options.link_threshold())
  }
  claim every number, place in @numbering.places {
    every token: Text {
      if @index.lists(token, number) { tokens_at(@documents, place).has(token) }
    }
  }

// Links and ranks the documents' passages. It takes time in proportion to the square of their
// number, and memory in proportion to the links.
pub fn Corpus.new(take documents: List<Document>, options: Options = Options {}) -> Corpus
    fails BadDependency {
  claim succeeds == all_point_back(old documents)
  claim if succeeds {
    result.documents == old documents and identical(result.options, options)
  }

  // Similarity is measured against just these documents' passages, with the caller's weights.
  claim if succeeds {
    identical(
      result.index,
      Index(result.numbering.places.map(place => tokens_at(old documents, place)), options.weights),
    )
  }

  passages.check_dependencies(documents)
  numbering = Numbering(documents)
  tokens = numbering.places.map(place => documents[place.document][place.passage].tokens[..])
  index = Index(tokens, options.weights)
  links = tokens.map(each => index.links(each, options.link_threshold()))
  ranks = centrality.ranks(links)
  Corpus { documents, options, numbering, index, links, ranks }
}

// Whether there's a passage at this place.
pub fn Corpus.has(self, place: Place) -> Bool {
  claim result == exists(@documents, place)

  place.document < @documents.size and place.passage < @documents[place.document].size
}

// A passage's LexRank. The ranks of all the passages add up to 1.
pub fn Corpus.rank(self, place: Place) -> F64 {
  require @has(place)

  @ranks[@numbering.number(place)]
}

// The other passages that are too similar to this one, in source order.
pub fn Corpus.near_duplicates(self, place: Place) -> List<Place> {
  require @has(place)
  claim every other: Place { result.has(other) == @is_too_similar(place, other) }
  claim in_source_order(result)

  number = @numbering.number(place)
  proof repeats_are_linked(self, place, number)
  links = @links[number].filter(link => link.to != number and link.strength >= @options.too_similar)
  links.map(link => @numbering.places[link.to])
}

// This passage and its copies, in source order, to pass as `withheld`. A copy has the same text, or
// has all of this one's tokens in a row, whatever they weigh. A passage with no tokens is matched
// by its text alone. Passages that were given no text are all copies of each other.
pub fn Corpus.with_copies(self, place: Place) -> List<Place> {
  require @has(place)
  claim every other: Place {
    result.has(other) == (@has(other) and @reprints(other, place))
  }

  claim in_source_order(result)

  original = @documents[place.document][place.passage]
  @numbering.places.filter(other => {
    is_copy(@documents[other.document][other.passage], original)
  })
}

// The passages that are relevant to a question, in source order.
pub fn Corpus.relevant_to(self, question: Question) -> List<RelevantPassage> {
  claim every place: Place {
    result.any(each => each.place == place) == (@has(place) and @relevance(question, place) > 0.0)
  }

  claim every each in result { each.relevance == @relevance(question, each.place) }
  claim every i in 1..result.size { result[i - 1].place < result[i].place }

  relevances = @relevances(question)
  all = List.filled_by(relevances.size, number => {
    RelevantPassage { place: @numbering.places[number], relevance: relevances[number] }
  })

  all.filter(each => each.relevance > 0.0)
}

// Chooses passages one at a time, until every one that's left is too long, is too similar to the
// extract or adds nothing. Each is the one that most resembles central passages that the extract
// doesn't yet cover.
//
// `already_read` has the tokens of each passage that the reader has seen, in these documents or
// elsewhere. What they cover is discounted, as if they were in the extract.
//
// With a `question`, only the relevant passages are chosen, stood for or worth covering, and each
// counts for its rank times its relevance. Any passage can still come in as context.
//
// The passages at the `withheld` places stay out of the extract, and so does any that depends on
// one. They still count in the others' scores, and can be stood for. A place that doesn't exist
// panics.
pub fn Corpus.summarize(
  self,
  budget: Size,
  already_read: [List<Text>] = [],
  question: Question? = none,
  withheld: [Place] = [],
) -> Extract {
  spec request = Request { budget, already_read, question, withheld }
  spec picks = picks_of(result.choices)

  // A call that withholds a place that doesn't exist never returns.
  claim every place in withheld { @has(place) }

  // The extract never exceeds its budget.
  claim result.length == result.excerpts.sum(excerpt => excerpt.passage.length)
  claim result.length <= budget

  // It has only unchanged passages, each once, in source order.
  claim every excerpt in result.excerpts {
    @has(excerpt.place)
      and excerpt.passage == @documents[excerpt.place.document][excerpt.place.passage]
  }

  claim every i in 1..result.excerpts.size {
    result.excerpts[i - 1].place < result.excerpts[i].place
  }

  // A passage appears only with everything that it depends on.
  claim every excerpt in result.excerpts {
    every passage in excerpt.passage.depends_on {
      result.excerpts.any(
        other => other.place == Place { document: excerpt.place.document, passage }
      )
    }
  }

  // The choices account for the whole extract, and none is too similar to what was in by its turn.
  claim every place: Place {
    result.excerpts.any(excerpt => excerpt.place == place) == brings(picks, place)
  }

  claim @avoids_repeats(picks)

  // Nothing comes in as context unless its choice depends on it.
  claim @has_exact_context(picks)

  // Each choice is relevant, adds something, and scores best of those that could be chosen at its
  // turn, or ties with the best. The extract only stops when no other passage could be chosen.
  claim every choice in result.choices { @is_relevant(question, choice.place) }
  claim @all_add_something(request, picks)
  claim @all_are_best(request, picks)
  claim @is_complete(request, picks)

  // A relevant passage outside the extract is under the choice that it's most strongly linked to,
  // if any.
  claim every turn, choice in result.choices {
    every place: Place {
      choice.stands_for.has(place)
        == (@is_relevant(question, place)
          and not brings(picks, place)
          and @speaks_for(picks, turn, place))
    }
  }

  claim every choice in result.choices { in_source_order(choice.stands_for) }

  // The rest are harms that must never happen, whatever the rules above say.

  // No choice is a passage with no tokens, or with only tokens that weigh 0, and none repeats word
  // for word what the reader has seen.
  claim every turn, choice in result.choices { @is_new(already_read, picks[..turn], choice.place) }

  // Nothing that's withheld is reprinted, as a choice or as context.
  claim every excerpt in result.excerpts { not withheld.has(excerpt.place) }

  // Nothing is chosen or stood for that has nothing to do with the question.
  claim if question is some(asked) {
    every choice in result.choices {
      @bears_on(asked, choice.place) and choice.stands_for.all(place => @bears_on(asked, place))
    }
  }

  // A reader who has read nothing gets something, as long as a relevant passage that isn't withheld
  // fits by itself.
  claim every place: Place {
    if already_read.is_empty()
        and @is_relevant(question, place)
        and @fits_alone(budget, place)
        and not withheld.has(place) {
      not result.choices.is_empty()
    }
  }

  // No passage is counted under two choices, or under one when it's in the extract.
  claim every turn, choice in result.choices {
    every place in choice.stands_for {
      not result.excerpts.any(excerpt => excerpt.place == place)
        and result.choices[..turn].all(earlier => not earlier.stands_for.has(place))
    }
  }

  // As a `require`, this would give every caller a warning that it runs a loop.
  if not withheld.all(place => @has(place)) { panic("a withheld place doesn't exist") }

  selection = @choose(Request { budget, already_read, question, withheld })
  prove every number, place in @numbering.places {
    selection.focus.has(number) == @is_relevant(question, place)
  }

  proof only_one_speaks(self, selection.picks)
  proof relevant_bears_on(self, question)
  proof does_no_harm(self, request, selection.picks)
  Extract {
    excerpts: selection.draft.excerpts(@documents),
    choices: @attribute(selection),
    length: selection.draft.length,
  }
}

// Once a passage is withheld with its copies, no excerpt has its text or all its tokens in a row,
// whatever else is withheld, read or asked.
pub proof fn withheld_words_stay_out(
  corpus: Corpus,
  place: Place,
  budget: Size,
  already_read: [List<Text>],
  question: Question?,
  withheld: [Place],
) {
  require corpus.has(place)

  spec original = corpus.documents[place.document][place.passage]
  claim if corpus.with_copies(place) returns copies
      and (every each in copies { withheld.has(each) })
      and corpus.summarize(budget, already_read, question, withheld) returns extract {
    every excerpt in extract.excerpts {
      excerpt.passage.text != original.text
        and (original.tokens.is_empty()
          or not has_in_a_row(excerpt.passage.tokens, original.tokens))
    }
  }
}

// Each passage's relevance, or 0 if it isn't relevant.
fn Corpus.relevances(self, question: Question) -> List<Relevance> {
  claim result.size == @numbering.places.size
  claim every number, place in @numbering.places { result[number] == @relevance(question, place) }

  matches = asking.matches_of(@index.links(question.tokens, 0.0), @numbering.places.size)
  prove every number, place in @numbering.places { matches[number] == @match_with(question, place) }
  needed = asking.best_needed(@documents, @numbering, matches)
  prove every number, place in @numbering.places { needed[number] == @best_needed(question, place) }
  List.filled_by(matches.size, number => {
    asking.relevance(matches[number], needed[number], question.least_relevance)
  })
}

fn Corpus.focus(self, question: Question?) -> Focus {
  claim @is_focus_of(question, result)

  if question is some(asked) { :question(@relevances(asked)) } else { :everything }
}

// What the reader has covered before anything is chosen.
fn Corpus.coverage_of(self, request: Request, focus: Focus) -> Coverage {
  spec is_valid = @is_focus_of(request.question, focus)
  claim if is_valid { @is_coverage_of(request, [], result) }

  var coverage = Coverage(@ranks, focus)
  for at, tokens in request.already_read {
    invariant if is_valid {
      @is_coverage_of(Request { ..request, already_read: request.already_read[..at] }, [], coverage)
    }

    links = @index.links(tokens, @options.link_threshold())
    prove @are_links(links, tokens)
    coverage.add(links)
  }

  coverage
}

// Offers the best passage to a draft, again and again, until none is left that adds something.
fn Corpus.choose(self, request: Request) -> Selection {
  require request.withheld.all(place => @has(place))
  claim @is_focus_of(request.question, result.focus)
  claim result.draft.budget == request.budget and result.draft.is_sound(@documents)
  claim every place: Place { result.draft.has(place) == brings(result.picks, place) }
  claim every place in request.withheld { not result.draft.has(place) }
  claim @avoids_repeats(result.picks) and @has_exact_context(result.picks)
  claim every pick in result.picks { @is_relevant(request.question, pick.place) }
  claim @all_add_something(request, result.picks)
  claim @all_are_best(request, result.picks)
  claim @is_complete(request, result.picks)

  focus = @focus(request.question)
  blocked = withholding.blocked(@documents, @numbering, request.withheld)
  var candidates = Candidates(focus, blocked), coverage = @coverage_of(request, focus)
  var draft = Draft(request.budget), picks = List<Pick>()
  while candidates.take_best(coverage, @links) is some(best) {
    invariant @avoids_repeats(picks)
    invariant @has_exact_context(picks)

    // The draft keeps up with the picks.
    invariant every each: Place { draft.has(each) == brings(picks, each) }

    // So does the coverage.
    invariant @is_coverage_of(request, picks, coverage)

    // No stored score is too low, so a better passage can't be hidden further down the heap.
    invariant candidates.has_bounds(coverage, @links)

    // Only a relevant passage is ever a candidate.
    invariant every number, each in @numbering.places {
      if candidates.has(number) { @is_relevant(request.question, each) }
    }

    // No candidate is withheld or would bring in a passage that is, so none gets into the draft.
    invariant every number, each in @numbering.places {
      if candidates.has(number) { not is_blocked(@documents, request.withheld, each) }
    }

    invariant every each in request.withheld { not draft.has(each) }

    // A passage only stops being a candidate for a reason that lasts.
    invariant every number, each in @numbering.places {
      candidates.has(number) or @is_settled(request, picks, draft, each)
    }

    place = @numbering.places[best]
    spec earlier_draft = draft
    spec earlier_coverage = coverage
    proof beats_the_rest(self, request, picks, draft, coverage, best)

    // A passage that's refused now would be refused later too, since the draft only grows.
    context = draft.offer(@documents, place, @near_duplicates(place)) else continue
    pick = Pick { place, context }
    @cover(edit coverage, context + [place])
    proof covers_one_more(self, request, picks, pick, earlier_coverage, coverage)
    proof all_stay_settled(self, request, picks, pick, earlier_draft, draft)
    picks.push(pick)
  }

  proof settled_is_complete(self, request, picks, draft)
  Selection { draft, picks, focus }
}

// Records that the reader will see these passages.
fn Corpus.cover(self, edit coverage: Coverage, places: [Place]) {
  claim if old coverage.levels.size == @numbering.places.size and places.all(place => @has(place)) {
    @is_raised_by(old coverage, coverage, places)
  }

  for place in places { coverage.add(@links_of(place)) }
}

// Makes each pick a choice, by finding the passages that it stands for.
fn Corpus.attribute(self, selection: Selection) -> List<Choice> {
  require selection.picks.all(pick => @has(pick.place))
  claim identical(picks_of(result), selection.picks)
  claim every choice in result { in_source_order(choice.stands_for) }
  claim every choice in result {
    every place in choice.stands_for { @numbering.places.has(place) }
  }

  claim every turn, choice in result {
    every number, place in @numbering.places {
      choice.stands_for.has(place)
        == (selection.focus.has(number)
          and not selection.draft.has(place)
          and @speaks_for(selection.picks, turn, place))
    }
  }

  Selection { draft, picks, focus } = selection
  links = picks.map(pick => @links_of(pick.place))
  is_skipped = List.filled_by(@numbering.places.size, number => {
    not focus.is_relevant(number) or draft.has(@numbering.places[number])
  })

  groups = attribution.attribute(links, is_skipped)
  prove every turn, numbers in groups {
    every number, place in @numbering.places {
      numbers.has(number)
        == (focus.has(number) and not draft.has(place) and @speaks_for(picks, turn, place))
    }
  } by {
    nearest_choice_speaks(self, picks, links, turn, number)
  }

  List.filled_by(picks.size, turn => Choice {
    place: picks[turn].place,
    context: picks[turn].context,
    stands_for: groups[turn].map(number => @numbering.places[number]),
  })
}

fn Corpus.links_of(self, place: Place) -> [Link] {
  claim if @has(place) { @are_links(result, tokens_at(@documents, place)) }

  @links[@numbering.number(place)]
}
