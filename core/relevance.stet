// Works out how much each passage has to do with a question.
import ./centrality { Rank }
import ./numbering as numberings { Numbering }
import ./passages { Document, Place, all_point_back, dependencies, exists, needs }
import ./similarity { Link, is_row }

// A passage's own similarity to a question, which is called its match, or half the best match among
// all that it depends on, whichever is greater.
pub type Relevance = F32 where 0.0 <= it <= 1.0

// A passage's rank, times its relevance if there's a question.
pub type Worth = F64 where 0.0 <= it <= 1.0

pub data Question {
  // Compared exactly and weighed as a passage's are, so prepare them in the same way.
  tokens: List<Text>,
  // A passage is relevant if its relevance is above 0, and at least this.
  least_relevance: Relevance = 0.0,
}

// What a summary is about. With a question, it has each passage's relevance, or 0 if the passage
// isn't relevant.
pub type Focus = everything | question(List<Relevance>)

// The passage with this number is relevant.
pub spec fn Focus.has(self, number: Int) -> Bool {
  match self {
    :everything => true
    :question(relevances) => 0 <= number < relevances.size and relevances[number] > 0.0
  }
}

pub fn Focus.is_relevant(self, number: Size) -> Bool {
  claim result == @has(number)

  match self {
    :everything => true
    :question(relevances) => relevances[number] > 0.0
  }
}

// What each passage counts for in a score, given each one's rank.
pub fn Focus.worths(self, ranks: [Rank]) -> List<Worth> {
  match self {
    :everything => ranks.map(rank => Worth(rank))
    :question(relevances) =>
      List.filled_by(ranks.size, number => Worth(ranks[number] * F64(relevances[number])))
  }
}

// A passage's relevance, or 0 if it isn't relevant, given its own match and the best that it needs.
pub fn relevance(own: Relevance, needed: Relevance, least: Relevance) -> Relevance {
  greater = max(own, needed / 2.0)
  if greater >= least { greater } else { 0.0 }
}

// For each passage, the strength of the link to it, or 0 if there's none.
pub fn matches_of(links: [Link], passage_count: Size) -> List<Relevance> {
  claim result.size == passage_count
  claim if is_row(links, passage_count) {
    every link in links { result[link.to] == link.strength }
  }

  claim every number, strength in result { strength == 0.0 or links.any(link => link.to == number) }

  var matches = List<Relevance>.filled(passage_count, 0.0)
  for link in links { matches[link.to] = link.strength }
  matches
}

// For each passage, the best match among all that it depends on, directly or not. Dependencies
// point back, so one pass in source order is enough, however long a chain is.
pub fn best_needed(
  documents: [Document],
  numbering: Numbering,
  matches: [Relevance],
) -> List<Relevance> {
  spec is_valid = all_point_back(documents)
    and matches.size == numbering.places.size
    and every place: Place { numbering.places.has(place) == exists(documents, place) }
  claim result.size == numbering.places.size
  claim if is_valid {
    every number, best in result {
      is_best_needed(documents, numbering.places, matches, numbering.places[number], best)
    }
  }

  var needed = List<Relevance>()
  for at, place in numbering.places {
    invariant needed.size == at
    invariant if is_valid {
      every number, best in needed {
        is_best_needed(documents, numbering.places, matches, numbering.places[number], best)
      }
    }

    var best: Relevance = 0.0
    for done, passage in documents[place.document][place.passage].depends_on {
      invariant if is_valid {
        every number, other in numbering.places {
          if leads_to(documents, dependencies(documents, place)[..done], other) {
            matches[number] <= best
          }
        }
      }

      invariant if is_valid {
        best == 0.0 or any number, other in numbering.places {
          needs(documents, place, other) and matches[number] == best
        }
      }

      direct = numbering.number(Place { document: place.document, passage })
      best = max(best, max(matches[direct], needed[direct]))
    }

    needed.push(best)
  }

  needed
}

// Nothing that the passage depends on has a better match, and one has this, unless it's 0.
pub spec fn is_best_needed(
  documents: [Document],
  places: [Place],
  matches: [Relevance],
  place: Place,
  best: F32,
) -> Bool {
  matches.size == places.size
    and (every number, other in places {
      if needs(documents, place, other) { matches[number] <= best }
    })
    and (best == 0.0
      or any number, other in places { needs(documents, place, other) and matches[number] == best })
}

// The other passage is one of these, or one of them depends on it.
spec fn leads_to(documents: [Document], places: [Place], other: Place) -> Bool {
  any place in places { place == other or needs(documents, place, other) }
}
