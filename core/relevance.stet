// Works out how much each passage has to do with a question.
import ./numbering as numberings { Numbering }
import ./passages { Document, Place }
import ./similarity { Link }

// A passage's own similarity to a question, which is called its match, or half the best match among
// all that it depends on, whichever is greater.
pub type Relevance = F32 where 0.0 <= it <= 1.0

pub data Question {
  // Compared exactly and weighed as a passage's are, so prepare them in the same way.
  tokens: List<Text>,
  // A passage is relevant if its relevance is above 0, and at least this.
  least_relevance: Relevance = 0.0,
}

// Returns each passage's relevance, or 0 if that's under `least`, given the question's links to
// every passage that it matches at all.
pub fn relevances(
  documents: [Document],
  numbering: Numbering,
  links: [Link],
  least: Relevance,
) -> List<Relevance> {
  var matches = List<Relevance>.filled(numbering.places.size, 0.0)
  for link in links { matches[link.to] = link.strength }

  needed = best_needed(documents, numbering, matches)
  List.filled_by(matches.size, number => {
    relevance = max(matches[number], needed[number] / 2.0)
    Relevance(if relevance >= least { relevance } else { 0.0 })
  })
}

// For each passage, the best match among all that it depends on, directly or not. Dependencies
// point back, so one pass in source order is enough, however long a chain is.
fn best_needed(
  documents: [Document],
  numbering: Numbering,
  matches: [Relevance],
) -> List<Relevance> {
  var needed = List<Relevance>()
  for place in numbering.places {
    var best: Relevance = 0.0
    for passage in documents[place.document][place.passage].depends_on {
      direct = numbering.number(Place { document: place.document, passage })
      best = max(best, max(matches[direct], needed[direct]))
    }

    needed.push(best)
  }

  needed
}
