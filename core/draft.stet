// An extract that's being put together. It keeps the rules on budget, dependencies, order and
// repetition, whichever passages it's offered.
import ./passages { Document, Passage, Place }

// A passage of the extract, and where it came from.
pub data Excerpt { place: Place, passage: Passage }

// Every call on one Draft has to be given the same documents.
pub type Draft { budget: Size, pub readonly length: Size, included: Set<Place> }

pub fn Draft.new(budget: Size) -> Draft { Draft { budget, length: 0, included: Set() } }

pub fn Draft.has(self, place: Place) -> Bool { @included.has(place) }

// Includes a passage with all that it depends on, and returns the dependencies that weren't
// already in, in source order. It changes nothing and returns none if the passage is already in, if
// they don't all fit, or if one of its near-duplicates is in or would come in with it.
pub fn Draft.offer(
  edit self,
  documents: [Document],
  place: Place,
  near_duplicates: [Place],
) -> List<Place>? {
  if @included.has(place) or near_duplicates.any(other => @included.has(other)) { return none }
  needed = try @needed_for(documents, place)
  if near_duplicates.any(other => needed.has(other)) { return none }
  for each in needed {
    @included.add(each)
    @length += documents[each.document][each.passage].length
  }

  needed.keys().filter(each => each != place).sorted()
}

// Finds a passage and those that it depends on, directly or not, which aren't in yet. It returns
// none as soon as they overrun the budget, so a long chain is only followed as far as could fit.
fn Draft.needed_for(self, documents: [Document], place: Place) -> Set<Place>? {
  var needed = Set.of([place]), next = 0, room = @budget - @length
  while next < needed.size {
    passage = documents[place.document][needed.key_at(next).passage]
    if passage.length > room { return none }
    room -= passage.length
    for position in passage.depends_on {
      dependency = Place { document: place.document, passage: position }
      if not @included.has(dependency) { needed.add(dependency) }
    }

    next += 1
  }

  needed
}

// Copies out the included passages, in source order.
pub fn Draft.excerpts(self, documents: [Document]) -> List<Excerpt> {
  places = @included.keys().sorted()
  places.map(place => Excerpt { place, passage: documents[place.document][place.passage] })
}
