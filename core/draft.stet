// An extract that's being put together. It keeps the rules on budget, dependencies, order and
// repetition, whichever passages it's offered.
import ./passages {
  Document, Passage, Place, all_point_back, dependencies, exists, in_source_order, needs,
  total_length,
}

// A passage of the extract, and where it came from.
pub data Excerpt { place: Place, passage: Passage }

// Every call on one Draft has to be given the same documents.
pub type Draft {
  pub readonly budget: Size,
  pub readonly length: Size,
  included: Set<Place>,
  // Passages that were found not to fit with their dependencies. The draft only grows, so they
  // never will, and nor will anything that depends on them.
  too_long: Set<Place>,
}

pub fn Draft.new(budget: Size) -> Draft {
  Draft { budget, length: 0, included: Set(), too_long: Set() }
}

pub fn Draft.has(self, place: Place) -> Bool { @included.has(place) }

// The draft is within its budget, and has everything that its passages depend on. What it
// remembers as too long really is.
pub spec fn Draft.is_sound(self, documents: [Document]) -> Bool {
  @length == total_length(documents, @included.keys())
    and @length <= @budget
    and (every place in @too_long { @lacks_room_for(documents, place) })
    and every place in @included {
      every other in dependencies(documents, place) { @has(other) }
    }
}

// Any list that has this draft's passages, and this one with all that it depends on, is too long.
pub spec fn Draft.lacks_room_for(self, documents: [Document], place: Place) -> Bool {
  every larger: List<Place> {
    if @grows_into(documents, place, larger) { total_length(documents, larger) > @budget }
  }
}

pub spec fn Draft.grows_into(self, documents: [Document], place: Place, larger: [Place]) -> Bool {
  every each: Place {
    if @has(each) or each == place or needs(documents, place, each) { larger.has(each) }
  }
}

// Includes a passage with all that it depends on, and returns the dependencies that weren't
// already in, in source order. It includes nothing and returns none if the passage is already in,
// if they don't all fit, or if one of its near-duplicates is in or would come in with it.
pub fn Draft.offer(
  edit self,
  documents: [Document],
  place: Place,
  near_duplicates: [Place],
) -> List<Place>? {
  claim @budget == old @budget
  claim if (old self).is_sound(documents) and all_point_back(documents) { @is_sound(documents) }
  claim if result is none { identical(self, Draft { ..old self, too_long: @too_long }) }
  claim if result is some(context) {
    every each: Place {
      @has(each) == ((old self).has(each) or each == place or context.has(each))
    }
  }

  claim if result is some(context) { not (old self).has(place) and in_source_order(context) }
  claim if (old self).is_sound(documents)
      and all_point_back(documents)
      and result is some(context) {
    every each: Place {
      context.has(each) == (needs(documents, place, each) and not (old self).has(each))
    }
  }

  claim if result is not none {
    every other in near_duplicates { not @has(other) }
  }

  // It's only refused for one of those three reasons.
  claim if (old self).is_sound(documents) and all_point_back(documents) and result is none {
    @has(place)
      or @lacks_room_for(documents, place)
      or near_duplicates.any(
        other => @has(other) or other == place or needs(documents, place, other)
      )
  }

  if @has(place) or near_duplicates.any(other => @has(other)) { return none }
  needed = try @needed_for(documents, place, Set.of(near_duplicates))
  @include(documents, needed.keys())
  prove every each: Place { @has(each) == ((old self).has(each) or needed.has(each)) }
  prove if (old self).is_sound(documents) {
    every each: Place {
      if needs(documents, place, each) { @has(each) }
    }
  } by {
    prove every each: Place {
      if needs(documents, place, each) { @has(each) }
    } by {
      passages.has_all_needs(documents, @included.keys(), place, each)
    }
  }

  needed.keys().filter(each => each != place).sorted()
}

fn Draft.include(edit self, documents: [Document], places: [Place]) {
  proved require every place in places { not @has(place) }
  proved require every i in 0..places.size {
    every j in 0..i { places[i] != places[j] }
  }

  claim @budget == old @budget
  claim @included.keys() == (old @included).keys() + places
  claim every place: Place { @has(place) == ((old self).has(place) or places.has(place)) }
  claim @length == old @length + total_length(documents, places)

  for at, place in places {
    invariant @included.keys() == (old @included).keys() + places[..at]
    invariant @length == old @length + total_length(documents, places[..at])

    @included.add(place)
    @length += documents[place.document][place.passage].length
  }
}

// Finds a passage and those that it depends on, directly or not, which aren't in yet. It returns
// none as soon as they overrun the budget or one of them is barred.
//
// All that's been found is checked before any more dependencies are followed. So a passage that
// lists everything it depends on is refused from its own list, without reading all of theirs.
fn Draft.needed_for(
  edit self,
  documents: [Document],
  place: Place,
  barred: Set<Place>,
) -> Set<Place>? {
  claim identical(self, Draft { ..old self, too_long: @too_long })
  claim if (old self).is_sound(documents) and all_point_back(documents) and not @has(place) {
    @is_sound(documents)
  }

  claim if result is some(needed) {
    needed.has(place) and total_length(documents, needed.keys()) <= @budget - @length
  }

  claim if result is some(needed) {
    every each in needed { (each == place or not @has(each)) and not barred.has(each) }
  }

  claim if result is some(needed) {
    every each in needed {
      every other in dependencies(documents, each) { @has(other) or needed.has(other) }
    }
  }

  claim if all_point_back(documents) and result is some(needed) {
    every each in needed { each == place or needs(documents, place, each) }
  }

  claim if (old self).is_sound(documents)
      and all_point_back(documents)
      and not @has(place)
      and result is none {
    @lacks_room_for(documents, place)
      or any other in barred { other == place or needs(documents, place, other) }
  }

  var needed = Set.of([place]), checked = 0, followed = 0, room = @budget - @length
  while followed < needed.size {
    invariant 0 <= followed <= checked <= needed.size and needed.has(place)
    invariant checked == 0 or room >= 0
    invariant room == @budget - @length - total_length(documents, needed.keys()[..checked])
    invariant every each in needed { each == place or not @has(each) }
    invariant every each in needed.keys()[..checked] { not barred.has(each) }
    invariant every each in needed.keys()[..followed] {
      every other in dependencies(documents, each) { @has(other) or needed.has(other) }
    }

    invariant if all_point_back(documents) {
      every each in needed { each == place or needs(documents, place, each) }
    }

    if checked == needed.size {
      dependent = needed.key_at(followed)
      prove every other in dependencies(documents, dependent) {
        if all_point_back(documents) { needs(documents, place, other) }
      } by {
        passages.needs_is_transitive(documents, place, dependent, other)
      }

      @add_dependencies(documents, dependent, edit needed)
      followed += 1
      continue
    }

    current = needed.key_at(checked)
    if barred.has(current) { return none }
    length = documents[current.document][current.passage].length
    if length > room or @too_long.has(current) {
      spec counted = @included.keys() + needed.keys()[..checked + 1]
      prove every larger: List<Place> {
        if all_point_back(documents) and not @has(place) and @grows_into(documents, place, larger) {
          total_length(documents, counted) <= total_length(documents, larger)
        }
      } by {
        passages.part_is_no_longer(documents, counted, larger)
      }

      // A question can leave a lot of room unspent, and each passage further down a long chain
      // would otherwise follow it for as far as that reaches.
      if current != place { @too_long.add(place) }
      return none
    }

    room -= length
    checked += 1
  }

  needed
}

// Adds to `needed` the passages that this one directly depends on, unless they're already in.
fn Draft.add_dependencies(self, documents: [Document], place: Place, edit needed: Set<Place>) {
  claim (old needed).keys().is_prefix_of(needed.keys())
  claim every each in old needed { needed.has(each) }
  claim every each in needed {
    (old needed).has(each) or (dependencies(documents, place).has(each) and not @has(each))
  }

  claim every other in dependencies(documents, place) { @has(other) or needed.has(other) }

  for passage in documents[place.document][place.passage].depends_on {
    dependency = Place { document: place.document, passage }
    if not @has(dependency) { needed.add(dependency) }
  }
}

// Copies out the included passages, in source order.
pub fn Draft.excerpts(self, documents: [Document]) -> List<Excerpt> {
  claim every excerpt in result {
    exists(documents, excerpt.place)
      and excerpt.passage == documents[excerpt.place.document][excerpt.place.passage]
  }

  claim every i in 1..result.size { result[i - 1].place < result[i].place }
  claim every place: Place { @has(place) == result.any(excerpt => excerpt.place == place) }
  claim if @is_sound(documents) { result.sum(excerpt => excerpt.passage.length) == @length }
  claim if @is_sound(documents) {
    every excerpt in result {
      every passage in excerpt.passage.depends_on {
        @has(Place { document: excerpt.place.document, passage })
      }
    }
  }

  places = @included.keys().sorted()
  places.map(place => Excerpt { place, passage: documents[place.document][place.passage] })
}
