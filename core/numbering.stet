// Numbers the passages from 0, through all the documents, so that lists can be indexed by passage.
import ./passages { Document, Place, exists, in_source_order }

pub type Numbering { pub readonly places: List<Place>, first_numbers: List<Size> }
  claim in_source_order(@places)
  // Converting a number to a place and back gives the same number.
  claim every number, place in @places {
    place.document < @first_numbers.size
      and @first_numbers[place.document] + place.passage == number
  }

pub fn Numbering.new(documents: [Document]) -> Numbering {
  claim every place: Place { result.places.has(place) == exists(documents, place) }

  var places = List<Place>(), first_numbers = List<Size>()
  for document, passages in documents {
    first_numbers.push(places.size)
    for passage in 0..passages.size {
      invariant every place: Place {
        places.has(place) == (exists(documents, place) and place < Place { document, passage })
      }

      places.push(Place { document, passage })
    }
  }

  Numbering { places, first_numbers }
}

pub fn Numbering.number(self, place: Place) -> Size {
  claim if @places.has(place) { result < @places.size and @places[result] == place }

  @first_numbers[place.document] + place.passage
}
