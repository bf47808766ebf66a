// Works out which passages can't go in when some are withheld.
import ./numbering as numberings { Numbering }
import ./passages { Document, Place, all_point_back, dependencies, exists, needs }

// The passage is withheld, or depends on one that is, directly or not.
pub spec fn is_blocked(documents: [Document], withheld: [Place], place: Place) -> Bool {
  withheld.has(place) or withheld.any(other => needs(documents, place, other))
}

// For each passage, whether it's blocked. Dependencies point back, so one pass in source order is
// enough, however long a chain is.
pub fn blocked(documents: [Document], numbering: Numbering, withheld: [Place]) -> List<Bool> {
  spec is_valid = all_point_back(documents)
    and withheld.all(place => exists(documents, place))
    and every place: Place { numbering.places.has(place) == exists(documents, place) }
  claim result.size == numbering.places.size
  claim if is_valid {
    every number, place in numbering.places {
      result[number] == is_blocked(documents, withheld, place)
    }
  }

  var marks = List.filled(numbering.places.size, false)
  if withheld.is_empty() { return marks }
  for done, place in withheld {
    invariant if is_valid {
      every number, each in numbering.places { marks[number] == withheld[..done].has(each) }
    }

    marks[numbering.number(place)] = true
  }

  // Lists of dependencies can be long, so a document's are only read past a withheld passage.
  var withholding_document: Size? = none
  for at, place in numbering.places {
    invariant if is_valid {
      every number, each in numbering.places {
        marks[number]
          == if number < at { is_blocked(documents, withheld, each) } else { withheld.has(each) }
      }
    }

    invariant if is_valid {
      every number, each in numbering.places {
        if number < at and withheld.has(each) {
          withholding_document is some(document) and each.document <= document
        }
      }
    }

    invariant if withholding_document is some(document) {
      at > 0 and document <= numbering.places[at - 1].document
    }

    if marks[at] {
      withholding_document = place.document
    } else if withholding_document == place.document {
      marks[at] = documents[place.document][place.passage].depends_on.any(passage => {
        marks[numbering.number(Place { document: place.document, passage })]
      })
    }
  }

  marks
}
