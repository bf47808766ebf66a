// Works out which passages can't go in when some are withheld.
import ./numbering as numberings { Numbering }
import ./passages { Document, Place }

// For each passage, whether it's withheld or depends on one that is, directly or not. Dependencies
// point back, so one pass in source order is enough, however long a chain is.
pub fn blocked(documents: [Document], numbering: Numbering, withheld: [Place]) -> List<Bool> {
  var is_blocked = List.filled(numbering.places.size, false)
  if withheld.is_empty() { return is_blocked }
  for place in withheld { is_blocked[numbering.number(place)] = true }

  // Lists of dependencies can be long, so a document's are only read past a withheld passage.
  var withholding_document: Size? = none
  for number, place in numbering.places {
    if is_blocked[number] {
      withholding_document = place.document
    } else if withholding_document == place.document {
      is_blocked[number] = documents[place.document][place.passage].depends_on.any(passage => {
        is_blocked[numbering.number(Place { document: place.document, passage })]
      })
    }
  }

  is_blocked
}
