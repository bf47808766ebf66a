// Lemmas for the claims in lexrank.stet.
part of lexrank

// What `attribution` works out from the links is what `speaks_for` says of the similarities.
proof fn nearest_choice_speaks(
  corpus: Corpus,
  choices: [Choice],
  rows: [[Link]],
  turn: Int,
  number: Int,
) {
  require rows.size == choices.size,
    0 <= turn < choices.size,
    0 <= number < corpus.numbering.places.size
  require every at, choice in choices {
    corpus.are_links(rows[at], tokens_at(corpus.documents, choice.place))
  }

  claim corpus.speaks_for(choices, turn, corpus.numbering.places[number])
    == any link in rows[turn] {
      link.to == number and attribution.is_nearest(rows, turn, link)
    }
}
