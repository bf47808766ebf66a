// A tie goes to the first passage in source order.
import ../lexrank { Choice, Corpus }
import ./one_liners { equally_weighed, openings, reports, standing }
import ./samples { at }

test "of four reports that mirror each other, the first is chosen" {
  (dam, school) = ("the dam broke early on monday", "the school will stay shut today")
  corpus = Corpus(reports(each([dam, school, dam, school], [school, dam, school, dam])))
  expect standing(corpus.summarize(1)) == [(at(0, 0), 3)]
  expect corpus.summarize(2).choices == [
    Choice { place: at(0, 0), context: [], stands_for: openings([2]) },
    Choice { place: at(1, 0), context: [], stands_for: openings([3]) },
  ]
}

test "of five interchangeable reports, the first is chosen" {
  corpus = equally_weighed(reports([
    "dam broke", "dam burst", "dam failed", "dam fell", "dam cracked", "school shut", "school fair",
    "road closed", "road flooded", "road blocked", "road gone",
  ]))

  expect standing(corpus.summarize(3)) == [(at(0, 0), 4), (at(7, 0), 3), (at(5, 0), 1)]
}
