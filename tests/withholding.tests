import sim
import tasks
import ../lexrank { Choice, Passage }
import ./answers { chosen, empty, included, listed, standing }
import ./inputs {
  ask, at, dams_and_schools, equally_weighed, line, openings, places_in, reports, tokenize,
}

test "a copy is chosen in place of a withheld passage and stands for it, which leaves no trace" {
  corpus = equally_weighed(dams_and_schools())
  expect corpus.summarize(1, withheld: [at(0, 0)]).choices
    == [Choice { place: at(1, 0), context: [], stands_for: openings([0, 2, 3, 4]) }]
  expect standing(corpus.summarize(1)) == [(at(0, 0), 4)]
}

test "a story drops out if all of it is withheld" {
  corpus = equally_weighed(dams_and_schools())
  expect corpus.summarize(10, withheld: openings([0, 1, 2, 3, 4])).choices
    == [Choice { place: at(5, 0), context: [], stands_for: openings([6, 7]) }]
  expect corpus.summarize(10, withheld: places_in(corpus.documents)) == empty()
}

test "withheld passages still count toward their story, which is told in other words" {
  mondays = reports(List.filled(3, "dam broke monday"))
  corpus = equally_weighed(
    reports(["school shut", "school shut"]) + mondays + reports(["dam broke tuesday"])
  )

  expect corpus.summarize(1, withheld: openings([2, 3, 4])).choices
    == [Choice { place: at(5, 0), context: [], stands_for: openings([2, 3, 4]) }]
}

test "the rest of a report can be chosen, and a withheld passage takes none of the budget" {
  corpus = equally_weighed([[line("dam broke"), line("school shut"), line("road closed")]])
  expect included(corpus.summarize(2)) == [at(0, 0), at(0, 1)]

  extract = corpus.summarize(2, withheld: [at(0, 1)])
  expect included(extract) == [at(0, 0), at(0, 2)]
  expect standing(extract) == [(at(0, 0), 0), (at(0, 2), 0)]
}

test "withheld passages stay relevant to a question, and are stood for" {
  corpus = equally_weighed(dams_and_schools())
  expect corpus.summarize(10, question: ask("school"), withheld: openings([5, 6])).choices
    == [Choice { place: at(7, 0), context: [], stands_for: openings([5, 6]) }]
  expect listed(corpus, ask("school"))
    == [(at(5, 0), "0.7071"), (at(6, 0), "0.7071"), (at(7, 0), "0.7071")]
}

test "what was read is still discounted" {
  corpus = equally_weighed(dams_and_schools())
  already_read = [tokenize("school shut")]
  expect chosen(corpus.summarize(10, already_read)) == openings([0, 7])
  expect standing(corpus.summarize(10, already_read, withheld: [at(7, 0)])) == [(at(0, 0), 4)]
}

test "the order of the places doesn't matter, nor do repeats, and an empty list withholds nothing" {
  corpus = equally_weighed(dams_and_schools())
  expect standing(corpus.summarize(1, withheld: openings([1, 0, 1]))) == [(at(2, 0), 4)]
  expect corpus.summarize(1, withheld: []) == corpus.summarize(1)
}

test "a place that doesn't exist is refused, whatever the budget" {
  corpus = equally_weighed(dams_and_schools())
  withheld = [at(1, 0), each(at(8, 0), at(0, 1))]
  budget: Size = each(0, 1)
  sim.allow_panics(1)
  expect tasks.isolated(() => corpus.summarize(budget, withheld: withheld)) fails tasks.StopReport {
    reason: :panic,
    ..,
  }
}

test "nothing is chosen that depends on a withheld passage, directly or not" {
  chain = [line("rain fell"), line("dam broke", [0]), line("it flooded", [1]), line("so", [0, 2])]
  corpus = equally_weighed([chain + [line("fair canceled", [0])], [line("a"), line("b", [0])]])
  expect included(corpus.summarize(10, withheld: [at(0, 1)]))
    == [at(0, 0), at(0, 4), at(1, 0), at(1, 1)]
}

test "a withheld passage doesn't come in as context, even if it's blank, irrelevant or was read" {
  opening = Passage { ..line("dam broke"), tokens: tokenize(each("dam broke", "")) }
  corpus = equally_weighed([[opening, line("it flooded school", [0])]])
  already_read = [tokenize("dam broke")].first_items(each(0, 1))
  expect corpus.summarize(10, already_read, ask("school")).length == 2
  expect corpus.summarize(10, already_read, ask("school"), [at(0, 0)]) == empty()
}

test "a passage that depends on a withheld one still counts, is stood for and bars nothing" {
  wire = [line("inspectors came"), line("they saw cracks", [0])]
  corpus = equally_weighed([[line("fair canceled")], wire, [line("engineers saw cracks")]])
  expect corpus.summarize(1, withheld: [at(1, 0)]).choices
    == [Choice { place: at(2, 0), context: [], stands_for: [at(1, 1)] }]
}

test "a copy of a withheld passage can come in as context" {
  corpus = equally_weighed(List.filled(2, [line("dam broke"), line("it flooded", [0])]))
  expect corpus.summarize(10, question: ask("flooded"), withheld: [at(0, 0)]).choices
    == [Choice { place: at(1, 1), context: [at(1, 0)], stands_for: [at(0, 1)] }]
}
