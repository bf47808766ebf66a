import ../tests/inputs { at, passage }

fn story() -> List<Document> {
  [
    [
      passage("The dam broke"),
      passage("Rain fell"),
      passage("It flooded the town", [0]),
      passage("It was old", [0, 0]),
      passage("That worsened this", [3, 2]),
    ],
  ]
}

test "a passage brings what it depends on, directly or not, and pays for each once" {
  var draft = Draft.new(13)
  expect draft.offer(story(), at(0, 4), []) == [at(0, 0), at(0, 2), at(0, 3)]
  expect draft.length == 13
}

test "a passage whose dependencies don't fit is refused, and brings none of them" {
  var draft = Draft.new(12)
  expect draft.offer(story(), at(0, 4), []) is none
  expect draft.length == 0 and draft.excerpts(story()).is_empty()
}

test "a passage that didn't fit stops those that depend on it, and no others" {
  var draft = Draft.new(6)
  expect draft.offer(story(), at(0, 2), []) is none
  expect draft.offer(story(), at(0, 4), []) is none
  expect draft.offer(story(), at(0, 3), []) == [at(0, 0)]
}

test "a passage that was refused as a repeat can still come in as context" {
  var draft = Draft.new(13)
  expect draft.offer(story(), at(0, 2), [at(0, 0)]) is none
  expect draft.offer(story(), at(0, 4), []) == [at(0, 0), at(0, 2), at(0, 3)]
}

test "a dependency that's already in costs nothing more" {
  var draft = Draft.new(10)
  expect draft.offer(story(), at(0, 3), []) == [at(0, 0)]
  expect draft.offer(story(), at(0, 2), []) == []
  expect draft.length == 10
}

test "a passage that's already in can't be added again" {
  var draft = Draft.new(100)
  expect draft.offer(story(), at(0, 2), []) == [at(0, 0)]
  expect draft.offer(story(), each(at(0, 0), at(0, 2)), []) is none
}

test "a passage is refused if a near-duplicate is in, even as context" {
  var draft = Draft.new(100)
  expect draft.offer(story(), at(0, 2), [at(0, 1)]) == [at(0, 0)]
  expect draft.offer(story(), at(0, 1), [each(at(0, 0), at(0, 2))]) is none
  expect draft.length == 7
}

test "a passage is refused if it would bring a near-duplicate of itself" {
  var draft = Draft.new(100)
  expect draft.offer(story(), at(0, 4), [at(0, 0)]) is none
  expect draft.length == 0
}

test "excerpts are unchanged and in source order, whatever order they were added in" {
  documents = story() + story()
  var draft = Draft.new(100)
  for place in [at(1, 1), at(0, 2), at(0, 1)] { _ = draft.offer(documents, place, []) }
  expect draft.excerpts(documents) == [
    Excerpt { place: at(0, 0), passage: passage("The dam broke") },
    Excerpt { place: at(0, 1), passage: passage("Rain fell") },
    Excerpt { place: at(0, 2), passage: passage("It flooded the town", [0]) },
    Excerpt { place: at(1, 1), passage: passage("Rain fell") },
  ]
}

test "the largest lengths don't overflow" {
  huge: Size = 1 << 56
  chain = List.filled_by(200, position => {
    Passage {
      tokens: [],
      length: huge,
      depends_on: if position == 0 { [] } else { [position - 1] },
    }
  })

  var draft = Draft.new(huge)
  expect draft.offer([chain], at(0, 199), []) is none
  expect draft.offer([chain], at(0, 0), []) == []
  expect draft.length == huge
}
