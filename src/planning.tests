import ./samples { holding, needing, outside_paper }

fn steps_to(documents: [Document], profile: Profile, goal: Size) -> List<Size>? {
  progress = reach(documents, profile, [])
  if not progress.held.has(goal) { return none }
  order_for(documents, profile, [], progress, [goal]).map(application => application.document)
}

test "prerequisites come first, however the documents are listed" {
  documents = [needing([[1]]), needing([[2]]), needing([])]
  expect steps_to(documents, holding([]), 0) == [2, 1, 0]
  expect steps_to(documents, holding([1]), 0) == [0]
  expect steps_to(documents, holding([0]), 0) == []
}

test "a circle doesn't support itself, but one paper opens it" {
  documents = [needing([[1]]), needing([[0, 2]]), outside_paper()]
  expect steps_to(documents, holding([]), 0) is none
  expect steps_to(documents, holding([2]), 0) == [1, 0]
  expect steps_to([needing([[0]])], holding([]), 0) is none
}

test "an application that isn't needed is left out" {
  // The goal takes 0 or 1, and then needs 1 anyway.
  documents = [needing([]), needing([]), needing([]), needing([[0, 1], [1]])]
  expect steps_to(documents, holding([]), 3) == [1, 3]
}

test "one order reaches several goals, with several waivers" {
  documents = [needing([[2]]), needing([[2], [1]]), needing([[2]]), needing([])]
  waivers = [Waiver { document: 1, line: 2 }, Waiver { document: 2, line: 1 }]
  progress = reach(documents, holding([]), waivers)
  order = order_for(documents, holding([]), waivers, progress, [1, 0])
  expect order.map(application => application.document) == [2, 0, 1]
}
