import ./samples { holding, needing, outside_paper }

fn verdict_on(documents: [Document], papers: [Size], goal: Size) -> Verdict {
  examine(documents, Profile { ..holding(papers), wants: [goal] }).goals[0].verdict
}

// Each waiver's document and line, and the order that follows from it.
fn remedies_for(documents: [Document], goal: Size) -> List<(Size, Int, List<Size>)> {
  :blocked(blockage) = verdict_on(documents, [], goal) else panic("the goal should be blocked")
  blockage.remedies.map(remedy => {
    (remedy.waiver.document, remedy.waiver.line, remedy.order.map(step => step.document))
  })
}

test "a circle can be broken at any link" {
  expect remedies_for([needing([[1]]), needing([[0]])], 0) == [(0, 1, [0]), (1, 1, [1, 0])]
}

test "a waiver that frees only some other document isn't suggested" {
  documents = [needing([[1]]), needing([[0], [3]]), needing([[3]]), outside_paper()]
  expect remedies_for(documents, 0) == [(0, 1, [0])]
}

test "two separate circles have no single waiver" {
  expect remedies_for([needing([[1], [2]]), needing([[1]]), needing([[2]])], 0).is_empty()
}

test "one waiver can meet two requirements further on" {
  documents = [needing([[1], [2]]), needing([[2]]), needing([[1]])]
  expect remedies_for(documents, 0) == [(1, 1, [1, 2, 0]), (2, 1, [2, 1, 0])]
}

test "a goal that's held needs no application" {
  expect verdict_on([needing([[0]])], [0], 0) == :obtainable([])
}
