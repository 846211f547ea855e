fn papers(entries: [List<Size>]) -> List<List<Evidence>> {
  entries.map(entry => entry.map(paper => Evidence.paper(paper)))
}

test "a paper that two entries accept counts once" {
  expect fill(papers([[0, 1], [0]]), 2).size == 2
  expect fill(papers([[0], [0]]), 2).size == 1
  expect fill(papers([[0, 1, 2], []]), 2).size == 1
}

test "earlier picks move aside for an entry that has no other choice" {
  expect fill(papers([[0, 1], [1, 2], [0]]), 3) == [
    Pick { entry: 0, evidence: :paper(1) },
    Pick { entry: 1, evidence: :paper(2) },
    Pick { entry: 2, evidence: :paper(0) },
  ]
}

test "it picks no more than is wanted" {
  expect fill(papers([[0], [1], [2]]), 2).size == 2
  expect fill(papers([]), 1).is_empty()
}

test "a paper and a witness with the same number are different" {
  expect fill([[Evidence.paper(0)], [Evidence.witness(0)]], 2).size == 2
}
