import ./samples { needing, outside_paper }

// In each pair, the first paper stands in for the second.
fn standing(pairs: [(Size, Size)]) -> StandIns {
  var all = StandIns()
  for (paper, named) in pairs { expect all.add(paper, named) }
  all
}

test "the named paper comes first, then its stand-ins, then the next alternative" {
  expect standing([(3, 1), (4, 1)]).widen([needing([[1, 2], [2]]), outside_paper()])
    == [needing([[1, 3, 4, 2], [2]]), outside_paper()]
}

test "standing in works one way, and doesn't chain" {
  expect standing([(2, 1), (3, 2)]).widen([needing([[1], [2], [3]])])
    == [needing([[1, 2], [2, 3], [3]])]
}

test "two papers may each stand in for the other, but only once" {
  var both = standing([(1, 2), (2, 1)])
  expect not both.add(1, 2)
  expect both.widen([needing([[1], [2]])]) == [needing([[1, 2], [2, 1]])]
}

fn holder_of(papers: [Size]) -> Criteria {
  Criteria { groups: [[:condition(1)], papers.map(paper => Trait.holds(paper))] }
}

test "in its own lines, a document stands in only in a witness's hands" {
  own = standing([(0, 1)])
  expect own.widen([needing([[1], [0]]), needing([[1]])])
    == [needing([[1], [0]]), needing([[1, 0]])]
  expect own.widen_demand(0, :witnesses(2, holder_of([1]))) == [:witnesses(2, holder_of([1, 0]))]
  expect own.widen_demand(0, :list(1, [[:paper(1), :witness(holder_of([1]))]]))
    == [:list(1, [[:paper(1), :witness(holder_of([1, 0]))]])]
}
