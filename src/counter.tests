import ./office { Person, Restriction, Witness }

const neighbour = Criteria { groups: [[:condition(0)]] }
const not_neighbour = Criteria { groups: [[:not_condition(0)]] }

// Hari is a neighbour who holds paper 1, and Gita is a neighbour with no papers.
fn sita() -> Profile {
  witnesses: List<Witness> = [
    Witness { name: "Hari", person: Person { conditions: Set.of([0]), papers: Set.of([1]) } },
    Witness { name: "Gita", person: Person { conditions: Set.of([0]) } },
  ]

  Profile { name: "Sita", applicant: Person {}, witnesses, wants: [] }
}

fn needs(alternatives: [Demand]) -> Requirement {
  Requirement { line: 1, text: "", asked_of: Criteria {}, alternatives }
}

fn can_meet(held: [Size], alternatives: [Demand]) -> Bool {
  meet(sita(), Set.of(held), needs(alternatives)) is not none
}

test "one alternative is enough" {
  expect can_meet([2], [:paper(1), :paper(2)])
  expect not can_meet([3], [:paper(1), :paper(2)])
}

test "the first alternative that works is taken" {
  expect meet(sita(), Set.of([2, 3]), needs([:paper(1), :paper(3), :paper(2)]))
    == :shown(1, [Pick { entry: 0, evidence: :paper(3) }])
}

test "a witness's paper isn't the applicant's, nor the other way round" {
  expect not can_meet([], [:paper(1)])
  expect can_meet([], [:witnesses(1, Criteria { groups: [[:holds(1)]] })])
  expect not can_meet([2], [:witnesses(1, Criteria { groups: [[:holds(2)]] })])
}

test "a witness counts once" {
  holder = Item.witness(Criteria { groups: [[:holds(1)]] })
  expect can_meet([], [:witnesses(2, neighbour)]) and not can_meet([], [:witnesses(3, neighbour)])
  expect can_meet([], [:list(2, [[:witness(neighbour)], [holder]])])
  expect not can_meet([], [:list(2, [[holder], [holder]])])
}

test "a requirement for other people isn't asked" {
  expect meet(sita(), Set(), Requirement { ..needs([:paper(1)]), asked_of: neighbour })
    == :not_asked
  expect meet(sita(), Set(), Requirement { ..needs([:paper(1)]), asked_of: not_neighbour }) is none
}

test "a closed way is passed over, and a waiver drops only its own line" {
  restriction = Restriction { line: 2, text: "", criteria: neighbour }
  closed = Way { name: none, restrictions: [restriction], requirements: [] }
  open = Way { name: none, restrictions: [], requirements: [needs([:paper(1)])] }
  documents = [Document { name: "A", ways: [closed, open] }]

  expect apply(documents, sita(), [], Set(), 0) is none
  expect apply(documents, sita(), [Waiver { document: 0, line: 2 }], Set(), 0) is none
  expect apply(documents, sita(), [Waiver { document: 0, line: 1 }], Set(), 0)
    == Application { document: 0, way: 1, answers: [:waived] }
}
