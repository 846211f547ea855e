import ./lines { Mistake }

fn sample_names() -> Names {
  Names {
    documents: Map.of_pairs([("a", 0), ("b", 1), ("voter card", 2)]),
    conditions: Map.of_pairs([("local", 0), ("related", 1)]),
  }
}

// The lines after the first are a list's entries.
fn read_demands(text: Str) -> List<Demand> {
  all = lines.split(text)
  var line = copy all[0]
  demands(sample_names(), edit line, all[1..])
}

fn read_conditions(text: Str) -> List<List<Trait>> {
  var line = copy lines.split(text)[0]
  conditions(sample_names(), edit line).groups
}

const anyone = Criteria {}

test "alternatives may be papers, witnesses or a list" {
  expect read_demands("A or VOTER  card") == [:paper(0), :paper(2)]
  expect read_demands("A or witness or a witness or 3 witnesses")
    == [:paper(0), :witnesses(1, anyone), :witnesses(1, anyone), :witnesses(3, anyone)]
  expect read_demands("A or any 2 of\nA or B\na witness")
    == [:paper(0), :list(2, [[:paper(0), :paper(1)], [:witness(anyone)]])]
}

test "an 'or' after 'who' is about the witness, until more witnesses follow" {
  criteria = Criteria { groups: [[:not_condition(1)], [:holds(0), :holds(1)]] }
  expect read_demands("2 witnesses who are not related and hold A or B or 5 witnesses")
    == [:witnesses(2, criteria), :witnesses(5, anyone)]
}

test "conditions are joined by 'and' or by 'or'" {
  expect read_conditions("local and not related") == [[:condition(0)], [:not_condition(1)]]
  expect read_conditions("local or not related") == [[:condition(0), :not_condition(1)]]
}

test "a phrase that could be read two ways is refused" {
  expect read_conditions(each("local or related and local", "not local or related")) fails Mistake {
    line: 1,
    ..,
  }

  expect read_demands(each("A and B", "A, B", "any 2 of A, B or voter card")) fails Mistake {
    line: 1,
    ..,
  }
}

test "a list that can't be right is refused" {
  expect read_demands("any 2 of\nA") fails Mistake {
    line: 1,
    message: "the list asks for 2, but has 1 entry",
  }

  expect read_demands("any 1 of\n2 witnesses") fails Mistake { line: 2, .. }
  expect read_demands("A\nB") fails Mistake { line: 2, .. }
}

test "a name has to be declared" {
  expect read_demands("C") fails Mistake { line: 1, message: "no document or paper is named 'C'" }
  expect read_conditions("A") fails Mistake { line: 1, message: "no condition is named 'A'" }
}

test "a person is described by conditions and papers" {
  var line = copy lines.split("is local, related and holds B")[0], person = Person {}
  describe(sample_names(), edit line, edit person)
  expect person == Person { conditions: Set.of([0, 1]), papers: Set.of([1]) }
}
