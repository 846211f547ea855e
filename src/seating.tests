import random
import ./office { Criteria, Person, Witness }
import ./samples

fn list_of(count: Size, entries: [List<Size>]) -> Demand {
  :list(count, entries.map(papers => papers.map(paper => Item.paper(paper))))
}

fn is_met(demand: Demand, gained: [Size]) -> Bool {
  seating = Seating.of(samples.holding([]), Set(), demand) else panic("the list is short enough")
  seating.is_met(gained)
}

test "a paper that fits two seats takes only one" {
  expect not is_met(list_of(2, [[0, 1], [0]]), [0])
  expect is_met(list_of(2, [[0, 1], [0]]), [0, 1])
}

test "papers that crowd into the same seats don't make up for one that's empty" {
  expect not is_met(list_of(3, [[0, 1, 2], [0, 1, 2], [3]]), [0, 1, 2, 9])
}

test "each sitter of the longest list moves along for a paper that fits only the first seat" {
  entries: List<List<Size>> =
    List.filled_by(64, at => [Size(at), if at == 0 { 64 } else { Size(at - 1) }])
  gained = List.filled_by(63, at => Size(at))
  expect not is_met(list_of(64, entries), gained)
  expect is_met(list_of(64, entries), gained + [64])
  expect Seating.of(samples.holding([]), Set(), list_of(1, entries + [[0]])) is none
}

test "a list is met just when the counter would take it" (seed: u64) {
  var rng = random.new(seed), profile = samples.holding([])
  for _ in 0..rng.below(5) {
    profile.witnesses.push(Witness {
      name: "",
      person: Person { conditions: Set.of([Size(rng.below(3))]) },
    })
  }

  size = 1 + rng.below(if rng.below(4) == 0 { 64 } else { 6 })
  entries = List.filled_by(size, _ => List.filled_by(1 + rng.below(4), _ => {
    if rng.below(5) > 0 { return Item.paper(rng.below(size + 2)) }
    Item.witness(Criteria { groups: [[:condition(rng.below(3))]] })
  }))

  var papers = List.filled_by(size + 3, paper => Size(paper))
  rng.shuffle(edit papers)
  assumed = Set.of(papers.split_off(papers.size - rng.below(3)))
  for done in 1..=papers.size {
    var held = copy assumed
    held.extend(papers[..done])
    most = counter.gather(profile, held, :list(size, entries)).size
    for count in max(most, 1)..=most + 1 {
      seating = Seating.of(profile, assumed, :list(count, entries)) else panic("it's short enough")
      expect seating.is_met(papers[..done]) == (count <= most)
    }
  }
}
