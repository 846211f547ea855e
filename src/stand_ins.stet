// Lets one paper stand in for another, by adding it as an alternative wherever a `needs` line names
// the other. Everything that's worked out afterward then treats it like any other paper.
import ./office { Criteria, Demand, Document, Item, Requirement, Trait, Way }

// The papers that stand in for each one, in the order in which they were added.
pub type StandIns { by_named: Map<Size, List<Size>> }

pub fn StandIns.new() -> StandIns { StandIns { by_named: Map() } }

// Returns false if the paper stands in for that one already.
pub fn StandIns.add(edit self, paper: Size, named: Size) -> Bool {
  edit papers = @by_named.get_or_insert(named, [])
  if papers.has(paper) { return false }
  papers.push(paper)
  true
}

// Makes each line take the stand-ins for what it names. Doing this twice would let them chain.
pub fn StandIns.widen(self, take documents: List<Document>) -> List<Document> {
  if @by_named.is_empty() { return documents }
  List.filled_by(documents.size, id => Document {
    name: documents[id].name,
    ways: documents[id].ways.map(way => @widen_way(id, way)),
  })
}

// Here and below, `owner` is the document whose lines these are.
fn StandIns.widen_way(self, owner: Size, way: Way) -> Way {
  Way { ..way, requirements: way.requirements.map(requirement => @widen_line(owner, requirement)) }
}

fn StandIns.widen_line(self, owner: Size, requirement: Requirement) -> Requirement {
  alternatives = requirement.alternatives.flat_map(demand => @widen_demand(owner, demand))
  Requirement { ..requirement, alternatives }
}

fn StandIns.widen_demand(self, owner: Size, demand: Demand) -> List<Demand> {
  match demand {
    :paper(named) => @from_applicant(owner, named).map(paper => Demand.paper(paper))
    :witnesses(count, criteria) => [:witnesses(count, @widen_criteria(criteria))]
    :list(count, entries) => [:list(count, entries.map(items => @widen_entry(owner, items)))]
  }
}

fn StandIns.widen_entry(self, owner: Size, items: [Item]) -> List<Item> {
  items.flat_map(item => @widen_item(owner, item))
}

fn StandIns.widen_item(self, owner: Size, item: Item) -> List<Item> {
  match item {
    :paper(named) => @from_applicant(owner, named).map(paper => Item.paper(paper))
    :witness(criteria) => [:witness(@widen_criteria(criteria))]
  }
}

fn StandIns.widen_criteria(self, criteria: Criteria) -> Criteria {
  Criteria { groups: criteria.groups.map(group => group.flat_map(trait => @widen_trait(trait))) }
}

fn StandIns.widen_trait(self, trait: Trait) -> List<Trait> {
  :holds(named) = trait else return [trait]
  @taken_for(named).map(paper => Trait.holds(paper))
}

// The papers that are taken where this one is named, in the order in which they're tried.
fn StandIns.taken_for(self, named: Size) -> List<Size> {
  others = @by_named.get(named) else return [named]
  [named] + others
}

// In its own lines, a document stands in only in a witness's hands.
fn StandIns.from_applicant(self, owner: Size, named: Size) -> List<Size> {
  @taken_for(named).filter(paper => paper == named or paper != owner)
}
