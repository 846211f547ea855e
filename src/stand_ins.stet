// Lets one paper stand in for another, by adding it as an alternative wherever a `needs` line names
// the other. Everything that's worked out afterward then treats it like any other paper.
import ./matching { Evidence, Pick }
import ./office {
  Criteria, Demand, Document, Item, Person, Profile, Requirement, Trait, Waiver, Way,
}
import ./rules { Application }

// The papers that stand in for each one, in the order in which they were added.
pub type StandIns { by_named: Map<Size, List<Size>> }

pub spec fn StandIns.has(self, paper: Size, named: Size) -> Bool {
  @by_named.get(named) is some(papers) and papers.has(paper)
}

pub fn StandIns.new() -> StandIns {
  claim every paper: Size {
    every named: Size { not result.has(paper, named) }
  }

  StandIns { by_named: Map() }
}

// Returns false if the paper stands in for that one already.
pub fn StandIns.add(edit self, paper: Size, named: Size) -> Bool {
  claim result != (old self).has(paper, named)
  claim every one: Size {
    every other: Size {
      @has(one, other) == ((old self).has(one, other) or (one == paper and other == named))
    }
  }

  edit papers = @by_named.get_or_insert(named, [])
  if papers.has(paper) { return false }
  papers.push(paper)
  true
}

// These say what a line means as it's written, where `owner` is the document whose line it is.
spec fn StandIns.passes_for(self, owner: Size, evidence: Evidence, named: Size) -> Bool {
  evidence is :paper(paper) and (paper == named or (paper != owner and @has(paper, named)))
}

spec fn StandIns.has_trait(self, person: Person, trait: Trait) -> Bool {
  match trait {
    :condition(condition) => person.conditions.has(condition)
    :not_condition(condition) => not person.conditions.has(condition)
    :holds(named) => any paper in person.papers { paper == named or @has(paper, named) }
  }
}

spec fn StandIns.qualifies(self, person: Person, criteria: Criteria) -> Bool {
  every group in criteria.groups {
    any trait in group { @has_trait(person, trait) }
  }
}

spec fn StandIns.is_witness(
  self,
  profile: Profile,
  criteria: Criteria,
  evidence: Evidence,
) -> Bool {
  evidence is :witness(at)
    and at < profile.witnesses.size
    and @qualifies(profile.witnesses[at].person, criteria)
}

spec fn StandIns.accepts(
  self,
  owner: Size,
  profile: Profile,
  item: Item,
  evidence: Evidence,
) -> Bool {
  match item {
    :paper(named) => @passes_for(owner, evidence, named)
    :witness(criteria) => @is_witness(profile, criteria, evidence)
  }
}

spec fn StandIns.fits(self, owner: Size, profile: Profile, demand: Demand, pick: Pick) -> Bool {
  Pick { entry, evidence } = pick
  match demand {
    :paper(named) => entry == 0 and @passes_for(owner, evidence, named)
    :witnesses(_, criteria) =>
      evidence == :witness(entry) and @is_witness(profile, criteria, evidence)
    :list(_, entries) => entry < entries.size
      and any item in entries[entry] { @accepts(owner, profile, item, evidence) }
  }
}

spec fn StandIns.satisfies(
  self,
  owner: Size,
  profile: Profile,
  demand: Demand,
  picks: [Pick],
) -> Bool {
  picks.size >= demand.count()
    and matching.counts_nothing_twice(picks)
    and every pick in picks { @fits(owner, profile, demand, pick) }
}

spec fn StandIns.meets(
  self,
  owner: Size,
  profile: Profile,
  line: Requirement,
  picks: [Pick],
) -> Bool {
  any demand in line.alternatives { @satisfies(owner, profile, demand, picks) }
}

// A clerk who knows of no stand-ins takes for `wide` just what one who does would take for `line`.
spec fn StandIns.is_wide_line(self, owner: Size, line: Requirement, wide: Requirement) -> Bool {
  wide == Requirement { ..line, alternatives: wide.alternatives } and every profile: Profile {
    every picks: List<Pick> {
      @meets(owner, profile, line, picks)
        == any demand in wide.alternatives { rules.satisfies(profile, demand, picks) }
    }
  }
}

spec fn StandIns.is_wide_way(self, owner: Size, way: Way, wide: Way) -> Bool {
  wide.name == way.name
    and wide.restrictions == way.restrictions
    and wide.requirements.size == way.requirements.size
    and every at, line in way.requirements { @is_wide_line(owner, line, wide.requirements[at]) }
}

pub spec fn StandIns.are_widened(self, written: [Document], wide: [Document]) -> Bool {
  wide.size == written.size and every id, document in written {
    wide[id].name == document.name
      and wide[id].ways.size == document.ways.size
      and every at, way in document.ways { @is_wide_way(id, way, wide[id].ways[at]) }
  }
}

// Makes each line take the stand-ins for what it names. Doing this twice would let them chain.
pub fn StandIns.widen(self, take documents: List<Document>) -> List<Document> {
  claim @are_widened(old documents, result)
  claim if identical(self, StandIns()) { result == old documents }

  if @by_named.is_empty() { return documents }
  List.filled_by(documents.size, id => Document {
    name: documents[id].name,
    ways: documents[id].ways.map(way => @widen_way(id, way)),
  })
}

fn StandIns.widen_way(self, owner: Size, way: Way) -> Way {
  claim @is_wide_way(owner, way, result)

  Way { ..way, requirements: way.requirements.map(requirement => @widen_line(owner, requirement)) }
}

fn StandIns.widen_line(self, owner: Size, requirement: Requirement) -> Requirement {
  claim @is_wide_line(owner, requirement, result)

  alternatives = requirement.alternatives.flat_map(demand => @widen_demand(owner, demand))
  Requirement { ..requirement, alternatives }
}

fn StandIns.widen_demand(self, owner: Size, demand: Demand) -> List<Demand> {
  claim every profile: Profile {
    every picks: List<Pick> {
      @satisfies(owner, profile, demand, picks)
        == any wide in result { rules.satisfies(profile, wide, picks) }
    }
  }

  match demand {
    :paper(named) => @from_applicant(owner, named).map(paper => Demand.paper(paper))
    :witnesses(count, criteria) => [:witnesses(count, @widen_criteria(criteria))]
    :list(count, entries) => [:list(count, entries.map(items => @widen_entry(owner, items)))]
  }
}

fn StandIns.widen_entry(self, owner: Size, items: [Item]) -> List<Item> {
  claim every profile: Profile {
    every evidence: Evidence {
      (any item in items { @accepts(owner, profile, item, evidence) })
        == any wide in result { rules.accepts(profile, wide, evidence) }
    }
  }

  items.flat_map(item => @widen_item(owner, item))
}

fn StandIns.widen_item(self, owner: Size, item: Item) -> List<Item> {
  claim every profile: Profile {
    every evidence: Evidence {
      @accepts(owner, profile, item, evidence)
        == any wide in result { rules.accepts(profile, wide, evidence) }
    }
  }

  match item {
    :paper(named) => @from_applicant(owner, named).map(paper => Item.paper(paper))
    :witness(criteria) => [:witness(@widen_criteria(criteria))]
  }
}

fn StandIns.widen_criteria(self, criteria: Criteria) -> Criteria {
  claim every person: Person {
    @qualifies(person, criteria) == rules.qualifies(person, result)
  }

  Criteria { groups: criteria.groups.map(group => group.flat_map(trait => @widen_trait(trait))) }
}

fn StandIns.widen_trait(self, trait: Trait) -> List<Trait> {
  :holds(named) = trait else return [trait]
  @taken_for(named).map(paper => Trait.holds(paper))
}

// The papers that are taken where this one is named, in the order in which they're tried.
fn StandIns.taken_for(self, named: Size) -> List<Size> {
  claim every paper: Size { result.has(paper) == (paper == named or @has(paper, named)) }

  others = @by_named.get(named) else return [named]
  [named] + others
}

// In its own lines, a document stands in only in a witness's hands.
fn StandIns.from_applicant(self, owner: Size, named: Size) -> List<Size> {
  @taken_for(named).filter(paper => paper == named or paper != owner)
}

// This proves rule 9 in NOTES.md, so it needs no caller. Whatever stands in for a goal, an order
// that gets it applies for it and meets its written lines.
pub proof fn a_stand_in_never_gets_the_document(
  stand_ins: StandIns,
  written: [Document],
  wide: [Document],
  profile: Profile,
  waivers: [Waiver],
  order: [Application],
  goal: Size,
) {
  require stand_ins.are_widened(written, wide), not profile.applicant.papers.has(goal)
  require rules.leads_to(wide, profile, waivers, order, goal)
  claim any step in order {
    step.document == goal and stand_ins.is_in_order(written, profile, waivers, step)
  }
}

pub spec fn StandIns.is_in_order(
  self,
  written: [Document],
  profile: Profile,
  waivers: [Waiver],
  application: Application,
) -> Bool {
  Application { document, way, answers } = application
  document < written.size
    and way < written[document].ways.size
    and rules.may_use(profile, written[document].ways[way])
    and answers.size == written[document].ways[way].requirements.size
    and every at, line in written[document].ways[way].requirements {
      if answers[at] is :shown(_, picks) {
        @meets(document, profile, line, picks)
      } else {
        rules.is_accepted(profile, line, rules.waives(waivers, document, line), answers[at])
      }
    }
}
