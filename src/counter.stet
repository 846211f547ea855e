// One visit to the counter: what can an applicant show, with the papers that they hold now?
import ./matching { Evidence, Pick }
import ./office { Criteria, Demand, Document, Item, Profile, Requirement, Waiver, Way }
import ./rules { Answer, Application }

// Returns an application that the office would grant, by the first way that works.
pub fn apply(
  documents: [Document],
  profile: Profile,
  waivers: [Waiver],
  held: Set<Size>,
  document: Size,
) -> Application? {
  claim if result is some(application) {
    application.document == document
      and rules.is_granted(documents, profile, waivers, held, application)
  }

  claim if result is none { is_refused(documents, profile, waivers, held, document) }

  for at, way in documents[document].ways {
    if answer_all(profile, waivers, held, document, way) is some(answers) {
      return Application { document, way: at, answers }
    }
  }

  none
}

// No application for this document would be granted.
pub spec fn is_refused(
  documents: [Document],
  profile: Profile,
  waivers: [Waiver],
  held: Set<Size>,
  document: Size,
) -> Bool {
  every other: Application {
    if other.document == document {
      not rules.is_granted(documents, profile, waivers, held, other)
    }
  }
}

fn answer_all(
  profile: Profile,
  waivers: [Waiver],
  held: Set<Size>,
  document: Size,
  way: Way,
) -> List<Answer>? {
  claim if result is some(answers) {
    rules.follows_way(profile, waivers, document, way, answers)
      and every answer in answers { rules.shows_only(held, answer) }
  }

  claim if result is none {
    every other: List<Answer> {
      not (rules.follows_way(profile, waivers, document, way, other)
        and every answer in other { rules.shows_only(held, answer) })
    }
  }

  if not way.is_open_to(profile.applicant) { return none }
  var answers = List<Answer>()
  for requirement in way.requirements {
    is_waived =
      requirement.force is :waivable and waivers.has(Waiver { document, line: requirement.line })
    answers.push(if is_waived { :waived } else { try meet(profile, held, requirement) })
  }

  answers
}

// Meets a requirement by the first alternative that works, unless its waiver has been granted.
pub fn meet(profile: Profile, held: Set<Size>, requirement: Requirement) -> Answer? {
  claim if result is some(answer) {
    rules.is_accepted(profile, requirement, false, answer) and rules.shows_only(held, answer)
  }

  claim if result is none {
    rules.is_unmet(profile, held, requirement)
      and every demand in requirement.alternatives { is_beyond(profile, held, demand) }
  }

  if not profile.applicant.meets(requirement.asked_of) { return :not_asked }
  if requirement.force is :waived { return :waived }
  for alternative, demand in requirement.alternatives {
    picks = gather(profile, held, demand)
    if picks.size == demand.count() { return :shown(alternative, picks) }
  }

  none
}

// Returns as much of what's demanded as the applicant can show, which may not be enough.
pub fn gather(profile: Profile, held: Set<Size>, demand: Demand) -> List<Pick> {
  claim if result.size == demand.count() {
    rules.satisfies(profile, demand, result)
      and every pick in result { rules.is_at_hand(held, pick.evidence) }
  } else {
    is_beyond(profile, held, demand)
  }

  claim rules.can_show(profile, held, demand, result) and result.size <= demand.count()
  claim result.size == demand.count() or rules.shows_fewer(profile, held, demand, result.size + 1)

  matching.fill(offers_for(profile, held, demand), demand.count())
}

// Nothing that the applicant could show would satisfy this demand.
pub spec fn is_beyond(profile: Profile, held: Set<Size>, demand: Demand) -> Bool {
  every picks: List<Pick> {
    not (rules.satisfies(profile, demand, picks)
      and every pick in picks { rules.is_at_hand(held, pick.evidence) })
  }
}

// This proves rule 3 in NOTES.md, so it needs no caller. However a list's entries overlap, it can't
// be met with fewer papers and witnesses than it asks for.
pub proof fn nothing_counts_twice_toward_a_list(
  profile: Profile,
  held: Set<Size>,
  demand: Demand,
  picks: [Pick],
) {
  require rules.satisfies(profile, demand, picks)
  require every pick in picks { rules.is_at_hand(held, pick.evidence) }
  claim demand.count() <= held.size + profile.witnesses.size

  papers = held.keys()
  pigeonhole_in_range(
    picks,
    pick => match pick.evidence {
      :paper(paper) => papers.find(paper) else -1
      :witness(at) => papers.size + at
    },
    0,
    papers.size + profile.witnesses.size,
  )
}

// The evidence that could fill each of the demand's entries.
fn offers_for(profile: Profile, held: Set<Size>, demand: Demand) -> List<List<Evidence>> {
  claim every entry: Size {
    every evidence: Evidence {
      (entry < result.size and result[entry].has(evidence))
        == (rules.fits(profile, demand, entry, evidence) and rules.is_at_hand(held, evidence))
    }
  }

  match demand {
    :paper(paper) => if held.has(paper) { [[:paper(paper)]] } else { [] }
    :witnesses(_, criteria) => List.filled_by(profile.witnesses.size, at => {
      if profile.witnesses[at].person.meets(criteria) { [Evidence.witness(at)] } else { [] }
    })
    :list(_, entries) => entries.map(items => offers_for_entry(profile, held, items))
  }
}

fn offers_for_entry(profile: Profile, held: Set<Size>, items: [Item]) -> List<Evidence> {
  claim every evidence: Evidence {
    result.has(evidence)
      == (rules.is_at_hand(held, evidence)
        and any item in items { rules.accepts(profile, item, evidence) })
  }

  var offered = List<Evidence>()
  for item in items {
    match item {
      :paper(paper) => if held.has(paper) { offered.push(:paper(paper)) }
      :witness(criteria) => offered.append(witnesses_who(profile, criteria))
    }
  }

  offered
}

fn witnesses_who(profile: Profile, criteria: Criteria) -> List<Evidence> {
  claim every evidence: Evidence {
    result.has(evidence) == rules.is_witness(profile, criteria, evidence)
  }

  var found = List<Evidence>()
  for at, witness in profile.witnesses {
    if witness.person.meets(criteria) { found.push(:witness(at)) }
  }

  found
}
