// Finds the lines that stand between an applicant and a blocked goal.
import graph
import ./counter
import ./matching { Evidence }
import ./office { Demand, Document, Profile, Requirement, Way }
import ./rules

// A line that can't be met, even with all that the applicant can obtain.
pub data Obstacle {
  document: Size,
  line: Int,
  has_only: List<Evidence> = [],  // The most that can be shown toward a list or for witnesses.
  waits_for: List<Size> = [],     // The blocked documents that would bring it closer.
}

// The line does hold up this document, and each paper that it waits for would count toward it.
pub spec fn is_real(
  documents: [Document],
  profile: Profile,
  held: Set<Size>,
  id: Int,
  obstacle: Obstacle,
) -> Bool {
  opaque
  Obstacle { document, line, waits_for, .. } = obstacle
  document == id
    and document < documents.size
    and not held.has(document)
    and rules.is_in_the_way(profile, held, documents[document], line)
    and every paper in waits_for {
      rules.waits_for(profile, held, documents[document], line, paper)
    }
}

pub spec fn are_real(
  documents: [Document],
  profile: Profile,
  held: Set<Size>,
  obstacles: [List<Obstacle>],
) -> Bool {
  every id, found in obstacles {
    every obstacle in found { is_real(documents, profile, held, id, obstacle) }
  }
}

// Each line that holds up this document is among those found.
pub spec fn leaves_none_out(
  documents: [Document],
  profile: Profile,
  held: Set<Size>,
  id: Int,
  found: [Obstacle],
) -> Bool {
  every line: Int {
    if 0 <= id < documents.size
        and not held.has(id)
        and rules.is_in_the_way(profile, held, documents[id], line) {
      any obstacle in found { obstacle.document == id and obstacle.line == line }
    }
  }
}

pub spec fn are_complete(
  documents: [Document],
  profile: Profile,
  held: Set<Size>,
  obstacles: [List<Obstacle>],
) -> Bool {
  every id, found in obstacles { leaves_none_out(documents, profile, held, id, found) }
}

// The obstacles of each document. `held` is all that can be obtained, and those have none.
pub fn find_all(documents: [Document], profile: Profile, held: Set<Size>) -> List<List<Obstacle>> {
  claim are_real(documents, profile, held, result)
  claim are_complete(documents, profile, held, result)

  office.ids(documents)
    .map(id => if held.has(id) { [] } else { find(documents, profile, held, id) })
}

// The goal, and the blocked documents that it waits for in turn, nearest first.
pub fn blocked_behind(obstacles: [List<Obstacle>], goal: Size) -> List<Size> {
  claim result.has(goal)

  graph.reachable([goal], id => obstacles[id].flat_map(obstacle => obstacle.waits_for)).keys()
}

fn find(
  documents: [Document],
  profile: Profile,
  held: Set<Size>,
  document: Size,
) -> List<Obstacle> {
  proved require not held.has(document)
  claim every obstacle in result { is_real(documents, profile, held, document, obstacle) }
  claim leaves_none_out(documents, profile, held, document, result)

  var by_line = Map<Int, Obstacle>()  // A line that several ways share is one obstacle.
  for at, way in documents[document].ways {
    invariant every _, obstacle in by_line { is_real(documents, profile, held, document, obstacle) }
    invariant every line, obstacle in by_line {
      obstacle.line == line and obstacle.document == document
    }

    invariant every done in documents[document].ways[..at] { covers(profile, held, by_line, done) }

    for next, restriction in way.restrictions {
      invariant every done in way.restrictions[..next] {
        rules.qualifies(profile.applicant, done.criteria) or by_line.has(done.line)
      }

      invariant every done in documents[document].ways[..at] {
        covers(profile, held, by_line, done)
      }

      if not profile.applicant.meets(restriction.criteria) {
        by_line[restriction.line] = Obstacle { document, line: restriction.line }
      }
    }

    // What a closed way asks for makes no difference to this applicant.
    if not way.is_open_to(profile.applicant) { continue }
    for next, requirement in way.requirements {
      invariant every done in documents[document].ways[..at] {
        covers(profile, held, by_line, done)
      }

      invariant every done in way.requirements[..next] {
        if rules.is_unmet(profile, held, done) { by_line.has(done.line) }
      }

      invariant every _, obstacle in by_line {
        is_real(documents, profile, held, document, obstacle)
      }

      if counter.meet(profile, held, requirement) is none {
        by_line[requirement.line] = unmet(profile, held, document, requirement)
      }
    }
  }

  by_line.values()
}

spec fn covers(profile: Profile, held: Set<Size>, by_line: Map<Int, Obstacle>, way: Way) -> Bool {
  if rules.may_use(profile, way) {
    every requirement in way.requirements {
      if rules.is_unmet(profile, held, requirement) { by_line.has(requirement.line) }
    }
  } else {
    every restriction in way.restrictions {
      rules.qualifies(profile.applicant, restriction.criteria) or by_line.has(restriction.line)
    }
  }
}

fn unmet(profile: Profile, held: Set<Size>, document: Size, requirement: Requirement) -> Obstacle {
  claim result.document == document and result.line == requirement.line
  claim every paper in result.waits_for {
    any demand in requirement.alternatives { rules.would_help(profile, held, demand, paper) }
  }

  var obstacle = Obstacle { document, line: requirement.line }
  for demand in requirement.alternatives {
    picks = counter.gather(profile, held, demand)
    if picks.size > obstacle.has_only.size { obstacle.has_only = picks.map(pick => pick.evidence) }
    for paper in helpful_papers(profile, held, demand) { obstacle.waits_for.push_unique(paper) }
  }

  obstacle
}

// The missing papers that would count toward a demand. One doesn't if its entries are all spoken
// for. A paper that doesn't help alone doesn't help with others either, as matchings form a
// matroid.
pub fn helpful_papers(profile: Profile, held: Set<Size>, demand: Demand) -> List<Size> {
  claim every paper in result { rules.would_help(profile, held, demand, paper) }
  claim every paper: Size {
    if counter.is_beyond(profile, held, demand) and rules.would_help(profile, held, demand, paper) {
      result.has(paper)
    }
  }

  shown = counter.gather(profile, held, demand).size
  named = Set.of(papers_in(demand))
  var at_hand = named.intersection(held), helpful = List<Size>()
  for paper in named {
    invariant every done in named {
      if shown < demand.count() and rules.would_help(profile, held, demand, done) {
        _rest.has(done) or helpful.has(done)
      }
    }

    invariant every other: Size { at_hand.has(other) == (named.has(other) and held.has(other)) }

    if not at_hand.add(paper) { continue }
    if counter.gather(profile, at_hand, demand).size > shown { helpful.push(paper) }
    at_hand.swap_remove(paper)
  }

  helpful
}

pub fn papers_in(demand: Demand) -> List<Size> {
  claim every profile: Profile {
    every entry: Size {
      every paper: Size {
        if rules.fits(profile, demand, entry, :paper(paper)) { result.has(paper) }
      }
    }
  }

  match demand {
    :paper(paper) => [paper]
    :witnesses(_, _) => []
    :list(_, entries) => entries.flat_map(items => {
      items.filter_map(item => if item is :paper(paper) { paper } else { none })
    })
  }
}
