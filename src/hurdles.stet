// Keeps track of an applicant's unmet lines as they gain papers. A search asks about each line a
// great many times, so this counts the new papers that a line names before it tries to match them.
import ./counter
import ./obstacles
import ./office { Demand, Document, Profile, Requirement, Waiver, Way }

// All that's held, and the part of it that has been gained since the routes were found.
pub data Holdings { held: Set<Size>, gained: List<Size> = [] }

// The unmet lines of a way that the applicant may use.
pub type Route { hurdles: List<Hurdle> }

// An unmet line, with a gap for each of its alternatives.
data Hurdle { requirement: Requirement, gaps: List<Gap> }

// It would take at least `size` more of the papers that an alternative names to meet it. They're
// marked by position, since looking them up in a Set took half of a search's time.
data Gap { size: Int, is_named: List<Bool> }

pub fn Holdings.add(edit self, paper: Size) {
  @held.add(paper)
  @gained.push(paper)
}

pub fn routes_to(profile: Profile, held: Set<Size>, document: Document) -> List<Route> {
  var routes = List<Route>()
  for way in document.ways {
    if way.is_open_to(profile.applicant) { routes.push(route_by(profile, held, way)) }
  }

  routes
}

fn route_by(profile: Profile, held: Set<Size>, way: Way) -> Route {
  var hurdles = List<Hurdle>()
  for requirement in way.requirements {
    if counter.meet(profile, held, requirement) is not none { continue }
    gaps = requirement.alternatives.map(demand => gap_in(profile, held, demand))
    hurdles.push(Hurdle { requirement, gaps })
  }

  Route { hurdles }
}

fn gap_in(profile: Profile, held: Set<Size>, demand: Demand) -> Gap {
  shown = counter.gather(profile, held, demand).size
  named = obstacles.papers_in(demand)
  is_named = List.filled_by((named.max() else 0) + 1, paper => named.has(paper))
  Gap { size: demand.count() - shown, is_named }
}

fn Gap.names(self, paper: Size) -> Bool { paper < @is_named.size and @is_named[paper] }

pub fn Route.is_clear(self, profile: Profile, holdings: Holdings) -> Bool {
  @hurdles.all(hurdle => hurdle.is_met(profile, holdings))
}

// The waivers that this route would take now, unless a strict line is unmet.
pub fn Route.shortfall(
  self,
  profile: Profile,
  holdings: Holdings,
  document: Size,
) -> List<Waiver>? {
  var waivers = List<Waiver>()
  for hurdle in @hurdles {
    if hurdle.is_met(profile, holdings) { continue }
    if hurdle.requirement.force is :strict { return none }
    waivers.push_unique(Waiver { document, line: hurdle.requirement.line })
  }

  waivers
}

fn Hurdle.is_met(self, profile: Profile, holdings: Holdings) -> Bool {
  @gaps.any(gap => holdings.gained.count(paper => gap.names(paper)) >= gap.size)
    and counter.meet(profile, holdings.held, @requirement) is not none
}
