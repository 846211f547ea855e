// Keeps track of an applicant's unmet lines as they gain papers. A search asks about each line a
// great many times, so each alternative is kept in the form that's quickest to decide.
import ./counter
import ./office { Demand, Document, Profile, Requirement, Waiver, Way }
import ./quota { Quota }
import ./rules
import ./seating { Seating }

// The papers that a search credits the applicant with: those that it assumed at its start, which
// needn't all be held, and those that have been `gained` since.
pub data Holdings { papers: Set<Size>, gained: List<Size> = [] }

// The unmet lines of a way that the applicant may use.
pub type Route { hurdles: List<Hurdle> }

// An unmet line, with its alternatives grouped by what decides them.
data Hurdle {
  requirement: Requirement,
  papers: List<Size> = [],            // Gaining any one of these meets the line.
  lists: List<Gap> = [],              // So does bridging any one of these.
  least_gain: Int = Int.max_value(),  // Neither can be done by gaining fewer papers.
}

// What a list lacks. Its matcher decides whether it's met, and its quota only saves asking.
data Gap { quota: Quota, matcher: Matcher }

type Matcher =
  | seating(Seating)
  | counter(Demand)  // This is slower, and is for a list that's too long for a seating.

pub fn Holdings.add(edit self, paper: Size) {
  @papers.add(paper)
  @gained.push(paper)
}

// Here and below, `assumed` has the papers that the search started from.
pub fn routes_to(profile: Profile, assumed: Set<Size>, document: Document) -> List<Route> {
  claim cover(result, profile, assumed, document)

  var routes = List<Route>()
  for way in document.ways {
    if way.is_open_to(profile.applicant) { routes.push(route_by(profile, assumed, way)) }
  }

  routes
}

fn route_by(profile: Profile, assumed: Set<Size>, way: Way) -> Route {
  claim result.stands_for(profile, assumed, way)

  var hurdles = List<Hurdle>()
  for requirement in way.requirements {
    if counter.meet(profile, assumed, requirement) is none {
      hurdles.push(hurdle_of(profile, assumed, requirement))
    }
  }

  Route { hurdles }
}

fn hurdle_of(profile: Profile, assumed: Set<Size>, requirement: Requirement) -> Hurdle {
  claim result.requirement == requirement
  claim every demand in requirement.alternatives { result.tracks(profile, assumed, demand) }

  var hurdle = Hurdle { requirement }
  for demand in requirement.alternatives {
    match demand {
      :paper(paper) => {
        hurdle.papers.push(paper)
        hurdle.least_gain = min(hurdle.least_gain, 1)
      }
      :list(_, _) => {
        gap = gap_in(profile, assumed, demand)
        hurdle.least_gain = min(hurdle.least_gain, gap.quota.size)
        hurdle.lists.push(gap)
      }
      :witnesses(_, _) => {}  // Gaining papers never brings another witness.
    }
  }

  hurdle
}

fn gap_in(profile: Profile, assumed: Set<Size>, list: Demand) -> Gap {
  claim result.measures(profile, assumed, list)

  matcher: Matcher = match Seating.of(profile, assumed, list) {
    some(seats) => :seating(seats)
    none => :counter(list)
  }

  Gap { quota: Quota.of(profile, assumed, list), matcher }
}

inline fn Hurdle.is_met(self, profile: Profile, holdings: Holdings) -> Bool {
  claim every assumed: Set<Size> {
    if @is_measured(profile, assumed) and holdings.grew_from(assumed) and not result {
      rules.is_unmet(profile, holdings.papers, @requirement)
    }
  }

  // This only saves time, but most lines that a search asks about get no further.
  if holdings.gained.size < @least_gain { return false }

  // The line was unmet, so none of its papers was assumed, and each would have to be gained.
  @papers.any(paper => holdings.gained.has(paper))
    or @lists.any(gap => gap.is_bridged(profile, holdings))
}

inline fn Gap.is_bridged(self, profile: Profile, holdings: Holdings) -> Bool {
  claim every assumed: Set<Size> {
    every list: Demand {
      if @measures(profile, assumed, list) and holdings.grew_from(assumed) and not result {
        counter.is_beyond(profile, holdings.papers, list)
      }
    }
  } by {
    if @matcher is :seating(seats) and seats.is_short(holdings.gained) {
      seats.cannot_be_met(profile, assumed, list, holdings.papers, holdings.gained)
    }
  }

  @quota.is_reached(holdings.gained) and match @matcher {
    :seating(seats) => seats.is_met(holdings.gained)
    :counter(list) => counter.gather(profile, holdings.papers, list).size == list.count()
  }
}

pub fn Route.is_clear(self, profile: Profile, holdings: Holdings) -> Bool {
  claim every assumed: Set<Size> {
    every way: Way {
      if @stands_for(profile, assumed, way) and holdings.grew_from(assumed) and not result {
        any requirement in way.requirements {
          rules.is_unmet(profile, holdings.papers, requirement)
        }
      }
    }
  }

  @hurdles.all(hurdle => hurdle.is_met(profile, holdings))
}

// The waivers that this route would take now, unless a strict line is unmet.
pub fn Route.shortfall(
  self,
  profile: Profile,
  holdings: Holdings,
  document: Size,
) -> List<Waiver>? {
  claim if result is some(needed) { is_for(document, needed) }
  claim every assumed: Set<Size> {
    every way: Way {
      every waivers: List<Waiver> {
        if @stands_for(profile, assumed, way) and holdings.grew_from(assumed) {
          (result is some(needed) and includes(waivers, needed))
            or has_bar(profile, waivers, holdings.papers, document, way)
        }
      }
    }
  }

  var waivers = List<Waiver>()
  for hurdle in @hurdles {
    if hurdle.is_met(profile, holdings) { continue }
    if hurdle.requirement.force is :strict { return none }
    waivers.push_unique(Waiver { document, line: hurdle.requirement.line })
  }

  waivers
}

// The rest is only for the proof that a line which is called unmet really is.

pub spec fn Holdings.grew_from(self, assumed: Set<Size>) -> Bool {
  (every paper in assumed { @papers.has(paper) })
    and every paper in @papers { assumed.has(paper) or @gained.has(paper) }
}

// Each way that the applicant may use has a route.
pub spec fn cover(
  routes: [Route],
  profile: Profile,
  assumed: Set<Size>,
  document: Document,
) -> Bool {
  every way in document.ways {
    if rules.may_use(profile, way) {
      any route in routes { route.stands_for(profile, assumed, way) }
    }
  }
}

// Its hurdles are unmet lines of this way.
pub spec fn Route.stands_for(self, profile: Profile, assumed: Set<Size>, way: Way) -> Bool {
  every hurdle in @hurdles {
    way.requirements.has(hurdle.requirement) and hurdle.is_measured(profile, assumed)
  }
}

// The assumed papers don't meet the line, and the hurdle tracks each of its alternatives.
spec fn Hurdle.is_measured(self, profile: Profile, assumed: Set<Size>) -> Bool {
  rules.is_unmet(profile, assumed, @requirement) and every demand in @requirement.alternatives {
    counter.is_beyond(profile, assumed, demand) and @tracks(profile, assumed, demand)
  }
}

spec fn Hurdle.tracks(self, profile: Profile, assumed: Set<Size>, demand: Demand) -> Bool {
  match demand {
    :paper(paper) => @papers.has(paper) and @least_gain <= 1
    :list(_, _) => any gap in @lists {
      gap.measures(profile, assumed, demand) and @least_gain <= gap.quota.size
    }
    :witnesses(_, _) => true
  }
}

spec fn Gap.measures(self, profile: Profile, assumed: Set<Size>, list: Demand) -> Bool {
  @quota.describes(profile, assumed, list) and match @matcher {
    :seating(seats) => seats.describes(profile, assumed, list)
    :counter(kept) => kept == list
  }
}

// Each way that the applicant may use has a line that's neither met nor waived.
pub spec fn is_barred(
  profile: Profile,
  waivers: [Waiver],
  papers: Set<Size>,
  id: Size,
  document: Document,
) -> Bool {
  every way in document.ways {
    if rules.may_use(profile, way) { has_bar(profile, waivers, papers, id, way) }
  }
}

spec fn has_bar(
  profile: Profile,
  waivers: [Waiver],
  papers: Set<Size>,
  id: Size,
  way: Way,
) -> Bool {
  any requirement in way.requirements {
    rules.is_unmet(profile, papers, requirement)
      and (requirement.force is :strict or not rules.waives(waivers, id, requirement))
  }
}

pub spec fn includes(waivers: [Waiver], part: [Waiver]) -> Bool {
  every waiver in part { waivers.has(waiver) }
}

// These are different waivers of one document.
pub spec fn is_for(document: Size, waivers: [Waiver]) -> Bool {
  waivers.all_distinct(waiver => waiver) and every waiver in waivers { waiver.document == document }
}

pub proof fn a_barred_document_is_refused(
  documents: [Document],
  profile: Profile,
  waivers: [Waiver],
  papers: Set<Size>,
  id: Size,
) {
  require id < documents.size, is_barred(profile, waivers, papers, id, documents[id])
  claim counter.is_refused(documents, profile, waivers, papers, id)
}
