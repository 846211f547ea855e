// Keeps track of an applicant's unmet lines as they gain papers. A search asks about each line a
// great many times, so this counts the new papers that a line names before it tries to match them.
import ./counter
import ./matching { Pick }
import ./obstacles
import ./office { Demand, Document, Profile, Requirement, Waiver, Way }
import ./rules
import ./seating { Seating }

// The papers that a search credits the applicant with: those that it assumed at its start, which
// needn't all be held, and those that have been `gained` since.
pub data Holdings { papers: Set<Size>, gained: List<Size> = [] }

// The unmet lines of a way that the applicant may use.
pub type Route { hurdles: List<Hurdle> }

// An unmet line, with a gap for each of its alternatives.
data Hurdle { requirement: Requirement, gaps: List<Gap> }

// It would take at least `size` more of the papers that an alternative names to meet it. They're
// marked by position, since looking them up in a Set took half of a search's time. That many
// may still not fill a list, which its seating decides.
data Gap { size: Int, is_named: List<Bool>, seating: Seating? }

// Here and below, `assumed` has the papers that the search started from, and found the routes for.
pub spec fn Holdings.grew_from(self, assumed: Set<Size>) -> Bool {
  (every paper in assumed { @papers.has(paper) })
    and every paper in @papers { assumed.has(paper) or @gained.has(paper) }
}

// Each way that the applicant may use has a route.
pub spec fn cover(
  routes: [Route],
  profile: Profile,
  assumed: Set<Size>,
  document: Document,
) -> Bool {
  every way in document.ways {
    if rules.may_use(profile, way) {
      any route in routes { route.stands_for(profile, assumed, way) }
    }
  }
}

// Its hurdles are lines of this way, and none can be met until one of its gaps is closed.
pub spec fn Route.stands_for(self, profile: Profile, assumed: Set<Size>, way: Way) -> Bool {
  every hurdle in @hurdles {
    way.requirements.has(hurdle.requirement) and hurdle.is_measured(profile, assumed)
  }
}

spec fn Hurdle.is_measured(self, profile: Profile, assumed: Set<Size>) -> Bool {
  every holdings: Holdings {
    if holdings.grew_from(assumed) and (every gap in @gaps { gap.remains(holdings) }) {
      rules.is_unmet(profile, holdings.papers, @requirement)
    }
  }
}

spec fn Gap.measures(self, profile: Profile, assumed: Set<Size>, demand: Demand) -> Bool {
  every holdings: Holdings {
    if holdings.grew_from(assumed) and @remains(holdings) {
      counter.is_beyond(profile, holdings.papers, demand)
    }
  }
}

spec fn Gap.remains(self, holdings: Holdings) -> Bool {
  @is_open(holdings) or (@seating is some(seating) and seating.is_short(holdings.gained))
}

pub fn Holdings.add(edit self, paper: Size) {
  @papers.add(paper)
  @gained.push(paper)
}

pub fn routes_to(profile: Profile, assumed: Set<Size>, document: Document) -> List<Route> {
  claim cover(result, profile, assumed, document)

  var routes = List<Route>()
  for way in document.ways {
    if way.is_open_to(profile.applicant) { routes.push(route_by(profile, assumed, way)) }
  }

  routes
}

fn route_by(profile: Profile, assumed: Set<Size>, way: Way) -> Route {
  claim result.stands_for(profile, assumed, way)

  var hurdles = List<Hurdle>()
  for requirement in way.requirements {
    if counter.meet(profile, assumed, requirement) is not none { continue }
    gaps = requirement.alternatives.map(demand => gap_in(profile, assumed, demand))
    hurdles.push(Hurdle { requirement, gaps })
  }

  Route { hurdles }
}

fn gap_in(profile: Profile, assumed: Set<Size>, demand: Demand) -> Gap {
  claim result.measures(profile, assumed, demand)

  shown = counter.gather(profile, assumed, demand).size
  named = obstacles.papers_in(demand)
  is_named = List.filled_by((named.max() else 0) + 1, paper => named.has(paper))
  gap = Gap {
    size: demand.count() - shown,
    is_named,
    seating: Seating.of(profile, assumed, demand),
  }

  prove every holdings: Holdings {
    if holdings.grew_from(assumed) and gap.is_open(holdings) {
      rules.shows_fewer(profile, holdings.papers, demand, demand.count())
    }
  } by {
    prove every picks: List<Pick> {
      if rules.can_show(profile, holdings.papers, demand, picks) { picks.size < demand.count() }
    } by {
      each_paper_adds_at_most_one(profile, assumed, demand, shown, gap, holdings, picks)
    }
  }

  prove every holdings: Holdings {
    if holdings.grew_from(assumed)
        and gap.seating is some(seating)
        and seating.is_short(holdings.gained) {
      counter.is_beyond(profile, holdings.papers, demand)
    }
  } by {
    if gap.seating is some(seating) {
      seating.cannot_be_met(profile, assumed, demand, holdings.papers, holdings.gained)
    }
  }

  gap
}

fn Gap.names(self, paper: Size) -> Bool { paper < @is_named.size and @is_named[paper] }

fn Gap.is_open(self, holdings: Holdings) -> Bool {
  holdings.gained.size < @size or holdings.gained.count(paper => @names(paper)) < @size
}

// Each way that the applicant may use has a line that's neither met nor waived.
pub spec fn is_barred(
  profile: Profile,
  waivers: [Waiver],
  papers: Set<Size>,
  id: Size,
  document: Document,
) -> Bool {
  every way in document.ways {
    if rules.may_use(profile, way) { has_bar(profile, waivers, papers, id, way) }
  }
}

spec fn has_bar(
  profile: Profile,
  waivers: [Waiver],
  papers: Set<Size>,
  id: Size,
  way: Way,
) -> Bool {
  any requirement in way.requirements {
    rules.is_unmet(profile, papers, requirement)
      and (requirement.force is :strict or not rules.waives(waivers, id, requirement))
  }
}

pub fn Route.is_clear(self, profile: Profile, holdings: Holdings) -> Bool {
  claim every assumed: Set<Size> {
    every way: Way {
      if @stands_for(profile, assumed, way) and holdings.grew_from(assumed) and not result {
        any requirement in way.requirements {
          rules.is_unmet(profile, holdings.papers, requirement)
        }
      }
    }
  }

  @hurdles.all(hurdle => hurdle.is_met(profile, holdings))
}

// The waivers that this route would take now, unless a strict line is unmet.
pub fn Route.shortfall(
  self,
  profile: Profile,
  holdings: Holdings,
  document: Size,
) -> List<Waiver>? {
  claim if result is some(needed) { is_for(document, needed) }
  claim every assumed: Set<Size> {
    every way: Way {
      every waivers: List<Waiver> {
        if @stands_for(profile, assumed, way) and holdings.grew_from(assumed) {
          (result is some(needed) and includes(waivers, needed))
            or has_bar(profile, waivers, holdings.papers, document, way)
        }
      }
    }
  }

  var waivers = List<Waiver>()
  for hurdle in @hurdles {
    if hurdle.is_met(profile, holdings) { continue }
    if hurdle.requirement.force is :strict { return none }
    waivers.push_unique(Waiver { document, line: hurdle.requirement.line })
  }

  waivers
}

inline fn Hurdle.is_met(self, profile: Profile, holdings: Holdings) -> Bool {
  claim every assumed: Set<Size> {
    if @is_measured(profile, assumed) and holdings.grew_from(assumed) and not result {
      rules.is_unmet(profile, holdings.papers, @requirement)
    }
  }

  not @gaps.all(gap => gap.is_open(holdings)) and @is_matched(profile, holdings)
}

fn Hurdle.is_matched(self, profile: Profile, holdings: Holdings) -> Bool {
  claim result
    or rules.is_unmet(profile, holdings.papers, @requirement)
    or every gap in @gaps { gap.remains(holdings) }

  for at, gap in @gaps {
    if gap.seating is some(seating) {
      if seating.is_met(holdings.gained) { return true }
    } else if not gap.is_open(holdings) {
      return @requirement.alternatives[at] is :paper(_)
        or counter.meet(profile, holdings.papers, @requirement) is not none
    }
  }

  false
}

pub spec fn includes(waivers: [Waiver], part: [Waiver]) -> Bool {
  every waiver in part { waivers.has(waiver) }
}

// These are different waivers of one document.
pub spec fn is_for(document: Size, waivers: [Waiver]) -> Bool {
  waivers.all_distinct(waiver => waiver) and every waiver in waivers { waiver.document == document }
}

// Each pick was at hand before, or is a different one of the named papers that have been gained.
proof fn each_paper_adds_at_most_one(
  profile: Profile,
  assumed: Set<Size>,
  demand: Demand,
  shown: Int,
  gap: Gap,
  holdings: Holdings,
  picks: [Pick],
) {
  require rules.shows_fewer(profile, assumed, demand, shown + 1), holdings.grew_from(assumed)
  require rules.can_show(profile, holdings.papers, demand, picks)
  require every pick in picks {
    if pick.evidence is :paper(paper) { gap.names(paper) }
  }

  claim picks.size <= shown + holdings.gained.count(paper => gap.names(paper))

  earlier = picks.filter(pick => rules.is_at_hand(assumed, pick.evidence))
  later = picks.filter(pick => not rules.is_at_hand(assumed, pick.evidence))
  prove rules.can_show(profile, assumed, demand, earlier)
  prove earlier.size <= shown
  prove matching.counts_nothing_twice(later)
  pigeonhole(
    later,
    pick => match pick.evidence {
      :paper(id) | :witness(id) => id
    },
    holdings.gained.filter(paper => gap.names(paper)),
  )
}

pub proof fn a_barred_document_is_refused(
  documents: [Document],
  profile: Profile,
  waivers: [Waiver],
  papers: Set<Size>,
  id: Size,
) {
  require id < documents.size, is_barred(profile, waivers, papers, id, documents[id])
  claim counter.is_refused(documents, profile, waivers, papers, id)
}
