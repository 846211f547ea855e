// Tells a goal that's trapped in a circle from one that meets a dead end, and traces the circles.
import graph
import ./counter
import ./obstacles { Obstacle }
import ./office { Document, Profile, Way }
import ./rules

// A line of one blocked document that waits for another, or for itself.
pub data Link { document: Size, line: Int, waits_for: Size }

// Each link waits for the next one's document, and the last for the first's.
pub data Circle { links: List<Link> }

// Both documents are missing, and the second would count toward an unmet line of the first.
pub spec fn is_real_link(
  documents: [Document],
  profile: Profile,
  held: Set<Size>,
  link: Link,
) -> Bool {
  Link { document, line, waits_for } = link
  document < documents.size
    and not held.has(document)
    and not held.has(waits_for)
    and rules.waits_for(profile, held, documents[document], line, waits_for)
}

pub spec fn is_chain(links: [Link]) -> Bool {
  links.size > 0 and every at in 1..links.size { links[at - 1].waits_for == links[at].document }
}

pub spec fn is_closed(links: [Link]) -> Bool {
  is_chain(links) and links[links.size - 1].waits_for == links[0].document
}

pub spec fn is_real(
  documents: [Document],
  profile: Profile,
  held: Set<Size>,
  circle: Circle,
) -> Bool {
  opaque
  is_closed(circle.links)
    and every link in circle.links { is_real_link(documents, profile, held, link) }
}

// A goal has no dead end if only circles are in its way: it could be had if documents were allowed
// to vouch for each other.
pub data Cause { has_dead_end: Bool, circles: List<Circle> }

// How one profile's blocked documents wait for each other. Each list has an item for each document.
pub type Tangle { on_trust: Set<Size>, links: List<List<Link>>, links_on_trust: List<List<Link>> }
  claim is_by_document(@links) and is_by_document(@links_on_trust)

spec fn is_by_document(links: [List<Link>]) -> Bool {
  every id, found in links {
    every link in found { link.document == id }
  }
}

spec fn is_among(links: [List<Link>], link: Link) -> Bool {
  link.document < links.size and links[link.document].has(link)
}

pub spec fn Tangle.has(self, link: Link) -> Bool {
  is_among(@links, link) or is_among(@links_on_trust, link)
}

pub spec fn Tangle.trusts(self, id: Size) -> Bool { @on_trust.has(id) }

pub spec fn Tangle.describes(
  self,
  documents: [Document],
  profile: Profile,
  held: Set<Size>,
) -> Bool {
  (every link: Link {
    if @has(link) { is_real_link(documents, profile, held, link) }
  })
    and every id: Size {
      @trusts(id) == rules.could_be_vouched_for(documents, profile, held, id)
    }
}

pub fn Tangle.new(
  documents: [Document],
  profile: Profile,
  held: Set<Size>,
  all_obstacles: [List<Obstacle>],
) -> Tangle {
  proved require obstacles.are_real(documents, profile, held, all_obstacles)
  claim result.describes(documents, profile, held)

  on_trust = obtainable_on_trust(documents, profile, held)
  links = all_obstacles.map(found => found.flat_map(links_of))
  links_on_trust = office.ids(documents).map(id => {
    if held.has(id) { return [] }
    documents[id].ways.flat_map(way => links_in_way(profile, held, on_trust, id, way))
  })

  Tangle { on_trust, links, links_on_trust }
}

// If only circles are in the way, this leaves out those on routes that are hopeless anyway.
pub fn Tangle.cause(self, goal: Size) -> Cause {
  claim result.has_dead_end != @trusts(goal)
  claim every circle in result.circles {
    is_closed(circle.links) and every link in circle.links { @has(link) }
  }

  if @on_trust.has(goal) {
    Cause { has_dead_end: false, circles: circles_behind(@links_on_trust, goal) }
  } else {
    Cause { has_dead_end: true, circles: circles_behind(@links, goal) }
  }
}

pub fn Cause.is_on_circle(self, line: Int) -> Bool {
  @circles.any(circle => circle.links.any(link => link.line == line))
}

// What could be had if a document could help to establish its own prerequisites. This only ever
// explains a verdict. It starts from every document, and drops those that would still be refused.
fn obtainable_on_trust(documents: [Document], profile: Profile, held: Set<Size>) -> Set<Size> {
  claim every id: Size {
    result.has(id) == rules.could_be_vouched_for(documents, profile, held, id)
  }

  all = office.ids(documents)
  var trusted = Set.of(all)
  prove every id: Size { trusted.has(id) == (id < documents.size) }

  loop {
    invariant has_every_group(documents, profile, held, trusted)

    size_before = trusted.size
    for at, id in all {
      invariant has_every_group(documents, profile, held, trusted) and trusted.size <= size_before
      invariant trusted.size < size_before or every done in all[..at] {
        held.has(done)
          or not trusted.has(done)
          or not counter.is_refused(documents, profile, [], trusted, done)
      }

      if held.has(id) or not trusted.has(id) { continue }
      if counter.apply(documents, profile, [], trusted, id) is none { trusted.swap_remove(id) }
    }

    prove if trusted.size == size_before {
      rules.vouch_for_each_other(documents, profile, held, trusted)
    }

    if trusted.size == size_before { return trusted }
  }
}

// No document has been dropped that belongs to a group which vouches for itself.
spec fn has_every_group(
  documents: [Document],
  profile: Profile,
  held: Set<Size>,
  trusted: Set<Size>,
) -> Bool {
  (every id in trusted { id < documents.size }) and every group: Set<Size> {
    if rules.vouch_for_each_other(documents, profile, held, group) {
      every id in group { trusted.has(id) }
    }
  }
}

fn links_of(obstacle: Obstacle) -> List<Link> {
  Obstacle { document, line, .. } = obstacle
  obstacle.waits_for.map(waits_for => Link { document, line, waits_for })
}

// The links of a way that would work on trust, from just those alternatives that would.
fn links_in_way(
  profile: Profile,
  held: Set<Size>,
  on_trust: Set<Size>,
  document: Size,
  way: Way,
) -> List<Link> {
  claim every link in result {
    link.document == document
      and rules.may_use(profile, way)
      and any requirement in way.requirements {
        requirement.line == link.line and rules.lacks(profile, held, requirement, link.waits_for)
      }
  }

  would_work = way.is_open_to(profile.applicant)
    and way.requirements.all(
      requirement => counter.meet(profile, on_trust, requirement) is not none
    )
  if not would_work { return [] }

  var links = List<Link>()
  for requirement in way.requirements {
    if counter.meet(profile, held, requirement) is not none { continue }
    for demand in requirement.alternatives {
      if counter.gather(profile, on_trust, demand).size < demand.count() { continue }
      for paper in obstacles.helpful_papers(profile, held, demand) {
        if on_trust.has(paper) {
          links.push(Link { document, line: requirement.line, waits_for: paper })
        }
      }
    }
  }

  links
}

// There can be exponentially many circles, so this gives just enough short ones to show each line
// that's on any, starting with those nearest the goal.
fn circles_behind(links: [List<Link>], goal: Size) -> List<Circle> {
  proved require is_by_document(links)
  claim every circle in result { is_circle_of(links, circle) }

  waits = graph.Graph.of(links, (edges, found) => {
    for link in found { edges.add(link.waits_for) }
  })

  components = waits.strongly_connected_components().labels
  var circles = List<Circle>(), shown_lines = Set<Int>()
  for id in graph.reachable([goal], id => links[id].map(link => link.waits_for)) {
    for link in links[id] {
      if shown_lines.has(link.line) or components[link.waits_for] != components[id] { continue }
      circle = circle_through(links, waits, link)
      shown_lines.extend(circle.links.map(each => each.line))
      circles.push(circle)
    }
  }

  circles
}

spec fn is_circle_of(links: [List<Link>], circle: Circle) -> Bool {
  is_closed(circle.links) and every link in circle.links { is_among(links, link) }
}

fn circle_through(links: [List<Link>], waits: graph.Graph, first: Link) -> Circle {
  proved require is_by_document(links) and is_among(links, first)
  claim is_circle_of(links, result)

  var circle = Circle { links: [first] }
  if first.waits_for == first.document { return circle }
  way_back = waits.shortest_path(first.waits_for, id => id == first.document)
    else panic("the link's ends are in one component")

  // The library claims nothing about its path, so the proof rests on this check and the one below.
  if way_back.first() != first.waits_for or way_back.last() != first.document {
    panic("the path joins the link's ends")
  }

  for at in 1..way_back.size {
    invariant circle.links.size == at and circle.links[0] == first and is_chain(circle.links)
    invariant circle.links[at - 1].waits_for == way_back[at - 1]
    invariant every link in circle.links { is_among(links, link) }

    next = links[way_back[at - 1]].first_where(link => link.waits_for == way_back[at])
    circle.links.push(next else panic("each edge comes from a link"))
  }

  circle
}
