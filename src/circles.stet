// Tells a goal that's trapped in a circle from one that meets a dead end, and traces the circles.
import graph
import ./counter
import ./obstacles { Obstacle }
import ./office { Document, Profile, Way }

// A line of one blocked document that waits for another, or for itself.
pub data Link { document: Size, line: Int, waits_for: Size }

// Each link waits for the next one's document, and the last for the first's.
pub data Circle { links: List<Link> }

// A goal has no dead end if only circles are in its way: it could be had if documents were allowed
// to vouch for each other.
pub data Cause { has_dead_end: Bool, circles: List<Circle> }

// How one profile's blocked documents wait for each other. Each list has an item for each document.
pub type Tangle { on_trust: Set<Size>, links: List<List<Link>>, links_on_trust: List<List<Link>> }

pub fn Tangle.new(
  documents: [Document],
  profile: Profile,
  held: Set<Size>,
  all_obstacles: [List<Obstacle>],
) -> Tangle {
  on_trust = obtainable_on_trust(documents, profile, held)
  links = all_obstacles.map(found => found.flat_map(links_of))
  links_on_trust = office.ids(documents).map(id => {
    if held.has(id) { return [] }
    documents[id].ways.flat_map(way => links_in_way(profile, held, on_trust, id, way))
  })

  Tangle { on_trust, links, links_on_trust }
}

// If only circles are in the way, this leaves out those on routes that are hopeless anyway.
pub fn Tangle.cause(self, goal: Size) -> Cause {
  if @on_trust.has(goal) {
    Cause { has_dead_end: false, circles: circles_behind(@links_on_trust, goal) }
  } else {
    Cause { has_dead_end: true, circles: circles_behind(@links, goal) }
  }
}

pub fn Cause.is_on_circle(self, line: Int) -> Bool {
  @circles.any(circle => circle.links.any(link => link.line == line))
}

// What could be had if a document could help to establish its own prerequisites. This only ever
// explains a verdict. It starts from every document, and drops those that would still be refused.
fn obtainable_on_trust(documents: [Document], profile: Profile, held: Set<Size>) -> Set<Size> {
  all = office.ids(documents)
  var trusted = Set.of(all)
  loop {
    size_before = trusted.size
    for id in all {
      if held.has(id) or not trusted.has(id) { continue }
      if counter.apply(documents, profile, none, trusted, id) is none { trusted.swap_remove(id) }
    }

    if trusted.size == size_before { return trusted }
  }
}

fn links_of(obstacle: Obstacle) -> List<Link> {
  Obstacle { document, line, .. } = obstacle
  obstacle.waits_for.map(waits_for => Link { document, line, waits_for })
}

// The links of a way that would work on trust, from just those alternatives that would.
fn links_in_way(
  profile: Profile,
  held: Set<Size>,
  on_trust: Set<Size>,
  document: Size,
  way: Way,
) -> List<Link> {
  would_work = way.is_open_to(profile.applicant)
    and way.requirements.all(
      requirement => counter.meet(profile, on_trust, requirement) is not none
    )
  if not would_work { return [] }

  var links = List<Link>()
  for requirement in way.requirements {
    if counter.meet(profile, held, requirement) is not none { continue }
    for demand in requirement.alternatives {
      if counter.gather(profile, on_trust, demand).size < demand.count() { continue }
      for paper in obstacles.helpful_papers(profile, held, demand) {
        if on_trust.has(paper) {
          links.push(Link { document, line: requirement.line, waits_for: paper })
        }
      }
    }
  }

  links
}

// There can be exponentially many circles, so this gives just enough short ones to show each line
// that's on any, starting with those nearest the goal.
fn circles_behind(links: [List<Link>], goal: Size) -> List<Circle> {
  waits = graph.Graph.of(links, (edges, found) => {
    for link in found { edges.add(link.waits_for) }
  })

  components = waits.strongly_connected_components().labels
  var circles = List<Circle>(), shown_lines = Set<Int>()
  for id in graph.reachable([goal], id => links[id].map(link => link.waits_for)) {
    for link in links[id] {
      if shown_lines.has(link.line) or components[link.waits_for] != components[id] { continue }
      circle = circle_through(links, waits, link)
      shown_lines.extend(circle.links.map(each => each.line))
      circles.push(circle)
    }
  }

  circles
}

fn circle_through(links: [List<Link>], waits: graph.Graph, first: Link) -> Circle {
  var circle = Circle { links: [first] }
  if first.waits_for == first.document { return circle }
  way_back = waits.shortest_path(first.waits_for, id => id == first.document)
    else panic("the link's ends are in one component")
  for at in 1..way_back.size {
    next = links[way_back[at - 1]].first_where(link => link.waits_for == way_back[at])
    circle.links.push(next else panic("each edge comes from a link"))
  }

  circle
}
